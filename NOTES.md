# Notes

## Rules that always hold

| Who | May see | May do |
|-|-|-|
| A visitor | The sign-in form | Nothing. People join by invitation |
| A blower | The whole book, and everyone's names | Log a piece, correct or strike out their own entries, and write notes on their own pieces |
| A technician | Email addresses too | Also take someone else's piece out, write a note on any piece, start and open ovens, set ovens up, invite or disable blowers, and fill a blank book with the sample day |
| An admin | The same | Also give roles, and demote or disable another admin |

1. Nobody does more than this table allows, or writes in someone else's name. An entry is only struck
   through by its blower, unless it's taken out, which needs a reason.
2. Nothing in the book is erased or reworded, and each entry, strike and note has the time at which
   it was made. An entry that's marked as corrected or moved has another written in its place.
3. A load's cycle is the shortest in the table that fits the thickest piece still logged in it, and a
   load never has more shelf or thicker glass than its oven takes. Both go by readings before any
   rounding, so 1/4 in needs cycle B, and a 25 mm oven refuses 1 in.
4. A start is never undone. After it, no entry of that load is added, corrected, moved, struck out or
   taken out, even from a screen that was opened earlier. Nor do its opening time or its cycle's
   letter, hours, steps, temperatures and curve change, even if the table does.
5. An oven holds one load until that's opened, which is only once its whole cycle has run, and then
   the next by number. A load never changes its oven or its number, and until it starts it has its
   oven's limits.
6. No pickup is delayed unseen. A pickup is late if it's before its oven can be opened, and not at
   that very minute. A piece delays one if it lengthens the cycle and the pickup is then late, even
   if it was late already. The forms list every such pickup, and a correction's reckons as if its old
   entry had gone. If the load would open later than it's due to now, and only then, the blower is
   shown whose they are and has to answer "Log it anyway".
7. Every promise is on Pickups, once, until its piece is collected, it's dropped, or its blower
   strikes the entry through before the start. That's so even if a piece that was taken out has been
   logged again.
8. No piece is marked collected or cracked before its oven has been opened, or is both at once. A
   note changes no entry, cycle or opening time.
9. A thickness is shown as the same number of millimetres on every screen, whichever way it was
   typed. That's the nearest whole one, with a half going up.
10. No person is given a name that reads like another's, and nor is an oven.
11. Whatever a member types has a limit on its length. No new title, reason or name has a hidden
    character that reorders what follows it, which is any direction mark or override, line or
    paragraph separator, or control character.
12. An old book reads as it did, and its loads keep their cycles and opening times.
    - An entry from before the book took readings is a reading of its whole millimetres.
    - A load that was opened before the book had notes takes none, and has nothing on the rack or on
      Pickups.
    - Text that rule 11 now refuses stays. It has to be retyped if its entry is corrected or moved,
      but an oven with such a name can have its other settings changed.

## Other rules that a user would notice

### Logging and correcting
- A piece takes 1, 2 or 4 shelf places. A title or a reason has 1 to 60 characters, and isn't blank.
- A new pickup time has to be in the future, and within a year.
- A correction can move a piece to another oven. On its form, "Places taken", and the "So far" that's
  shown until there's a reading, are of the load as it stands.
- Another oven suits a piece better if it delays fewer pickups. Ties go to the one that keeps the
  piece's own pickup, then to the one that adds least to other pieces' wait, then to the one that
  opens first. "Suits it best" is green only if the piece would delay no pickup there.
- The piece with the thickest reading is said to set the cycle, even if another is shown as the same
  millimetres. Of equally thick ones, it's the one that was written first. If its shown millimetres
  would fit a shorter cycle, the page adds that its reading is over them.

### Readings
- A piece's thickness is a number with up to three decimals, after a point or a comma. A leading zero
  may be left out, but a point or a comma needs a digit after it.
- It's in millimetres with no unit or with `mm`, and in inches of 25.4 mm with `in`, `"`, `“` or `”`.
  The unit's case, and spaces round the reading or before its unit, don't matter.
- Inches may be a fraction less than one, over 2, 4, 8, 16, 32 or 64. It may follow a whole number
  and one space, and needn't be in its lowest terms.
- Any other form is refused, and so is a reading under 1 mm or over 100 mm before rounding, such as
  0.9 or 100.4. The message gives the limits and two examples.
- A new reading has at most 20 characters, not counting the spaces round it.
- An entry, on its load's page and in the daybook, adds the reading as it was typed, as in
  "10 mm (3/8 in)", unless it comes to whole millimetres, as `3mm` and `4.0` do.
- A correction's form starts with the reading as it was typed. Retyping it counts as a change only if
  the entry would then read differently, so `3/8 in` to `.375"` does, and `7` to `7 mm` doesn't.

### Ovens
- An oven's limits are in whole millimetres. It can't be made too small for the pieces that are
  waiting in it. It can only be taken out of service while it's empty, and then takes no pieces.
- "Take out" is for someone else's standing entry, even a disabled or made-up blower's. The
  technician is asked first, and told that the piece must really leave the oven, and which cycle the
  load will then need or that it will be empty. It's refused if that entry has been struck through
  since, in any way, but not because another has changed.
- An entry that was taken out says who did it, when and why, and no longer counts for the cycle, the
  shelf or late pickups.
- The start's question gives the blower, piece and promised time of each pickup that would be late
  if the load were started in that minute. Lateness never stops a start.
- An empty oven can't be started. A start is refused if the load has changed since the technician
  was asked, and told its cycle.
- An opening time is rounded up to a whole minute.

### Notes on a piece
Opening an oven puts its standing pieces on the rack. Any note that isn't in this table is refused.

| Note | For a piece that's |
|-|-|
| New promise | in a started oven, or on the rack |
| Drop the promise | promised, and in a started oven, on the rack, cracked or taken out |
| Collected, or Cracked | on the rack |
| Back on the rack | collected or cracked |

- A new promise can't be the present one, or before the load's opening time. It may be one that the
  piece had earlier. Cracked has a reason. A piece that's put back keeps its promise, unless that was
  dropped.
- A note is refused if that piece has had another since the writer pressed its button, even if the
  piece is back as it was. They then have to close the form and begin again. A note on another piece
  doesn't matter.
- Dropping a promise asks first. Collected and Back on the rack don't, since each undoes the other.
  Those two ignore a press if a note's button was pressed on the same spot, give or take a fingertip,
  less than a second and a quarter before. A press somewhere else counts at once.
- A piece may have any number of notes. They're shown beneath the entry on its load's page, and in
  the daybook on their own day, with who wrote them and when.
- The entry keeps its own wording. All else that shows a pickup or its lateness goes by the latest
  promise. A load's page and Your pieces call a promise late even once the oven has been opened.

### Pickups
- Promises are listed earliest first, 25 to a page unless the reader picks more. Ties go by when the
  entry was written, which for a corrected or moved piece is when its latest entry was.
- A row has the first of these marks that applies: Cracked or Taken out, with the reason; Late, if
  its oven hasn't been opened; Overdue, if the promised time has passed.
- The Mine link counts the reader's own rows that are Cracked, Taken out or Late, if there are any.

### Your pieces
- It has every standing piece of the reader's whose oven hasn't been opened, and every one of theirs
  that's on Pickups. It has their other pieces, whether taken out or in an opened load, while one of
  their last 100 entries is in that load.
- Sorted by Stage, it goes Loading, Cooling, Ready to open, Opened, On the rack, Collected, Cracked
  and Taken out, or the reverse. Opened is only for a load from before notes.
- A piece that was taken out says by whom and why, and has no cooling time or late warning.

### Names
- When a person or an oven is renamed, their old entries or loads show the new name, and the one that
  was given up may be taken.
- Names read alike if they differ only in case, in the spaces and punctuation round their words, in
  characters that don't show or in how a letter is encoded. A Greek or Cyrillic letter counts as the
  Latin one that it's drawn like. Accents count.
- Someone who is invited or disabled holds their name too, as do the sample day's people once it's
  loaded. The sample day is refused if a member has one of its names.
- A person's name needs a letter or a digit, and may also have accents and punctuation, but no
  symbols or emoji. A word can't mix alphabets, though Chinese, Japanese and Korean go with any.
- An admin who is added by ADMIN_EMAIL is called Admin, or Admin 2 and so on if that's taken.

### Elsewhere
- The sample day's blowers are made up and can't sign in. It has a collected piece, a cracked one
  with a promise, and one on the rack.
- The daybook's days go by the server's time zone.
- A figure stays on one line with its unit, and a time with its AM or PM.
