# Notes

## Open questions
- Does a real book hold dozens of readings that are megabytes long, from before they had a limit? It
  opens, and so do its loads' pages, but the summary runs out of memory while those loads are in
  their ovens. Shortening the readings would reword old entries, so they're left as they are.

## Rules that always hold

| Who | May see | May do |
|-|-|-|
| A visitor | The sign-in form | Nothing. People join by invitation |
| A blower | The whole book, and everyone's names | Log a piece, correct or strike out their own entries, and write notes on their own pieces |
| A technician | Email addresses too | Also take someone else's piece out, write a note on any piece, start and open ovens, set ovens up, invite or disable blowers, and fill a blank book with the sample day |
| An admin | The same | Also give roles |

1. A load's cycle is the shortest one in the table that fits the thickest piece still logged in it,
   by its reading before any rounding. It follows the table until the start. After that, what the
   book says of it never changes: its letter, hours, steps, temperatures and curve are those that it
   was started with.
2. Once cooling has started, nothing in that load is added, corrected, struck out or taken out, even
   from a screen that was opened earlier.
3. Nobody writes in someone else's name, or rewords or moves someone else's entry. Nobody but its
   blower strikes an entry through, except a technician or an admin who takes it out before the
   start, in their own name and with a reason.
4. Nothing in the book is erased or reworded. A correction strikes the old wording through, and it
   stays on the page. An entry that's marked as corrected or moved has another written in its place,
   and every entry and strike has the time at which it was made.
5. Only a technician starts or opens an oven, or changes how one is set up.
6. An oven isn't marked as opened until its whole cycle has run, and a start is never undone.
7. A load never takes more shelf than its oven has, or a piece whose reading, before any rounding,
   is thicker than the oven can anneal.
8. Nobody logs or corrects a piece so that it delays a promised pickup without first being shown
   whose that is.
9. Nobody is given a name that reads like someone else's.
10. An oven holds one load until that's opened, and then the next by number. A load never changes
    its oven or its number, and until it starts it has its oven's limits.
11. No new title, reason or name has a hidden character that reorders the words and figures after
    it. That's any direction mark or override, line or paragraph separator, or control character.
12. Every promise is on Pickups, once, until its piece is collected, it's dropped, or its blower
    strikes the entry through before the start. A load that was opened before the book had notes is
    left out: it takes none, and has nothing on the rack or on Pickups.
13. No piece is marked collected or cracked before its oven has been opened, or is both at once.
14. A note is by the piece's blower, a technician or an admin, in their own name. It's never erased
    or reworded, and changes no entry, cycle or opening time.
15. A thickness is shown as the same number of millimetres on every screen, whichever way it was
    typed. That's the nearest whole one, with a half going up.
16. An entry from before the book took readings is a reading of its whole millimetres. It reads as it
    did, and its load keeps its cycle and opening time.
17. No form says that a piece delays no pickup in an oven where, but for that piece, a late pickup
    would be on time.
18. Nothing that a member types can be saved at a length without a limit.

## Other rules that a user would notice
- A piece takes 1, 2 or 4 shelf places. Ovens' limits and the cooling table are in whole millimetres.
- An opening time is rounded up to a whole minute, and is fixed when the load starts.
- A pickup is late if it's before the oven can be opened. One at that very minute is on time.
- A piece delays a pickup if it lengthens the cycle and the pickup is then late, even if it was
  late already. The blower may go ahead once they've been shown.
- A correction's form forecasts and advises as if its old entry had gone. It only asks "Log it
  anyway" if the load's present cycle would be lengthened. "Places taken", and the "So far" that's
  shown until there's a reading, are of the load as it stands.
- Another oven suits a piece better if it delays fewer pickups. Ties go to the one that keeps the
  piece's own pickup, then to the one that adds least to other pieces' wait, then to the one that
  opens first. "Suits it best" is green only if the piece would delay no pickup there, and is
  otherwise plain.
- The piece with the thickest reading is said to set the cycle, even if another is shown as the same
  millimetres. Of equally thick ones, it's the one that was written first. If its shown millimetres
  would fit a shorter cycle, the page adds that its reading is over them.
- A new pickup time has to be in the future, and within a year.
- A correction can move a piece to another oven, if neither has started cooling.
- Corrections have no limit.
- "Take out" is for someone else's standing entry, even a disabled or made-up blower's. Its reason
  follows the rules for a title: 1 to 60 characters, and not blank. The technician is asked first,
  and told that the piece must really leave the oven, and which cycle the load will then need or
  that it will be empty. It's refused if that entry has been struck through since, in any way, but
  not because another has changed.
- An entry that was taken out says who did it, when and why, and no longer counts for the cycle, the
  shelf or late pickups. A technician who puts the piece back logs it in their own name.
- The start's question gives the blower, piece and promised time of each pickup that would be late
  if the load were started in that minute. Lateness never stops a start, and the question isn't
  asked again because time has passed.
- An empty oven can't be started. A start is refused if the load has changed since the technician
  was asked, and told its cycle.
- An oven can't be made too small for the pieces that are waiting in it, and can only be taken out
  of service while it's empty.
- No two ovens have the same name. An oven that's out of service takes no pieces.
- People can change their own name, and their old entries then show the new one. So do an oven's old
  loads when it's renamed.
- Names of people, and of ovens, are the same if they differ only in case, in the spaces and
  punctuation round their words, in characters that don't show or in how a letter is encoded. A
  Greek or Cyrillic letter counts as the Latin one that it's drawn like. Accents count.
- A name that was given up may be taken. Names that are merely alike, such as Ian and lan, are
  allowed.
- Someone who is invited or disabled holds their name too, as do the sample day's people once it's
  loaded. The sample day is refused if a member has one of its names.
- A person's name needs a letter or a digit, and may also have accents and punctuation, but no
  symbols or emoji. A word can't mix alphabets, though Chinese, Japanese and Korean go with any.
- A title, a reason or a name that already has a hidden character stays as it is, and such an oven's
  other settings can still be changed. Correcting or moving such an entry means retyping its title.
- An admin who is added by ADMIN_EMAIL is called Admin, or Admin 2 and so on if that's taken.
- A blower's own list has every standing piece of theirs whose oven hasn't been opened, and every
  one that's on Pickups. It has the others in an opened load while one of their last 100 entries is
  in that load. It says On the rack, Collected or Cracked, and Opened only for a load from before
  notes.
- Sorted by Stage, that list goes Loading, Cooling, Ready to open, Opened, On the rack, Collected,
  Cracked and Taken out, or the reverse.
- That list has a piece that was taken out as "Taken out", with who and why, and with no cooling time
  or late warning. It drops off as a piece in an opened load does, even if its load is still waiting.
- The sample day has a collected piece, a cracked one with a promise, and one on the rack.
- The sample day's blowers are made up and can't sign in. Its entries stay in the book like any other.
- Usual start times and the daybook's days go by the server's time zone. Times are shown and typed
  in the device's.
- A figure stays on one line with its unit, and a time with its AM or PM.

### Readings
- A piece's thickness is a number with up to three decimals, after a point or a comma. A leading zero
  may be left out, but a point or a comma needs a digit after it.
- It's in millimetres with no unit or with `mm`, and in inches of 25.4 mm with `in`, `"`, `“` or `”`.
  The unit's case, and spaces round the reading or before its unit, don't matter.
- Inches may be a fraction less than one, over 2, 4, 8, 16, 32 or 64. It may follow a whole number
  and one space, and needn't be in its lowest terms.
- Any other form is refused, and so is a reading under 1 mm or over 100 mm before rounding, such as
  0.9 or 100.4. The message gives the limits and two examples.
- A new entry's reading has at most 20 characters, not counting the spaces round it. A longer one
  that's in the book already stays, but has to be shortened if its entry is corrected or moved.
- Only what's shown is rounded, so 1/4 in needs cycle B, and a 25 mm oven refuses 1 in.
- An entry, on its load's page and in the daybook, adds the reading as it was typed, as in
  "10 mm (3/8 in)", unless it comes to whole millimetres, as `3mm` and `4.0` do.
- A correction's form starts with the reading as it was typed. Retyping it counts as a change only if
  the entry would then read differently, so `3/8 in` to `.375"` does, and `7` to `7 mm` doesn't.

### Notes on a piece
Opening an oven puts its standing pieces on the rack. Any note that isn't in this table is refused.

| Note | For a piece that's |
|-|-|
| New promise | in a started oven, or on the rack |
| Drop the promise | promised, and in a started oven, on the rack, cracked or taken out |
| Collected, or Cracked | on the rack |
| Back on the rack | collected or cracked |

- A new promise has a pickup's usual limits, and can't be the present promise or before the load's
  opening time. It may be one that the piece had earlier. Cracked has a reason, which follows the
  rules for a title. A piece that's put back keeps its promise, unless that was dropped.
- A note is refused if that piece has had another since the writer pressed its button, even if the
  piece is back as it was. They then have to close the form and begin again. A note on another piece
  doesn't matter.
- Dropping a promise asks first. Collected and Back on the rack don't, since each undoes the other.
- Collected and Back on the rack ignore a press if a note's button was pressed on the same spot, give
  or take a fingertip, less than a second and a quarter before. A press somewhere else counts at once.
- Notes have no limit. They're shown beneath the entry on its load's page, and in the daybook on
  their own day, with who wrote them and when.
- The entry keeps its own wording. All else that shows a pickup or its lateness goes by the latest
  promise. A load's page and Your pieces call a promise late if it's before the opening time, even
  once the oven has been opened.

### Pickups
- Promises are listed earliest first, 25 to a page unless the reader picks more. Ties go by when the
  entry was written, which for a corrected or moved piece is when its latest entry was.
- A row has the first of these marks that applies: Cracked or Taken out, with the reason; Late, if
  its oven hasn't been opened and the promise is before the opening time; Overdue, if the promised
  time has passed. Until the start, the opening time is the expected one.
- The Mine link counts the reader's own rows that are Cracked, Taken out or Late, if there are any.
- A promise on a piece that was taken out stays until it's dropped, even if the piece has been
  logged again.
