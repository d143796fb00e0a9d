# Notes

## Open questions
- **Who mends an entry whose blower has gone home?** The brief lets blowers correct only their own,
  and gives the technician no exception, so there is none. A wrong entry stays until its blower
  strikes it out, and the technician can't choose a different cycle from the one that it calls for.
  If the blower has been disabled, or the oven has broken down, the oven can't even be taken out of
  service until that load has been run. The alternative is to let a technician strike out or move
  any entry, in their own name.
- **Can a start be taken back?** The brief says that entries are refused once cooling starts, so it
  can't. The technician is asked first.
- **Is the cooling table right for the studio's glass?** It's made up, as the brief asks. Check it
  against the glass maker's figures before trusting real work to it.
- **Will the table change once real loads are in the book?** A started load keeps its cycle's letter
  and its opening time, but its hours, steps and curve are drawn from today's table. So after a
  change, a load that ran for 30 h can say "cycle E, 40 h". The alternative is to save the steps
  with each start. Until then, change the table only while no oven is cooling.
- **May someone take a name that another has given up?** They may. If Ann becomes Ann Lee, her
  entries all say so, even in closed loads, and Bo can then be Ann. Names that are merely similar,
  such as Ann and Anne or Ian and lan, are allowed too, and so are rare look-alikes, such as a
  small capital for an o. If that's too trusting, only a technician should change names.
- **Should anyone be warned when a late start makes a pickup late?** Blowers are warned by the
  expected start. The technician is told how many pickups would be late if they started at the
  moment of pressing Start, but not whose, and isn't asked again if they take a while. The
  alternative is to refuse a start until they've seen each one, as for a heavy piece.
- **Should there be a limit on corrections?** There's none, since one could stop a blower from
  putting a thickness right. A member with a script can write 6,000 in a minute. Everyone's summary
  is then 3 MB until that oven is opened, and the lines stay for good. A technician can disable them.
- **Should a blower's own list keep every piece that's still in an oven?** It goes by their last 100
  entries, so after that many, a piece on a long cycle drops off it, along with its late warning.
  The summary still has both.

## Rules that always hold

| Who | May see | May do |
|-|-|-|
| A visitor | The sign-in form | Nothing. People join by invitation |
| A blower | The whole book, and everyone's names | Log a piece, and correct or strike out their own entries |
| A technician | Email addresses too | Also start and open ovens, set ovens up, invite or disable blowers, and fill a blank book with the sample day |
| An admin | The same | Also give roles |

1. A load's cycle is the shortest one in the table that fits the thickest piece still logged in it.
2. Once cooling has started, nothing in that load is added, corrected or struck out, even from a
   screen that was opened earlier.
3. Nobody writes in someone else's name, or corrects or strikes out someone else's entry.
4. Nothing in the book is erased or reworded. A correction strikes the old wording through, and it
   stays on the page. An entry that's marked as corrected or moved has another written in its place,
   and every entry and strike has the time at which it was made.
5. Only a technician starts or opens an oven, or changes how one is set up.
6. An oven isn't marked as opened until its whole cycle has run, and a start is never undone.
7. A load never takes more shelf than its oven has, or a piece thicker than the oven can anneal.
8. Nobody logs or corrects a piece so that it delays a promised pickup without first being shown
   whose that is.
9. Nobody is given a name that reads like someone else's.
10. An oven holds one load until that's opened, and then the next by number. A load never changes
    its oven or its number, and until it starts it has its oven's limits.
11. No new title or name has a hidden character that reorders the words and figures after it.

## Other rules that a user would notice
- Thickness is in whole millimetres, from 1 to 100. A piece takes 1, 2 or 4 shelf places.
- An opening time is rounded up to a whole minute, and is fixed when the load starts.
- Until a load is started, its times assume the oven's usual start time today. Once that has passed
  they assume the next quarter of an hour, and from midnight the usual time again.
- A pickup is late if it's before the oven can be opened. One at that very minute is on time.
- A piece delays a pickup if it lengthens the cycle and the pickup is then late, even if it was
  late already. The blower may go ahead once they've been shown.
- Another oven suits a piece better if it delays fewer pickups. Ties go to the one that keeps the
  piece's own pickup, then to the one that adds least to other pieces' wait, then to the one that
  opens first.
- Of equally thick pieces, the one that was written first is said to set the cycle.
- A new pickup time has to be in the future, and within a year.
- A correction can move a piece to another oven, if neither has started cooling.
- An empty oven can't be started. A start is refused if the load has changed since the technician
  was asked, and told its cycle.
- An oven can't be made too small for the pieces that are waiting in it, and can only be taken out
  of service while it's empty.
- No two ovens have the same name. An oven that's out of service takes no pieces.
- People can change their own name, and their old entries then show the new one. So do an oven's old
  loads when it's renamed.
- Names of people, and of ovens, are the same if they differ only in case, in the spaces and
  punctuation round their words, in characters that don't show or in how a letter is encoded. A
  Greek or Cyrillic letter counts as the Latin one that it's drawn like. Accents count.
- Someone who is invited or disabled holds their name too, as do the sample day's people once it's
  loaded. The sample day is refused if a member has one of its names.
- A person's name needs a letter or a digit, and may also have accents and punctuation, but no
  symbols or emoji. A word can't mix alphabets, though Chinese, Japanese and Korean go with any.
- An admin who is added by ADMIN_EMAIL is called Admin, or Admin 2 and so on if that's taken.
- A blower's own list covers the loads that their last 100 entries are in.
- The sample day's blowers are made up and can't sign in. Its entries stay in the book like any other.
- Usual start times and the daybook's days go by the server's time zone. Times are shown and typed
  in the device's.
