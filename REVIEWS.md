# Reviews

## 2027-01-09, of fbd5643

### Bugs
Both need a member who means harm, or a very odd paste. I found none in ordinary use.

1. **One blower can stop everyone from seeing the ovens or logging a piece.**
   - Input: load the sample day. As a blower, log a piece in Big Bertha and correct it 35 times,
     with a new title each time and the reading `4.3`, then 1,900,000 spaces, then `mm`. Do the same
     in The Vault. Sent as calls, this took 25 seconds. The form takes that reading too, and its
     entry reads "4 mm (4.3 mm)", so nothing looks wrong.
   - Right answer: the summary still loads. SPEC.md says that it shows everyone each oven, and no
     member should be able to take that from the rest.
   - What happened: after The Vault's 33rd correction, the summary's query got 507, "this needs
     more than a request's memory limit". Ovens, Log a piece and the daybook then showed only
     "Something went wrong.", even to an admin. Taking both pieces out and restarting the server
     didn't help. Pickups and Big Bertha's own page still opened.
   - One such reading takes the summary to 1.9 MB. Padded with zeros, it makes its load's page
     844,000 pixels long. NOTES.md asks whether a reading should have a greatest length, and this is
     what having none allows.
2. **Hidden characters in a title still reorder the figures after it.**
   - Input: in the form, log a 32 mm piece whose title is `Cup`, U+2029, U+200F and `4`.
   - Right answer: it's refused, or its entry still ends in "32 mm". That's rule 11 in NOTES.md.
   - What happened: it was accepted, and Chromium draws its entry as "Cup 32 ,4 mm". The title
     `Jug`, U+200F and ` 12 34` was accepted too, and is drawn as "Jug34 12". The saved thickness
     and the cycle are right.

### For the owner to decide
- **An oven that's usually started at or after midnight is forecast wrongly all day.** Its usual
  start is 12:00 AM, and on Monday at 9:00 AM it has Ann's 4 mm Cup, promised for Tuesday at
  10:00 AM. Bo logs 25 mm, is told that it would open on Tuesday at 5:15 AM, and isn't asked about
  the Cup. Started as usual, it opens at 8:00 PM, where without his piece it would at 8:00 AM. This
  follows NOTES.md, which takes today's start time as having passed.
- **On Pickups, a second press of Collected can collect the next customer's piece.** The first row
  goes, and the next one's button moves under the finger. A double click or a quick double tap is
  ignored, but two taps half a second apart marked both pieces. A toast names each, but both leave
  Pickups, and the way back is on the load's page.
- **A take-out's question can name a cycle that's too short.** Tess is told that the load "will then
  need cycle A, 8 h". Bo logs 90 mm before she agrees, the question stays as it was, and the load
  needs cycle H. README.md names this gap. The start's own question still guards the glass.
- Two gaps that you've settled are still there. A start's question that was left open for 40 minutes
  still said 5:51 AM and named no late pickup, though the load then opened at 6:31 AM, too late for
  one. And a blower can take the name "Mara Okafᴏr", with U+1D0F for its "o", which on a load's page
  can hardly be told from Mara Okafor.

### What I tried, and found right
On the built server, by calls and in Chromium:
- 4,028 odd or random readings, against a separate model of the ticket. Both accepted the same 585,
  and agreed on their millimetres and cycles.
- Twenty entries at once for five places, and 40 races between a start and a thick entry.
- A repeated call across a kill and a restart, a stranger, and a blower on someone else's entry.
- Books written by the first release and by the one before readings, each with a tab left open
  through the upgrade.
- The forms after a reload, Back, Cancel and a double click. Blank and Hebrew titles, half-typed
  pickups, and far-off dates there and in the daybook.

In scenes: sending again after a long outage and a restart, collecting the only row on Pickups' last
page, and a technician who invites or withdraws an admin or someone who has joined.
