# Reviews

## 2027-01-09, of fbd5643

### Bugs
Both need a member who means harm, or a very odd paste. I found none in ordinary use.

1. **One blower can stop everyone from seeing the ovens or logging a piece.**
   - Input: load the sample day. As a blower, log a piece in Big Bertha and correct it 35 times,
     with a new title each time and the reading `4.3`, then 1,900,000 spaces, then `mm`. Do the same
     in The Vault. Sent as calls, this took 25 seconds. The form takes that reading too, and its
     entry reads "4 mm (4.3 mm)", so nothing looks wrong.
   - Right answer: the summary still loads. SPEC.md says that it shows everyone each oven, and no
     member should be able to take that from the rest.
   - What happened: after The Vault's 33rd correction, the summary's query got 507, "this needs
     more than a request's memory limit". Ovens, Log a piece and the daybook then showed only
     "Something went wrong.", even to an admin. Taking both pieces out and restarting the server
     didn't help. Pickups and Big Bertha's own page still opened.
   - One such reading takes the summary to 1.9 MB. Padded with zeros, it makes its load's page
     844,000 pixels long. NOTES.md asks whether a reading should have a greatest length, and this is
     what having none allows.
2. **Hidden characters in a title still reorder the figures after it.**
   - Input: in the form, log a 32 mm piece whose title is `Cup`, U+2029, U+200F and `4`.
   - Right answer: it's refused, or its entry still ends in "32 mm". That's rule 11 in NOTES.md.
   - What happened: it was accepted, and Chromium draws its entry as "Cup 32 ,4 mm". The title
     `Jug`, U+200F and ` 12 34` was accepted too, and is drawn as "Jug34 12". The saved thickness
     and the cycle are right.

### For the owner to decide
- **An oven that's usually started at or after midnight is forecast wrongly all day.** Its usual
  start is 12:00 AM, and on Monday at 9:00 AM it has Ann's 4 mm Cup, promised for Tuesday at
  10:00 AM. Bo logs 25 mm, is told that it would open on Tuesday at 5:15 AM, and isn't asked about
  the Cup. Started as usual, it opens at 8:00 PM, where without his piece it would at 8:00 AM. This
  follows NOTES.md, which takes today's start time as having passed.
- **On Pickups, a second press of Collected can collect the next customer's piece.** The first row
  goes, and the next one's button moves under the finger. A double click or a quick double tap is
  ignored, but two taps half a second apart marked both pieces. A toast names each, but both leave
  Pickups, and the way back is on the load's page.
- **A take-out's question can name a cycle that's too short.** Tess is told that the load "will then
  need cycle A, 8 h". Bo logs 90 mm before she agrees, the question stays as it was, and the load
  needs cycle H. README.md names this gap. The start's own question still guards the glass.
- Two gaps that you've settled are still there. A start's question that was left open for 40 minutes
  still said 5:51 AM and named no late pickup, though the load then opened at 6:31 AM, too late for
  one. And a blower can take the name "Mara Okafᴏr", with U+1D0F for its "o", which on a load's page
  can hardly be told from Mara Okafor.

### What I tried, and found right
On the built server, by calls and in Chromium:
- 4,028 odd or random readings, against a separate model of the ticket. Both accepted the same 585,
  and agreed on their millimetres and cycles.
- Twenty entries at once for five places, and 40 races between a start and a thick entry.
- A repeated call across a kill and a restart, a stranger, and a blower on someone else's entry.
- Books written by the first release and by the one before readings, each with a tab left open
  through the upgrade.
- The forms after a reload, Back, Cancel and a double click. Blank and Hebrew titles, half-typed
  pickups, and far-off dates there and in the daybook.

In scenes: sending again after a long outage and a restart, collecting the only row on Pickups' last
page, and a technician who invites or withdraws an admin or someone who has joined.

## 2027-01-09, of 1423c54
A second look, at what the review above left out. The code is the same, so its two bugs stand.

### Bugs
1. **A correction's form advises a blower to leave a piece in the oven where it makes pickups late,
   and says in green that it delays none.** This is in ordinary use.
   - Input: it's morning. Bertha usually starts at 6:00 PM, and has Ann's Tumbler, Jug and Dish.
     Ember usually starts at 4:00 PM, and has her Bead. All four are 4 mm, and promised for tomorrow
     at 10:00 AM. Bo types a 25 mm Weight, is told "Ember suits it better: fewer pickups would be
     delayed", and logs it in Bertha anyway. He thinks again, presses Correct, and ticks Ember.
   - Right answer: Ember suits it better, as it did a moment before. The Weight alone takes Bertha
     from cycle A to D, which makes three pickups late, and in Ember it would make one late. By
     NOTES.md, a piece delays a pickup if it lengthens the cycle and the pickup is then late, the
     oven where it delays fewer is better, and "Suits it best" is green only if it delays none there.
   - What happened: Bertha got "Suits it best" in green, and listed no delayed pickup. The form said
     "Bertha suits it better: no pickup would be delayed", with a Use Bertha button.
   - It also happens when the move would harm no pickup. With only the Tumbler in Bertha, and no
     promise on the Bead, the form suggested nothing at first. Once Ember was ticked it said "Bertha
     suits it better: no other piece would wait longer", again with the green mark, though the Weight
     holds the Tumbler up by 12 h. Moving it regardless put the Tumbler back on time.

### For the owner to decide
- **A take-out or a strike-out isn't on the daybook's page for its own day.** On Tuesday, Tess takes
  out a piece that was logged on Monday, with her reason, and Bo strikes out another. Tuesday's page
  says "Nothing has been written on this day." Both are only shown on Monday's page and their loads'.
  A note, by contrast, goes on its own day.
- **"Today" and "tomorrow" on an old daybook page count from now, and not from its heading.** Read on
  Tuesday, the page that's headed Monday says "promised for tomorrow at 10:00 AM" of a Wednesday
  pickup.
- **A device in another time zone saves another pickup time, and nothing says so.** With the studio
  in London, Ann types 10:00 AM on a laptop that's set to New York. Her page says 10:00 AM and names
  no zone, and the book has 3:00 PM. This follows NOTES.md.
- **A flood of corrections makes the summary heavy, even with short readings.** A script made 11,000
  in five minutes. The summary grew to 4.7 MB, and the data folder reached 1.9 GB on the way. Logging,
  starting and a restart still worked. You've settled that corrections have no limit.

### What I tried, and found right
On the built server, by calls and in Chromium:
- Accounts: used and replaced links, disabling someone who is invited or signed in, old sessions
  after a new password, a blower making staff calls, and 30 races of two admins demoting each other.
  Also 26 names in many alphabets, of which "D´Angelo" and three odder ones were refused, as NOTES.md
  says.
- Setup: two people editing one oven, two half-edited ovens on one page, and taking a cooling oven
  out of service.
- A correction while its own oven, or the one that it's moving to, is started. Dates typed key by key.
- A 120-place oven with 119 delayed pickups, and every screen at 360 pixels wide. The only blemishes
  were sideways scrolling, from a 38-character name in a technician's header on a laptop, and from an
  oven's name of 30 W's on a phone's form.
- A second server on the same data, and a saved file that was cut short or had a bit changed. It
  refused to start each time, and said why.

In scenes: cooling across the spring clock change, pickups in a skipped and a repeated hour, a
summary left offline, a lost reply after "Log it anyway", and a start during a strike-out's question.
