# The Shared Annealer Book

Glassblowers who share a studio cool their work in the same ovens, and the thickest piece decides how slowly everything has to cool. This web app is their shared log. Each blower writes down what they've put in, and everyone sees how full each oven is, whose piece sets its cycle and when it can be opened.

Before adding something heavy, a blower sees whose promised pickups it would delay, and whether another oven suits it better. The technician starts the cooling, which closes that load's entries. After that, notes follow each piece until its customer has it.

## Trying it
You need Stet, and Node 22.15 or later. Run this in the project's folder. Nothing in the book can be erased, so it saves in a trial folder that you can delete afterward.

    DATA=tmp/trial ADMIN_EMAIL=you@example.com ADMIN_PASSWORD=a-long-password stet run --watch

1. Open http://127.0.0.1:8081, and sign in with that address and password. You're an admin, who can do all that a blower or a technician can.
2. Press **Set up the ovens**. Enter the name `Bertha`, `12` shelf places, `100` mm and a usual start of 6:00 PM, and press **Add oven**.
3. Go to **Ovens**, and press **Log a piece here**. Enter `Tumbler` as what it is and `3/8 in` as its thickest part, and press **Write it in the book**.
4. Bertha's page says "At 10 mm, your Tumbler sets cycle B, 12 h." If it isn't yet 6:00 PM, it also says "Opens tomorrow at 6:00 AM".
5. Press **Start cooling**. The question gives the cycle to set on the oven's controller, so press **Start cooling** again. Bertha now opens 12 hours from now, and takes no more entries.

To see a busy studio, start on another empty folder and press **Load a sample day**. You invite blowers and technicians from **People**, and on your own machine the invitations are printed instead of mailed. [NOTES.md](NOTES.md) says what each role may do, and has the book's other rules.

## When a load is expected to start
Until a load is started, its times are a forecast. If its oven's usual start time passed less than six hours ago, the book assumes the next quarter of an hour. Otherwise it assumes the next time that the usual start comes round, and midnight doesn't matter. So a load that's started more than six hours late, or ahead of its usual time, opens sooner than was forecast.

## Editing the cooling table
The table is made up, and nothing here says that it's right for your glass. To change it, edit share/cycles.stet and the tests that quote its figures, and release again. Waiting loads then follow the new table, and started ones keep their cycle and opening time. Leave src/old_runs.stet as it is, since it has the figures that the oldest loads ran on.

## Known limits
- A take-out or a strike-out is in the daybook only on its entry's day.
- "Today" and "tomorrow" on an old daybook page count from now, and not from that page's date.
- Times are typed and shown in the device's time zone, which the page doesn't name.
- A start's or a take-out's question isn't updated while it's open.
- Look-alikes within the Latin alphabet, such as Ian and lan, make different names.
- Corrections have no limit, so a script can make the summary heavy.
- An old book that was flooded with huge readings, before those had a limit, isn't repaired. Its summary may run out of memory while those loads are in their ovens.

## What's proved
`stet prove --thorough` proves the following, taking Stet's store and sign-in on trust.

No change to the book can break these rules, even by code that's added later:
- A load starts on the table's shortest cycle that's safe for every piece still logged in it, and no change takes it over its oven's limits.
- Once a load has started, its entries, cycle and opening time never change, and it isn't marked as opened before that time.
- No entry or note is erased or reworded, or written in another member's name. A corrected or moved entry has a new one in its place.
- Only a technician or an admin starts, opens or sets up an oven, or takes out someone else's piece.
- No piece is marked collected or cracked before its oven is opened. A promise only leaves Pickups when its piece is collected, it's dropped, or its blower strikes the entry through before the start.
- No member is given a name that matches another's. No new title, reason or name has a character from the book's list of hidden ones, and no new reading has over 20 characters.

The sample day is written all at once, in made-up names. So it escapes the rules on who signs what and when, on replacing corrected and moved entries, and on when a note may be written, except that nothing is collected or cracked early. That its loads keep the other rules is checked each time that it's loaded.

These hold of today's queries and mutations:
- The summary has each oven's load, with a line for every entry. A waiting load is shown on the shortest safe cycle, and a started one as cooling until its opening time.
- An entry or a correction that's accepted is saved as it was sent. If it makes its load open later, the blower's screen has said that they were warned of every other pickup that's then late. That goes by the expected start, so a later start can still make a pickup late.
- A load only starts if its standing entries are the ones that the technician's screen sent.
- Pickups lists each promise that a customer is still coming for once, earliest first. A blower's own list has each of their pieces that's in an oven or on Pickups.

The page's forecast for a piece gives the shortest safe cycle, and lists every pickup that would be on time but for that piece. An oven that it suggests is the best of those that can take the piece. No screen says that a blower was warned, or starts, opens, strikes out or takes out anything, until a question has been agreed to. That last proof rests on Stet's experimental model of pages.

## What's only tested
`stet test --thorough --scripts` runs the real page against the real server, with stale screens, races, lost replies, crashes and strangers. Some tests need Chromium. Only tests cover these:
- A proper call is accepted, since a server that refused everything would keep the rules above. Random days are played on the server and on a plain model, and compared.
- A typed reading comes to the right size, and an expected start follows the rule above.
- The right spellings count as one name, and the list of hidden characters is complete.
- The screens pass on the right load, and show the right words in their pages and questions. So do the daybook and the count on the Mine link.
- Only invited people can read the book, only admins give roles, and blowers can't see email addresses.
- A book from an earlier build opens as it should, and so does one whose cooling table has been edited. Those tests take two builds, so run slow/old_book.sh and slow/table_edit.sh by hand.

## The code
[AGENTS.md](AGENTS.md) says where things are. The page uses Stet's look, icons, avatar, dialogs, toasts, tooltips and data table. It leaves extra/data_table for the ruled pages, which are read in the order that they were written and have lines of several kinds. It leaves widgets/relative_time too, since a pickup needs a time of day and not "in 3 hours".

## Putting it online
Stet's pages are experimental.

For a hosting service, run `stet release --verify --target x86_64-linux-gnu` and then `stet deploy docker`, which adds a Dockerfile and out/backup. Ship everything in out/, and give it these settings. `stet doc DEPLOY BACKUPS` has the rest.
- TZ is the studio's time zone, such as Europe/Lisbon. Without it most hosts use UTC, and the ovens' usual start times will be hours out. The Setup screen says which zone is in use.
- HOST=0.0.0.0 serves other machines, and PORT is 8080 by default. HOSTS lists the names that people call it by, separated by commas, such as notes.example.com or a router's nas.lan or nas.fritz.box. The server refuses any other, apart from an address or a local name such as localhost.
- STET_BEHIND_PROXY=https says that a proxy in front of it handles TLS. With no proxy, as on a local network, set it to `none`. Passwords and cookies then travel unencrypted.
- DATA is the folder that it saves in, which has to be on a disk that lasts. After the first start, set DATA_THERE=1, so that it won't start empty if that disk is missing. Back it up with `out/backup --from FOLDER --to NEW_FOLDER`, and never with cp.
- ADMIN_EMAIL and ADMIN_PASSWORD add an admin. Use an address that's yours, since its mail can reset the password. If no admin can sign in, a new address adds another.
- SMTP is the mail relay's HOST:PORT, and SMTP_LOGIN is user:password@HOST if it needs a login. MAIL_FROM is the sender's address, and SITE_URL is where a mail's links lead.
