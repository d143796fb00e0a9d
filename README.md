# The Shared Annealer Book

A glass studio's shared log of what went into each cooling oven. Blowers log each piece and its thickest part. Everyone sees, as it's written, how full each oven is, whose piece sets the cycle and when it can be opened. Before adding something heavy, a blower sees whose promised pickups it would delay, and whether another oven suits it better. The technician starts the cooling, which closes that load's page.

## Starting it
It needs Stet, and Node 22.15 or later.

    ADMIN_EMAIL=you@example.com ADMIN_PASSWORD=a-long-password stet run --watch

Open http://127.0.0.1:8081, sign in, and set up your ovens or press **Load a sample day**. Nothing in the book can be erased, so try the sample in a folder that you won't keep, as with `DATA=tmp/trial`. Invite blowers and technicians from **People**. On your own machine the invitations are printed, and not mailed. The server also starts with no settings, but then there's nobody who can sign in.

Admins can demote or disable each other. [NOTES.md](NOTES.md) says what each role may do, and has the book's rules and the open questions.

## What's proved
`stet prove --thorough` shows that no call to the server can break these. They're also checked before each change is saved.
- A load starts on the shortest cycle in the table that's safe for every piece still logged in it.
- Once a load has started, none of its entries is added, changed or struck out.
- Nobody writes in another's name or strikes out another's entry. The exception is the sample day, which a technician may write into a blank book, in made-up names only.
- No entry is erased or reworded, and a strike isn't undone.
- Only a technician or an admin starts, opens or sets up an oven. Outside the sample day, a start can't be backdated or undone, and an oven isn't marked as opened before its whole cycle has run.
- No change takes a load over its shelf places or its greatest thickness. That those are its oven's is only tested.

These are proved of the functions that work them out. That the screens are given the right load, and show the answer, is only tested.
- The piece that's named as setting the cycle is a thickest one that isn't struck through.
- A forecast's cycle is safe for the new piece and for all that stay. Of those that stay, it warns of each whose pickup is on time now and wouldn't be, and of none whose pickup would still be kept.
- No oven that was compared delays fewer pickups than the one that's suggested.

## What's only tested
`stet test --thorough --scripts` runs the real page against the real server, with stale screens, races, lost replies, crashes and strangers. Some of its tests need Chromium.
- That a proper entry, correction or start is accepted, and is saved as it was sent.
- That the server refuses a piece until its blower has been warned of each pickup that it delays.
- That a start is refused if the load has changed since the technician looked.
- Who may read what. The book is open to everyone who has been invited, so no table is private. Only technicians and admins see email addresses.
- Expected start times, the other reasons for suggesting an oven, and what the screens show and draw.

The cooling table is made up, and nothing here says that it's right for your glass.

## Reading the code
- share/ has what the page and the server both work out: the cooling table in cycles.stet, and the forecasts in advice.stet.
- src/ is the server. Start with load.stet for the data, state.stet and load_rules.stet for its rules, and access.stet for who may do what.
- site/src/ is the page, with a file for each screen. The .tests files are the tests.

The page uses Stet's look, icons, avatar, dialogs, toasts, tooltips and data table. It leaves extra/data_table for the ruled pages, which are read in the order that they were written and have lines of several kinds, and widgets/relative_time, since a pickup needs a time of day and not "in 3 hours".

## Putting it online
Stet's pages are experimental.

For a hosting service, run `stet release --verify --target x86_64-linux-gnu` and then `stet deploy docker`, which adds a Dockerfile and out/backup. Ship everything in out/, and give it these settings. `stet doc DEPLOY BACKUPS` has the rest.
- TZ is the studio's time zone, such as Europe/Lisbon. Without it most hosts use UTC, and the ovens' usual start times will be hours out. The Setup screen says which zone is in use.
- HOST=0.0.0.0 serves other machines, and PORT is 8080 by default. HOSTS lists the names that people call it by, separated by commas, such as notes.example.com or a router's nas.lan or nas.fritz.box. The server refuses any other, apart from an address or a local name such as localhost.
- STET_BEHIND_PROXY=https says that a proxy in front of it handles TLS. With no proxy, as on a local network, set it to `none`. Passwords and cookies then travel unencrypted.
- DATA is the folder that it saves in, which has to be on a disk that lasts. After the first start, set DATA_THERE=1, so that it won't start empty if that disk is missing. Back it up with `out/backup --from FOLDER --to NEW_FOLDER`, and never with cp.
- ADMIN_EMAIL and ADMIN_PASSWORD add an admin. Use an address that's yours, since its mail can reset the password. If no admin can sign in, a new address adds another.
- SMTP is the mail relay's HOST:PORT, and SMTP_LOGIN is user:password@HOST if it needs a login. MAIL_FROM is the sender's address, and SITE_URL is where a mail's links lead.
