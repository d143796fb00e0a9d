# The Shared Annealer Book

A glass studio's shared log of what went into each cooling oven. Blowers log each piece and its thickest part, as the calipers read it, in millimetres or inches. Everyone sees, as it's written, how full each oven is, whose piece sets the cycle and when it can be opened. Before adding something heavy, a blower sees whose promised pickups it would delay, and whether another oven suits it better. The technician can take out a piece whose entry is wrong, and starts the cooling, which closes that load's entries. After that, notes follow each piece to its customer: a new promise or a dropped one, and once it's on the rack, collected or cracked. Pickups lists every promise, and the Mine link counts the customers that a blower needs to ring.

Until a load is started, its times are a forecast, by one rule for every oven. If the oven's usual start time passed less than six hours ago, the book assumes the next quarter of an hour. Otherwise it assumes the next time that the usual start comes round. Six hours is the limit, and midnight doesn't matter. So a load that's started more than six hours late, or ahead of its usual time, opens sooner than was forecast.

## Starting it
It needs Stet, and Node 22.15 or later.

    ADMIN_EMAIL=you@example.com ADMIN_PASSWORD=a-long-password stet run --watch

Open http://127.0.0.1:8081, sign in, and set up your ovens or press **Load a sample day**. Nothing in the book can be erased, so try the sample in a folder that you won't keep, as with `DATA=tmp/trial`. Invite blowers and technicians from **People**. On your own machine the invitations are printed, and not mailed. The server also starts with no settings, but then there's nobody who can sign in.

Admins can demote or disable each other. [NOTES.md](NOTES.md) says what each role may do, and has the book's rules and the open questions.

## What's proved
`stet prove --thorough` proves all of this. It takes Stet's store and sign-in on trust, and who may join or give someone a role is only tested. Wherever a piece has to fit a cycle or an oven, that goes by its reading before any rounding. Working out a reading's size from what was typed is only tested.

### Of every change
No call to the server can break these, nor can one that's added later. They're also checked before each change is saved.
- A load starts on the shortest cycle in the table that's safe for every piece still logged in it.
- Once a load has started, none of its entries is added, changed, struck out or taken out. Nor do its cycle's letter, steps and temperatures change, which are saved with the start.
- No account writes an entry as another account. None strikes through another's entry, except that a technician or an admin may take it out, in their own name and with a reason.
- Nobody is given a name that matches another member's or a made-up person's, and a blower sets only their own. Which spellings match is only tested. Names that are merely alike are allowed, and two people who shared a name before this rule keep it until one changes theirs.
- No new title, reason, or name of a person or an oven has a character from the book's list of hidden ones that reorder text. That the list has every direction mark, separator and control character is only tested.
- No new entry's reading has more than 20 characters.
- No entry is erased or reworded, and a strike isn't undone. Each entry and strike has the time at which it was made.
- A corrected entry is replaced by exactly one new entry. A moved one gets a new entry in the load that it went to. The number of pieces in the book only falls when one is struck out or taken out.
- Only a technician or an admin starts, opens or sets up an oven. A start can't be backdated or undone, and an oven isn't marked as opened before its whole cycle has run.
- A load's pieces go on the rack just as it's opened. A load that was opened before the book had notes never gets a rack, and takes no notes.
- A note is signed, with the time, by whoever writes it, who is the piece's blower, a technician or an admin. It's never erased or reworded, and changes none of its load's entries, nor its cycle or opening time.
- A note is one that NOTES.md's table allows for where its piece is. A new promise isn't the present one, or before the opening time. No piece is marked collected or cracked before its oven has been opened, or is both at once.
- An oven holds one load until that's opened, and then the next by number. A load never changes its oven or its number.
- A load has its oven's limits until it starts, and keeps them after that. No change takes it over its shelf places or its greatest thickness.

It follows that a promise only leaves Pickups when its piece is collected, it's dropped, or its blower strikes the entry through before the start.

The sample day is the exception. A technician may write it into a blank book, in made-up names only, and the rules on times, corrections, moves and which notes a piece takes don't apply to it. That its loads fit and are on the right cycles, that its words and readings keep the rules above, and that its notes suit their pieces, is checked each time that it's loaded.

A new release also checks that the saved ovens and loads agree, and doesn't start if they don't.

A piece that was saved before the book took readings is converted to one with the same title, shelf, pickup and millimetres, and no reading to add. It fits just the cycles and the ovens that it did.

### Of today's queries and mutations
A new one would need these claims too.
- The summary has each oven's load. It and a load's own page have the oven's name, the load's number and one line for each saved entry, with its piece, its member's name and whether it's struck through. One that was taken out has who did that, when and why. Each line has where its piece is, its latest promise, and what each of its notes says, in order.
- The cycle that they give is the shortest that's safe for the pieces still logged, and the opening time is that cycle's end, after all three of its steps. It's counted from the real start, or until then from an expected start that isn't in the past. If you edit the cooling table, waiting loads follow the new one, and started loads keep their cycle and opening time.
- A load that has started is shown as cooling until its opening time, and only then as ready to open.
- A blower's own list has every standing piece of theirs whose oven hasn't been opened, with its thickness to the nearest millimetre. Once its load has started, it's marked as late exactly when its latest promise comes before the opening time. The list also has every piece of theirs that's on Pickups.
- Pickups has one row for each promised piece that's in an oven, on the rack, cracked or taken out, and no others. They're earliest first, and then by when the entry was written. Each has its title, oven, place, latest promise and opening time, and the first mark that applies.
- A note is refused if its piece has had another that the writer's screen didn't know of. It's saved as it was sent, and changes only what it's about, so a piece that's put back keeps its promise. A new promise isn't in the past, or over a year away.
- A piece that would make a load open later than it's due to is only logged, corrected or moved there if the blower's screen says that they were warned of every other piece's pickup that would then be late, even one that's late already. If it would miss its own pickup, the forecast says so, but the blower isn't asked. Delays are reckoned from the expected start, so a later start can still make a pickup late.
- An entry or a correction that's accepted is saved as it was sent, in the load that was asked for. Logging changes no old entry, and a correction, a strike-out or a take-out changes only the one that it names. A take-out is saved with the reason that was sent.
- A load only starts if its standing entries are the ones that were on the technician's screen. So however old that screen was, it showed the cycle that's started, unless the cooling table was changed in between.

### Of the functions that the page calls
That the screens give them the right load, and show the answer in the right words and colour, is only tested.
- The millimetres that are shown for a reading are the nearest whole ones, with a half going up. What was typed is added, unless it comes to whole millimetres.
- The piece that's named as setting the cycle is the first of the thickest that aren't struck through, and needs that cycle by itself.
- The pickups that are listed as late are just those whose latest promise comes before the opening time, on the summary and in the start's question.
- The opening time that a technician is told before a start is the one that the load gets, if it's started during the minute that their screen showed. If they leave the question open, its time and its late pickups aren't brought up to date.
- A forecast's cycle is the shortest that's safe for the new piece and for all that stay, and is the one that the load needs once the piece is written. If the other pieces would be ready sooner without it, it lists each one whose pickup would be late, and otherwise none. So it never leaves out a pickup that would be on time but for that piece.
- A correction's forecast is the one that the piece would get if its old entry had gone and it were logged afresh.
- The pickups that a blower is asked to agree to are all the other pieces' late ones if the load would open later than it's due to now, and otherwise none.
- The cycle that a technician is told before a take-out is the shortest that's safe for the other pieces on their screen. If there are none, and only then, they're told that the oven will be empty.
- An oven that's suggested is being filled and can take the piece, and no other such oven suits it better, by the order in NOTES.md. It's suggested if it beats the chosen oven, or if the chosen one can't take the piece, and not otherwise.

### Of every screen
These rest on Stet's experimental model of pages. What each question says is only tested.
- No screen tells the server that a blower was warned of a pickup, unless they were asked a question and agreed.
- None starts or opens an oven, strikes out an entry, takes a piece out or loads the sample day without asking first.

## What's only tested
`stet test --thorough --scripts` runs the real page against the real server, with stale screens, races, lost replies, crashes and strangers. Some of its tests need Chromium.
- That a proper call is accepted, since a server that refused everything would keep all the rules above. src/whole_studio.tests plays random days on the server and on a plain model, and compares what they accept and show.
- That a technician's screen sends the load as it was when they were asked, so that only a later change stops the start.
- That a note's form sends what its writer saw when they began, which notes a row offers, and that dropping a promise asks first.
- The count on the Mine link, the blower's name on Pickups, and the name and time that are shown with a note.
- Which readings are accepted, and what each comes to. The tests try every thousandth of a millimetre and of an inch, and every fraction, within the limits. Also that a reading is the same once it's saved and read back, that every screen shows the same millimetres for it, and that a correction that reads the same is refused.
- That any other text that a member types has a limit on its length. src/lengths.tests sends each one too long.
- That two presses on one spot write one note at most, and that Your pieces, sorted by Stage, has each stage's pieces together.
- That a book from before notes, from before readings, or with a long reading or a hidden character that's now refused, opens as it should. That takes two builds, so it's in slow/old_book.sh, which you run by hand.
- Who is offered "Take out". What a technician is told of the cycle goes by their sheet when they're asked, and another entry may change it before they agree.
- That a disguised name is refused, such as "Ann" with a Cyrillic A or a blank symbol after it. A whole word of look-alikes is only caught if they're common Greek or Cyrillic letters, and look-alikes within the Latin alphabet aren't.
- That ovens have different names, that one that's out of service takes no pieces, and that a pickup's time is sensible.
- Who may read what. The book is open to everyone who has been invited, so no table is private. Only technicians and admins see email addresses.
- That a started load is drawn the same after the cooling table is edited, even one that was saved with only its cycle's letter. That takes two builds, so it's in slow/table_edit.sh, which you run by hand.
- That each cycle has the figures in its row of the table.
- The rule for expected start times, the order of a page's lines, the daybook, the rest of a blower's own list, and what the screens show and draw.

The cooling table is made up, and nothing here says that it's right for your glass. To change it, edit share/cycles.stet and the tests that quote its figures, and release again. Leave src/old_runs.stet as it is, since that has the figures that the oldest loads ran on.

## Reading the code
- share/ has what the page and the server both work out: the cooling table in cycles.stet, how a thickness is read in reading.stet, the forecasts in advice.stet, and which notes a piece takes in note.stet.
- src/ is the server. Start with load.stet for the data, state.stet, load_rules.stet, note_rules.stet and oven_rules.stet for its rules, and access.stet for who may do what.
- site/src/ is the page, with a file for each screen. The .tests files are the tests.

The page uses Stet's look, icons, avatar, dialogs, toasts, tooltips and data table. It leaves extra/data_table for the ruled pages, which are read in the order that they were written and have lines of several kinds, and widgets/relative_time, since a pickup needs a time of day and not "in 3 hours".

## Putting it online
Stet's pages are experimental.

For a hosting service, run `stet release --verify --target x86_64-linux-gnu` and then `stet deploy docker`, which adds a Dockerfile and out/backup. Ship everything in out/, and give it these settings. `stet doc DEPLOY BACKUPS` has the rest.
- TZ is the studio's time zone, such as Europe/Lisbon. Without it most hosts use UTC, and the ovens' usual start times will be hours out. The Setup screen says which zone is in use.
- HOST=0.0.0.0 serves other machines, and PORT is 8080 by default. HOSTS lists the names that people call it by, separated by commas, such as notes.example.com or a router's nas.lan or nas.fritz.box. The server refuses any other, apart from an address or a local name such as localhost.
- STET_BEHIND_PROXY=https says that a proxy in front of it handles TLS. With no proxy, as on a local network, set it to `none`. Passwords and cookies then travel unencrypted.
- DATA is the folder that it saves in, which has to be on a disk that lasts. After the first start, set DATA_THERE=1, so that it won't start empty if that disk is missing. Back it up with `out/backup --from FOLDER --to NEW_FOLDER`, and never with cp.
- ADMIN_EMAIL and ADMIN_PASSWORD add an admin. Use an address that's yours, since its mail can reset the password. If no admin can sign in, a new address adds another.
- SMTP is the mail relay's HOST:PORT, and SMTP_LOGIN is user:password@HOST if it needs a login. MAIL_FROM is the sender's address, and SITE_URL is where a mail's links lead.
