// These tests break each rule in `State.rules` on purpose. The mutations never do, so nothing else
// would notice if a rule were weakened or removed.
import ../share/cycles { Cycle }
import ../share/note { News }
import ../share/piece { Reason }
import ../share/reading { Reading }
import ../share/samples { lettered, reading_of, setup_of }
import ./load { Entry, Note, Run, Strike, StrikeReason }
import ./sample_loads { entry_by, load_of, struck }

const midnight = Moment.epoch()

// Each load has Ann's 10 mm vase, and one of 45 mm that she has struck out. The one that's cooling
// was started at midnight, for 12 hours.
fn sample_state() -> State {
  var sample = State {}
  waiting = load_of([entry_by("ann", 10), struck(entry_by("ann", 45))])
  put_in_new_oven(edit sample, "waiting", waiting)
  put_in_new_oven(edit sample, "cooling", Load { ..waiting, run: run_by("tess", "B") })
  sample
}

// The oven and its load both get this id.
fn put_in_new_oven(edit db: State, id: Str, load: Load) {
  db.ovens.insert(id, Oven {
    setup: setup_of(id, load.limits.places, load.limits.thickness, 18),
    load_id: id,
  })

  db.loads.insert(id, Load { ..load, oven_id: id })
}

fn run_by(id: Str, letter: Str) -> Run {
  cycle = lettered(letter)
  Run {
    cycle,
    ready_at: cycle.ends(midnight),
    started: Signature { by: :member(id), at: midnight },
  }
}

// The rule that this edit breaks, or "" if it's allowed. Tess is the only technician.
fn broken_by(
  user_id: Str,
  now: Moment = midnight,
  before: State = sample_state(),
  make_edit: fn(edit State),
) -> Text {
  role = if user_id == "tess" { Role.technician } else { Role.blower }
  var after = copy before, tx = saved_state.fake_tx(user_id, now, role.rank())
  make_edit(edit after)
  saved_state.run_rules(before, after, edit tx)
  tx.broken_rule.map(rule => "{rule.text()}") else ""
}

fn broken_in(load_id: Str, user_id: Str, now: Moment = midnight, make_edit: fn(edit Load)) -> Text {
  broken_by(user_id, now, db => { _ = db.loads.update(load_id, load => make_edit(edit load)) })
}

test "only staff can set someone else's name" {
  expect broken_by(each("ann", "tess"), db => db.names.put("ann", "Ann")) == ""
  expect broken_by("bo", db => db.names.put("ann", "Ann"))
    == "only staff can set someone else's name"
}

test "nobody is given a name that's someone else's" {
  rule = "nobody is given a name that's someone else's"
  var made_up = entry_by("ann", 5), with_ann = State {}, with_sample = State {}
  made_up.written.by = :made_up("Ann")
  with_ann.names.put("ann", "Ann")
  put_in_new_oven(edit with_sample, "sample", load_of([made_up]))
  expect broken_by("ann", before: with_ann, db => db.names.put("ann", "ANN")) == ""
  expect broken_by(each("bo", "tess"), before: with_ann, db => db.names.put("bo", "ANN")) == rule
  expect broken_by("bo", before: with_sample, db => db.names.put("bo", "Ann")) == rule
  expect broken_by("tess", before: with_ann, db => put_in_new_oven(edit db, "sample", load_of([
    made_up,
  ]))) == rule
}

test "two people who already share a name don't stop the book" {
  var twins = sample_state()
  for id in ["ann", "bo"] { twins.names.put(id, "Ann") }
  expect broken_by("cy", before: twins, db => db.names.put("cy", "Cy")) == ""
  expect broken_by("bo", before: twins, db => db.names.put("bo", "Bo")) == ""
}

test "only a technician sets up an oven" {
  rule = "only a technician sets up an oven"
  expect broken_by("tess", db => put_in_new_oven(edit db, "new", load_of([]))) == ""
  expect broken_by("ann", db => put_in_new_oven(edit db, "new", load_of([]))) == rule
  expect broken_by("ann", db => db.ovens.remove("waiting")) == rule
}

test "nothing in the book is erased or reworded" {
  rule = "nothing in the book is erased or reworded"
  expect broken_in("waiting", "ann", load => { load.entries[0] = struck(load.entries[0]) }) == ""
  expect broken_in("waiting", "ann", load => { load.entries[0].piece.thickness = Reading.whole(9) })
    == rule

  expect broken_in("waiting", "ann", load => { load.entries[1].strike = none }) == rule
  expect broken_in("waiting", "ann", load => load.entries.truncate(1)) == rule
  expect broken_by("tess", db => db.loads.remove("waiting")) == rule
}

test "no title, reason or name reorders what follows it, though an old one may stay" {
  rule = "no title, reason or name reorders what follows it"
  hidden = each("\u{202b}", "\u{202e}", "\u{2067}", "\u{2069}", "\u{200f}", "\u{2029}", "\n")
  var reversing = entry_by("ann", 5), old_book = State {}
  reversing.piece.title = "Vase{hidden}"
  expect broken_in("waiting", "ann", load => load.entries.push(reversing)) == rule
  expect broken_by("tess", db => put_in_new_oven(edit db, "new{hidden}", load_of([]))) == rule
  expect broken_in("waiting", "tess", load => take_out(edit load, 0, "tess", "Why{hidden}")) == rule
  expect broken_by("ann", db => db.names.put("ann", "Ann{hidden}")) == rule

  id: Text = "old{hidden}"
  put_in_new_oven(edit old_book, id, load_of([reversing]))
  expect broken_by("tess", before: old_book, db => {
    _ = db.loads.update(id, load => load.entries.push(entry_by("tess", 5)))
    _ = db.ovens.update(id, oven => { oven.setup.is_in_service = false })
  }) == ""
}

test "a new reading has a limited length, though an old one may stay" {
  var padded = entry_by("ann", 5), old_book = State {}
  padded.piece.thickness = reading_of("{"0".repeat(20)}5")
  expect broken_in("waiting", "ann", load => load.entries.push(padded))
    == "a new reading has a limited length"

  put_in_new_oven(edit old_book, "old", load_of([padded]))
  expect broken_by("ann", before: old_book, db => {
    _ = db.loads.update("old", load => load.entries.push(entry_by("ann", 5)))
  }) == ""
}

test "a blower writes and strikes only their own entries" {
  (rule, other) = ("a blower writes and strikes only their own entries", each("bo", "tess"))
  expect broken_in("waiting", other, load => load.entries.push(entry_by(other, 5))) == ""
  expect broken_in("waiting", other, load => load.entries.push(entry_by("ann", 5))) == rule
  expect broken_in("waiting", other, load => { load.entries[0] = struck(load.entries[0]) }) == rule
  expect broken_by(other, db => db.loads.put("new", load_of([entry_by("ann", 5)]))) == rule
}

fn take_out(edit load: Load, position: Size, by: Str, why: Reason = "It's broken") {
  load.strike(position, Strike { reason: :taken_out(:member(by), why), at: midnight })
}

test "only a technician takes out another's piece, in their own name" {
  rule = "only a technician takes out another's piece, in their own name"
  expect broken_in("waiting", "tess", load => take_out(edit load, 0, "tess")) == ""
  expect broken_in("waiting", "tess", load => take_out(edit load, 0, each("ann", "ruth"))) == rule
  expect broken_in(
    "waiting",
    each("ann", "bo"),
    load => take_out(edit load, 0, each("ann", "bo", "tess")),
  ) == rule

  var with_own = State {}
  put_in_new_oven(edit with_own, "own", load_of([entry_by("tess", 10)]))
  expect broken_by("tess", before: with_own, db => {
    _ = db.loads.update("own", load => take_out(edit load, 0, "tess"))
  }) == rule
}

test "taking a piece out lets a technician past none of the other rules" {
  expect broken_in("cooling", "tess", load => take_out(edit load, 0, "tess"))
    == "a load's entries don't change once it has started"
  expect broken_in("waiting", "tess", midnight + 1s, load => take_out(edit load, 0, "tess"))
    == "an entry or a strike has the time that it's made"

  reworded = "nothing in the book is erased or reworded"
  expect broken_in("waiting", "tess", load => take_out(edit load, 1, "tess")) == reworded
  expect broken_in("waiting", "tess", load => {
    take_out(edit load, 0, "tess")
    load.entries[0].piece.thickness = Reading.whole(9)
  }) == reworded

  expect broken_in("waiting", "tess", load => {
    load.entries.push(entry_by("ann", 5))
    take_out(edit load, 2, "tess")
  }) == "a blower writes and strikes only their own entries"
}

test "an entry or a strike has the time that it's made" {
  (rule, now) =
    ("an entry or a strike has the time that it's made", each(midnight - 1s, midnight + 1s))
  expect broken_in("waiting", "ann", now, load => load.entries.push(entry_by("ann", 5))) == rule
  expect broken_in("waiting", "ann", now, load => { load.entries[0] = struck(load.entries[0]) })
    == rule

  var on_time = entry_by("ann", 5)
  on_time.written.at = now
  expect broken_in("waiting", "ann", now, load => load.entries.push(on_time)) == ""
  expect broken_in("waiting", "ann", now, load => load.entries.push(struck(on_time))) == rule
}

// Ann has two pieces "here". She strikes the first of them for these reasons, and writes an entry
// in each of these loads, with the position that it says it corrects.
fn broken_by_rewriting(reasons: [StrikeReason], writes: [(Text, Size?)]) -> Text {
  var before = State {}
  put_in_new_oven(edit before, "here", load_of([entry_by("ann", 10), entry_by("ann", 10)]))
  put_in_new_oven(edit before, "there", load_of([entry_by("ann", 10)]))
  put_in_new_oven(edit before, "elsewhere", load_of([]))
  broken_by("ann", before: before, db => {
    for position, reason in reasons {
      _ = db.loads.update("here", load => load.strike(position, Strike { reason, at: midnight }))
    }

    for (id, corrects) in writes {
      _ = db.loads.update(id, load => load.entries.push(Entry { ..entry_by("ann", 5), corrects }))
    }
  })
}

const unreplaced = "a corrected entry has another in its place"
const lost = "a moved entry is written where it went"

test broken_by_rewriting {
  [:corrected], [("here", 0)]                           => ""
  [:corrected], []                                      => unreplaced
  [:corrected], [("here", none)]                        => unreplaced
  [:corrected], [("there", 0)]                          => unreplaced
  [:corrected], [("here", 0), ("here", 0)]              => unreplaced
  [:withdrawn], [("here", 0)]                           => unreplaced
  [], [("here", 0)]                                     => unreplaced
  [], [("here", 9)]                                     => unreplaced
  [:moved("there")], [("there", none)]                  => ""
  [:moved("there")], []                                 => lost
  [:moved("there")], [("elsewhere", none)]              => lost
  [:moved("nowhere")], [("there", none)]                => lost
  [:moved("here")], [("here", none)]                    => lost
  [:moved("there"), :moved("there")], [("there", none)] => "a piece only leaves the book by being struck out"
}

test "a load's entries don't change once it has started" {
  rule = "a load's entries don't change once it has started"
  expect broken_in("cooling", "ann", load => load.entries.push(entry_by("ann", 5))) == rule
  expect broken_in("cooling", "ann", load => { load.entries[0] = struck(load.entries[0]) }) == rule
}

test "only a technician starts, opens or resizes an oven" {
  rule = "only a technician starts, opens or resizes an oven"
  expect broken_in("waiting", "tess", load => { load.run = run_by("tess", "B") }) == ""
  expect broken_in("waiting", "ann", load => { load.run = run_by("ann", "B") }) == rule
  expect broken_in("waiting", "ann", load => { load.limits.places = 99 }) == rule
  expect broken_in("cooling", "ann", midnight + 12h, load => open(edit load, "ann", 12h)) == rule
}

fn open(edit load: Load, id: Str, after: Duration) {
  load.run = Run {
    ..run_by("tess", "B"),
    opened: Signature { by: :member(id), at: midnight + after },
  }

  load.is_racked = true
}

test "a load starts on the cycle for its thickest piece" {
  rule = "a load starts on the cycle for its thickest piece"
  (wrong, cut_short) =
    (run_by("tess", each("A", "C", "F")), Run { ..run_by("tess", "B"), ready_at: midnight + 8h })
  expect broken_in("waiting", "tess", load => { load.run = wrong }) == rule
  expect broken_in("waiting", "tess", load => { load.run = cut_short }) == rule
}

test "a start is signed by whoever makes it, as they do" {
  rule = "a start is signed by whoever makes it, as they do"
  expect broken_in("waiting", "tess", midnight + 1h, load => { load.run = run_by("tess", "B") })
    == rule
  expect broken_in("waiting", "tess", load => { load.run = run_by("ann", "B") }) == rule
  expect broken_in("waiting", "tess", load => open(edit load, "tess", 12h)) == rule
}

test "an oven stays shut until its cycle has ended" {
  rule = "an oven stays shut until its cycle has ended"
  expect broken_by("tess", midnight + 12h, db => open_and_reload(edit db, 2)) == ""
  expect broken_in("cooling", "tess", midnight + 719m, load => open(edit load, "tess", 719m))
    == rule
  expect broken_in("cooling", "tess", load => { load.run = none }) == rule
  expect broken_in("cooling", "tess", load => { load.run = run_by("tess", "A") }) == rule
}

// The load "cooling" was opened at noon, and its pieces are on the rack if `is_racked`.
fn opened_state(is_racked: Bool = true) -> State {
  var opened = sample_state()
  open_and_reload(edit opened, 2)
  _ = opened.loads.update("cooling", load => { load.is_racked = is_racked })
  opened
}

test "pieces go on the rack just as their oven is opened" {
  (rule, noon) = ("pieces go on the rack just as their oven is opened", midnight + 12h)
  expect broken_in(each("waiting", "cooling"), "tess", load => { load.is_racked = true }) == rule
  expect broken_by("tess", noon, db => { db = opened_state(is_racked: false) }) == rule
  was_racked = each(true, false)
  expect broken_by("tess", noon, before: opened_state(was_racked), db => {
    _ = db.loads.update("cooling", load => { load.is_racked = not was_racked })
  }) == rule
}

test "a load starts on the table's own figures, and they're never rewritten" {
  var altered = run_by("tess", "B")
  match each(0..4) {
    0 => altered.cycle.label = "C"
    1 => altered.cycle.up_to = 13
    2 => altered.cycle = Cycle { ..altered.cycle, soak: 3, slow_cool: 2 }
    else => altered.cycle.heats.strain_point = 360
  }

  expect broken_in("waiting", "tess", load => { load.run = altered })
    == "a load starts on the cycle for its thickest piece"
  expect broken_in("cooling", "tess", load => { load.run = altered })
    == "an oven stays shut until its cycle has ended"
}

test "a load fits its oven" {
  rule = "a load fits its oven"
  var platter = entry_by("ann", 5)
  platter.piece.footprint = :large
  expect broken_in("waiting", "ann", load => load.entries.push(entry_by("ann", 50))) == ""
  expect broken_in("waiting", "ann", load => load.entries.push(entry_by("ann", 51))) == rule
  expect broken_in("waiting", "ann", load => load.entries.push(platter)) == rule
  expect broken_in("waiting", "tess", load => { load.limits.thickness = 9 }) == rule
}

test "only a technician writes made-up entries, and only in a blank book" {
  rule = "a blower writes and strikes only their own entries"
  var made_up = entry_by("ann", 5)
  made_up.written.by = :made_up("Mara")
  (sample, forged) = (load_of([made_up]), load_of([made_up, entry_by("ann", 5)]))
  expect broken_by("tess", before: State {}, db => put_in_new_oven(edit db, "new", sample)) == ""
  expect broken_by("tess", before: State {}, db => put_in_new_oven(edit db, "new", forged)) == rule
  expect broken_by("bo", before: State {}, db => db.loads.put("new", sample)) == rule
  expect broken_by("tess", db => put_in_new_oven(edit db, "new", sample)) == rule
}

// ## Ovens and their loads

const untied = "an oven and its load agree"

fn give_fresh_load(edit db: State, oven_id: Str, number: Int = 2) {
  db.loads.insert("fresh", Load { ..load_of([]), oven_id, number })
  _ = db.ovens.update(oven_id, oven => { oven.load_id = "fresh" })
}

test "an oven gets a fresh load when it's opened, and only then" {
  noon = midnight + 12h
  expect broken_by("tess", noon, db => open_and_reload(edit db, 2)) == ""
  expect broken_by("tess", noon, db => give_fresh_load(edit db, each("cooling", "waiting")))
    == untied
  expect broken_in("cooling", "tess", noon, load => open(edit load, "tess", 12h)) == untied
}

fn open_and_reload(edit db: State, number: Int) {
  _ = db.loads.update("cooling", load => open(edit load, "tess", 12h))
  give_fresh_load(edit db, "cooling", number)
}

test "an oven's loads are numbered in turn" {
  expect broken_by("tess", midnight + 12h, db => open_and_reload(edit db, each(1, 3)))
    == "an oven's loads are numbered in turn"
}

test "no load is left without an oven, or shared between two" {
  stray = Load { ..load_of([]), oven_id: each("waiting", "nowhere") }
  twin = Oven { setup: setup_of("Twin", 4, 50, 18), load_id: each("waiting", "nowhere") }
  expect broken_by("tess", db => db.loads.put("stray", stray)) == untied
  expect broken_by("tess", db => db.ovens.put("twin", twin)) == untied
  expect broken_by("tess", db => db.ovens.remove("cooling")) == untied
}

test "a waiting load has its oven's limits" {
  expect broken_in("waiting", "tess", load => { load.limits.places = 9 }) == untied
  expect broken_by("tess", db => lower_thickness(edit db, "waiting")) == untied
  expect broken_by("tess", db => lower_thickness(edit db, "cooling")) == ""
}

fn lower_thickness(edit db: State, oven_id: Str) {
  _ = db.ovens.update(oven_id, oven => { oven.setup.limits.thickness = 5 })
}

test "a load's heading isn't rewritten" {
  (rule, id) = ("a load's heading isn't rewritten", each("waiting", "cooling"))
  expect broken_in(id, "ann", load => { load.number = 2 }) == rule
  expect broken_in(id, "tess", load => { load.oven_id = "other" }) == rule
  expect broken_in("cooling", "tess", load => { load.limits.places = 9 }) == rule
}

// ## Notes

const next_week = midnight + 168h

fn note_by(id: Str, news: News, position: Size = 0) -> Note {
  Note { position, news, written: Signature { by: :member(id), at: midnight } }
}

// The load has been opened, and Ann has promised her vase for next week.
fn broken_on_rack(user_id: Str, is_racked: Bool = true, make_edit: fn(edit Load)) -> Text {
  var before = opened_state(is_racked)
  _ = before.loads.update("cooling", load => load.notes.push(note_by("ann", :promised(next_week))))
  broken_by(user_id, before: before, db => {
    _ = db.loads.update("cooling", load => make_edit(edit load))
  })
}

test "a note is never erased or reworded" {
  (rule, user) = ("a note is never erased or reworded", each("ann", "tess"))
  expect broken_on_rack(user, load => load.notes.push(note_by(user, :dropped))) == ""
  expect broken_on_rack(user, load => load.notes.clear()) == rule
  expect broken_on_rack(user, load => { load.notes[0].news = :dropped }) == rule
  expect broken_on_rack(user, load => load.notes.insert(0, note_by(user, :dropped))) == rule
}

test "a note is signed by the piece's blower or a technician, as they write it" {
  rule = "a note is signed by the piece's blower or a technician, as they write it"
  var backdated = note_by("ann", :collected), made_up = note_by("tess", :collected)
  backdated.written.at = midnight - 1s
  made_up.written.by = :made_up("Mara")
  expect broken_on_rack("bo", load => load.notes.push(note_by(each("ann", "bo"), :collected)))
    == rule
  expect broken_on_rack("tess", load => load.notes.push(each(note_by("ann", :collected), made_up)))
    == rule
  expect broken_on_rack("ann", load => load.notes.push(backdated)) == rule
}

test "nothing is collected or cracked until its oven is opened" {
  early = note_by("tess", each(:collected, :cracked("Dropped")))
  expect broken_in(each("waiting", "cooling"), "tess", load => load.notes.push(early))
    == "nothing is collected or cracked until its oven is opened"
}

test "a note suits where its piece is, and a load from before the rack takes none" {
  (rule, collected) = ("a note suits where its piece is", note_by("tess", :collected))
  promised = note_by("tess", :promised(next_week))
  expect broken_in("cooling", "tess", load => load.notes.push(promised)) == ""
  expect broken_in("waiting", "tess", load => load.notes.push(promised)) == rule
  expect broken_on_rack("tess", is_racked: false, load => load.notes.push(collected)) == rule
  for notes in [
    List.filled(1, promised),
    [note_by("tess", :put_back)],
    [note_by("tess", :collected, position: 1)],
    [note_by("tess", :collected, position: 2)],
    [collected, note_by("tess", :cracked("Dropped"))],
  ] {
    expect broken_on_rack("tess", load => load.notes.extend(notes)) == rule
  }
}

test "a note changes no entry, cycle or opening time" {
  var before = sample_state()
  _ = before.loads.update("waiting", load => {
    load.entries.push(entry_by("bo", 5))
    load.entries[2].piece.pickup = next_week
    take_out(edit load, 2, "tess")
  })

  expect broken_by("tess", before: before, db => {
    _ = db.loads.update("waiting", load => {
      load.notes.push(note_by("tess", :dropped, position: 2))
      if each(true, false) {
        load.run = run_by("tess", "B")
      } else {
        take_out(edit load, 0, "tess")
      }
    })
  }) == "a note changes no entry, cycle or opening time"
}

test "the reason for a crack doesn't reorder what follows it" {
  expect broken_on_rack("ann", load => load.notes.push(note_by("ann", :cracked("Why\u{202e}"))))
    == "no title, reason or name reorders what follows it"
}

test "the sample day has no note in a real person's name" {
  var made_up = entry_by("ann", 5)
  made_up.written.by = :made_up("Mara")
  forged = Load { ..load_of([made_up]), notes: [note_by("ann", :dropped)] }
  expect broken_by("tess", before: State {}, db => put_in_new_oven(edit db, "new", forged))
    == "a blower writes and strikes only their own entries"
}
