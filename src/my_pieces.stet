// A blower's own pieces, wherever they are.
import fields
import zone { Zone }
import server/backend { Now, ServerZone, User }
import ../share/sheet { EntryId, Stage, is_late }
import ../share/stamp { Stamp }
import ./access
import ./load { Entry, Load }
import ./oven_rules
import ./sheets
import ./start_times
import ./state { State }

pub data TakenOut { by: Text, why: Text }
pub TakenOut is fields.Fields

// The list is sorted by these fields, so each is just what its column shows. A piece that has been
// taken out has no cooling time, and is never late.
pub data MyPiece {
  id: EntryId,
  title: Text,
  thickness: Int,
  oven: Text,
  stamp: Stamp,
  logged_at: Moment,
  ready_at: Moment?,
  pickup: Moment?,
  is_late: Bool,
  taken_out: TakenOut?,
}

pub MyPiece is fields.Fields

pub data MyPieces { now: Moment, pieces: List<MyPiece> }

// This query runs every few seconds while it's shown, so it only goes this far back for the pieces
// that have left their ovens and aren't on Pickups. The daybook has the rest.
const entries_to_look_back = 100

export query recent(user: User, db: State, now: Now, zone: ServerZone) -> MyPieces {
  claim if succeeds and oven_rules.are_tied(db) {
    every id: EntryId {
      if is_own_in_oven(db, user, id) { has_row(result.pieces, id) }
    }
  }

  claim if succeeds {
    every id: EntryId {
      if is_own_pickup(db, user, id) { has_row(result.pieces, id) }
    }
  }

  claim if succeeds {
    every row in result.pieces { is_true_to_book(row, db, now, zone) }
  }

  latest = access.loads_of_own_entries(db, user, entries_to_look_back)
  unopened = access.unopened_loads_of_own_pieces(db, user)
  promised = access.loads_with_own_pickups(db, user)
  load_ids = latest.keys()
    + unopened.filter(id => not latest.has(id))
    + promised.filter(id => not latest.has(id) and not unopened.has(id))
  prove every id in unopened { load_ids.has(id) }
  prove every id in promised { load_ids.has(id) }
  var pieces = List<MyPiece>()
  for done, load_id in load_ids {
    invariant every row in pieces { is_true_to_book(row, db, now, zone) }
    invariant every id: EntryId {
      if load_ids[..done].has(id.load_id) and needs_row(db, user, id) { has_row(pieces, id) }
    }

    pieces += rows_of(db, user, load_id, now, zone, latest.has(load_id))
  }

  MyPieces { now: now.round_down(1m), pieces }
}

// `is_latest` says that one of the blower's latest entries is in this load.
fn rows_of(
  db: State,
  user: User,
  load_id: Str,
  now: Moment,
  zone: Zone,
  is_latest: Bool,
) -> List<MyPiece> {
  claim if succeeds {
    every row in result { is_true_to_book(row, db, now, zone) }
  }

  claim if succeeds {
    every id: EntryId {
      if id.load_id == load_id and needs_row(db, user, id) { has_row(result, id) }
    }
  }

  load = access.load(db, user, load_id)
  setup = access.oven(db, user, load.oven_id).setup
  opens = sheets.schedule_of(load, start_times.start_of(load, setup, now, zone))?.ready_at
  var rows = List<MyPiece>()
  for position, entry in load.entries {
    invariant every row in rows { is_true_to_book(row, db, now, zone) }
    invariant every id: EntryId {
      if id.load_id == load_id and id.position < position and needs_row(db, user, id) {
        has_row(rows, id)
      }
    }

    if not access.is_own(user, entry) or not is_listed(load, position, is_latest) { continue }
    taken_out = taking_out(db, entry)
    ready_at = if taken_out is none { opens } else { none }
    pickup = load.promise_of(position)
    rows.push(MyPiece {
      id: EntryId { load_id, position },
      title: entry.piece.title,
      thickness: entry.piece.thickness.nearest_mm(),
      oven: setup.name,
      stamp: stamp_of(load, position, sheets.stage_of(load, setup, now)),
      logged_at: entry.written.at,
      ready_at,
      pickup,
      is_late: ready_at is some(cool) and is_late(pickup, cool),
      taken_out,
    })
  }

  // The table leaves rows that tie in this order, which is their page's, with take-outs last.
  first_positions = load.first_positions()
  rows.sort_by(row => (row.taken_out is not none, first_positions[row.id.position]))
  rows
}

fn is_listed(load: Load, position: Size, is_latest: Bool) -> Bool {
  match load.entries[position].strike?.reason {
    none => is_latest or load.run?.opened is none or load.pickup_of(position) is not none
    some(:taken_out(_, _)) => is_latest or load.pickup_of(position) is not none
    some(:withdrawn | :corrected | :moved(_)) => false
  }
}

fn taking_out(db: State, entry: Entry) -> TakenOut? {
  :taken_out(by, why) = try entry.strike?.reason else return none
  TakenOut { by: sheets.name_of(db, by), why }
}

// A take-out goes by the entry and not by its piece's place, since a load that was opened before
// the book had notes gives its pieces no place.
fn stamp_of(load: Load, position: Size, stage: Stage) -> Stamp {
  if load.entries[position].strike?.reason is some(:taken_out(_, _)) { return :taken_out }
  stamp.of_place(load.place_of(position)) else stamp.of_stage(stage)
}

// ## What the claims mean

// It's the user's entry, it's standing, and its oven hasn't been opened.
spec fn is_own_in_oven(db: State, user: User, id: EntryId) -> Bool {
  load = db.loads.row(id.load_id) else return false
  entry = load.entries.get(id.position) else return false
  entry.written.by == :member(user.id) and entry.strike is none and load.run?.opened is none
}

spec fn is_own_pickup(db: State, user: User, id: EntryId) -> Bool {
  load = db.loads.row(id.load_id) else return false
  entry = load.entries.get(id.position) else return false
  entry.written.by == :member(user.id) and load.pickup_of(id.position) is not none
}

spec fn needs_row(db: State, user: User, id: EntryId) -> Bool {
  is_own_in_oven(db, user, id) or is_own_pickup(db, user, id)
}

spec fn has_row(rows: [MyPiece], id: EntryId) -> Bool {
  any row in rows { row.id == id }
}

// The row has its entry's title and thickness. It's marked as late just if the entry is standing,
// and its latest promise comes before the opening time, which until the start is the expected one.
spec fn is_true_to_book(row: MyPiece, db: State, now: Moment, zone: Zone) -> Bool {
  load = db.loads.row(row.id.load_id) else return false
  (some(entry), some(oven)) =
    (load.entries.get(row.id.position), db.ovens.row(load.oven_id)) else return false
  start = start_times.expected_start(oven.setup.usual_start, now, zone)
  opens = if load.run is some(run) {
    some(run.ready_at)
  } else {
    load.needed_cycle().map(cycle => cycle.ends(start))
  }

  row.title == entry.piece.title
    and row.thickness == entry.piece.thickness.nearest_mm()
    and row.is_late
      == (entry.strike is none
        and (load.promise_of(row.id.position), opens) is (some(promise), some(cool))
        and promise < cool)
}
