// A blower's own pieces, wherever they are.
import fields
import zone { Zone }
import server/backend { Now, ServerZone, User }
import ../share/sheet { Line, Sheet, is_late }
import ../share/stamp { Stamp }
import ./access
import ./load { Load }
import ./oven_rules
import ./sheets
import ./state { State }

pub data TakenOut { by: Text, why: Text }
pub TakenOut is fields.Fields

// The list is sorted by these fields, so each is just what its column shows. A piece that has been
// taken out has no cooling time, and is never late.
pub data MyPiece {
  id: Text,
  title: Text,
  thickness: Int,
  load_id: Text,
  oven: Text,
  stage: Stamp,
  logged_at: Moment,
  ready_at: Moment? = none,
  pickup: Moment?,
  is_late: Bool = false,
  taken_out: TakenOut? = none,
}

pub MyPiece is fields.Fields

pub data MyPieces { now: Moment, pieces: List<MyPiece> }

// This query runs every few seconds while it's shown, so it only goes this far back for the pieces
// that have left their ovens and aren't on Pickups. The daybook has the rest.
const entries_to_look_back = 100

export query recent(user: User, db: State, now: Now, zone: ServerZone) -> MyPieces {
  // It has every standing piece of theirs whose oven hasn't been opened.
  claim if succeeds and oven_rules.are_tied(db) {
    every load_id: Text {
      if db.loads.row(load_id) is some(load) and load.run?.opened is none {
        lists_own(result.pieces, user, load_id, load)
      }
    }
  }

  // And every piece of theirs that's on Pickups.
  claim if succeeds {
    every load_id: Text {
      if db.loads.row(load_id) is some(load) {
        lists_own_pickups(result.pieces, user, load_id, load)
      }
    }
  }

  latest = access.loads_of_own_entries(db, user, entries_to_look_back)
  unopened = access.unopened_loads_of_own_pieces(db, user)
  promised = access.loads_with_own_pickups(db, user)
  load_ids = latest.keys()
    + unopened.filter(id => not latest.has(id))
    + promised.filter(id => not latest.has(id) and not unopened.has(id))
  prove every id in unopened { load_ids.has(id) }
  prove every id in promised { load_ids.has(id) }
  var pieces = List<MyPiece>()
  for done, id in load_ids {
    invariant every earlier in load_ids[..done] { keeps_own(pieces, db, user, earlier) }

    pieces += rows_of(db, user, id, now, zone, latest.has(id))
  }

  MyPieces { now: now.round_down(1m), pieces }
}

// `is_latest` says that one of the blower's latest entries is in this load.
fn rows_of(
  db: State,
  user: User,
  id: Str,
  now: Moment,
  zone: Zone,
  is_latest: Bool,
) -> List<MyPiece> {
  claim if succeeds { keeps_own(result, db, user, id) }

  sheet = sheets.sheet_of(db, user, id, now, zone)
  standing = own_pieces(sheet, is_latest)
  prove db.loads.row(id) is some(load)
    and (load.run?.opened is not none or lists_own(standing, user, id, load))
  standing + own_pieces_taken_out(sheet, is_latest)
}

fn own_pieces(sheet: Sheet, is_latest: Bool) -> List<MyPiece> {
  claim every line in sheet.lines {
    if line.is_mine
        and line.struck is none
        and sheet.schedule is some(shown)
        and (sheet.stage is not :opened or line.is_on_pickups()) {
      any row in result {
        row.id == "{sheet.id} {line.position}"
          and row.title == line.piece.title
          and row.thickness == line.piece.thickness.nearest_mm()
          and row.is_late == is_late(line.promise, shown.ready_at)
      }
    }
  }

  schedule = sheet.schedule else return []
  keeps_all = is_latest or sheet.stage is not :opened
  sheet.standing()
    .filter(line => line.is_mine and (keeps_all or line.is_on_pickups()))
    .map(line => MyPiece {
      ..row_for(sheet, line),
      ready_at: schedule.ready_at,
      is_late: is_late(line.promise, schedule.ready_at),
    })
}

fn own_pieces_taken_out(sheet: Sheet, is_latest: Bool) -> List<MyPiece> {
  claim every line in sheet.lines {
    if line.is_mine and line.struck?.fate is some(:taken_out(_, _)) and line.is_on_pickups() {
      any row in result { row.id == "{sheet.id} {line.position}" }
    }
  }

  sheet.lines
    .filter(line => line.is_mine and (is_latest or line.is_on_pickups()))
    .filter_map(line => {
      :taken_out(by, why) = try line.struck?.fate else return none
      MyPiece { ..row_for(sheet, line), stage: :taken_out, taken_out: TakenOut { by, why } }
    })
}

fn row_for(sheet: Sheet, line: Line) -> MyPiece {
  MyPiece {
    id: "{sheet.id} {line.position}",
    title: line.piece.title,
    thickness: line.piece.thickness.nearest_mm(),
    load_id: sheet.id,
    oven: sheet.oven,
    stage: stamp.of_place(line.place) else stamp.of_stage(sheet.stage),
    logged_at: line.written.at,
    pickup: line.promise,
  }
}

spec fn keeps_own(pieces: [MyPiece], db: State, user: User, load_id: Str) -> Bool {
  db.loads.row(load_id) is some(load)
    and (load.run?.opened is not none or lists_own(pieces, user, load_id, load))
    and lists_own_pickups(pieces, user, load_id, load)
}

// Each of the user's standing entries in this load has a row. Once the load has started, that's
// marked as late just if its latest promise comes before the opening time.
spec fn lists_own(pieces: [MyPiece], user: User, load_id: Str, load: Load) -> Bool {
  every position in 0..load.entries.size {
    entry = load.entries[position]
    if entry.written.by == :member(user.id) and entry.strike is none {
      any row in pieces {
        row.id == "{load_id} {position}"
          and row.title == entry.piece.title
          and row.thickness == entry.piece.thickness.nearest_mm()
          and if load.run is some(run) {
            row.is_late == is_late(load.promise_of(position), run.ready_at)
          }
      }
    }
  }
}

spec fn lists_own_pickups(pieces: [MyPiece], user: User, load_id: Str, load: Load) -> Bool {
  every position in 0..load.entries.size {
    if load.entries[position].written.by == :member(user.id)
        and load.pickup_of(position) is not none {
      any row in pieces { row.id == "{load_id} {position}" }
    }
  }
}
