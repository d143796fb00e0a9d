// A blower's own pieces, wherever they are.
import fields
import server/backend { Now, ServerZone, User }
import ../share/sheet { Sheet, Stage, is_late }
import ./access
import ./load { Load }
import ./oven_rules
import ./sheets
import ./state { State }

pub data MyPiece {
  id: Text,
  title: Text,
  thickness: Int,
  load_id: Text,
  oven: Text,
  stage: Stage,
  logged_at: Moment,
  ready_at: Moment,
  pickup: Moment?,
  is_late: Bool,
}

pub MyPiece is fields.Fields

pub data MyPieces { now: Moment, pieces: List<MyPiece> }

// This query runs every few seconds while it's shown, so it only goes this far back for the loads
// that have been opened. The daybook has the rest.
const entries_to_look_back = 100

export query recent(user: User, db: State, now: Now, zone: ServerZone) -> MyPieces {
  // It has every standing piece of theirs whose oven hasn't been opened.
  claim if succeeds and oven_rules.are_tied(db) {
    every load_id: Text {
      if db.loads.row(load_id) is some(load) and load.run?.opened is none {
        lists_own(result.pieces, user, load_id, load)
      }
    }
  }

  latest = access.loads_of_own_entries(db, user, entries_to_look_back)
  unopened = access.unopened_loads_of_own_pieces(db, user)
  load_ids = latest.keys() + unopened.filter(id => not latest.has(id))
  prove every id in unopened { load_ids.has(id) }
  var pieces = List<MyPiece>()
  for done, id in load_ids {
    invariant every earlier in load_ids[..done] {
      db.loads.row(earlier) is some(load) and lists_own(pieces, user, earlier, load)
    }

    more = own_pieces(sheets.sheet_of(db, user, id, now, zone))
    prove db.loads.row(id) is some(load) and lists_own(more, user, id, load)
    pieces += more
  }

  MyPieces { now: now.round_down(1m), pieces }
}

fn own_pieces(sheet: Sheet) -> List<MyPiece> {
  claim every line in sheet.lines {
    if line.is_mine and line.struck is none and sheet.schedule is some(shown) {
      any row in result {
        row.id == "{sheet.id} {line.position}"
          and row.title == line.piece.title
          and row.is_late == is_late(line.piece, shown.ready_at)
      }
    }
  }

  schedule = sheet.schedule else return []
  sheet.standing().filter(line => line.is_mine).map(line => MyPiece {
    id: "{sheet.id} {line.position}",
    title: line.piece.title,
    thickness: line.piece.thickness,
    load_id: sheet.id,
    oven: sheet.oven,
    stage: sheet.stage,
    logged_at: line.written.at,
    ready_at: schedule.ready_at,
    pickup: line.piece.pickup,
    is_late: is_late(line.piece, schedule.ready_at),
  })
}

// Each of the user's standing entries in this load has a row. Once the load has started, that's
// marked as late just if its pickup comes before the opening time.
spec fn lists_own(pieces: [MyPiece], user: User, load_id: Str, load: Load) -> Bool {
  every position in 0..load.entries.size {
    entry = load.entries[position]
    if entry.written.by == :member(user.id) and entry.strike is none {
      any row in pieces {
        row.id == "{load_id} {position}"
          and row.title == entry.piece.title
          and if load.run is some(run) { row.is_late == is_late(entry.piece, run.ready_at) }
      }
    }
  }
}
