// Reading the book: each oven's load as it stands, or any one load.
part sheets_claims

import zone { Zone }
import server/backend { Now, ServerZone, User }
import ../share/oven { Setup }
import ../share/sheet { Line, Schedule, Sheet, Signed, SignedNote, Stage, Struck }
import ./access
import ./account
import ./load { Entry, Load, Person, Signature, Strike }
import ./start_times
import ./state { State }

// `now` is the server's, so that a phone whose clock is wrong still shows what everyone else sees.
// It's in whole minutes, or every page would be sent a new result every few seconds.
pub data Summary { now: Moment, sheets: List<Sheet> }
pub data OneSheet { now: Moment, sheet: Sheet }

export query summary(user: User, db: State, now: Now, zone: ServerZone) -> Summary {
  claim if succeeds and db.runs_needed_cycles() {
    every sheet in result.sheets { sheet.schedule_fits() }
  }

  // A load that's waiting follows today's table, whatever the others were started on.
  claim if succeeds {
    every sheet in result.sheets { sheet.started is not none or sheet.schedule_fits() }
  }

  // It has the load that's in each oven, and no other.
  claim if succeeds { result.sheets.size == db.ovens.size() }
  claim if succeeds {
    every _, oven in db.ovens.contents() {
      any sheet in result.sheets { sheet.id == oven.load_id }
    }
  }

  claim if succeeds {
    every sheet in result.sheets { is_true_to_book(sheet, db) }
  }

  claim if succeeds {
    every sheet in result.sheets { is_true_to_clock(sheet, db, now) }
  }

  Summary {
    now: now.round_down(1m),
    sheets: access.ovens(db, user).map((_, oven) => sheet_of(db, user, oven.load_id, now, zone)),
  }
}

export query one(user: User, db: State, now: Now, zone: ServerZone, id: Text) -> OneSheet {
  claim if succeeds { result.sheet.id == id and is_true_to_book(result.sheet, db) }
  claim if succeeds { is_true_to_clock(result.sheet, db, now) }
  claim if succeeds and (db.runs_needed_cycles() or result.sheet.started is none) {
    result.sheet.schedule_fits()
  }

  OneSheet { now: now.round_down(1m), sheet: sheet_of(db, user, id, now, zone) }
}

pub fn sheet_of(db: State, user: User, id: Str, now: Moment, zone: Zone) -> Sheet {
  claim if succeeds { result.id == id and is_true_to_book(result, db) }
  claim if succeeds { is_true_to_clock(result, db, now) }
  claim if succeeds and db.loads.row(id) is some(saved) { marks_own(result.lines, saved, user) }

  // The condition is true of any load that hasn't started, and `State.rules` proves it of the rest.
  claim if succeeds and db.loads.row(id) is some(saved) and saved.runs_needed_cycle() {
    result.schedule_fits()
  }

  claim if succeeds and db.loads.row(id) is some(saved) and saved.run is none {
    db.ovens.row(saved.oven_id) is some(oven)
      and result.starts_at == start_times.expected_start(oven.setup.usual_start, now, zone)
      and result.schedule?.cycle == saved.needed_cycle()
  }

  load = access.load(db, user, id)
  setup = access.oven(db, user, load.oven_id).setup
  starts_at = start_times.start_of(load, setup, now, zone)
  Sheet {
    id,
    oven: setup.name,
    number: load.number,
    limits: load.limits,
    stage: stage_of(load, setup, now),
    lines: lines_of(db, user, load),
    starts_at,
    schedule: schedule_of(load, starts_at),
    started: load.run.map(run => signed(db, run.started)),
    opened: load.run?.opened.map(opened => signed(db, opened)),
  }
}

pub fn stage_of(load: Load, setup: Setup, now: Moment) -> Stage {
  // Nobody is told that an oven can be opened before its cycle has ended.
  claim if result is :cooled { load.run is some(run) and run.ready_at <= now }
  claim (result is :cooling)
    == (load.run is some(run) and run.opened is none and now < run.ready_at)
  claim (result is :opened) == (load.run?.opened is not none)
  claim (result is :out_of_service) == (load.run is none and not setup.is_in_service)
  claim (result is :loading) == (load.run is none and setup.is_in_service)

  run = load.run else return if setup.is_in_service { :loading } else { :out_of_service }
  if run.opened is not none { :opened } else if now < run.ready_at { :cooling } else { :cooled }
}

pub fn schedule_of(load: Load, starts_at: Moment) -> Schedule? {
  claim if load.runs_needed_cycle() { result?.cycle == load.needed_cycle() }
  claim if result is some(schedule) {
    schedule.ready_at == (load.run?.ready_at else schedule.cycle.ends(starts_at))
  }

  if load.run is some(run) { return Schedule { cycle: run.cycle, ready_at: run.ready_at } }
  cycle = try load.needed_cycle()
  Schedule { cycle, ready_at: cycle.ends(starts_at) }
}

fn lines_of(db: State, user: User, load: Load) -> List<Line> {
  claim if succeeds {
    are_lines_for(result, load, db) and marks_own(result, load, user)
  }

  claim if succeeds {
    every line in result { follows_notes(line, load) }
  }

  var lines = List<Line>()
  for position, entry in load.entries {
    invariant marks_own(lines, load, user) and every line in lines { follows_notes(line, load) }
    invariant lines.size == position and every i in 0..position {
      lines[i].position == i and is_line_for(lines[i], load.entries[i], db)
    }

    lines.push(line_of(db, user, load, position, entry))
  }

  // Each correction goes just beneath the words that it replaced.
  first_positions = load.first_positions()
  lines.sort_by(line => first_positions[line.position])
  lines
}

fn line_of(db: State, user: User, load: Load, position: Size, entry: Entry) -> Line {
  Line {
    position,
    piece: entry.piece,
    written: signed(db, entry.written),
    struck: entry.strike.map(strike => struck(db, user, strike)),
    place: load.place_of(position),
    promise: load.promise_of(position),
    notes: load.notes_on(position)
      .map(it => SignedNote { news: it.news, written: signed(db, it.written) }),
    is_mine: access.is_own(user, entry),
    refusal: access.correction_refusal(user, load, entry).map(reason => Text(reason)),
    may_take_out: access.take_out_refusal(user, load, entry) is none,
    may_note: access.notes_offered(user, load, position),
  }
}

fn struck(db: State, user: User, strike: Strike) -> Struck {
  Struck {
    at: strike.at,
    fate: match strike.reason {
      :withdrawn => :withdrawn
      :corrected => :corrected
      :moved(id) => :moved(access.oven(db, user, access.load(db, user, id).oven_id).setup.name)
      :taken_out(by, why) => :taken_out(name_of(db, by), why)
    },
  }
}

fn signed(db: State, signature: Signature) -> Signed {
  Signed { at: signature.at, name: name_of(db, signature.by) }
}

pub fn name_of(db: State, person: Person) -> Text {
  match person {
    :member(id) => account.name_of(db, id)
    :made_up(name) => name
  }
}
