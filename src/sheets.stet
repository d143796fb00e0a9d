// Reading the book: each oven's load as it stands, or any one load.
import time
import zone { Zone }
import server/backend { Now, ServerZone, User }
import ../share/oven { Setup }
import ../share/sheet { Line, Schedule, Sheet, Signed, Stage, Struck }
import ./access
import ./account
import ./load { Entry, Load, Signature, Strike }
import ./state { State }
import ./studio_clock

// `now` is the server's, so that a phone whose clock is wrong still shows what everyone else sees.
// It's in whole minutes, or every page would be sent a new result every few seconds.
pub data Summary { now: Moment, sheets: List<Sheet> }
pub data OneSheet { now: Moment, sheet: Sheet }

export query summary(user: User, db: State, now: Now, zone: ServerZone) -> Summary {
  Summary {
    now: now.round_down(1m),
    sheets: access.ovens(db, user).map((_, oven) => sheet_of(db, user, oven.load_id, now, zone)),
  }
}

export query one(user: User, db: State, now: Now, zone: ServerZone, id: Text) -> OneSheet {
  OneSheet { now: now.round_down(1m), sheet: sheet_of(db, user, id, now, zone) }
}

pub fn sheet_of(db: State, user: User, id: Str, now: Moment, zone: Zone) -> Sheet {
  load = access.load(db, user, id)
  setup = access.oven(db, user, load.oven_id).setup
  starts_at = load.run?.started.at else expected_start(setup.usual_start, now, zone)
  var lines = List<Line>()
  for position, entry in load.entries { lines.push(line_of(db, user, load, position, entry)) }

  // Each correction goes just beneath the words that it replaced.
  first_positions = load.first_positions()
  lines.sort_by(line => first_positions[line.position])

  Sheet {
    id,
    oven: setup.name,
    number: load.number,
    limits: load.limits,
    stage: stage_of(load, setup, now),
    lines,
    starts_at,
    schedule: schedule_of(load, starts_at),
    started: load.run.map(run => signed(db, run.started)),
    opened: load.run?.opened.map(opened => signed(db, opened)),
  }
}

// Today's usual time, or if the technician is running late, the next quarter of an hour.
fn expected_start(usual: time.TimeOfDay, now: Moment, zone: Zone) -> Moment {
  today = studio_clock.moment(studio_clock.date(now, zone), usual, zone)
  if now <= today { today } else { now.round_up(15m) }
}

fn stage_of(load: Load, setup: Setup, now: Moment) -> Stage {
  // Nobody is told that an oven can be opened before its cycle has ended.
  claim if result is :cooled { load.run is some(run) and run.ready_at <= now }

  run = load.run else return if setup.is_in_service { :loading } else { :out_of_service }
  if run.opened is not none { :opened } else if now < run.ready_at { :cooling } else { :cooled }
}

fn schedule_of(load: Load, starts_at: Moment) -> Schedule? {
  if load.run is some(run) { return Schedule { cycle: run.cycle, ready_at: run.ready_at } }
  cycle = try load.needed_cycle()
  Schedule { cycle, ready_at: cycle.ends(starts_at) }
}

fn line_of(db: State, user: User, load: Load, position: Size, entry: Entry) -> Line {
  Line {
    position,
    piece: entry.piece,
    written: signed(db, entry.written),
    struck: entry.strike.map(strike => struck(db, user, strike)),
    is_mine: access.is_own(user, entry),
    refusal: access.correction_refusal(user, load, entry).map(reason => Text(reason)),
  }
}

fn struck(db: State, user: User, strike: Strike) -> Struck {
  Struck {
    at: strike.at,
    fate: match strike.reason {
      :withdrawn => :withdrawn
      :corrected => :corrected
      :moved(id) => :moved(access.oven(db, user, access.load(db, user, id).oven_id).setup.name)
    },
  }
}

fn signed(db: State, signature: Signature) -> Signed {
  Signed {
    at: signature.at,
    name: match signature.by {
      :member(id) => account.name_of(db, id)
      :made_up(name) => name
    },
  }
}
