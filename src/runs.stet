// Starting a load's cooling, and opening the oven afterwards. Both are a technician's job.
import calls { Seen }
import server/backend { ServerZone, Tx, User }
import ../share/sheet { Contents, Sheet }
import ./access
import ./load { Load, Run }
import ./load_rules
import ./sheets
import ./state { Oven, State }

// The technician sets the oven's controller from their screen. If a thicker piece has been logged
// since that was drawn, starting would crack it, so they have to look again.
export mutation start(
  user: User,
  edit db: State,
  edit tx: Tx,
  zone: ServerZone,
  seen: Seen<Contents>,
) {
  claim if succeeds {
    db.loads.row(seen.value.load_id) is some(started)
      and started.run is not none
      and is_as_seen(started, seen.value)
      and db.loads.differs_only_at((old db).loads, seen.value.load_id)
  }

  access.check_technician(user)
  id = seen.value.load_id
  var load = access.load(db, user, id)
  if load.run is not none { fail calls.invalid("That load has already been started.") }

  seen.check_unchanged(
    sheets.sheet_of(db, user, id, tx.now, zone).contents(),
    message: "The load has changed since you looked. Check its cycle, and start it again.",
  )

  cycle = load.needed_cycle() else fail calls.invalid("There's nothing in that oven to cool.")
  load.run = Run { cycle, ready_at: cycle.ends(tx.now), started: state.signature_of(tx) }
  db.loads.put(id, load)
}

// The pieces in the load are just those that the technician saw.
spec fn is_as_seen(load: Load, seen: Contents) -> Bool {
  every position: Int {
    seen.positions.has(position)
      == (load.entries.get(position) is some(entry) and entry.strike is none)
  }
}

// The controller is never set to the wrong cycle. However old the technician's sheet is, if its
// start is accepted then it shows the cycle that the load needs now.
pub proof fn starts_on_cycle_shown(earlier_db: State, earlier: Load, sheet: Sheet, load: Load) {
  require sheets.are_lines_for(sheet.lines, earlier, earlier_db) and sheet.schedule_fits()
  require load_rules.keeps_wording(earlier, load)
  require is_as_seen(load, sheet.contents())
  claim sheet.schedule?.cycle == load.needed_cycle()

  prove every line in sheet.lines {
    if line.struck is none { sheet.contents().positions.has(line.position) }
  }

  prove every line in sheet.lines {
    if line.struck is none {
      load.entries.get(line.position) is some(entry)
        and entry.strike is none
        and entry.piece == line.piece
    }
  }

  prove every i in 0..load.entries.size {
    if load.entries[i].strike is none { sheet.contents().positions.has(i) }
  }

  prove every i in 0..load.entries.size {
    if load.entries[i].strike is none {
      any line in sheet.lines { line.struck is none and line.piece == load.entries[i].piece }
    }
  }
}

// Records that the oven has been opened, which puts its pieces on the rack, and begins its next
// load.
export mutation open(user: User, edit db: State, edit tx: Tx, load_id: Text) {
  access.check_technician(user)
  var load = access.load(db, user, load_id)
  run = load.run else fail calls.invalid("That load hasn't been started yet.")
  if run.opened is not none { fail calls.invalid("That load has already been opened.") }
  if tx.now < run.ready_at {
    fail calls.invalid("That load is still cooling, and opening it now could crack the glass.")
  }

  load.run = Run { ..run, opened: state.signature_of(tx) }
  load.is_racked = true
  db.loads.put(load_id, load)

  (oven, next_id) = (access.oven(db, user, load.oven_id), tx.new_id())
  db.loads.insert(next_id, Load {
    oven_id: load.oven_id,
    number: load.number + 1,
    limits: oven.setup.limits,
  })

  db.ovens.put(load.oven_id, Oven { ..oven, load_id: next_id })
}
