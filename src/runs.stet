// Starting a load's cooling, and opening the oven afterwards. Both are a technician's job.
import calls { Seen }
import server/backend { ServerZone, Tx, User }
import ../share/sheet { Contents }
import ./access
import ./load { Load, Run }
import ./sheets
import ./state { Oven, State }

// The technician sets the oven's controller from their screen. If a thicker piece has been logged
// since that was drawn, starting would crack it, so they have to look again.
export mutation start(
  user: User,
  edit db: State,
  edit tx: Tx,
  zone: ServerZone,
  seen: Seen<Contents>,
) {
  access.check_technician(user)
  id = seen.value.load_id
  var load = access.load(db, user, id)
  if load.run is not none { fail calls.invalid("That load has already been started.") }

  seen.check_unchanged(
    sheets.sheet_of(db, user, id, tx.now, zone).contents(),
    message: "The load has changed since you looked. Check its cycle, and start it again.",
  )

  cycle = load.needed_cycle() else fail calls.invalid("There's nothing in that oven to cool.")
  load.run = Run { cycle, ready_at: cycle.ends(tx.now), started: state.signature_of(tx) }
  db.loads.put(id, load)
}

// Records that the oven has been opened, and begins its next load.
export mutation open(user: User, edit db: State, edit tx: Tx, load_id: Text) {
  access.check_technician(user)
  var load = access.load(db, user, load_id)
  run = load.run else fail calls.invalid("That load hasn't been started yet.")
  if run.opened is not none { fail calls.invalid("That load has already been opened.") }
  if tx.now < run.ready_at {
    fail calls.invalid("That load is still cooling, and opening it now could crack the glass.")
  }

  load.run = Run { ..run, opened: state.signature_of(tx) }
  db.loads.put(load_id, load)

  (oven, next_id) = (access.oven(db, user, load.oven_id), tx.new_id())
  db.loads.insert(next_id, Load {
    oven_id: load.oven_id,
    number: load.number + 1,
    limits: oven.setup.limits,
  })

  db.ovens.put(load.oven_id, Oven { ..oven, load_id: next_id })
}
