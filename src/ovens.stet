// Setting up the studio's ovens, which is a technician's job.
import calls { Edit }
import server/backend { ServerZone, Tx, User }
import ../share/oven { Limits, Setup }
import ./access
import ./hidden_characters
import ./load { Load }
import ./names
import ./state { Oven, State }

pub data ListedOven { key id: Text, setup: Setup }

// `zone_name` says whose clock the usual start times go by.
pub data Studio { ovens: List<ListedOven>, zone_name: Text? }

export query studio(user: User, db: State, zone: ServerZone) -> Studio {
  access.check_technician(user)
  Studio {
    ovens: access.ovens(db, user).map((id, oven) => ListedOven { id, setup: oven.setup }),
    zone_name: zone.name().map(name => Text(name)),
  }
}

export mutation add(user: User, edit db: State, edit tx: Tx, setup: Setup) -> Text {
  access.check_technician(user)
  id = tx.new_id()
  hidden_characters.check_legible(setup.name)
  check_name_is_free(db, user, id, setup.name)
  load_id = tx.new_id()
  db.loads.insert(load_id, Load { oven_id: id, number: 1, limits: setup.limits })
  db.ovens.insert(id, Oven { setup, load_id })
  id
}

export mutation change(user: User, edit db: State, id: Text, setup: Edit<Setup>) -> Setup {
  access.check_technician(user)
  oven = access.oven(db, user, id)
  changed = setup.over(oven.setup)
  if changed.name != oven.setup.name { hidden_characters.check_legible(changed.name) }
  check_name_is_free(db, user, id, changed.name)
  if not changed.is_in_service and not access.load(db, user, oven.load_id).pieces().is_empty() {
    fail calls.invalid("An oven can only be taken out of service while it's empty.")
  }

  resize_load(edit db, user, oven.load_id, changed.limits)
  db.ovens.put(id, Oven { ..oven, setup: changed })
  changed
}

// A load that's already cooling keeps the limits that it was filled under.
fn resize_load(edit db: State, user: User, load_id: Str, limits: Limits) {
  var load = access.load(db, user, load_id)
  if load.run is not none { return }
  load.limits = limits
  if not load.fits_oven() {
    fail calls.invalid("The pieces that are waiting in this oven wouldn't fit it any more.")
  }

  db.loads.put(load_id, load)
}

// Blowers choose an oven by its name, so two that read alike would get pieces logged in the wrong
// one.
fn check_name_is_free(db: State, user: User, id: Str, name: Str) {
  is_taken = access.ovens(db, user).any((other_id, other) => {
    other_id != id and names.key(other.setup.name) == names.key(name)
  })

  if is_taken { fail calls.invalid("Another oven already has that name.") }
}
