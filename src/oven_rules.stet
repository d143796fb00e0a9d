// How ovens and their loads agree. The rules about a load only protect the glass if that load is
// the one that its oven shows.
import ./load { Load }
import ./state { Oven, State }

// Each oven holds one load, and every other load has been opened.
pub spec fn are_tied(db: State) -> Bool {
  (every id: Text {
    if db.ovens.row(id) is some(oven) { holds(id, oven, db.loads.row(oven.load_id)) }
  })
    and (every id: Text {
      if db.loads.row(id) is some(load) { belongs(id, load, db.ovens.row(load.oven_id)) }
    })
}

pub proof fn blank_book_is_tied() { claim are_tied(State {}) }

// The oven's load is its own and hasn't been opened. Until it starts, it has the oven's limits.
fn holds(oven_id: Str, oven: Oven, its_load: Load?) -> Bool {
  load = its_load else return false
  load.oven_id == oven_id
    and load.run?.opened is none
    and (load.run is not none or load.limits == oven.setup.limits)
}

// The load stays in its oven until it has been opened.
fn belongs(load_id: Str, load: Load, its_oven: Oven?) -> Bool {
  oven = its_oven else return false
  oven.load_id == load_id or load.run?.opened is not none
}

// Tests `are_tied` on the rows that have changed, and on those that they pointed to before.
pub fn stay_tied(before: State, after: State) -> Bool {
  ovens_hold = after.ovens.all_changes(before.ovens, (id, old_oven, new_oven) => {
    oven = new_oven else return false
    if old_oven is some(was) and not load_is_tied(after, was.load_id) { return false }
    holds(id, oven, after.loads.get(oven.load_id))
  })

  loads_belong = after.loads.all_changes(before.loads, (id, old_load, new_load) => {
    load = new_load else return false
    if old_load is some(was) and not oven_is_tied(after, was.oven_id) { return false }
    belongs(id, load, after.ovens.get(load.oven_id))
  })

  ovens_hold and loads_belong
}

fn oven_is_tied(db: State, id: Str) -> Bool {
  db.ovens.get(id) is some(oven) and holds(id, oven, db.loads.get(oven.load_id))
}

fn load_is_tied(db: State, id: Str) -> Bool {
  db.loads.get(id) is some(load) and belongs(id, load, db.ovens.get(load.oven_id))
}

pub fn loads_are_numbered_in_turn(before: State, after: State) -> Bool {
  after.ovens.all_changes(before.ovens, (_, old_oven, new_oven) => {
    (some(was), some(oven)) = (old_oven, new_oven) else return true
    oven.load_id == was.load_id
      or (after.loads.get(was.load_id) is some(last)
        and after.loads.get(oven.load_id) is some(next)
        and next.number == last.number + 1)
  })
}
