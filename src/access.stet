// Who may do what. Queries and mutations get their rows from these functions, and don't test the
// user themselves. Everyone who can sign in was invited, and may read the whole book.

import calls
import server/backend { User }
import ../share/note { NoteKind }
import ./load { Entry, Load }
import ./oven_rules
import ./roles { Role }
import ./state { Oven, State }

// An admin can do all that a technician can.
pub fn is_technician(user: User) -> Bool { user.role >= Role.technician.rank() }

pub fn check_technician(user: User) {
  if not is_technician(user) { fail calls.forbidden("Only a technician can do that.") }
}

pub fn check_may_fill_with_sample(db: State, user: User) {
  check_technician(user)
  if not db.is_blank() {
    fail calls.invalid("The sample day only goes into a blank book.")
  }
}

// The ovens and their ids, in the order that they were added.
pub fn ovens(db: State, _user: User) -> Map<Text, Oven> {
  claim result.size == db.ovens.size()

  db.ovens.all().to_map()
}

pub fn oven(db: State, _user: User, id: Str) -> Oven {
  db.ovens.get(id) else fail calls.not_found("There's no such oven.")
}

pub fn load(db: State, _user: User, id: Str) -> Load {
  db.loads.get(id) else fail calls.not_found("There's no such load in the book.")
}

// The ids of the loads in which anything was written from `start` until just before `end`.
pub fn loads_written_in(db: State, _user: User, start: Moment, end: Moment) -> Set<Text> {
  Set.of(db.loads.all_by(it => it.written).from(start).before(end).keys())
}

// The ids of the loads that have a promise on Pickups.
pub fn loads_with_pickups(db: State, _user: User) -> List<Text> {
  claim every id: Text {
    result.count(it => it == id)
      == if db.loads.row(id) is some(saved) and saved.has_pickups() { 1 } else { 0 }
  }

  db.loads.all_with_key(it => it.has_pickups, true).keys()
}

// Those of them in which one of the promises is the user's.
pub fn loads_with_own_pickups(db: State, user: User) -> List<Text> {
  claim every id: Text { result.has(id) == has_own_pickup(user, db.loads.row(id)) }

  loads_with_pickups(db, user).filter(id => has_own_pickup(user, db.loads.get(id)))
}

fn has_own_pickup(user: User, found: Load?) -> Bool {
  found is some(it) and any position in 0..it.entries.size {
    is_own(user, it.entries[position]) and it.pickup_of(position) is not none
  }
}

// The ids of the loads that the user's latest `count` entries are in.
pub fn loads_of_own_entries(db: State, user: User, count: Int) -> Set<Text> {
  Set.of(db.loads.all_by(it => it.blower).under(user.id).reversed().limit(count).keys())
}

// The ids of the loads that are in the ovens now, and have a standing entry of the user's.
pub fn unopened_loads_of_own_pieces(db: State, user: User) -> List<Text> {
  claim if oven_rules.are_tied(db) {
    every id: Text {
      result.has(id)
        == (db.loads.row(id)?.run?.opened is none and has_own_piece(user, db.loads.row(id)))
    }
  }

  in_ovens = db.ovens.all().values().map(it => it.load_id)
  prove every id in in_ovens {
    any _, it in db.ovens.contents() { it.load_id == id }
  }

  prove every _, it in db.ovens.contents() { in_ovens.has(it.load_id) }
  in_ovens.filter(id => has_own_piece(user, db.loads.get(id)))
}

fn has_own_piece(user: User, found: Load?) -> Bool {
  found is some(it) and it.entries.any(entry => entry.strike is none and is_own(user, entry))
}

// Returns the load if more can still be written in it.
pub fn load_to_fill(db: State, user: User, id: Str) -> Load {
  found = load(db, user, id)
  if found.run is not none {
    fail calls.invalid("That load's cooling has started, so nothing more can go in it.")
  }

  if not oven(db, user, found.oven_id).setup.is_in_service {
    fail calls.invalid("That oven is out of service.")
  }

  found
}

pub fn is_own(user: User, entry: Entry) -> Bool { entry.written.by == :member(user.id) }

// Returns why `user` may not correct or strike out this entry, or none if they may. A sheet asks
// this too, so the page offers only what the server would allow.
pub fn correction_refusal(user: User, load: Load, entry: Entry) -> Str? {
  claim (result is none)
    == (entry.written.by == :member(user.id) and load.run is none and entry.strike is none)

  if not is_own(user, entry) { return "Only the blower who wrote an entry can change it." }
  why_fixed(load, entry)
}

// Returns why `user` may not take this entry's piece out, or none if they may.
pub fn take_out_refusal(user: User, load: Load, entry: Entry) -> Str? {
  claim (result is none)
    == (user.role >= Role.technician.rank()
      and entry.written.by != :member(user.id)
      and load.run is none
      and entry.strike is none)

  if not is_technician(user) { return "Only a technician can do that." }
  if is_own(user, entry) { return "That entry is your own, so strike it out instead." }
  why_fixed(load, entry)
}

// Why nobody at all may strike this entry through, or none if someone may.
fn why_fixed(load: Load, entry: Entry) -> Str? {
  if load.run is not none {
    return "That load's cooling has started, so its entries can't change."
  }

  if entry.strike is not none { return "That entry has already been struck through." }
  none
}

// Returns the entry at `position` if `user` may correct it or strike it out.
pub fn entry_to_correct(user: User, load: Load, position: Int) -> Entry {
  entry = load.entries.get(position) else fail calls.not_found("There's no such entry.")
  if correction_refusal(user, load, entry) is some(reason) { fail calls.forbidden(reason) }
  entry
}

pub fn check_may_take_out(user: User, load: Load, position: Int) {
  entry = load.entries.get(position) else fail calls.not_found("There's no such entry.")
  if take_out_refusal(user, load, entry) is some(reason) { fail calls.forbidden(reason) }
}

fn may_note(user: User, entry: Entry) -> Bool { is_own(user, entry) or is_technician(user) }

pub fn check_may_note(user: User, load: Load, position: Int) {
  entry = load.entries.get(position) else fail calls.not_found("There's no such entry.")
  if not may_note(user, entry) {
    fail calls.forbidden("Only its blower or a technician can write a note on a piece.")
  }
}

// The notes that `user` may write on the piece at `position`, which are all that a page offers.
pub fn notes_offered(user: User, load: Load, position: Size) -> List<NoteKind> {
  if not may_note(user, load.entries[position]) { return [] }
  NoteKind.all.filter(kind => load.kind_refusal(position, kind) is none)
}
