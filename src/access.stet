// Who may do what. Queries and mutations get their rows from these functions, and don't test the
// user themselves. Everyone who can sign in was invited, and may read the whole book.

import calls
import server/backend { User }
import ./load { Load }
import ./roles { Role }
import ./state { Oven, State }

// An admin can do all that a technician can.
pub fn is_technician(user: User) -> Bool { user.role >= Role.technician.rank() }

pub fn check_technician(user: User) {
  if not is_technician(user) { fail calls.forbidden("Only a technician can do that.") }
}

// The ovens and their ids, in the order that they were added.
pub fn ovens(db: State, _user: User) -> Map<Text, Oven> { db.ovens.all().to_map() }

pub fn oven(db: State, _user: User, id: Str) -> Oven {
  db.ovens.get(id) else fail calls.not_found("There's no such oven.")
}

pub fn load(db: State, _user: User, id: Str) -> Load {
  db.loads.get(id) else fail calls.not_found("There's no such load in the book.")
}
