// Writing in the book.
import calls
import server/backend { Tx, User }
import ../share/piece { Piece, misfit }
import ./access
import ./load { Entry, Load }
import ./state { State }

// A piece names its load and not its oven, so a screen from yesterday can't add to today's load.
export mutation log(user: User, edit db: State, edit tx: Tx, load_id: Text, piece: Piece) {
  var load = access.load_to_fill(db, user, load_id)
  check_pickup(piece, tx.now)
  add_entry(edit load, Entry { piece, written: state.signature_of(tx) })
  db.loads.put(load_id, load)
}

fn add_entry(edit load: Load, entry: Entry) {
  if misfit(entry.piece, load.pieces(), load.limits) is some(reason) { fail calls.invalid(reason) }
  load.entries.push(entry)
}

const year = 24h * 366

// This catches a slip in the date, which would otherwise warn everyone of a pickup that isn't real.
fn check_pickup(piece: Piece, now: Moment) {
  pickup = piece.pickup else return
  if pickup < now { fail calls.invalid("That pickup time has already passed.") }
  if pickup > now + year {
    fail calls.invalid("That pickup is over a year away. Check the date.")
  }
}
