// Writing in the book.
import calls
import zone { Zone }
import server/backend { ServerZone, Tx, User }
import ../share/advice
import ../share/piece { Piece, Reason, misfit }
import ../share/sheet { EntryId, Sheet }
import ./access
import ./delays { delays_nobody_unseen }
import ./hidden_characters
import ./load { Entry, Load, Strike }
import ./sheets
import ./state { State }

// Where a piece is to go. It names a load and not an oven, so a screen from yesterday can't add to
// today's load. `warned_of` has the positions of the pickups that the blower has agreed to delay.
pub data Placing { load_id: Text, warned_of: List<Size> = [] }

export mutation log(
  user: User,
  edit db: State,
  edit tx: Tx,
  zone: ServerZone,
  to: Placing,
  piece: Piece,
) {
  claim if succeeds { delays_nobody_unseen(old db, db, to, tx.now, zone) }
  claim if succeeds {
    has_gained(old db, db, to.load_id, piece)
      and db.loads.differs_only_at((old db).loads, to.load_id)
  }

  claim if succeeds { strikes_only(old db, db, none) }

  var load = access.load_to_fill(db, user, to.load_id)
  if piece.pickup is some(pickup) { check_pickup(pickup, tx.now) }
  write_entry(db, user, tx, zone, to, edit load, piece)
  db.loads.put(to.load_id, load)
}

// Strikes an entry through and writes `piece` in its place, in the same load or in another.
export mutation correct(
  user: User,
  edit db: State,
  edit tx: Tx,
  zone: ServerZone,
  id: EntryId,
  to: Placing,
  piece: Piece,
) {
  claim if succeeds { delays_nobody_unseen(old db, db, to, tx.now, zone) }
  claim if succeeds {
    has_gained(old db, db, to.load_id, piece) and is_struck(db, id)
  }

  claim if succeeds { strikes_only(old db, db, id) }

  var source = access.load(db, user, id.load_id)
  was = access.entry_to_correct(user, source, id.position).piece
  if piece.pickup is some(pickup) and pickup != was.pickup { check_pickup(pickup, tx.now) }

  if to.load_id == id.load_id {
    if piece.reads_like(was) { fail calls.invalid("You haven't changed anything.") }
    write_entry(db, user, tx, zone, to, edit source, piece, replacing: id.position)
  } else {
    var target = access.load_to_fill(db, user, to.load_id)
    write_entry(db, user, tx, zone, to, edit target, piece)
    db.loads.put(to.load_id, target)
    source.strike(id.position, Strike { reason: :moved(to.load_id), at: tx.now })
  }

  db.loads.put(id.load_id, source)
}

// Writes `piece` at the end of `load`, which is the one that `to` names. If it's `replacing` an
// entry there, that's struck through as corrected. The caller saves the load.
fn write_entry(
  db: State,
  user: User,
  tx: Tx,
  zone: Zone,
  to: Placing,
  edit load: Load,
  piece: Piece,
  replacing: Size? = none,
) {
  proved require db.loads.row(to.load_id) == load and load.run is none

  spec unwritten = load
  if replacing is some(position) {
    load.strike(position, Strike { reason: :corrected, at: tx.now })
  }

  add_entry(edit load, Entry { piece, written: state.signature_of(tx), corrects: replacing })

  // This is the load as it's still saved, without the piece.
  sheet = sheets.sheet_of(db, user, to.load_id, tx.now, zone)
  check_warned(sheet, piece, replacing, to.warned_of)
  proof delays.forecast_comes_true(db, sheet, unwritten, load, piece, replacing, to.warned_of)
}

// For a piece that has broken, or never went in.
export mutation strike_out(user: User, edit db: State, edit tx: Tx, id: EntryId) {
  claim if succeeds { is_struck(db, id) and strikes_only(old db, db, id) }

  var load = access.load(db, user, id.load_id)
  _ = access.entry_to_correct(user, load, id.position)
  load.strike(id.position, Strike { reason: :withdrawn, at: tx.now })
  db.loads.put(id.load_id, load)
}

// A technician clears someone else's entry. This is the one exception to "only your own entries".
export mutation take_out(user: User, edit db: State, edit tx: Tx, id: EntryId, why: Reason) {
  claim if succeeds { strikes_only(old db, db, id) }
  claim if succeeds {
    db.loads.row(id.load_id) is some(saved)
      and saved.entries.get(id.position)?.strike
        == Strike { reason: :taken_out(:member(tx.user_id), why), at: tx.now }
  }

  var load = access.load(db, user, id.load_id)
  access.check_may_take_out(user, load, id.position)
  hidden_characters.check_legible(why)
  load.strike(id.position, Strike {
    reason: :taken_out(state.signature_of(tx).by, why),
    at: tx.now,
  })

  db.loads.put(id.load_id, load)
}

// The load has one more entry, which is standing and has the piece just as it was sent.
spec fn has_gained(before: State, after: State, load_id: Str, piece: Piece) -> Bool {
  (some(was), some(load)) = (before.loads.row(load_id), after.loads.row(load_id)) else return false
  load.entries.size == was.entries.size + 1
    and load.entries.last() is some(entry)
    and entry.piece == piece
    and entry.strike is none
}

spec fn is_struck(db: State, id: EntryId) -> Bool {
  db.loads.row(id.load_id) is some(load) and load.entries.get(id.position)?.strike is not none
}

// Every other entry in the book is as it was, so no piece drops out of a cycle unasked.
spec fn strikes_only(before: State, after: State, struck: EntryId?) -> Bool {
  every load_id: Text {
    if before.loads.row(load_id) is some(was) {
      after.loads.row(load_id) is some(load) and every position in 0..was.entries.size {
        load.entries.get(position) == was.entries[position]
          or (struck is some(id) and id.load_id == load_id and id.position == position)
      }
    }
  }
}

fn add_entry(edit load: Load, entry: Entry) {
  claim if succeeds and (old load).fits_oven() { load.fits_oven() }

  hidden_characters.check_legible(entry.piece.title)
  entry.piece.thickness.check_short()
  if misfit(entry.piece, load.pieces(), load.limits) is some(reason) { fail calls.invalid(reason) }
  load.entries.push(entry)
}

// Someone may have promised a pickup since the blower's screen was drawn.
fn check_warned(sheet: Sheet, piece: Piece, replacing: Size?, warned_of: [Size]) {
  claim succeeds
    == every line in advice.to_agree_to(sheet, piece, replacing) { warned_of.has(line.position) }

  to_agree_to = advice.to_agree_to(sheet, piece, replacing)
  if to_agree_to.first_where(line => not warned_of.has(line.position)) is some(unseen) {
    fail calls.invalid(
      "This would also delay the pickup of {unseen.written.name}'s {unseen.piece.title}. Look again before you log it."
    )
  }
}

const year = 24h * 366

// This catches a slip in the date, which would otherwise warn everyone of a pickup that isn't real.
pub fn check_pickup(pickup: Moment, now: Moment) {
  if pickup < now { fail calls.invalid("That pickup time has already passed.") }
  if pickup > now + year {
    fail calls.invalid("That pickup is over a year away. Check the date.")
  }
}
