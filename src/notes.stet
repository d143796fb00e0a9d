// Writing down what happens to a piece after its entry has closed.
import calls { Seen }
import server/backend { Tx, User }
import ../share/note { News }
import ../share/sheet { NotesSoFar }
import ./access
import ./entries
import ./load { Note }
import ./names
import ./state { State }

export mutation write(user: User, edit db: State, edit tx: Tx, seen: Seen<NotesSoFar>, news: News) {
  id = seen.value.id
  var load = access.load(db, user, id.load_id)
  access.check_may_note(user, load, id.position)
  seen.check_unchanged(
    NotesSoFar { id, count: load.notes_on(id.position).size },
    message: "That piece has had another note since you began. Look at it, and begin again.",
  )

  if load.note_refusal(id.position, news) is some(reason) { fail calls.invalid(reason) }
  if news is :promised(at) { entries.check_pickup(at, tx.now) }
  if news is :cracked(why) { names.check_legible(why) }
  load.notes.push(Note { position: id.position, news, written: state.signature_of(tx) })
  db.loads.put(id.load_id, load)
}
