// Writing down what happens to a piece after its entry has closed.
import calls { Seen }
import server/backend { Tx, User }
import ../share/note { News }
import ../share/sheet { NotesSoFar }
import ./access
import ./entries
import ./hidden_characters
import ./load { Load, Note }
import ./state { State }

export mutation write(user: User, edit db: State, edit tx: Tx, seen: Seen<NotesSoFar>, news: News) {
  claim if succeeds {
    db.loads.differs_only_at((old db).loads, seen.value.id.load_id)
      and (old db).loads.row(seen.value.id.load_id) is some(was)
      and db.loads.row(seen.value.id.load_id) is some(saved)
      and was.notes_on(seen.value.id.position).size == seen.value.count
      and is_noted(was, saved, seen.value.id.position, news)
  }

  claim if succeeds and news is :promised(at) { tx.now <= at <= tx.now + 24h * 366 }

  id = seen.value.id
  var load = access.load(db, user, id.load_id)
  access.check_may_note(user, load, id.position)
  seen.check_unchanged(
    NotesSoFar { id, count: load.notes_on(id.position).size },
    message: "That piece has had another note since you began. Look at it, and begin again.",
  )

  if load.note_refusal(id.position, news) is some(reason) { fail calls.invalid(reason) }
  if news is :promised(at) { entries.check_pickup(at, tx.now) }
  if news is :cracked(why) { hidden_characters.check_legible(why) }
  load.notes.push(Note { position: id.position, news, written: state.signature_of(tx) })
  db.loads.put(id.load_id, load)
}

// The load has one more note, which says what was sent. It changes what it's about and nothing
// else, so a piece that's put back keeps its promise.
spec fn is_noted(was: Load, load: Load, position: Size, news: News) -> Bool {
  (place, promise) = (load.place_of(position), load.promise_of(position))
  (old_place, old_promise) = (was.place_of(position), was.promise_of(position))
  load.notes.size == was.notes.size + 1
    and load.notes.last()?.position == position
    and load.notes.last()?.news == news
    and (match news {
      :promised(at) => place == old_place and promise == at
      :dropped => place == old_place and promise is none
      :collected => place is some(:collected) and promise == old_promise
      :cracked(why) => place == some(:cracked(why)) and promise == old_promise
      :put_back => place is some(:on_rack) and promise == old_promise
    })
    and every other: Size {
      if other != position {
        load.place_of(other) == was.place_of(other)
          and load.promise_of(other) == was.promise_of(other)
      }
    }
}
