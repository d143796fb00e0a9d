// Every promise that a customer is still coming for, across the ovens and the rack.
import fields
import zone { Zone }
import server/backend { Now, ServerZone, User }
import ../share/note { NoteKind, Place }
import ../share/sheet { EntryId, is_late }
import ./access
import ./sheets
import ./start_times
import ./state { State }

pub type Mark = cracked(why: Text) | taken_out(why: Text) | late | overdue
pub Mark is fields.Fields

// `ready_at` is when its oven opens, if it's still in one.
pub data Pickup {
  id: EntryId,
  promise: Moment,
  logged_at: Moment,
  blower: Text,
  is_mine: Bool,
  title: Text,
  oven: Text,
  place: Place,
  ready_at: Moment?,
  mark: Mark?,
  note_count: Size,
  may_note: List<NoteKind>,
}

pub Pickup is fields.Fields

pub data Pickups { now: Moment, rows: List<Pickup> }

export query list(user: User, db: State, now: Now, zone: ServerZone) -> Pickups {
  claim if succeeds { has_each_promise_once(result.rows, db) }
  claim if succeeds {
    every row in result.rows { is_true_to_book(row, db, user, now, zone) }
  }

  claim if succeeds {
    every i in 1..result.rows.size {
      (earlier, later) = (result.rows[i - 1], result.rows[i])
      earlier.promise < later.promise
        or (earlier.promise == later.promise and earlier.logged_at <= later.logged_at)
    }
  }

  var rows = all_rows(db, user, now, zone)
  rows.sort_by(row => (row.promise, row.logged_at, row.id.position))
  Pickups { now: now.round_down(1m), rows }
}

// How many of the reader's own customers need a call. Every screen shows this.
export query count_to_ring(user: User, db: State, now: Now, zone: ServerZone) -> Int {
  all_rows(db, user, now, zone).count(row => {
    row.is_mine and row.mark is some(:cracked(_) | :taken_out(_) | :late)
  })
}

fn all_rows(db: State, user: User, now: Moment, zone: Zone) -> List<Pickup> {
  claim if succeeds { has_each_promise_once(result, db) }
  claim if succeeds {
    every row in result { is_true_to_book(row, db, user, now, zone) }
  }

  load_ids = access.loads_with_pickups(db, user)
  var rows = List<Pickup>()
  for done, load_id in load_ids {
    invariant every row in rows { is_true_to_book(row, db, user, now, zone) }
    invariant every id: EntryId {
      rows.count(row => row.id == id)
        == if is_awaited(db, id) { load_ids[..done].count(it => it == id.load_id) } else { 0 }
    }

    rows += rows_of(db, user, load_id, now, zone)
  }

  rows
}

// This doesn't go by the load's sheet, which has every correction and note.
fn rows_of(db: State, user: User, load_id: Str, now: Moment, zone: Zone) -> List<Pickup> {
  claim if succeeds {
    every row in result { is_true_to_book(row, db, user, now, zone) }
  }

  claim if succeeds {
    every id: EntryId {
      result.count(row => row.id == id)
        == if id.load_id == load_id and is_awaited(db, id) { 1 } else { 0 }
    }
  }

  load = access.load(db, user, load_id)
  setup = access.oven(db, user, load.oven_id).setup
  opens = sheets.schedule_of(load, start_times.start_of(load, setup, now, zone))?.ready_at
  var rows = List<Pickup>()
  for position, entry in load.entries {
    invariant every row in rows { is_true_to_book(row, db, user, now, zone) }
    invariant every id: EntryId {
      rows.count(row => row.id == id)
        == if id.load_id == load_id and id.position < position and is_awaited(db, id) {
          1
        } else {
          0
        }
    }

    (some(promise), some(place)) = (load.pickup_of(position), load.place_of(position)) else continue
    ready_at = if place is :waiting | :in_oven { opens } else { none }
    rows.push(Pickup {
      id: EntryId { load_id, position },
      promise,
      logged_at: entry.written.at,
      blower: sheets.name_of(db, entry.written.by),
      is_mine: access.is_own(user, entry),
      title: entry.piece.title,
      oven: setup.name,
      place,
      ready_at,
      mark: mark_for(place, promise, ready_at, now),
      note_count: load.notes_on(position).size,
      may_note: access.notes_offered(user, load, position),
    })
  }

  rows
}

fn mark_for(place: Place, promise: Moment, ready_at: Moment?, now: Moment) -> Mark? {
  if place is :cracked(why) { return :cracked(why) }
  if place is :taken_out(why) { return :taken_out(why) }
  if ready_at is some(opens) and is_late(promise, opens) { return :late }
  if promise < now { :overdue } else { none }
}

// ## What the claims mean

// A customer has been promised this entry's piece, and hasn't had it or been put off.
spec fn is_awaited(db: State, id: EntryId) -> Bool {
  load = db.loads.row(id.load_id) else return false
  load.promise_of(id.position) is not none
    and load.place_of(id.position)
      is some(:waiting | :in_oven | :on_rack | :cracked(_) | :taken_out(_))
}

spec fn has_each_promise_once(rows: [Pickup], db: State) -> Bool {
  every id: EntryId {
    rows.count(row => row.id == id) == if is_awaited(db, id) { 1 } else { 0 }
  }
}

spec fn is_true_to_book(row: Pickup, db: State, user: User, now: Moment, zone: Zone) -> Bool {
  load = db.loads.row(row.id.load_id) else return false
  (some(entry), some(oven)) =
    (load.entries.get(row.id.position), db.ovens.row(load.oven_id)) else return false
  start = start_times.expected_start(oven.setup.usual_start, now, zone)
  row.title == entry.piece.title
    and row.logged_at == entry.written.at
    and row.is_mine == (entry.written.by == :member(user.id))
    and row.oven == oven.setup.name
    and row.promise == load.promise_of(row.id.position)
    and row.place == load.place_of(row.id.position)
    and row.ready_at == match row.place {
      :waiting => load.needed_cycle().map(cycle => cycle.ends(start))
      :in_oven => load.run?.ready_at
      else => none
    }
    and has_right_mark(row, now)
}

spec fn has_right_mark(row: Pickup, now: Moment) -> Bool {
  is_whole = row.place is not :cracked(_) | :taken_out(_)
  is_too_soon = row.ready_at is some(opens) and row.promise < opens
  match row.mark {
    some(:cracked(why)) => row.place == :cracked(why)
    some(:taken_out(why)) => row.place == :taken_out(why)
    some(:late) => is_whole and is_too_soon
    some(:overdue) => is_whole and not is_too_soon and row.promise < now
    none => is_whole and not is_too_soon and now <= row.promise
  }
}
