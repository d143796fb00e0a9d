// Every promise that a customer is still coming for, across the ovens and the rack.
import fields
import zone { Zone }
import server/backend { Now, ServerZone, User }
import ../share/note { NoteKind, Place }
import ../share/sheet { EntryId, is_late }
import ./access
import ./sheets
import ./state { State }

pub type Mark = cracked(why: Text) | taken_out(why: Text) | late | overdue
pub Mark is fields.Fields

// `ready_at` is when its oven opens, if it's still in one.
pub data Pickup {
  id: EntryId,
  promise: Moment,
  logged_at: Moment,
  blower: Text,
  is_mine: Bool,
  title: Text,
  oven: Text,
  place: Place,
  ready_at: Moment?,
  mark: Mark?,
  note_count: Size,
  may_note: List<NoteKind>,
}

pub Pickup is fields.Fields

pub data Pickups { now: Moment, rows: List<Pickup> }

export query list(user: User, db: State, now: Now, zone: ServerZone) -> Pickups {
  var rows = all_rows(db, user, now, zone)
  rows.sort_by(row => (row.promise, row.logged_at, row.id.position))
  Pickups { now: now.round_down(1m), rows }
}

// How many of the reader's own customers need a call. Every screen shows this.
export query count_to_ring(user: User, db: State, now: Now, zone: ServerZone) -> Int {
  all_rows(db, user, now, zone).count(row => {
    row.is_mine and row.mark is some(:cracked(_) | :taken_out(_) | :late)
  })
}

fn all_rows(db: State, user: User, now: Moment, zone: Zone) -> List<Pickup> {
  var rows = List<Pickup>()
  for id in access.loads_with_pickups(db, user) { rows += rows_of(db, user, id, now, zone) }
  rows
}

// This doesn't go by the load's sheet, which has every correction and note.
fn rows_of(db: State, user: User, load_id: Str, now: Moment, zone: Zone) -> List<Pickup> {
  load = access.load(db, user, load_id)
  setup = access.oven(db, user, load.oven_id).setup
  opens = sheets.schedule_of(load, sheets.start_of(load, setup, now, zone))?.ready_at
  var rows = List<Pickup>()
  for position, entry in load.entries {
    (some(promise), some(place)) = (load.pickup_of(position), load.place_of(position)) else continue
    ready_at = if place is :waiting | :in_oven { opens } else { none }
    rows.push(Pickup {
      id: EntryId { load_id, position },
      promise,
      logged_at: entry.written.at,
      blower: sheets.name_of(db, entry.written.by),
      is_mine: access.is_own(user, entry),
      title: entry.piece.title,
      oven: setup.name,
      place,
      ready_at,
      mark: mark_for(place, promise, ready_at, now),
      note_count: load.notes_on(position).size,
      may_note: access.notes_offered(user, load, position),
    })
  }

  rows
}

fn mark_for(place: Place, promise: Moment, ready_at: Moment?, now: Moment) -> Mark? {
  if place is :cracked(why) { return :cracked(why) }
  if place is :taken_out(why) { return :taken_out(why) }
  if ready_at is some(opens) and is_late(promise, opens) { return :late }
  if promise < now { :overdue } else { none }
}
