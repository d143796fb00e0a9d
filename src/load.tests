import ../share/samples { lettered }
import ./sample_loads { entry_by, load_of, struck }

test "a struck entry no longer sets the cycle" {
  (cup, weight) = (entry_by("ann", 5), entry_by("bo", 45))
  expect load_of([cup, weight]).needed_cycle()?.label == "F"
  expect load_of([cup, struck(weight)]).needed_cycle()?.label == "A"
  expect load_of([struck(weight)]).needed_cycle() is none
}

// slow/old_book.sh does this with a book that the old build wrote.
test "a load that was opened before the rack takes no notes, and has nothing on Pickups" {
  (tess, at) = (Signature { by: :member("tess"), at: Moment.epoch() }, Moment.epoch())
  var promised = entry_by("ann", 5)
  promised.piece.pickup = at + 48h
  taken_out = Entry { ..promised, strike: Strike { reason: :taken_out(tess.by, "Fell"), at } }
  run = Run { cycle: lettered("A"), ready_at: at + 8h, started: tess }
  cooling = Load { ..load_of([promised, taken_out]), run }
  opened = Load { ..cooling, run: Run { ..run, opened: tess } }
  for position in 0..2 {
    expect cooling.pickup_of(position) == at + 48h
    expect Load { ..opened, is_racked: true }.pickup_of(position) == at + 48h
    expect opened.place_of(position) is none and not opened.has_pickups()
    expect NoteKind.all.all(kind => opened.kind_refusal(position, kind) is not none)
  }
}
