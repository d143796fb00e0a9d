import ../share/piece { Footprint }

pub fn piece_of(
  title: Str,
  thickness: Int,
  footprint: Footprint = :small,
  pickup: Moment? = none,
) -> Piece {
  Piece { title, thickness, footprint, pickup }
}

pub fn entry_by(id: Str, thickness: Int) -> Entry {
  Entry {
    piece: piece_of("Vase", thickness),
    written: Signature { by: :member(id), at: Moment.epoch() },
  }
}

pub fn struck(entry: Entry) -> Entry {
  Entry { ..entry, strike: Strike { reason: :withdrawn, at: Moment.epoch() } }
}

pub fn load_of(entries: List<Entry>) -> Load {
  Load { oven_id: "bertha", number: 1, limits: Limits { places: 4, thickness: 50 }, entries }
}

test "a struck entry no longer sets the cycle" {
  (cup, weight) = (entry_by("ann", 5), entry_by("bo", 45))
  expect load_of([cup, weight]).needed_cycle()?.label == "F"
  expect load_of([cup, struck(weight)]).needed_cycle()?.label == "A"
  expect load_of([struck(weight)]).needed_cycle() is none
}
