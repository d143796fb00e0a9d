// A piece of glass, as its blower describes it.
import bytes { Bytes }
import ./cycles { Cycle }
import ./oven { Limits, Thickness }
import ./reading { Reading }
import ./units

pub type Title = Text
  where not it.is_blank() and it.char_count() <= 60, "Say what it is, in up to 60 characters."

// Why a technician has taken a piece out.
pub type Reason = Text where Title.of(it) is not none, "Say why, in up to 60 characters."

// How much shelf a piece needs.
pub table Footprint | label: Str | example: Str             | places: Int {
  small             | "Small"    | "a cup or a paperweight" | 1
  medium            | "Medium"   | "a vase or a jug"        | 2
  large             | "Large"    | "a platter or a bowl"    | 4
}

// `pickup` is when it has been promised to a customer, if it has.
pub data Piece {
  title: Title,
  thickness: Reading,
  footprint: Footprint = :small,
  pickup: Moment? = none,
}

pub Piece is Bytes {
  version = 2

  fn upgrade(take old: PieceV1) -> Piece {
    // Its entry reads as it did, and it fits just the cycles and the ovens that it did.
    claim result.title == old.title and result.footprint == old.footprint
    claim result.pickup == old.pickup
    claim result.thickness.nearest_mm() == old.thickness and result.thickness.remark() is none
    claim every limit: Thickness {
      result.thickness.is_within(limit) == (old.thickness <= limit)
    }

    Piece {
      title: old.title,
      thickness: Reading.whole(old.thickness),
      footprint: old.footprint,
      pickup: old.pickup,
    }
  }
}

// A piece as it was saved when the form took only whole millimetres.
data PieceV1 {
  title: Title,
  thickness: Thickness,
  footprint: Footprint = :small,
  pickup: Moment? = none,
}

pub PieceV1 is Bytes

// Whether their entries would say the same, as they do for "7" and "7 mm".
pub fn Piece.reads_like(self, other: Piece) -> Bool {
  Piece { ..self, thickness: other.thickness } == other
    and @thickness.nanometres == other.thickness.nanometres
    and @thickness.remark() == other.thickness.remark()
}

pub fn places_taken(pieces: [Piece]) -> Int { pieces.sum(piece => piece.footprint.places) }

pub fn all_fit(pieces: [Piece], limits: Limits) -> Bool {
  claim result
    == (pieces.sum(piece => piece.footprint.places) <= limits.places
      and every piece in pieces { piece.thickness.is_within(limits.thickness) })

  places_taken(pieces) <= limits.places
    and pieces.all(piece => piece.thickness.is_within(limits.thickness))
}

// The cycle for an oven that holds these pieces, or none if it's empty.
pub fn cycle_for(pieces: [Piece]) -> Cycle? {
  claim (result is none) == pieces.is_empty()

  // No piece is cooled too fast for its thickness.
  claim if result is some(cycle) {
    cycles.all.has(cycle) and every piece in pieces { piece.thickness.is_within(cycle.up_to) }
  }

  // Not even by a part of a millimetre that the pages round away.
  claim if result is some(cycle) {
    every piece in pieces { piece.thickness.nanometres <= cycle.up_to * 1_000_000 }
  }

  // Nobody waits for a longer cycle than the glass needs.
  claim if result is some(cycle) {
    every other in cycles.all {
      if pieces.all(piece => piece.thickness.is_within(other.up_to)) {
        cycle.hours() <= other.hours()
      }
    }
  }

  thickest = try pieces.max_by(piece => piece.thickness.nanometres)
  cycles.for_thickness(thickest.thickness.rounded_up())
}

// Why `piece` can't join `others` in an oven, or none if it can.
pub fn misfit(piece: Piece, others: [Piece], limits: Limits) -> Text? {
  free = limits.places - places_taken(others)
  if not piece.thickness.is_within(limits.thickness) {
    "This oven only takes glass up to {units.mm(limits.thickness)} thick."
  } else if free <= 0 {
    "This oven is full."
  } else if piece.footprint.places > free {
    "This oven has only {free.with_noun("shelf place", "shelf places")} left."
  } else {
    none
  }
}
