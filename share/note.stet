// Where a piece is once it has been logged, and the notes that follow it to its customer.
import fields
import ./piece { Reason }

// A piece is `waiting` until its oven is started, and is then `in_oven` until that's opened.
pub type Place = waiting | in_oven | on_rack | collected | cracked(why: Text) | taken_out(why: Text)
pub Place is fields.Fields

// What a note says.
pub type News = promised(at: Moment) | dropped | collected | cracked(why: Reason) | put_back

pub table NoteKind | label: Str {
  promise          | "New promise"
  drop             | "Drop the promise"
  collect          | "Collected"
  crack            | "Cracked"
  put_back         | "Back on the rack"
}

pub table News.kind(self) -> NoteKind {
  :promised(_) => :promise
  :dropped     => :drop
  :collected   => :collect
  :cracked(_)  => :crack
  :put_back    => :put_back
}

// Why a piece that's in this place takes no such note, or none if it does.
pub table why_not(place: Place, kind: NoteKind) -> Literal? {
  :in_oven or :on_rack      | :promise                         => none
  :in_oven or :on_rack or :cracked(_) or :taken_out(_) | :drop => none
  :on_rack                  | :collect or :crack               => none
  :collected or :cracked(_) | :put_back                        => none
  :waiting                  | _                                => "That piece takes no notes until its cooling has started."
  :in_oven                  | _                                => "That piece's oven hasn't been opened yet."
  :on_rack                  | _                                => "That piece is on the rack already."
  :collected                | _                                => "That piece has been collected."
  :cracked(_)               | _                                => "That piece is marked as cracked."
  :taken_out(_)             | _                                => "That piece was taken out of its oven."
}
