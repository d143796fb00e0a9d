// How an annealing oven is set up.
import time

// A form shows the message that follows each `where`.
pub type OvenName = Text
  where not it.is_blank() and it.char_count() <= 30, "Enter a name of up to 30 characters."

pub type Places = Int where 1 <= it <= 120, "Enter from 1 to 120 shelf places."

// In millimetres.
pub type Thickness = Int where 1 <= it <= 100, "Enter whole millimetres, from 1 to 100."

// How much shelf an oven has, and the thickest glass that it can cool slowly enough.
pub data Limits { places: Places, thickness: Thickness }

pub data Setup {
  name: OvenName,
  limits: Limits,
  usual_start: time.TimeOfDay,
  is_in_service: Bool = true,
}
