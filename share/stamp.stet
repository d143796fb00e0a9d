// What a load or a piece is stamped with. A list that's sorted by these goes in this order.
import fields
import ./note { Place }
import ./sheet { Stage }

pub table Stamp  | label: Str {
  loading        | "Loading"
  cooling        | "Cooling"
  cooled         | "Ready to open"
  opened         | "Opened"
  on_rack        | "On the rack"
  collected      | "Collected"
  cracked        | "Cracked"
  taken_out      | "Taken out"
  out_of_service | "Out of service"
}

pub Stamp is fields.Fields

pub table of_stage(stage: Stage) -> Stamp {
  :loading        => :loading
  :cooling        => :cooling
  :cooled         => :cooled
  :opened         => :opened
  :out_of_service => :out_of_service
}

// A piece has no stamp of its own until it has left its oven.
pub table of_place(place: Place?) -> Stamp? {
  some(:on_rack)                           => :on_rack
  some(:collected)                         => :collected
  some(:cracked(_))                        => :cracked
  some(:taken_out(_))                      => :taken_out
  none or some(:waiting) or some(:in_oven) => none
}
