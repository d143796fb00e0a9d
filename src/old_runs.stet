// Runs that were saved with only their cycle's letter. This is the table that they ran on, so it's
// part of the book's record. Never edit it: the table for new loads is in share/cycles.stet.
import server/store
import ../share/cycles { Cycle, Heats }
import ../share/oven { Thickness }
import ./load { Run, Signature }

pub table CycleV1 | label: Str | up_to: Thickness | soak: u16 | slow_cool: u16 | final_cool: u16 {
  a               | "A"        | 6                | 1         | 2              | 5
  b               | "B"        | 12               | 2         | 3              | 7
  c               | "C"        | 19               | 3         | 5              | 8
  d               | "D"        | 25               | 4         | 7              | 9
  e               | "E"        | 38               | 6         | 12             | 12
  f               | "F"        | 50               | 8         | 20             | 16
  g               | "G"        | 75               | 12        | 36             | 24
  h               | "H"        | 100              | 16        | 60             | 32
}

pub data RunV1 { cycle: CycleV1, ready_at: Moment, started: Signature, opened: Signature? = none }
pub RunV1 is store.Row

pub fn RunV1.with_figures(self) -> Run {
  cycle = Cycle {
    label: @cycle.label,
    up_to: @cycle.up_to,
    soak: @cycle.soak,
    slow_cool: @cycle.slow_cool,
    final_cool: @cycle.final_cool,
    heats: Heats { annealing_point: 510, strain_point: 370, room_heat: 30 },
  }

  Run { cycle, ready_at: @ready_at, started: @started, opened: @opened }
}
