// The studio's table of thicknesses and cooling times. Glass is held at the annealing point until
// its stress has gone, cooled slowly past the strain point, and then brought down to room heat. The
// thicker it is, the longer each step takes.
import ./oven { Thickness }

table Row | label: Str | up_to: Thickness | soak: u16 | slow_cool: u16 | final_cool: u16 {
  a       | "A"        | 6                | 1         | 2              | 5
  b       | "B"        | 12               | 2         | 3              | 7
  c       | "C"        | 19               | 3         | 5              | 8
  d       | "D"        | 25               | 4         | 7              | 9
  e       | "E"        | 38               | 6         | 12             | 12
  f       | "F"        | 50               | 8         | 20             | 16
  g       | "G"        | 75               | 12        | 36             | 24
  h       | "H"        | 100              | 16        | 60             | 32
}

// In degrees Celsius.
pub data Heats { annealing_point: Int, strain_point: Int, room_heat: Int }

pub const heats = Heats { annealing_point: 510, strain_point: 370, room_heat: 30 }

// A cycle carries its own figures, and doesn't point to a row. So one that a start has saved stays
// as it was when the table is edited. Its steps are in hours.
pub data Cycle {
  label: Text,
  up_to: Thickness,
  soak: u16,
  slow_cool: u16,
  final_cool: u16,
  heats: Heats,
}

// The cycles that a load may start on today.
pub const all: List<Cycle> = Row.all.map(row => Cycle {
  label: row.label,
  up_to: row.up_to,
  soak: row.soak,
  slow_cool: row.slow_cool,
  final_cool: row.final_cool,
  heats,
})

pub fn Cycle.hours(self) -> Int { Int(@soak) + @slow_cool + @final_cool }

// Thicker glass is never hurried through any step.
claim every thinner in all {
  every thicker in all {
    if thinner.up_to < thicker.up_to {
      thinner.soak < thicker.soak
        and thinner.slow_cool < thicker.slow_cool
        and thinner.final_cool < thicker.final_cool
    }
  }
}

// The shortest cycle that's safe for glass of this thickness.
pub fn for_thickness(thickness: Thickness) -> Cycle {
  claim all.has(result) and thickness <= result.up_to
  claim every other in all {
    if thickness <= other.up_to { result.hours() <= other.hours() }
  }

  all.first_where(cycle => thickness <= cycle.up_to) else panic("the last row fits any glass")
}

// When an oven can be opened. It's rounded up, so that a clock that shows minutes never says "now"
// too soon.
pub fn Cycle.ends(self, start: Moment) -> Moment {
  // A Moment stops at the end of its range, so this leaves out starts that are 9,000 years away.
  claim if start.micros() <= 1 << 58 {
    0 <= result.micros() - start.micros() - @hours() * 3_600_000_000 < 60_000_000
  }

  // The door stays shut through all three steps that the controller is set to.
  claim if start.micros() <= 1 << 58 {
    result.micros() - start.micros() >= (@soak + @slow_cool + @final_cool) * 3_600_000_000
  }

  (start + 1h * @hours()).round_up(1m)
}

// When an oven can be opened if it's started during `minute`. A page only knows the time to the
// minute, so this is what it can promise.
pub fn Cycle.ends_from_minute(self, minute: Moment) -> Moment {
  claim every start: Moment {
    if minute.micros() % 60_000_000 == 0 and minute < start < minute + 1m { result == @ends(start) }
  }

  @ends(minute + 1m)
}

expect [1, 6, 7, 12, 13, 75, 76, 100].map(mm => for_thickness(mm).hours())
  == [8, 8, 12, 12, 16, 72, 108, 108]

expect for_thickness(1).ends(Moment.epoch()) == Moment.epoch() + 8h
expect for_thickness(1).ends(Moment.epoch() + 1s) == Moment.epoch() + 8h + 1m
