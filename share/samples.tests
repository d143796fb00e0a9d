// Plain values for any test to use.
import time
import ./cycles { Cycle }
import ./oven { Limits, Setup }
import ./piece { Footprint, Piece }
import ./reading { Reading }

pub fn lettered(label: Str) -> Cycle {
  copy (cycles.all.first_where(cycle => cycle.label == label)
    else panic("the table has no such row"))
}

pub fn reading_of(typed: Str) -> Reading {
  Reading.read(typed) else panic("{typed} isn't a reading")
}

pub fn piece_of(
  title: Str,
  thickness: Int,
  footprint: Footprint = :small,
  pickup: Moment? = none,
) -> Piece {
  Piece { title, thickness: Reading.whole(thickness), footprint, pickup }
}

pub fn piece_read_as(title: Str, typed: Str) -> Piece {
  Piece { title, thickness: reading_of(typed) }
}

pub fn setup_of(name: Str, places: Int, thickness: Int, start_hour: Int) -> Setup {
  usual_start = time.TimeOfDay.of(start_hour, 0, 0) else panic("that isn't an hour")
  Setup { name, limits: Limits { places, thickness }, usual_start }
}

pub fn bertha() -> Setup { setup_of("Bertha", 12, 100, 18) }

// A time in the scene's month. Monday is the 1st.
pub fn march(day: Int, clock: Str) -> Moment {
  time.parse("2027-03-{day.zero_pad(2)}T{clock}:00Z") else panic("that isn't a time")
}

// The characters that `is_wrong` is true of, as far as the tenth. The planes that are left out have
// only Chinese characters, or private ones, or none.
pub fn characters_where(is_wrong: fn(Char) -> Bool) -> List<Text> {
  var found = List<Text>()
  for (first, last) in [(0, 0x20100), (0xe0000, 0xe1000), (0xf0000, 0xf0100)] {
    for code in first..last {
      char = Char.of(u32(code)) else continue
      if found.size < 10 and is_wrong(char) { found.push("U+{code.hex(4)}") }
    }
  }

  found
}
