import ./samples { reading_of }

fn size_of(typed: Str) -> Int? { Reading.read(typed)?.nanometres }

test "a reading is shown to the nearest millimetre, with a half going up" {
  for (typed, mm) in [
    ("1", 1), ("4.3", 4), ("4.499", 4), ("4,5 mm", 5), ("5.96", 6), ("3mm", 3), ("99.5", 100),
    ("100", 100), ("3/8 in", 10), (".375\"", 10), ("1/2 IN", 13), ("1 1/4in", 32), ("2.5 in", 64),
    ("2 1/2 in", 64), ("1/4 in", 6), ("1 in", 25), ("3.937 in", 100),
  ] {
    expect reading_of(typed).nearest_mm() == mm
  }
}

test "a reading is within a limit only if all of it is" {
  expect reading_of("6").is_within(6) and reading_of("6.000").rounded_up() == 6
  expect not reading_of("6.001").is_within(6) and reading_of("6.001").rounded_up() == 7
  expect not reading_of("1 in").is_within(25) and reading_of("63/64 in").is_within(26)
}

test "the case of a reading's unit and the spaces round it don't matter" {
  (edge, gap) = (each("", " ", "\t\u{a0} "), each("", " ", "  ", "\u{a0}", "\u{202f}"))
  for unit in ["in", "IN", "In", "\"", "“", "”"] {
    for figure in ["1.25", "1,250", "01.25", "1 1/4", "1 2/8", "1\u{a0}1/4"] {
      reading = reading_of("{edge}{figure}{gap}{unit}{edge}")
      expect reading.nanometres == 31_750_000 and "{reading}" == "{figure}{gap}{unit}"
    }
  }

  for unit in ["", "mm", "MM", "mM"] { expect size_of("{edge}4,5{gap}{unit}{edge}") == 4_500_000 }
}

test "a reading under 1 mm or over 100 mm is refused, even if it would round to one that isn't" {
  for typed in [
    "0", "0.9", "0.999", "100.001", "100.4", "101", "4 in", "3.938 in", "3 15/16 in", ".039 in",
    "1/32 in", "0/8 in", "4294967295 in", "4294967297", "4294967295 1/2 in", "9223372036854775807",
    "18446744073709551620", "4294967.295 in",
  ] {
    expect Reading.read(typed) is none
  }
}

test "a reading that isn't a plain decimal or a fraction of an inch is refused" {
  for typed in [
    "",
    " ",
    "mm",
    "in",
    "\"",
    ".",
    "4.",
    "4, mm",
    "4.3215",
    "4.5000",
    "4.5.6",
    "4,5.6",
    "4.5,6",
    "4. 5",
    "4 .5",
    "4 5",
    "-4",
    "+4",
    "4.-5",
    "1e1",
    "1_0",
    "0x10",
    "2 cm",
    "4 m m",
    "4 mm mm",
    "1 mm in",
    "1 in mm",
    "1 inch",
    "1''",
    "1'",
    "1\"\"",
    "in 1",
    "3/8",
    "3/8 mm",
    "1 1/4",
    "3/0 in",
    "1/3 in",
    "1/1 in",
    "4/4 in",
    "11/4 in",
    "65/128 in",
    "1 5/4 in",
    "1.5 1/4 in",
    "1.5/4 in",
    "1-1/4 in",
    "1  1/4 in",
    "1 1 1/4 in",
    "1/4 1 in",
    "1/2/4 in",
    "3 /8 in",
    "3/ 8 in",
    "/8 in",
    "3/ in",
    "½ in",
    "٤",
    "\u{202e}18",
    "18\u{202e}mm",
  ] {
    expect Reading.read(typed) is none
  }
}

test "every decimal reading comes to just its size" {
  for n in 0..=100_100 {
    figure = "{n / 1000}.{(n % 1000).zero_pad(3)}"
    expect size_of(figure) == if 1000 <= n <= 100_000 { some(n * 1000) } else { none }
    if n > 4100 { continue }
    for spelling in [figure, figure.replace(".", ","), figure.strip_prefix("0") else figure] {
      expect size_of("{spelling} in") == if 40 <= n <= 3937 { some(n * 25_400) } else { none }
    }
  }
}

test "every fraction of an inch comes to just its size" {
  for whole in 0..=4 {
    for below in 0..=130 {
      for above in 0..=below + 1 {
        is_fraction = above < below and below > 1 and 64 % below == 0
        size = if is_fraction { (whole * 64 + above * 64 / below) * 396_875 } else { 0 }
        expected = if 1_000_000 <= size <= 100_000_000 { some(size) } else { none }
        expect size_of("{whole} {above}/{below} in") == expected
        if whole == 0 { expect size_of("{above}/{below} in") == expected }
      }
    }
  }
}

// A reading is saved as its text, so the book couldn't be opened if this failed.
test "any reading that's accepted reads back the same" (picks: List<u8>) {
  parts = ["0", "1", "3", "8", "16", ".", ",", "/", " ", "\u{a0}", "\u{feff}", "mm", "IN", "”"]
  for end in 0..=picks.size {
    for start in max(end - 7, 0)..end {
      typed = picks[start..end].map(pick => parts[pick % parts.size]).join("")
      if Reading.read(typed) is some(reading) { expect Reading.read("{reading}") == reading }
    }
  }
}

test "whole millimetres are the reading that typing them gives" {
  for mm in 1..=100 { expect Reading.read("{mm}") == Reading.whole(mm) }
}
