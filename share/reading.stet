// A piece's thickness, as it was read off the calipers.
import calls
import unicode
import ./oven { Thickness }

// Readings are measured in nanometres, since a thousandth or a sixty-fourth of an inch is a whole
// number of those.
const millimetre = 1_000_000
const inch = 25_400_000

pub type Nanometres = Int where millimetre <= it <= 100 * millimetre

// It's sent and saved as just what was typed, so nobody can pair one reading's words with another's
// size.
pub type Reading { typed: Text, pub readonly nanometres: Nanometres }

pub Reading is Shown, FromText {
  // A form shows this after "This".
  misfit = "must be from 1 to 100\u{a0}mm, as in 9.5\u{a0}mm or 3/8\u{a0}in"

  fn text(self) -> Text { @typed }

  fn read(text: Str) -> Reading? {
    typed = unicode.trim(text)
    Reading { typed, nanometres: try Nanometres.of(try measure(typed)) }
  }
}

pub fn Reading.whole(mm: Thickness) -> Reading {
  Reading { typed: "{mm}", nanometres: mm * millimetre }
}

// The most that a new entry's reading may have. `read` doesn't ask, since the server and the page
// both have to read the longer ones that an old book may hold.
const max_characters = 20

pub fn Reading.is_short(self) -> Bool { @typed.char_count() <= max_characters }

pub fn Reading.check_short(self) {
  claim fails == (@typed.char_count() > 20)

  if not @is_short() {
    fail calls.invalid(
      "Write the thickness in up to {max_characters} characters.",
      field: "piece.thickness",
    )
  }
}

// What the pages show. It may be less than the glass is, so don't choose a cycle or an oven by it.
pub fn Reading.nearest_mm(self) -> Thickness {
  claim -500_000 < result * 1_000_000 - @nanometres <= 500_000

  (@nanometres + millimetre / 2) / millimetre
}

// What an entry adds to its millimetres. Whole ones speak for themselves.
pub fn Reading.remark(self) -> Text? {
  claim result == if @nanometres == @nearest_mm() * 1_000_000 { none } else { some(@typed) }

  if @nanometres % millimetre == 0 { none } else { @typed }
}

// Whether the glass is no thicker than a limit in whole millimetres.
pub fn Reading.is_within(self, mm: Thickness) -> Bool { @nanometres <= mm * millimetre }

// The least limit that it's within.
pub fn Reading.rounded_up(self) -> Thickness {
  claim every limit: Thickness { (result <= limit) == @is_within(limit) }

  (@nanometres + millimetre - 1) / millimetre
}

fn measure(typed: Str) -> Int? {
  plain = typed.lower_ascii().replace("\u{a0}", " ")
  for unit in ["in", "\"", "“", "”"] {
    figure = unicode.trim(plain.strip_suffix(unit) else continue)
    return if figure.has('/') { fraction_of_inches(figure) } else { decimal(figure, inch) }
  }

  decimal(unicode.trim(plain.strip_suffix("mm") else plain), millimetre)
}

// As in "4", "4,5" or ".375".
fn decimal(figure: Str, unit: u32) -> Int? {
  (whole, after) = figure.cut(if figure.has(',') { ',' } else { '.' })
  decimals = after else return (try number(whole)) * unit
  if decimals.is_empty() or decimals.size > 3 { return none }
  thousandths = try number("{whole}{decimals.pad_end(3, '0')}")
  thousandths * unit / 1000
}

// As in "3/8" or "1 1/4".
fn fraction_of_inches(figure: Str) -> Int? {
  (first, second) = figure.cut(' ')
  whole = if second is none { 0 } else { try number(first) }
  (above, below) = (second else first).cut('/')
  (parts, per_inch) = (try number(above), try number(try below))
  if per_inch is not 2 | 4 | 8 | 16 | 32 | 64 or parts >= per_inch { return none }
  whole * inch + parts * inch / per_inch
}

// Digits alone. A number that's too large for this is far over 100 mm, and could overflow.
fn number(digits: Str) -> Int? { Int(try u32.of(try digits.parse_digits(10))) }
