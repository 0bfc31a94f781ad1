// Lengths as they're read from a tape. Each is a whole number of ticks, so sums are exact.

// A tick is a tenth of a millimeter or a sixteenth of an inch.
pub type Length = u32

pub table Unit | ticks: Int | symbol: Str | examples: Str {
  millimeters  | 10         | "mm"        | "1200 or 87.5"
  inches       | 16         | "in"        | "14, 14 3/8 or 2' 6 1/2, to a sixteenth"
}

// Returns none for anything that isn't a whole number of ticks, since rounding would change what
// was measured.
pub fn Unit.parse(self, typed: Str) -> Length? {
  text = typed.trim()
  ticks = match self {
    :millimeters => parse_millimeters(text)
    :inches => parse_feet_and_inches(text)
  }

  Length.of(try ticks)
}

fn parse_count(digits: Str) -> Int? { Int(try u32.of(try digits.parse_digits(10))) }

// Only one decimal place is read, because 1.200 means twelve hundred to many people.
fn parse_millimeters(text: Str) -> Int? {
  (whole, some(tenths)) = text.cut('.') else return (try parse_count(text)) * 10
  if tenths.size != 1 { return none }
  (try parse_count(whole)) * 10 + (try parse_count(tenths))
}

fn parse_feet_and_inches(text: Str) -> Int? {
  (feet, some(rest)) = text.cut('\'') else return parse_inches(text)
  inches = if rest.is_empty() { 0 } else { try parse_inches(rest.trim_prefix("-").trim()) }
  (try parse_count(feet)) * 12 * 16 + inches
}

fn parse_inches(marked: Str) -> Int? {
  text = marked.trim_suffix("\"")
  if text.cut('.') is (whole, some(decimals)) {
    return (try parse_count(whole)) * 16 + (try parse_decimals(decimals))
  }

  spaced = text.replace("-", " ")
  if spaced.cut(' ') is (whole, some(fraction)) {
    return (try parse_count(whole)) * 16 + (try parse_fraction(fraction))
  }

  if text.has('/') { parse_fraction(text) } else { (try parse_count(text)) * 16 }
}

// A sixteenth has four decimal places.
fn parse_decimals(digits: Str) -> Int? {
  if digits.size > 4 { return none }
  sixteenths(try parse_count(digits), Int(10).pow(digits.size))
}

fn parse_fraction(text: Str) -> Int? {
  (top, some(bottom)) = text.cut('/') else return none
  sixteenths(try parse_count(top), try parse_count(bottom))
}

// The fraction has to be less than one, so that 143/8, typed for 14 3/8, is refused.
fn sixteenths(top: Int, bottom: Int) -> Int? {
  if top < bottom and top * 16 % bottom == 0 { top * 16 / bottom } else { none }
}

// Writes a number of ticks with no unit, as in 87.5 or 14 3/8.
pub fn Unit.format(self, ticks: Int) -> Text {
  sign = if ticks < 0 { "-" } else { "" }
  (whole, part) = (ticks.abs() / @ticks, ticks.abs() % @ticks)
  if part == 0 { return "{sign}{whole}" }
  if self == :millimeters { return "{sign}{whole}.{part}" }

  common = part.gcd(16)
  fraction = "{part / common}/{16 / common}"
  if whole == 0 { "{sign}{fraction}" } else { "{sign}{whole} {fraction}" }
}

pub fn Unit.with_symbol(self, ticks: Int) -> Text { "{@format(ticks)} {@symbol}" }
