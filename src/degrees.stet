// Temperatures as exact whole numbers, and their decimal text.
must not panic

pub const max_places = 7

// A tick is a ten-millionth of a degree Celsius.
pub const ticks_per_degree = 10_000_000

// No water is outside this range, so a number that is outside it is a logger's code for a fault.
pub const coldest = -50 * ticks_per_degree
pub const warmest = 150 * ticks_per_degree

// A temperature in ticks.
pub type Reading = i32 where coldest <= it <= warmest

// How many digits follow the decimal point.
pub type Places = Int where 0 <= it <= max_places

// How many ticks a 1 in the last decimal place is worth.
pub type Unit = Int where 1 <= it <= ticks_per_degree

pub table unit(places: Places) -> Unit {
  0    => 10_000_000
  1    => 1_000_000
  2    => 100_000
  3    => 10_000
  4    => 1_000
  5    => 100
  6    => 10
  else => 1
}

// `is_rounded` says that the text had digits finer than a tick.
pub data Parsed { reading: Reading, places: Places, is_rounded: Bool }

pub type Unreadable = not_a_number | out_of_range

// Reads a decimal such as -1.25. One that's finer than a tick becomes the odd tick beside it. A
// threshold is always an even number of ticks, so that rounding can't reach or cross one.
pub fn parse(text: [u8]) -> Parsed fails Unreadable {
  is_negative = text.starts_with("-")
  var ticks = 0, has_digit = false, is_fraction = false, is_rounded = false
  var places: Places = 0
  for byte in unsigned(text) {
    if byte == '.' and not is_fraction {
      is_fraction = true
      continue
    }

    if byte is not '0'..='9' { fail :not_a_number }
    digit = Int(byte - '0')
    has_digit = true
    if not is_fraction {
      ticks = ticks * 10 + digit * ticks_per_degree
    } else if places < max_places {
      places += 1
      ticks += digit * unit(places)
    } else if digit > 0 {
      is_rounded = true
    }

    if ticks > warmest { fail :out_of_range }
  }

  if not has_digit { fail :not_a_number }
  if is_rounded and ticks % 2 == 0 { ticks += 1 }
  reading = Reading.of(if is_negative { -ticks } else { ticks }) else fail :out_of_range
  Parsed { reading, places, is_rounded }
}

pub fn unsigned(text: [u8]) -> [u8] {
  if text.size > 0 and text[0] is '-' | '+' { text[1..] } else { text }
}

// Appends a reading that has no digits beyond `places`.
pub fn write(edit out: List<u8>, reading: Reading, places: Places) {
  ticks = Int(reading).abs()
  if reading < 0 { out.push('-') }
  out.extend_number(ticks / ticks_per_degree, 10)
  if places == 0 { return }

  out.push('.')
  var fraction = ticks % ticks_per_degree
  for _ in 0..places {
    out.push('0' + u8(fraction * 10 / ticks_per_degree))
    fraction = fraction * 10 % ticks_per_degree
  }
}

type Exact = Decimal(7)

// Writes a number of ticks in degrees, with no more places than it needs.
pub fn text(ticks: Int) -> Text { Exact.units(ticks).text().without_trailing_zeros() }
