// Temperatures as exact whole numbers, and their decimal text.
must not panic

import ./numerals { compare, digits, is_decimal, scale }

pub const max_places = 7

// A tick is a ten-millionth of a degree Celsius.
pub const ticks_per_degree = 10_000_000

// No water is outside this range, so a number that is outside it is a logger's code for a fault.
pub const coldest = -50 * ticks_per_degree
pub const warmest = 150 * ticks_per_degree

// A temperature in ticks.
pub type Reading = i32 where coldest <= it <= warmest

// How many digits follow the decimal point.
pub type Places = Int where 0 <= it <= max_places

// How many ticks a 1 in the last decimal place is worth.
pub type Unit = Int where 1 <= it <= ticks_per_degree

pub table unit(places: Places) -> Unit {
  0    => 10_000_000
  1    => 1_000_000
  2    => 100_000
  3    => 10_000
  4    => 1_000
  5    => 100
  6    => 10
  else => 1
}

// `has_finer_digits` says that the text had digits finer than a tick.
pub data Parsed { reading: Reading, places: Places, has_finer_digits: Bool }

pub type Unreadable = not_a_number | out_of_range

// The reading is exactly the text's number, or if that may be finer, is an odd tick beside that.
pub spec fn stands_for(reading: Int, text: [u8], may_be_finer: Bool) -> Bool {
  compare(text, reading) == 0
    or (may_be_finer
      and reading % 2 != 0
      and compare(text, reading - 1) > 0
      and compare(text, reading + 1) < 0)
}

// Reads a decimal such as -1.25. One that's finer than a tick becomes the odd tick beside it. A
// threshold is always an even number of ticks, so that move can't reach or cross one.
pub fn parse(text: [u8]) -> Parsed fails Unreadable {
  claim if succeeds { is_decimal(text) }
  claim if is_decimal(text) and compare(text, coldest) >= 0 and compare(text, warmest) <= 0 {
    succeeds
  }

  claim if succeeds { stands_for(result.reading, text, result.has_finer_digits) }
  claim if succeeds { Int(result.reading) % unit(result.places) == 0 }

  is_negative = text.starts_with("-")
  var ticks = 0, has_digit = false, is_fraction = false, has_finer_digits = false
  var places: Places = 0

  // The digits that are finer than a tick come to `excess / finer` of one.
  spec sign_size = text.size - unsigned(text).size
  spec var finer = 1
  spec var excess = 0
  for at, byte in unsigned(text) {
    spec done = text[..sign_size + at]

    invariant is_fraction == done.has('.') and has_digit == any each in done { each.is_digit() }
    invariant every i, each in done {
      each.is_digit() or (each == '.' and not text[..i].has('.')) or i < sign_size
    }

    invariant 0 <= ticks <= warmest
      and (is_fraction or places == 0)
      and (places == max_places or finer == 1)
    invariant 0 <= excess < finer and has_finer_digits == (excess > 0)
    invariant scale(done) * unit(places) == ticks_per_degree * finer
    invariant digits(done) * unit(places) == ticks * finer + excess
    invariant ticks % unit(places) == 0

    if byte == '.' and not is_fraction {
      is_fraction = true
      continue
    }

    if byte is not '0'..='9' { fail :not_a_number }
    digit = Int(byte - '0')
    has_digit = true
    if not is_fraction {
      ticks = ticks * 10 + digit * ticks_per_degree
    } else if places < max_places {
      places += 1
      ticks += digit * unit(places)
    } else {
      spec finer *= 10
      spec excess = excess * 10 + digit
      if digit > 0 { has_finer_digits = true }
    }

    if ticks > warmest {
      proof if is_decimal(text) { numerals.only_grows(text, sign_size + at + 1, warmest) }
      fail :out_of_range
    }
  }

  if not has_digit { fail :not_a_number }
  if has_finer_digits and ticks % 2 == 0 { ticks += 1 }
  reading = Reading.of(if is_negative { -ticks } else { ticks }) else fail :out_of_range
  Parsed { reading, places, has_finer_digits }
}

pub fn unsigned(text: [u8]) -> [u8] {
  if text.size > 0 and text[0] is '-' | '+' { text[1..] } else { text }
}

// Appends a reading that has no digits beyond `places`.
pub fn write(edit out: List<u8>, reading: Reading, places: Places) {
  proved require Int(reading) % unit(places) == 0
  claim (old out).is_prefix_of(out) and is_decimal(out[old out.size..])
  claim compare(out[old out.size..], reading) == 0

  // It has exactly that many places, with no point for none, and zero has no minus sign.
  claim scale(out[old out.size..]) * unit(places) == ticks_per_degree
  claim out[old out.size..].has('.') == (places > 0)
  claim out[old out.size..].starts_with("-") == (reading < 0)

  spec start = out.size
  ticks = Int(reading).abs()
  if reading < 0 { out.push('-') }
  proof numerals.whole_number(out[start..], ticks / ticks_per_degree)
  out.extend_number(ticks / ticks_per_degree, 10)
  prove digits(out[start..]) == ticks / ticks_per_degree
    and scale(out[start..]) == 1
    and not out[start..].has('.')
  prove is_decimal(out[start..])
  if places == 0 { return }

  out.push('.')
  var fraction = ticks % ticks_per_degree
  for place in 0..places {
    spec text = out[start..]

    invariant (old out).is_prefix_of(out)
      and is_decimal(text)
      and text.has('.')
      and text.starts_with("-") == (reading < 0)
    invariant scale(text) * unit(Places(place)) == ticks_per_degree
    invariant 0 <= fraction < ticks_per_degree
      and digits(text) * ticks_per_degree + fraction == ticks * scale(text)

    out.push('0' + u8(fraction * 10 / ticks_per_degree))
    fraction = fraction * 10 % ticks_per_degree
  }
}

type Exact = Decimal(7)

// Writes a number of ticks in degrees, with no more places than it needs.
pub fn text(ticks: Int) -> Text { Exact.units(ticks).text().without_trailing_zeros() }

// What an option gives. It has one place fewer than a tick, so it's an even number of ticks.
pub type Degrees = Decimal(6)
const option_unit = unit(6)

pub fn to_ticks(option: Degrees) -> Int {
  require -50 <= option <= 150

  option.units * option_unit
}

// Returns the least that an option can give, in ticks, that's no less than `ticks`.
pub fn round_up_to_option(ticks: Int) -> Int {
  require 0 <= ticks <= warmest - coldest

  ticks.round_up(option_unit)
}
