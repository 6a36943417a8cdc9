// The times in a table's first column. They are kept exactly, and written in the first one's style.
import time

// Microseconds since 1970, or since the start of a count of seconds. It covers the years 0 to 9999.
pub type Stamp = Int where time.min_millis * 1000 <= it <= time.max_millis * 1000 + 999

pub type Style =
  | seconds                                        // 90 or 90.25
  | calendar(has_space: Bool, zone: time.Offset?)  // 2026-03-01T06:00:00Z or 2026-03-01 06:00:00

type Seconds = Decimal(6)

const date_size = "2026-03-01".size
const minute_size = "2026-03-01T06:00".size

pub fn parse(cell: [u8]) -> (Stamp, Style)? {
  text = try cell.utf8()
  if Seconds.read(text) is some(seconds) { return (try Stamp.of(seconds.units), :seconds) }
  if text.size < minute_size or not text.is_ascii() { return none }

  zone_start = minute_size + (text[minute_size..].find_in(zone_marks) else text.size - minute_size)
  has_zone = zone_start < text.size
  no_seconds = if zone_start == minute_size { ":00" } else { "" }
  zone = if has_zone { text[zone_start..] } else { "Z" }
  separator = text[date_size]
  if separator is not 'T' | 't' | ' ' { return none }

  // A leap second would come back as the second after it.
  if text[minute_size..].starts_with(":60") { return none }

  // The library would drop any digits that are finer than a nanosecond.
  fraction = text[minute_size..zone_start].cut('.').1 else ""
  if fraction.bytes[min(fraction.size, 6)..].any(digit => digit != '0') { return none }

  standard = "{text[..date_size]}T{text[date_size + 1..zone_start]}{no_seconds}{zone}"
  (timestamp, offset) = time.Timestamp.parse_zoned(standard) catch _ { return none }
  (seconds, nanoseconds) = timestamp.to_parts()
  stamp = try Stamp.of(seconds * 1_000_000 + nanoseconds / 1000)
  (stamp, :calendar(separator == ' ', if has_zone { offset } else { none }))
}

const zone_marks = ascii_set("Zz+-")

// Whether times of the two styles are on the same clock, so that either can be written as the
// other.
pub fn Style.is_comparable(self, other: Style) -> Bool {
  match (self, other) {
    (:seconds, :seconds) => true
    (:calendar(_, zone), :calendar(_, other_zone)) => (zone is none) == (other_zone is none)
    else => false
  }
}

// How many microseconds the style's clock is ahead of a Stamp.
pub fn Style.offset(self) -> Int {
  if self is :calendar(_, some(minutes)) { minutes * 60_000_000 } else { 0 }
}

pub fn text(stamp: Stamp, style: Style) -> Text {
  :calendar(has_space, zone) =
    style else return Seconds.units(stamp).text().without_trailing_zeros()
  moment = Moment.checked_from_micros(stamp) else panic("a Moment holds any Stamp")
  zoned = time.Timestamp.of(moment).format_with_offset(zone else 0)
  clock = if zone is none { zoned.trim_suffix("Z") } else { zoned[..] }
  if has_space { clock.replace("T", " ") } else { clock }
}

// The calendar repeats every 400 years.
const days_per_cycle = 146_097

// Writes a day that's counted from the one that holds 0 on the style's clock. Covered time can run
// past the years that a Date holds.
pub fn day_text(day: Int, style: Style) -> Text {
  if style is :seconds { return "{day}" }

  date = time.Date.from_day_number(time.DayNumber(day.floor_mod(days_per_cycle)))
  year = date.year + 400 * day.floor_div(days_per_cycle)
  sign = if year < 0 { "-" } else { "" }
  "{sign}{year.abs().zero_pad(4)}-{date.month.zero_pad(2)}-{date.day.zero_pad(2)}"
}
