// Adds up the heat stress in a sensor's covered time, exactly.
import ./correction { Limits }
import ./coverage { Cover }
import ./degrees { Reading }
import ./stamps { Stamp }

// The time from one instant up to another. It's empty unless `to` is the later.
pub data Period { from: i128, to: i128 }

// An end that isn't given cuts nothing.
pub fn Period.between(from: Stamp?, to: Stamp?) -> Period {
  Period {
    from: from.map(stamp => i128(stamp)) else i128.min_value(),
    to: to.map(stamp => i128(stamp)) else i128.max_value(),
  }
}

// How much of a cover is in the period.
fn Period.overlap(self, cover: Cover) -> i128 {
  (start, end) = (max(i128(cover.start), @from), min(cover.end(), @to))
  if start < end { end - start } else { 0 }
}

// What's hot, how far a reading may be from its original, and where heat is measured from.
pub data Gauge { limits: Limits, base: Reading } where base <= limits.threshold

// Times are in microseconds, and the last three are in ticks times microseconds.
pub data Tally {
  covered: i128 = 0,
  hot: i128 = 0,
  spells: Int = 0,
  longest: i128 = 0,
  heat: i128 = 0,
  least: i128 = 0,
  most: i128 = 0,
}

// `covers` are in time order.
pub fn tally(covers: [Cover], period: Period, gauge: Gauge) -> Tally {
  Limits { tolerance, threshold } = gauge.limits
  var total = Tally {}, spell = i128(0)
  for at, cover in covers {
    time = period.overlap(cover)
    total.covered += time
    if time == 0 or cover.reading <= threshold {
      spell = 0
      continue
    }

    if spell == 0 or covers[at - 1].end() != cover.start {
      total.spells += 1
      spell = 0
    }

    spell += time
    total.hot += time
    total.longest = max(total.longest, spell)

    reading = Int(cover.reading)
    total.heat += time * (reading - gauge.base)
    total.least += time * (max(reading - tolerance, threshold) - gauge.base)
    total.most += time * (reading + tolerance - gauge.base)
  }

  total
}

const day_length = 86_400_000_000

// Day 0 is the one that holds 0 on the record's own clock.
pub data Day { number: Int, total: Tally }

// Returns each day that has covered time, earliest first. `offset` is how far that clock is ahead.
pub fn by_day(covers: [Cover], period: Period, offset: Int, gauge: Gauge) -> List<Day> {
  var days = List<Day>(), rest = period
  for first, cover in covers {
    while rest.overlap(cover) > 0 {
      number = Int((max(i128(cover.start), rest.from) + offset).floor_div(day_length))
      today = Period { from: rest.from, to: min(i128(number + 1) * day_length - offset, rest.to) }
      end = first + covers[first..].partition_point(later => later.start < today.to)
      days.push(Day { number, total: tally(covers[first..end], today, gauge) })
      rest.from = today.to
    }
  }

  days
}

const twelve_weeks = 84

// The heat of the last of the days, and of those in the 83 calendar days before it.
pub fn recent_heat(days: [Day]) -> i128 {
  require days.size > 0

  today = days[days.size - 1].number
  var heat = i128(0)
  for day in days.last_items(twelve_weeks) {
    if today - day.number < twelve_weeks { heat += day.total.heat }
  }

  heat
}
