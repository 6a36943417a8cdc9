// Adds up the heat stress in a sensor's covered time, exactly.
import ./correction { Limits }
import ./coverage { Cover }
import ./degrees { Reading }
import ./stamps { Stamp }

// The time from one instant up to another. It's empty unless `to` is the later.
pub data Period { from: i128, to: i128 }

// An end that isn't given cuts nothing.
pub fn Period.between(from: Stamp?, to: Stamp?) -> Period {
  Period {
    from: from.map(stamp => i128(stamp)) else i128.min_value(),
    to: to.map(stamp => i128(stamp)) else i128.max_value(),
  }
}

// How much of a cover is in the period.
fn Period.overlap(self, cover: Cover) -> i128 {
  (start, end) = (max(i128(cover.start), @from), min(cover.end(), @to))
  if start < end { end - start } else { 0 }
}

// What's hot, how far a reading may be from its original, and where heat is measured from.
pub data Gauge { limits: Limits, base: Reading } where base <= limits.threshold

// Times are in microseconds, and the last three are in ticks times microseconds.
pub data Tally {
  covered: i128 = 0,
  hot: i128 = 0,
  spells: Int = 0,
  longest: i128 = 0,
  heat: i128 = 0,
  least: i128 = 0,
  most: i128 = 0,
}

// `covers` are in time order.
pub fn tally(covers: [Cover], period: Period, gauge: Gauge) -> Tally {
  claim result.figures() == figures_of(covers, period, gauge)

  Limits { tolerance, threshold } = gauge.limits
  var total = Tally {}, spell = i128(0)
  for at, cover in covers {
    invariant total.figures() == figures_of(covers[..at], period, gauge)
    invariant spell == last_spell(covers[..at], period, gauge)

    time = period.overlap(cover)
    total.covered += time
    if time == 0 or cover.reading <= threshold {
      spell = 0
      continue
    }

    if spell == 0 or covers[at - 1].end() != cover.start {
      total.spells += 1
      spell = 0
    }

    spell += time
    total.hot += time
    total.longest = max(total.longest, spell)

    reading = Int(cover.reading)
    total.heat += time * (reading - gauge.base)
    total.least += time * (max(reading - tolerance, threshold) - gauge.base)
    total.most += time * (reading + tolerance - gauge.base)
  }

  total
}

const day_length = 86_400_000_000

// Day 0 is the one that holds 0 on the record's own clock.
pub data Day { number: Int, period: Period, total: Tally }

// Returns each day that has covered time, earliest first. `offset` is how far that clock is ahead.
pub fn by_day(covers: [Cover], period: Period, offset: Int, gauge: Gauge) -> List<Day> {
  proved require every later in 0..covers.size {
    every at in 0..later { covers[at].start < covers[later].start }
  }

  claim are_days_of(result, covers, period, offset, gauge)

  var days = List<Day>(), rest = period
  for first, cover in covers {
    invariant are_days_of(days, covers, period, offset, gauge) and is_rest_of(rest, period, offset)

    while rest.overlap(cover) > 0 {
      invariant every at in 0..first { time_in(covers[at], rest) == 0 }

      number = Int((max(i128(cover.start), rest.from) + offset).floor_div(day_length))
      midnight = i128(number) * day_length - offset
      today = Period { from: max(midnight, period.from), to: min(midnight + day_length, period.to) }
      end = first + covers[first..].partition_point(later => later.start < today.to)
      proof others_add_nothing(covers, first, end, today, gauge)
      days.push(Day { number, period: today, total: tally(covers[first..end], today, gauge) })
      rest.from = today.to
    }
  }

  days
}

const twelve_weeks = 84

// The heat of the last of the days, and of those in the 83 calendar days before it.
pub fn recent_heat(days: [Day]) -> i128 {
  require days.size > 0

  today = days[days.size - 1].number
  var heat = i128(0)
  for day in days.last_items(twelve_weeks) {
    if today - day.number < twelve_weeks { heat += day.total.heat }
  }

  heat
}

// The rest says what the figures mean, for claims.

pub spec data Figures {
  covered: Int,
  hot: Int,
  spells: Int,
  longest: Int,
  heat: Int,
  least: Int,
  most: Int,
}

pub spec fn Tally.figures(self) -> Figures {
  Figures {
    covered: @covered,
    hot: @hot,
    spells: @spells,
    longest: @longest,
    heat: @heat,
    least: @least,
    most: @most,
  }
}

pub spec fn figures_of(covers: [Cover], period: Period, gauge: Gauge) -> Figures {
  (tolerance, threshold) = (gauge.limits.tolerance, gauge.limits.threshold)
  Figures {
    covered: covers.sum(cover => time_in(cover, period)),
    hot: covers.sum(cover => hot_time(cover, period, gauge)),
    spells: spell_count(covers, period, gauge),
    longest: longest_spell(covers, period, gauge),
    heat: covers.sum(cover => heat_at(cover.reading, cover, period, gauge)),
    least: covers.sum(
      cover => heat_at(max(cover.reading - tolerance, threshold), cover, period, gauge)
    ),
    most: covers.sum(cover => heat_at(cover.reading + tolerance, cover, period, gauge)),
  }
}

spec fn time_in(cover: Cover, period: Period) -> Int {
  max(min(cover.start + cover.length, period.to) - max(cover.start, period.from), 0)
}

spec fn hot_time(cover: Cover, period: Period, gauge: Gauge) -> Int {
  if cover.reading > gauge.limits.threshold { time_in(cover, period) } else { 0 }
}

spec fn heat_at(temperature: Int, cover: Cover, period: Period, gauge: Gauge) -> Int {
  hot_time(cover, period, gauge) * (temperature - gauge.base)
}

// How long the spell has lasted by the end of the last cover.
spec fn last_spell(covers: [Cover], period: Period, gauge: Gauge) -> Int {
  claim result >= 0

  last = covers.last() else return 0
  before = covers[..covers.size - 1]
  time = hot_time(last, period, gauge)
  if time > 0
      and before.last() is some(previous)
      and previous.start + previous.length == last.start {
    last_spell(before, period, gauge) + time
  } else {
    time
  }
}

// A spell begins in a cover that holds all of it so far.
spec fn spell_count(covers: [Cover], period: Period, gauge: Gauge) -> Int {
  last = covers.last() else return 0
  begins = 0 < hot_time(last, period, gauge) == last_spell(covers, period, gauge)
  spell_count(covers[..covers.size - 1], period, gauge) + Int(begins)
}

spec fn longest_spell(covers: [Cover], period: Period, gauge: Gauge) -> Int {
  claim result >= 0

  if covers.is_empty() { return 0 }
  max(longest_spell(covers[..covers.size - 1], period, gauge), last_spell(covers, period, gauge))
}

// Each has the figures of all the covers, over the part of its day that's in the period.
spec fn are_days_of(
  days: [Day],
  covers: [Cover],
  period: Period,
  offset: Int,
  gauge: Gauge,
) -> Bool {
  every day in days {
    day.period.from == max(day.number * 86_400_000_000 - offset, period.from)
      and day.period.to == min((day.number + 1) * 86_400_000_000 - offset, period.to)
      and day.total.figures() == figures_of(covers, day.period, gauge)
  }
}

// It's all of the period, or what's left of it after a midnight, or none of it.
spec fn is_rest_of(rest: Period, period: Period, offset: Int) -> Bool {
  rest.to == period.to
    and rest.from >= period.from
    and (rest.from == period.from
      or rest.from == period.to
      or (rest.from + offset) % day_length == 0)
}

proof fn others_add_nothing(covers: [Cover], first: Int, end: Int, period: Period, gauge: Gauge) {
  require 0 <= first <= end <= covers.size
  require every at, cover in covers { first <= at < end or time_in(cover, period) == 0 }
  claim figures_of(covers, period, gauge) == figures_of(covers[first..end], period, gauge)
  claim if end == covers.size {
    last_spell(covers, period, gauge) == last_spell(covers[first..end], period, gauge)
  }

  decreases covers.size

  if covers.size > 0 {
    last = covers.size - 1
    others_add_nothing(covers[..last], min(first, last), min(end, last), period, gauge)
  }
}

// What the user relies on, when these come from the archive and `original` from the table.
pub spec fn Figures.stand_for(self, original: Figures) -> Bool {
  @covered == original.covered
    and @hot == original.hot
    and @spells == original.spells
    and @longest == original.longest
    and @least <= original.heat <= @most
}

pub proof fn tolerance_is_harmless(
  restored: [Cover],
  original: [Cover],
  period: Period,
  gauge: Gauge,
) {
  require coverage.are_faithful(restored, original, gauge.limits)
  claim figures_of(restored, period, gauge).stand_for(figures_of(original, period, gauge))
  claim last_spell(restored, period, gauge) == last_spell(original, period, gauge)
  decreases restored.size

  if restored.size > 0 {
    last = restored.size - 1
    (copied, cover) = (restored[last], original[last])
    (tolerance, threshold) = (gauge.limits.tolerance, gauge.limits.threshold)
    prove hot_time(copied, period, gauge) == hot_time(cover, period, gauge)
    prove heat_at(max(copied.reading - tolerance, threshold), copied, period, gauge)
      <= heat_at(cover.reading, cover, period, gauge)
      <= heat_at(copied.reading + tolerance, copied, period, gauge)
    tolerance_is_harmless(restored[..last], original[..last], period, gauge)
  }
}
