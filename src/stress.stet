// Adds up the heat stress in a sensor's covered time, exactly.
import ./correction { Limits }
import ./coverage { Cover }
import ./degrees { Reading }
import ./stamps { Stamp }

// The time from one instant up to another. It's empty unless `to` is the later.
pub data Period { from: i128, to: i128 }

// An end that isn't given cuts nothing.
pub fn Period.between(from: Stamp?, to: Stamp?) -> Period {
  Period {
    from: from.map(stamp => i128(stamp)) else i128.min_value(),
    to: to.map(stamp => i128(stamp)) else i128.max_value(),
  }
}

// How much of a cover is in the period.
fn Period.overlap(self, cover: Cover) -> i128 {
  (start, end) = (max(i128(cover.start), @from), min(cover.end(), @to))
  if start < end { end - start } else { 0 }
}

// What's hot, how far a reading may be from its original, and where heat is measured from.
pub data Gauge { limits: Limits, base: Reading } where base <= limits.threshold

// Times are in microseconds, and the last three are in ticks times microseconds.
pub data Tally {
  covered: i128 = 0,
  hot: i128 = 0,
  spells: Int = 0,
  longest: i128 = 0,
  heat: i128 = 0,
  least: i128 = 0,
  most: i128 = 0,
}

// `covers` are in time order.
pub fn tally(covers: [Cover], period: Period, gauge: Gauge) -> Tally {
  Limits { tolerance, threshold } = gauge.limits
  var total = Tally {}, spell = i128(0)
  for at, cover in covers {
    time = period.overlap(cover)
    total.covered += time
    if time == 0 or cover.reading <= threshold {
      spell = 0
      continue
    }

    if spell == 0 or covers[at - 1].end() != cover.start {
      total.spells += 1
      spell = 0
    }

    spell += time
    total.hot += time
    total.longest = max(total.longest, spell)

    reading = Int(cover.reading)
    total.heat += time * (reading - gauge.base)
    total.least += time * (max(reading - tolerance, threshold) - gauge.base)
    total.most += time * (reading + tolerance - gauge.base)
  }

  total
}
