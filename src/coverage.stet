// The time that each of a sensor's readings stands for. All times are in microseconds.
import ./archive { is_faithful_copy }
import ./correction { Limits, is_faithful }
import ./degrees { Reading }
import ./record { Record }
import ./stamps { Stamp }

pub type Length = Int where it >= 0

// A long interval can carry the end beyond any Stamp, and beyond an Int.
pub data Cover { start: Stamp, length: Length, reading: Reading }

pub fn Cover.end(self) -> i128 { i128(@start) + @length }

// Returns a sensor's covers in time order. `interval` replaces its usual one.
pub fn covers(record: Record, column: Int, interval: Length?) -> List<Cover> {
  claim are_covers_of(result, record, column, interval)

  (times, readings) = series(record, column)
  usual = interval else usual_interval(times)
  found = List.filled_by(times.size, at => {
    Cover { start: times[at], length: covered_length(times, at, usual), reading: readings[at] }
  })

  prove found.map(cover => cover.start) == times and found.map(cover => cover.reading) == readings
  found
}

// Returns each time at which the sensor has a reading, in order, and its warmest at that time.
fn series(record: Record, column: Int) -> (List<Stamp>, List<Reading>) {
  claim is_series(result.0, result.1, record, column)

  warmest_by_time(sorted_samples(record, column))
}

fn sorted_samples(record: Record, column: Int) -> List<(Stamp, Reading)> {
  claim are_samples(result, record, column, record.times.size)
  claim every later in 0..result.size {
    every at in 0..later { result[at].0 <= result[later].0 }
  }

  var samples = List<(Stamp, Reading)>()
  for moment, time in record.times {
    invariant are_samples(samples, record, column, moment)

    if record.row(moment)[column] is some(reading) { samples.push((time, reading)) }
  }

  samples.sort_by_int(sample => sample.0)
  samples
}

fn warmest_by_time(samples: [(Stamp, Reading)]) -> (List<Stamp>, List<Reading>) {
  proved require every later in 0..samples.size {
    every at in 0..later { samples[at].0 <= samples[later].0 }
  }

  claim are_warmest(result.0, result.1, samples)

  var times = List<Stamp>(), readings = List<Reading>()
  for (time, reading) in samples {
    if times.last() == time {
      readings[readings.size - 1] = max(readings[readings.size - 1], reading)
    } else {
      times.push(time)
      readings.push(reading)
    }
  }

  (times, readings)
}

// The median gap, or the shorter of the two middle ones.
fn usual_interval(times: [Stamp]) -> Length {
  claim result == median_gap(times)

  if times.size < 2 { return 0 }

  var gaps = List.filled_by(times.size - 1, at => times[at + 1] - times[at])
  gaps.sort()
  Length(gaps[(gaps.size - 1) / 2])
}

fn covered_length(times: [Stamp], at: Int, usual: Length) -> Length {
  next = times.get(at + 1) else return usual
  gap = Length(next - times[at])
  if i128(gap) * 2 <= i128(usual) * 3 { gap } else { usual }
}

// The rest says what a sensor's covers are, for claims.

spec fn cell(record: Record, moment: Int, column: Int) -> Reading? {
  record.readings.get(moment * record.heading.sensors.size + column) else none
}

// They are just the sensor's readings in the first `count` rows.
spec fn are_samples(samples: [(Stamp, Reading)], record: Record, column: Int, count: Int) -> Bool {
  (every sample in samples {
    any moment in 0..count {
      record.times.get(moment) == sample.0 and cell(record, moment, column) == sample.1
    }
  })
    and every moment, time in record.times {
      if moment < count and cell(record, moment, column) is some(reading) {
        samples.has((time, reading))
      }
    }
}

spec fn is_rising(times: [Stamp]) -> Bool {
  every later in 0..times.size {
    every at in 0..later { times[at] < times[later] }
  }
}

spec fn are_warmest(times: [Stamp], readings: [Reading], samples: [(Stamp, Reading)]) -> Bool {
  times.size == readings.size
    and is_rising(times)
    and (every at, time in times { samples.has((time, readings[at])) })
    and every sample in samples {
      any at, time in times { time == sample.0 and readings[at] >= sample.1 }
    }
}

spec fn is_series(times: [Stamp], readings: [Reading], record: Record, column: Int) -> Bool {
  times.size == readings.size
    and is_rising(times)
    and (every at, time in times {
      any moment, stamp in record.times {
        stamp == time and cell(record, moment, column) == readings[at]
      }
    })
    and every moment, stamp in record.times {
      if cell(record, moment, column) is some(reading) {
        any at, time in times { time == stamp and readings[at] >= reading }
      }
    }
}

spec fn median_gap(times: [Stamp]) -> Int {
  gaps = range_list(0, max(times.size - 1, 0)).map(at => times[at + 1] - times[at])

  // No real list is this long. Ruling it out spares the prover a long search.
  if gaps.size > 1 << 48 { return 0 }
  gaps.sorted().get((gaps.size - 1) / 2) else 0
}

pub spec fn are_covers_of(covers: [Cover], record: Record, column: Int, interval: Length?) -> Bool {
  times = covers.map(cover => cover.start)
  usual = interval else median_gap(times)
  is_series(times, covers.map(cover => cover.reading), record, column)
    and every at, cover in covers {
      cover.length
        == if times.get(at + 1) is some(next) and 2 * (next - cover.start) <= 3 * usual {
          next - cover.start
        } else {
          usual
        }
    }
}

proof fn rising_is_unique(a: [Stamp], b: [Stamp]) {
  require is_rising(a),
    is_rising(b),
    every time in a { b.has(time) },
    every time in b { a.has(time) }
  claim a == b
  decreases a.size

  if a.size > 0 and b.size > 0 { rising_is_unique(a[..a.size - 1], b[..b.size - 1]) }
}

// They cover the same times, with readings that keep the limits.
pub spec fn are_faithful(restored: [Cover], original: [Cover], limits: Limits) -> Bool {
  restored.size == original.size and every at in 0..original.size {
    restored[at].start == original[at].start
      and restored[at].length == original[at].length
      and is_faithful(restored[at].reading, original[at].reading, limits)
  }
}

pub proof fn packing_keeps_covers(
  restored: Record,
  original: Record,
  limits: Limits,
  column: Int,
  interval: Length?,
  restored_covers: [Cover],
  original_covers: [Cover],
) {
  require is_faithful_copy(restored, original, limits)
  require are_covers_of(restored_covers, restored, column, interval),
    are_covers_of(original_covers, original, column, interval)
  claim are_faithful(restored_covers, original_covers, limits)

  prove every moment in 0..original.times.size {
    match (cell(restored, moment, column), cell(original, moment, column)) {
      (some(copied), some(reading)) => is_faithful(copied, reading, limits)
      (none, none) => true
      else => false
    }
  }

  rising_is_unique(
    restored_covers.map(cover => cover.start),
    original_covers.map(cover => cover.start),
  )
  prove every at in 0..restored_covers.size {
    is_faithful(restored_covers[at].reading, original_covers[at].reading, limits)
  }
}
