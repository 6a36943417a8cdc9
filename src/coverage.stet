// The time that each of a sensor's readings stands for. All times are in microseconds.
import sorted
import ./degrees { Reading }
import ./record { Record }
import ./stamps { Stamp }

pub type Length = Int where it >= 0

// A long interval can carry the end beyond any Stamp, and beyond an Int.
pub data Cover { start: Stamp, length: Length, reading: Reading }

pub fn Cover.end(self) -> i128 { i128(@start) + @length }

// Returns a sensor's covers in time order. `interval` replaces its usual one.
pub fn covers(record: Record, column: Int, interval: Length?) -> List<Cover> {
  (times, readings) = series(record, column)
  usual = interval else usual_interval(times)
  List.filled_by(times.size, at => {
    Cover { start: times[at], length: covered_length(times, at, usual), reading: readings[at] }
  })
}

// Returns each time at which the sensor has a reading, in order, and its warmest at that time.
fn series(record: Record, column: Int) -> (List<Stamp>, List<Reading>) {
  var samples = List<(Stamp, Reading)>()
  for moment, time in record.times {
    if record.row(moment)[column] is some(reading) { samples.push((time, reading)) }
  }

  samples.sort_by_int(sample => sample.0)
  var times = List<Stamp>(), readings = List<Reading>()
  for (time, reading) in samples {
    if times.last() == time {
      readings[readings.size - 1] = max(readings[readings.size - 1], reading)
    } else {
      times.push(time)
      readings.push(reading)
    }
  }

  (times, readings)
}

// The median gap, or the shorter of the two middle ones.
fn usual_interval(times: [Stamp]) -> Length {
  if times.size < 2 { return 0 }

  var gaps = List.filled_by(times.size - 1, at => times[at + 1] - times[at])
  middle = (gaps.size - 1) / 2
  sorted.select_nth(edit gaps, middle, (a, b) => a < b)
  Length(gaps[middle])
}

fn covered_length(times: [Stamp], at: Int, usual: Length) -> Length {
  next = times.get(at + 1) else return usual
  gap = Length(next - times[at])
  if i128(gap) * 2 <= i128(usual) * 3 { gap } else { usual }
}
