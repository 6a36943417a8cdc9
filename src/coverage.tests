import ./moorings

// Takes one sensor's times and cells, and returns each cover's start, length and reading.
fn covered(rows: [(Int, Int?)], interval: Length? = none) -> List<(Int, Int, Int)> {
  record = Record {
    heading: moorings.heading([1_000], 7),
    times: rows.map(row => Stamp(row.0)),
    readings: rows.map(row => row.1.map(ticks => Reading(ticks))),
  }

  covers(record, 0, interval)
    .map(cover => (Int(cover.start), Int(cover.length), Int(cover.reading)))
}

fn lengths(times: [Int], interval: Length? = none) -> List<Int> {
  covered(times.map(time => (time, some(0))), interval).map(cover => cover.1)
}

test "readings are taken in time order, without the missing cells" {
  expect covered([(20, 3), (0, 1), (5, none), (10, 2)]) == [(0, 10, 1), (10, 10, 2), (20, 10, 3)]
  expect covered([(0, none)]) == [] and covered([]) == []
}

test "of several readings at one time, only the warmest counts, and they leave no gap of 0" {
  expect covered([(0, 1), (10, 4), (0, 3), (0, none), (0, 2)]) == [(0, 10, 3), (10, 10, 4)]
}

test "the usual interval is the median gap, or the shorter of two" {
  expect usual_interval([0, 90, 100, 120]) == 20
  expect usual_interval([0, 90, 100, 120, 150]) == 20
  expect usual_interval([7]) == 0
}

test "a reading reaches the next over at most one and a half intervals" {
  expect lengths([0, 10, 20, 35, 51, 52]) == [10, 10, 15, 10, 1, 10]
  expect lengths([0, 4, 9], interval: 3) == [4, 3, 3]
}

test "a lone reading covers nothing, unless it's given an interval" {
  expect lengths([5]) == [0]
  expect lengths([5], interval: 60) == [60]
}

test "the longest interval overflows nothing" {
  expect lengths([0, 1], interval: Int.max_value()) == [1, Int.max_value()]
}
