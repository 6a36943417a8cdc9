import ./correction { Limits }
import ./moorings { archived }

const minute = 60_000_000

// One sensor, which reads 20 degrees plus the minute.
fn recorded_at(minutes: [Int]) -> Contents {
  var record = moorings.sampled(1, minutes.size, (_, moment) => 20.0 + F64(minutes[moment]))
  record.times = minutes.map(at => Stamp(at * minute))
  archived(record, limits: Limits { tolerance: 0, threshold: 0 })
}

fn shown(found: Slices?) -> List<F64?> {
  (found?.columns else []).map(column => try (try column).temperatures[0])
}

test "a column averages its moments, in whatever order they came" {
  expect shown(Slices.new(recorded_at([3, 0, 1, 2]), none, none, 2)) == [20.5, 22.5]
}

test "columns between moments are blended, but a gap in the record stays empty" {
  expect shown(Slices.new(recorded_at([0, 2]), none, none, 5)) == [20.0, 20.5, 21.0, 21.5, 22.0]
  expect shown(Slices.new(recorded_at([0, 1, 2, 6]), none, none, 7))
    == [20.0, 21.0, 22.0, none, none, none, 26.0]
}

test "a range of times includes both its ends" {
  contents = recorded_at([0, 1, 2, 3])
  expect shown(Slices.new(contents, minute, 2 * minute, 2)) == [21.0, 22.0]
  expect shown(Slices.new(contents, 3 * minute, none, 2)) == [23.0, 23.0]
  expect Slices.new(contents, 4 * minute, none, 2) is none
}

// The rule in the owner's words. `times` are the whole archive's different times, in order.
fn is_pause_after(times: [Int], nth: Int) -> Bool {
  gaps = List.filled_by(times.size - 1, at => times[at + 1] - times[at])
  var around = List<Int>()
  for at, gap in gaps {
    if (at - nth).abs() <= 5 { around.push(gap) }
  }

  median = around.filter(gap => 2 * around.count(other => other <= gap) >= around.size).min()
  gaps[nth] > 3 * (median else panic("a gap is around itself"))
}

// Some of these are three times another, and some just over that.
const odd_gaps = [0, 1, 1, 2, 3, 4, 6, 7, 9, 10, 13, 40]

type Width = Int where 2 <= it <= 400

test "in any range of times, just the whole archive's pauses are blank" (
  gaps: [u8; 24],
  count: u8,
  ends: (u8, u8),
  width: Width,
) {
  var minutes: List<Int> = [0]
  for at in 0..=Int(count) % 24 { minutes.push(minutes[at] + odd_gaps[gaps[at] % 12]) }
  times = Set.of(minutes).keys()

  // The rows are out of order.
  var record = moorings.sampled(1, minutes.size, (_, _) => 30.0)
  record.times = minutes.sorted_by(at => at % 7).map(at => Stamp(at * minute))
  contents = archived(record)

  (one, other) = (Int(ends.0) % times.size, Int(ends.1) % times.size)
  for (first, last) in [(0, times.size - 1), (min(one, other), max(one, other))] {
    (from, to) = (Stamp(times[first] * minute), Stamp(times[last] * minute))
    var expected = List.filled(width, false)
    for nth in first..last {
      left = column_at(Stamp(times[nth] * minute), from, to, width)
      right = column_at(Stamp(times[nth + 1] * minute), from, to, width)
      for x in left + 1..right { expected[x] = is_pause_after(times, nth) }
    }

    expect shown(Slices.new(contents, from, to, width)).map(water => water is none) == expected
  }
}
