import ./correction { Limits }
import ./moorings

const minute = 60_000_000

// One sensor, which reads 20 degrees plus the minute.
fn recorded_at(minutes: [Int]) -> Contents {
  var record = moorings.sampled(1, minutes.size, (_, moment) => 20.0 + F64(minutes[moment]))
  record.times = minutes.map(at => Stamp(at * minute))
  archive.unpack(archive.pack(record, Limits { tolerance: 0, threshold: 0 }, 100))
}

fn shown(found: Slices?) -> List<F64?> {
  (found?.columns else []).map(column => try (try column).temperatures[0])
}

test "a column averages its moments, in whatever order they came" {
  expect shown(slices(recorded_at([3, 0, 1, 2]), none, none, 2)) == [20.5, 22.5]
}

test "columns between moments are blended, but a gap in the record stays empty" {
  expect shown(slices(recorded_at([0, 2]), none, none, 5)) == [20.0, 20.5, 21.0, 21.5, 22.0]
  expect shown(slices(recorded_at([0, 1, 2, 6]), none, none, 7))
    == [20.0, 21.0, 22.0, none, none, none, 26.0]
}

test "a range of times includes both its ends" {
  contents = recorded_at([0, 1, 2, 3])
  expect shown(slices(contents, minute, 2 * minute, 2)) == [21.0, 22.0]
  expect shown(slices(contents, 3 * minute, none, 2)) == [23.0, 23.0]
  expect slices(contents, 4 * minute, none, 2) is none
}

const bands = Bands { threshold: 28.0, interval: 1.0 }

test "layers meet where the temperature crosses a band's edge, even if it's overturned" {
  expect layers([(0.0, 28.5), (4.0, 26.5), (6.0, 27.5)], bands) == [
    Layer { top: 0.0, bottom: 1.0, band: 0 },
    Layer { top: 1.0, bottom: 3.0, band: -1 },
    Layer { top: 3.0, bottom: 5.0, band: -2 },
    Layer { top: 5.0, bottom: 6.0, band: -1 },
  ]
}

test "no water is made up for a failed sensor" {
  expect layers([(0.0, 28.0), (2.0, none), (4.0, 26.5)], bands) == [
    Layer { top: 0.0, bottom: 1.0, band: -1 },
    Layer { top: 1.0, bottom: 3.0, band: none },
    Layer { top: 3.0, bottom: 4.0, band: -2 },
  ]
}
