import ./degrees { Reading }
import ./moorings { layered, swell, usual_limits }
import ./record { Depth, Record }

fn chart_of(record: Record) -> Text? {
  draw(archive.unpack(archive.pack(record, usual_limits, 100)), none, none)
}

fn count_of(record: Record, piece: Str) -> Int { (chart_of(record) else "").count(piece) }

test "a chart has its threshold, its scales and a mark for each profile" {
  svg = chart_of(moorings.wavy(24, 61)) else ""
  expect svg.starts_with("<svg ") and svg.ends_with("</svg>\n")
  expect svg.contains("61 moments. Orange and red water is above the threshold of 27 °C.<")
  expect svg.contains(">3600<") and svg.contains(">28.5<") and svg.contains(">-2<")
  expect svg.count("l-4 -8h8z") == 1
}

test "only water above the threshold is orange, and only a failed sensor is gray" {
  // The legend has each color once more.
  (orange, gray) = ("#fdbe6e", failed_color)
  expect count_of(moorings.sampled(2, 2, (_, _) => 27.0), orange) == 0
  expect count_of(moorings.sampled(2, 2, (_, _) => 27.001), orange) == 2
  expect count_of(moorings.sampled(3, 2, (_, _) => 26.0), gray) == 1
  expect count_of(
    moorings.sampled(3, 2, (depth, _) => if depth == 2.0 { none } else { 26.0 }),
    gray,
  ) == 2
}

test "any record with a moment can be drawn" (
  depths: [Depth; 2],
  rows: [(Stamp, [Reading?; 2]); 3],
  count: u8,
) {
  set_time_limit(120s)
  var record = Record { heading: moorings.heading(depths, 7), times: [], readings: [] }
  for (stamp, row) in rows[..Int(count) % 4] {
    record.times.push(stamp)
    record.readings.extend(row)
  }

  svg = chart_of(record)
  expect (svg is none) == record.times.is_empty()
  expect not (svg else "").contains("NaN") and not (svg else "").contains("inf")
}
