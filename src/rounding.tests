import ./moorings

fn ticks(text: Str) -> Reading { degrees.parse(text).reading }

fn rounded(text: Str, places: Places, threshold: Str = "29") -> Text? {
  degrees.text(try nearest(ticks(text), Threshold(ticks(threshold)), places))
}

test "a reading goes to the nearest number, with halves up" {
  expect rounded("30.1218", 2) == "30.12" and rounded("27.9990", 2) == "28"
  expect rounded("28.125", 2) == "28.13" and rounded("-1.125", 2) == "-1.12"
  expect rounded("-1.8", 0) == "-2" and rounded("-0.3", 0) == "0"
  expect rounded("-49.9", 0) == "-50" and rounded("149.9", 0) == "150"
  expect rounded("28.1234567", 7) == "28.1234567"
}

test "a reading is never rounded onto the threshold, or across it" {
  expect rounded("29.003", 2) == "29.01" and rounded("28.997", 2) == "28.99"
  expect rounded("29.3", 0, threshold: "29.2") == "30"
  expect rounded("-1.79", 0, threshold: "-1.8") == "-1"
  expect rounded("-1.3", 0, threshold: "-1.2") == "-2"
  expect rounded("-49.9", 0, threshold: "-49.95") == "-49"
  expect rounded("149.9", 0, threshold: "149.95") == "149"
}

test "a reading that equals the threshold stays there, if it can" {
  expect rounded("29.500", 1, threshold: "29.5") == "29.5"
  expect rounded("29.500", 0, threshold: "29.5") is none
}

fn row_of(cells: [Str]) -> Record {
  Record {
    heading: moorings.heading(List.filled(cells.size, 0), 4),
    times: [0],
    readings: cells.map(cell => if cell.is_empty() { none } else { some(ticks(cell)) }),
  }
}

fn within_limits(tolerance: Str, threshold: Str = "29") -> Limits {
  Limits { tolerance: Tolerance(ticks(tolerance)), threshold: Threshold(ticks(threshold)) }
}

test "a record needs just as much tolerance as its furthest reading moves" {
  record = row_of(["28.1249", "", "29.003", "28.997", "24"])
  var expected = row_of(["28.12", "", "29.01", "28.99", "24"])
  expected.heading.places = 2
  expect round(record, within_limits(each("0.007", "150")), 2)
    == Rounded { record: expected, margin: 70_000 }
  expect round(record, within_limits(each("0", "0.0069999")), 2) fails :too_far(2, 70_000)
}

test "a reading that no tolerance would help is named first" {
  record = row_of(["28.1249", "29.005"])
  expect round(record, within_limits(each("0", "150"), "29.005"), 2) fails :on_threshold(1)
}
