fn rewritten(cell: Str) -> Text? {
  (stamp, style) = try parse(cell)
  text(stamp, style)
}

test "a time is written as it was read" {
  cell = each(
    "0",
    "600",
    "-90.25",
    "2026-03-01T06:00:00Z",
    "2026-03-01 06:00:00",
    "2026-03-01T06:00:00.25+10:00",
    "1969-12-31T23:59:59.999999-03:30",
    "9999-12-31T23:59:59Z",
  )
  expect rewritten(cell) == cell
}

test "seconds are always written, and the zeros that end a fraction never are" {
  expect rewritten("2026-03-01T06:00:00.250Z") == "2026-03-01T06:00:00.25Z"
  expect rewritten("2026-03-01T06:00:00.000001000000Z") == "2026-03-01T06:00:00.000001Z"
  expect rewritten("2026-03-01 06:00") == "2026-03-01 06:00:00"
  expect rewritten("2026-03-01T06:00+10:00") == "2026-03-01T06:00:00+10:00"
}

test "a time that can't be kept exactly is refused" {
  expect parse(each("", "noon", "03/01/26 06:00:00", "2026-02-30T06:00:00Z", "2026-03-01")) is none
  expect parse(each("0.0000001", "2026-03-01T06:00:00.0000001Z", "999999999999")) is none
  expect parse(each("0.0000000001", "2026-03-01T06:00:00.0000000001Z")) is none
  expect parse("2016-12-31T23:59:60Z") is none
}

test "a time is the moment that it names" {
  expect parse("-90.25")?.0 == -90_250_000
  expect parse("1970-01-02 00:00:01.5")?.0 == 86_401_500_000
  expect parse("1970-01-01T10:00+10:00")?.0 == 0
  expect parse("2028-02-29T20:30:00-03:30")?.0 == parse("2028-03-01T00:00:00Z")?.0
}

test "any time reads back the same" (stamp: Stamp, style: Style) {
  expect parse(text(stamp, style))?.0 == stamp
}

test "a day is written as its date" (day: time.DayNumber) {
  expect day_text(day, :calendar(false, none)) == "{time.Date.from_day_number(day)}"
}

test "a day beyond the years 0 to 9999 has a date too, and a day of seconds is a number" {
  expect day_text(2_932_897, :calendar(false, 600)) == "10000-01-01"
  expect day_text(-719_529, :calendar(true, none)) == "-0001-12-31"
  expect day_text(-3, :seconds) == "-3"
}
