fn text_of(reading: Reading, places: Places) -> Text {
  var out = List<u8>()
  write(edit out, reading, places)
  out.utf8_lossy()
}

test "decimals are read exactly" {
  expect parse("27.31") == Parsed { reading: 273_100_000, places: 2, has_finer_digits: false }
  expect parse("-.5") == Parsed { reading: -5_000_000, places: 1, has_finer_digits: false }
  expect parse("+028") == Parsed { reading: 280_000_000, places: 0, has_finer_digits: false }
  expect parse("1.000000200") == Parsed { reading: 10_000_002, places: 7, has_finer_digits: false }
}

test "digits finer than a tick never round onto a threshold" {
  expect parse("29.500000000000004")
    == Parsed { reading: 295_000_001, places: 7, has_finer_digits: true }
  expect parse("29.499999999999996")
    == Parsed { reading: 294_999_999, places: 7, has_finer_digits: true }
  expect parse("-0.00000000001").reading == -1
}

test "other text is refused" {
  expect parse(each("", "-", ".", "1.2.3", "1e3", "2 7", "--1", "warm")) fails :not_a_number
  expect parse(
    each("-999", "9999", "-50.01", "150.00000001", "99999999999999999999999")
  ) fails :out_of_range
  expect parse("-50").reading == coldest and parse("150").reading == warmest
}

test "readings are written with all their places" {
  expect text_of(270_500_000, 3) == "27.050"
  expect text_of(-5_000_000, 1) == "-0.5"
  expect text_of(0, 0) == "0"
}

test "what's written reads back the same" (fine: Reading, places: Places) {
  reading = Reading(Int(fine) / unit(places) * unit(places))
  expect parse(text_of(reading, places)) == Parsed { reading, places, has_finer_digits: false }
}

test "an option is a whole number of ticks, and ticks round up to one" {
  expect to_ticks(29.5) == 295_000_000 and to_ticks(-0.000001) == -10
  expect [0, 1, 9, 10, 11].map(ticks => round_up_to_option(ticks)) == [0, 10, 10, 10, 20]
}
