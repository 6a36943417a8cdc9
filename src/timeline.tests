test "times read back the same, in any order" (times: List<Stamp>) {
  var encoder = Encoder.new(), writer = Times.new()
  for stamp in times { writer.write(edit encoder, stamp) }
  bytes = encoder.finish()

  var decoder = Decoder.new(bytes), reader = Times.new()
  for stamp in times { expect reader.read(edit decoder) == stamp }
}

test "outages read back the same" (rows: List<[Reading?; 3]>) {
  var encoder = Encoder.new(), writer = Outages.new(3)
  for row in rows { writer.write(edit encoder, row) }
  bytes = encoder.finish()

  var decoder = Decoder.new(bytes), reader = Outages.new(3)
  for row in rows {
    reader.read(edit decoder)
    expect reader.is_working == row.map(cell => cell is not none)
  }
}

test "a steady clock and a dead sensor cost almost nothing" {
  var encoder = Encoder.new(), times = Times.new(), outages = Outages.new(2)
  for minute in 0..10_000 {
    times.write(edit encoder, (1_772_000_000 + 60 * minute) * second)
    outages.write(edit encoder, [Reading(0), none])
  }

  expect encoder.finish().size < 32
}
