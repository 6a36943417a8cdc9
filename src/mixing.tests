import ./correction { Limits }
import ./degrees { Places }

test "whatever the profile expects, the decoder gets the corrected readings" (
  limits: Limits,
  places: Places,
  rows: List<([F64; 2], [Reading?; 2])>,
) {
  quantizer = Quantizer.new(limits, places)
  var writer = Corrections.new(quantizer, 2), encoder = Encoder.new()
  for (expected, row) in rows { writer.write(edit encoder, expected, row) }
  bytes = encoder.finish()

  var reader = Corrections.new(quantizer, 2), decoder = Decoder.new(bytes)
  for (expected, row) in rows {
    var restored = List<Reading?>()
    reader.read(edit decoder, expected, row.map(cell => cell is not none), edit restored)
    for sensor, cell in row {
      was = Int(cell else continue) / quantizer.unit * quantizer.unit
      now = Int(restored[sensor] else panic("it works"))
      expect (now - was).abs() <= limits.tolerance
      expect (now - limits.threshold).sign() == (was - limits.threshold).sign()
    }
  }

  expect decoder.is_at_end()
}
