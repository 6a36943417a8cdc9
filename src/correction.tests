// Returns what comes back for a reading in hundredths, with a tolerance of 0.05.
fn restored(reading: Int, prediction: Count, threshold: Threshold = 295_000_000) -> Int {
  quantizer = Quantizer.new(Limits { tolerance: 500_000, threshold }, 2)
  stored = quantizer.correction(prediction, Reading(reading * 100_000))
  Int(quantizer.corrected(prediction, stored)) / 100_000
}

test "a good prediction stands, and a poor one moves by whole steps" {
  expect restored(each(2695, 2700, 2705), 2700) == 2700
  expect restored(2706, 2700) == 2711
  expect restored(2600, 2700) == 2601
}

test "a prediction on the wrong side stops just past the threshold" {
  expect restored(2953, 2949) == 2951
  expect restored(2947, 2951) == 2949
  expect restored(2950, each(2946, 2950, 2954)) == 2950
  expect restored(2949, 2950) == 2949
}

test "a threshold may lie between two readings" {
  expect restored(2951, 2948, threshold: 295_050_000) == 2951
  expect restored(2950, 2953, threshold: 295_050_000) == 2950
  expect restored(-1, 2, threshold: -50_000) == -1
}

test "a bin that reaches past the range of readings ends there" {
  expect restored(15_000, 14_994) == 15_000
  expect restored(-5_000, -4_994) == -5_000
}
