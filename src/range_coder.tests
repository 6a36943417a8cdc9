import random

fn encoded(numbers: [Number]) -> List<u8> {
  var encoder = Encoder.new(), odds = NumberOdds.new()
  for number in numbers { encoder.put_number(edit odds, number) }
  encoder.finish()
}

fn expect_round_trip(numbers: [Number]) {
  bytes = encoded(numbers)
  var decoder = Decoder.new(bytes), odds = NumberOdds.new()
  for number in numbers { expect decoder.number(edit odds) == number }
  expect decoder.is_at_end()
}

test "numbers read back the same" (numbers: List<Number>) { expect_round_trip(numbers) }

test "so do the ends of every width" {
  var numbers = List<Number>()
  for width in 1..=max_width {
    numbers.extend([1 << (width - 1), (1 << width) - 1, -(1 << (width - 1)), 1 - (1 << width)])
  }

  expect_round_trip(numbers)
}

test "a skewed source costs little more than its entropy" {
  var rng = random.new(1)
  numbers = List<Number>.filled_by(100_000, _ => Int(rng.chance(0.05)))
  expect_round_trip(numbers)

  // The entropy is 0.286 bits each, or 3,580 bytes.
  expect encoded(numbers).size < 3_750
}

test "any bytes run out, and don't give numbers forever" (bytes: [u8; 6]) {
  var decoder = Decoder.new(bytes), odds = NumberOdds.new()
  for _ in 0..100_000 {
    _ = decoder.number(edit odds) catch _ { return }
  }

  expect false
}
