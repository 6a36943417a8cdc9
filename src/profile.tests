// The string is from 2 m to 18 m, so a meter is four nodes.
const span = Span { top: 2_000, height: 16_000 }

// It's one step cooler at each node.
fn cooling() -> Curve { per_node(node => 500.0 - F64(node)) }

test "a lift brings up cooler water" {
  middle = span.station(10_000)
  expect span.meters_per_node() == 0.25
  expect sample(cooling(), middle, at_rest) == (436.0, -1.0)
  expect sample(cooling(), middle, [2.5, 0.0, 0.0, 0.0]) == (433.5, -1.0)
}

test "a tilt moves the string's ends opposite ways" {
  tilt = [0.0, 3.0, 0.0, 0.0]
  expect [2_000, 10_000, 18_000].map(depth => span.station(Depth(depth)).lift(tilt))
    == [-3.0, 0.0, 3.0]
}

test "water from beyond the profile has the temperature at its end" {
  expect sample(cooling(), span.station(2_000), [-1e9, 0.0, 0.0, 0.0]).0 == 500.0
  expect sample(cooling(), span.station(2_000), [1e9, 0.0, 0.0, 0.0]).0 == 372.0
}

test "a profile reads back the same, whatever it was made from" (
  values: [F64; 5],
  strides: Displacement,
) {
  profile = Profile.new(span, per_node(node => values[node % 5]), strides)
  var encoder = Encoder.new()
  profile.write(edit encoder)
  bytes = encoder.finish()

  var decoder = Decoder.new(bytes)
  expect Profile.read(edit decoder, span) == profile
}

test "a span reads back the same" (written: Span) {
  var encoder = Encoder.new()
  written.write(edit encoder)
  bytes = encoder.finish()

  var decoder = Decoder.new(bytes)
  expect Span.read(edit decoder) == written
}

test "a span with no height, or that no sea could hold, is refused" {
  var encoder = Encoder.new(), odds = NumberOdds.new()
  for number in each([5, 0], [5, -1], [-1, 5], [5, 11_000_001]) {
    encoder.put_number(edit odds, number)
  }

  bytes = encoder.finish()

  var decoder = Decoder.new(bytes)
  expect Span.read(edit decoder) fails Impossible {}
}
