// A linear predictor that learns as it goes (normalized least mean squares). The encoder and the
// decoder each run one on the same numbers, so its weights are never stored.

pub type Filter<n> { weights: [F64; n], rate: F64 }

pub fn Filter.new(weights: [F64; n], rate: F64) -> Filter<n> { Filter { weights, rate } }

pub inline fn Filter.predict(self, inputs: [F64; n]) -> F64 {
  var total = 0.0
  for i in 0..n { total += @weights[i] * inputs[i] }
  total
}

// Inputs well below `noise` in size teach it little.
pub inline fn Filter.learn(edit self, inputs: [F64; n], miss: F64, noise: F64) {
  var energy = noise * noise + miss * miss
  for input in inputs { energy += input * input }
  change = @rate * miss / energy
  for i in 0..n { @weights[i] += change * inputs[i] }
}

test "it learns to follow a wave" {
  var filter = Filter.new([0.0, 0.0], 0.3), past = [0.0, 0.0], miss = 0.0
  for time in 0..300 {
    value = F64(time).sin()
    miss = value - filter.predict(past)
    filter.learn(past, miss, 0.01)
    past = [value, past[0]]
  }

  expect miss.abs() < 1e-3
}
