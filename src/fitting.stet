// Finds the displacement that best explains one moment. Only the encoder does this.
import ./profile { Curve, Displacement, Station, at_rest, sample, shape_count }

// A working sensor's temperature, in steps. A failed sensor has no Observation.
pub data Observation { station: Station, temperature: F64, weight: F64 = 1.0 }

// What is believed before looking: being d from `center` costs as much as a miss of
// d * sqrt(stiffness) steps. It decides the shapes that the readings can't, as in uniform water.
pub data Prior { center: Displacement, stiffness: Displacement }

type Matrix = [[F64; shape_count]; shape_count]

// The least-squares problem near `around`, as triangular equations for the next step.
pub type Fit { around: Displacement, curvature: Matrix, pull: Displacement, cost: F64 }

const max_rounds = 10

// Takes Gauss-Newton steps from `start`, and shortens any that makes things worse.
pub fn fit(curve: Curve, observations: [Observation], prior: Prior, start: Displacement) -> Fit {
  var best = linearize(curve, observations, prior, start)
  var reach = 1.0
  for _ in 0..max_rounds {
    // Stop once a step would gain little, since the caller takes the last one without looking.
    if best.gain() < 1.0 + 0.25 * best.cost { break }

    var next = best.solution()
    for shape in 0..shape_count {
      next[shape] = best.around[shape] + reach * (next[shape] - best.around[shape])
    }

    tried = linearize(curve, observations, prior, next)
    if tried.cost < best.cost {
      best = tried
      reach = 1.0
    } else {
      reach *= 0.3
    }
  }

  best
}

fn linearize(curve: Curve, observations: [Observation], prior: Prior, around: Displacement) -> Fit {
  var curvature = [at_rest; shape_count], pull = at_rest, cost = 0.0
  for shape in 0..shape_count {
    distance = prior.center[shape] - around[shape]
    curvature[shape][shape] = prior.stiffness[shape]
    pull[shape] = prior.stiffness[shape] * distance
    cost += pull[shape] * distance
  }

  for observation in observations {
    (expected, slope) = sample(curve, observation.station, around)
    miss = observation.temperature - expected
    cost += observation.weight * miss * miss
    for row in 0..shape_count {
      leverage = observation.weight * slope * observation.station.shapes[row]
      pull[row] += leverage * miss
      for column in 0..shape_count {
        curvature[row][column] += leverage * slope * observation.station.shapes[column]
      }
    }
  }

  // Gaussian elimination leaves an upper triangle. The prior keeps the pivots positive.
  for pivot in 0..shape_count {
    for row in pivot + 1..shape_count {
      factor = curvature[row][pivot] / curvature[pivot][pivot]
      pull[row] -= factor * pull[pivot]
      for column in pivot..shape_count {
        curvature[row][column] -= factor * curvature[pivot][column]
      }
    }
  }

  Fit { around, curvature, pull, cost }
}

// How much of the cost the next step should remove.
fn Fit.gain(self) -> F64 {
  var gain = 0.0
  for shape in 0..shape_count {
    gain += @pull[shape] * @pull[shape] / @curvature[shape][shape]
  }

  gain
}

// What a node's error in a shape costs, once the simpler shapes have made up for it.
pub fn Fit.sharpness(self, shape: Int) -> F64 { @curvature[shape][shape] }

pub fn Fit.solution(self) -> Displacement { @rounded_solution((_, amount) => amount) }

// Solves for the most intricate shape first, and lets `round` change each amount, so that the
// simpler shapes make up for the rounding.
pub inline fn Fit.rounded_solution(self, round: fn(Int, F64) -> F64) -> Displacement {
  var solution = @around
  for shape in reverse 0..shape_count {
    var pull = @pull[shape]
    for later in shape + 1..shape_count {
      pull -= @curvature[shape][later] * (solution[later] - @around[later])
    }

    solution[shape] = round(shape, @around[shape] + pull / @curvature[shape][shape])
  }

  solution
}
