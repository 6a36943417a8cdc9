// Finds the displacement that best explains one moment. Only the encoder does this.
import ./profile { Curve, Displacement, Station, at_rest, per_shape, sample, shape_count }

// A working sensor's temperature, in steps, and how much of that is put down to mixing and not to
// waves. A failed sensor has no Observation.
pub data Observation { station: Station, temperature: F64, departure: F64 = 0.0, weight: F64 = 1.0 }

pub fn Observation.miss(self, curve: Curve, displacement: Displacement) -> F64 {
  @temperature - sample(curve, @station, displacement).0
}

// What is believed before looking: being d from `center` costs as much as a miss of
// d * sqrt(stiffness) steps. It decides the shapes that the readings can't, as in uniform water.
pub data Prior { center: Displacement, stiffness: Displacement }

// About how many nodes each shape moves the water.
const usual_sizes: Displacement = [20.0, 6.0, 4.0, 2.0]

// For a moment with no forecast, whose readings usually miss by `scatter` steps.
pub fn Prior.near_rest(scatter: F64) -> Prior {
  Prior { center: at_rest, stiffness: per_shape(shape => (scatter / usual_sizes[shape]).powi(2)) }
}

type Matrix = [[F64; shape_count]; shape_count]

// The least-squares problem near `around`, as triangular equations for the next step.
pub type Fit { around: Displacement, curvature: Matrix, pull: Displacement, cost: F64 }

// In steps. With no allowance for departures, readings miss by about this much.
const plain_scatter = 2.0

// Fits from a forecast. After a wild moment or an outage, that can be far off and stay so, since
// the departures learn to make up for it. So a fit whose mean miss is over the tolerance, which is
// half a step, is tried again from rest with no departures, and gives way if that halves the miss.
pub fn follow(curve: Curve, observations: [Observation], forecast: Prior) -> Fit {
  followed = fit(curve, observations, forecast, forecast.center)
  miss = total_miss(curve, observations, followed.solution())
  if miss <= 0.5 * F64(observations.size) { return followed }

  plain = observations.map(it => Observation { station: it.station, temperature: it.temperature })
  fresh = fit(curve, plain, Prior.near_rest(plain_scatter), at_rest)
  if 2.0 * total_miss(curve, observations, fresh.solution()) < miss { fresh } else { followed }
}

// How far the readings are from the displaced curve, with no allowance for their departures.
fn total_miss(curve: Curve, observations: [Observation], displacement: Displacement) -> F64 {
  var total = 0.0
  for observation in observations { total += observation.miss(curve, displacement).abs() }
  total
}

const max_rounds = 10

// Takes Gauss-Newton steps from `start`, and shortens any that makes things worse.
pub fn fit(curve: Curve, observations: [Observation], prior: Prior, start: Displacement) -> Fit {
  var best = linearize(curve, observations, prior, start)
  var reach = 1.0
  for _ in 0..max_rounds {
    // Stop once a step would gain little, since the caller takes the last one without looking.
    if best.gain() < 1.0 + 0.25 * best.cost { break }

    var next = best.solution()
    for shape in 0..shape_count {
      next[shape] = best.around[shape] + reach * (next[shape] - best.around[shape])
    }

    tried = linearize(curve, observations, prior, next)
    if tried.cost < best.cost {
      best = tried
      reach = 1.0
    } else {
      reach *= 0.3
    }
  }

  best
}

fn linearize(curve: Curve, observations: [Observation], prior: Prior, around: Displacement) -> Fit {
  var curvature = [at_rest; shape_count], pull = at_rest, cost = 0.0
  for shape in 0..shape_count {
    distance = prior.center[shape] - around[shape]
    curvature[shape][shape] = prior.stiffness[shape]
    pull[shape] = prior.stiffness[shape] * distance
    cost += pull[shape] * distance
  }

  for observation in observations {
    (expected, slope) = sample(curve, observation.station, around)
    miss = observation.temperature - observation.departure - expected
    cost += observation.weight * miss * miss
    for row in 0..shape_count {
      leverage = observation.weight * slope * observation.station.shapes[row]
      pull[row] += leverage * miss
      for column in 0..shape_count {
        curvature[row][column] += leverage * slope * observation.station.shapes[column]
      }
    }
  }

  // Gaussian elimination leaves an upper triangle. The prior keeps the pivots positive.
  for pivot in 0..shape_count {
    for row in pivot + 1..shape_count {
      factor = curvature[row][pivot] / curvature[pivot][pivot]
      pull[row] -= factor * pull[pivot]
      for column in pivot..shape_count {
        curvature[row][column] -= factor * curvature[pivot][column]
      }
    }
  }

  Fit { around, curvature, pull, cost }
}

// How much of the cost the next step should remove.
fn Fit.gain(self) -> F64 {
  var gain = 0.0
  for shape in 0..shape_count {
    gain += @pull[shape] * @pull[shape] / @curvature[shape][shape]
  }

  gain
}

// What a node's error in a shape costs, once the simpler shapes have made up for it.
pub fn Fit.sharpness(self, shape: Int) -> F64 { @curvature[shape][shape] }

pub fn Fit.solution(self) -> Displacement { @rounded_solution((_, amount) => amount) }

// Solves for the most intricate shape first, and lets `round` change each amount, so that the
// simpler shapes make up for the rounding.
pub inline fn Fit.rounded_solution(self, round: fn(Int, F64) -> F64) -> Displacement {
  var solution = @around
  for shape in reverse 0..shape_count {
    var pull = @pull[shape]
    for later in shape + 1..shape_count {
      pull -= @curvature[shape][later] * (solution[later] - @around[later])
    }

    solution[shape] = round(shape, @around[shape] + pull / @curvature[shape][shape])
  }

  solution
}
