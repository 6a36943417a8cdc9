// Learns a profile from some moments, by fitting the curve and the displacements to each other in
// turn. Only the encoder does this.
import ./fitting { Observation, Prior }
import ./profile {
  Curve, Displacement, Profile, Span, at_rest, node_count, per_shape, sample, shape_count,
}

const rounds = 3

// The observations' stations are those of `span`. Returns none if no sensor worked.
pub fn learn(span: Span, take moments: List<List<Observation>>) -> Profile? {
  moments.retain(observations => not observations.is_empty())
  if moments.is_empty() { return none }

  var displacements = List.filled(moments.size, at_rest)
  var curve = fit_curve(moments, displacements), sharpness = at_rest
  var scatter = reweigh(edit moments, displacements, curve)
  for _ in 0..rounds {
    prior = Prior.near_rest(scatter)
    sharpness = at_rest
    for at, observations in moments {
      fit = fitting.fit(curve, observations, prior, displacements[at])
      displacements[at] = fit.solution()
      for shape in 0..shape_count { sharpness[shape] += fit.sharpness(shape) / F64(moments.size) }
    }

    center(edit displacements)
    curve = fit_curve(moments, displacements)
    scatter = reweigh(edit moments, displacements, curve)
  }

  // A stride is about as far as a shape can be off before the misses show above the scatter.
  Profile.new(span, curve, per_shape(shape => 1.75 * scatter / sharpness[shape].sqrt()))
}

// Makes the displacements average zero, so that the curve is that of the water at rest.
fn center(edit displacements: [Displacement]) {
  for shape in 0..shape_count {
    var total = 0.0
    for displacement in displacements { total += displacement[shape] }
    mean = total / F64(displacements.size)
    for edit displacement in displacements { displacement[shape] -= mean }
  }
}

// A miss of less than this many steps needs no correction.
const least_scatter = 0.5

// Gives little weight to readings that are far from the curve, as those of mixed water are.
// Returns the size of a usual miss.
fn reweigh(edit moments: [List<Observation>], displacements: [Displacement], curve: Curve) -> F64 {
  var total = 0.0, total_weight = 0.0
  for at, observations in moments {
    for observation in observations {
      total += observation.weight * observation.miss(curve, displacements[at]).abs()
      total_weight += observation.weight
    }
  }

  scatter = max(total / total_weight, least_scatter)
  for at, edit observations in moments {
    for edit observation in observations {
      ratio = observation.miss(curve, displacements[at]) / (3.0 * scatter)
      observation.weight = 1.0 / (1.0 + ratio * ratio)
    }
  }

  scatter
}

// What a bend and a slope in the curve cost, beside a reading's miss. They carry the curve smoothly
// across depths that no reading came from, and level it off beyond them.
const bend_cost = 20.0
const slope_cost = 0.02

// Returns the curve that's nearest to the readings, once each is moved to where its water rests.
fn fit_curve(moments: [List<Observation>], displacements: [Displacement]) -> Curve {
  var equations = Equations {}
  for at, observations in moments {
    for observation in observations {
      (node, share) = observation.station.source(displacements[at])
      equations.add(node, [1.0 - share, share], observation.temperature, observation.weight)
    }
  }

  for node in 0..node_count - 1 { equations.add(node, [-1.0, 1.0], 0.0, slope_cost) }
  for node in 0..node_count - 2 { equations.add(node, [1.0, -2.0, 1.0], 0.0, bend_cost) }
  equations.solve()
}

const band = 3

// Normal equations, which are symmetric. `rows[i][k]` ties node i to node i + k.
type Equations {
  rows: [[F64; band]; node_count] = [[0.0; band]; node_count],
  totals: Curve = [0.0; node_count],
}

// Asks that the nodes from `first` on, times `factors`, add up to `target`.
inline fn Equations.add(edit self, first: Int, factors: [F64], target: F64, weight: F64) {
  for i, factor in factors {
    @totals[first + i] += weight * factor * target
    for j in i..factors.size { @rows[first + i][j - i] += weight * factor * factors[j] }
  }
}

fn Equations.solve(edit self) -> Curve {
  for node in 0..node_count {
    for i in 1..min(band, node_count - node) {
      factor = @rows[node][i] / @rows[node][0]
      @totals[node + i] -= factor * @totals[node]
      for j in i..band { @rows[node + i][j - i] -= factor * @rows[node][j] }
    }
  }

  var curve = @totals
  for node in reverse 0..node_count {
    for i in 1..min(band, node_count - node) { curve[node] -= @rows[node][i] * curve[node + i] }
    curve[node] /= @rows[node][0]
  }

  curve
}
