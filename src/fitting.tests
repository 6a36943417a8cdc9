import ./profile { Span }
import ./record { Depth }

const loose = Prior { center: at_rest, stiffness: [1e-3; shape_count] }

fn thermocline() -> Curve {
  profile.per_node(node => -100.0 * ((F64(node) - 64.0) / 20.0).tanh())
}

fn observed(curve: Curve, displacement: Displacement) -> List<Observation> {
  List.filled_by(25, meters => {
    station = Span { top: 0, height: 24_000 }.station(Depth(meters * 1000))
    Observation { station, temperature: sample(curve, station, displacement).0 }
  })
}

test "it finds the displacement that moved the water" {
  moved = [each(-17.0, 0.0, 3.0, 13.0), each(0.0, 4.0), each(0.0, -5.0), each(0.0, 2.0)]
  found = fit(thermocline(), observed(thermocline(), moved), loose, at_rest).solution()
  for shape in 0..shape_count { expect (found[shape] - moved[shape]).abs() < 0.1 }
}

test "uniform water, or no readings, leaves what was believed" {
  prior = Prior { ..loose, center: [3.0, 0.0, -1.0, 0.0] }
  uniform = [7.0; profile.node_count]
  expect fit(uniform, observed(uniform, at_rest), prior, prior.center).solution() == prior.center
  expect fit(thermocline(), [], prior, prior.center).solution() == prior.center
}

test "the simpler shapes make up for rounding the others" {
  // The middle of the string, where the thermocline is, sinks by half of the bow.
  best = fit(thermocline(), observed(thermocline(), [0.0, 0.0, 2.0, 0.0]), loose, at_rest)
  lift = best.rounded_solution((shape, amount) => if shape == 0 { amount } else { 0.0 })[0]
  expect -1.0 < lift < -0.3
}
