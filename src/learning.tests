import ./moorings { layered, swell }
import ./profile { Span }
import ./record { Depth }

const span = Span { top: 0, height: 24_000 }

// In degrees.
const step = 0.04

fn observed(water: fn(F64, Int) -> F64) -> List<List<Observation>> {
  List.filled_by(200, minute => List.filled_by(13, sensor => Observation {
    station: span.station(Depth(sensor * 2000)),
    temperature: water(F64(sensor * 2), minute) / step,
  }))
}

// Returns the largest difference from the resting water, in degrees.
fn worst_error(learned: Profile?) -> F64 {
  curve = learned?.curve else panic("there were readings")
  var worst = 0.0
  for depth in 0..=24_000 by 250 {
    found = sample(curve, span.station(Depth(depth)), at_rest).0 * step
    worst = max(worst, (found - layered(F64(depth) / 1000.0)).abs())
  }

  worst
}

test "it finds the resting water behind the waves, even between the sensors" {
  // Averaging each sensor would be off by 0.15 degrees.
  expect worst_error(learn(span, observed((depth, minute) => layered(depth + swell(minute)))))
    < 0.06
}

test "a patch of mixed water hardly moves the profile" {
  mixed = observed((depth, minute) => {
    if minute < 20 and 14.0 <= depth <= 18.0 { 25.0 } else { layered(depth + swell(minute)) }
  })

  expect worst_error(learn(span, mixed)) < 0.1
}

test "no readings give no profile" { expect learn(span, [[], []]) is none }
