// Gives a record's readings fewer decimal places, if the user's limits allow that.
import ./correction { Limits, Threshold, Tolerance }
import ./degrees { Places, Reading }
import ./record { Heading, Record }

// `margin` is the furthest that any reading moved, which is that much of the tolerance used up.
pub data Rounded { record: Record, margin: Tolerance }

// `at` is a position in the record's readings, and `distance` is in ticks.
pub type Obstacle = on_threshold(at: Int) | too_far(at: Int, distance: Int)

// Fails with the first reading that no tolerance would help, or else the one that moves furthest.
pub fn round(record: Record, limits: Limits, places: Places) -> Rounded fails Obstacle {
  var readings = List<Reading?>(), margin = 0, furthest = 0
  readings.reserve(record.readings.size)
  for at, cell in record.readings {
    reading = cell else {
      readings.push(none)
      continue
    }

    rounded = nearest(reading, limits.threshold, places) else fail :on_threshold(at)
    readings.push(rounded)
    distance = (Int(rounded) - reading).abs()
    if distance > margin {
      margin = distance
      furthest = at
    }
  }

  if margin > limits.tolerance { fail :too_far(furthest, margin) }
  heading = Heading { ..record.heading, places }
  Rounded { record: Record { heading, times: record.times, readings }, margin }
}

// Returns the nearest number that has that many places and is on the reading's side, with halves
// up. There's none if the reading equals a threshold that has more places.
fn nearest(reading: Reading, threshold: Threshold, places: Places) -> Reading? {
  (ticks, unit) = (Int(reading), degrees.unit(places))
  near = (ticks + unit / 2).floor_div(unit) * unit
  if ticks > threshold and near <= threshold { return Reading(near + unit) }
  if ticks < threshold and near >= threshold { return Reading(near - unit) }
  if ticks == threshold and near != threshold { return none }
  Reading(near)
}
