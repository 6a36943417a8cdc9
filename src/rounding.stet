// Gives a record's readings fewer decimal places, if the user's limits allow that.
import ./correction { Limits, Threshold, Tolerance, is_faithful }
import ./degrees { Places, Reading }
import ./record { Heading, Record }
import ./stamps

// `margin` is the furthest that any reading moved, which is that much of the tolerance used up.
pub data Rounded { record: Record, margin: Tolerance }

// `at` is a position in the record's readings, and `distance` is in ticks.
pub type Obstacle = on_threshold(at: Int) | too_far(at: Int, distance: Int)

// Says, for the user, why that record can't be rounded.
pub fn Obstacle.explain(self, record: Record) -> Text {
  match self {
    :on_threshold(at) =>
      "{name_reading(record, at)} can't stay equal to the threshold, which has more places"
    :too_far(at, distance) => {
      needed = degrees.text(degrees.round_up_to_option(distance))
      "{name_reading(record, at)} needs a tolerance of {needed} to be rounded on its side of the threshold"
    }
  }
}

fn name_reading(record: Record, at: Int) -> Text {
  sensors = record.heading.sensors
  time = stamps.text(record.times[at / sensors.size], record.heading.time_style)
  "the reading of '{sensors[at % sensors.size].name}' at {time}"
}

// Fails with the first reading that no tolerance would help, or else the one that moves furthest.
pub fn round(record: Record, limits: Limits, places: Places) -> Rounded fails Obstacle {
  claim if succeeds {
    result.margin <= limits.tolerance
      and are_rounded(
        result.record.readings,
        record.readings,
        Limits { ..limits, tolerance: result.margin },
        places,
      )
  }

  // It never refuses a record that could be rounded.
  claim if fails {
    any cell in record.readings {
      cell is some(reading) and is_hopeless(reading, limits, places)
    }
  }

  var readings = List<Reading?>(), margin = 0, furthest = 0
  readings.reserve(record.readings.size)
  for at, cell in record.readings {
    invariant if margin > limits.tolerance {
      record.readings.get(furthest) is some(some(worst)) and is_hopeless(worst, limits, places)
    }

    reading = cell else {
      readings.push(none)
      continue
    }

    rounded = nearest(reading, limits.threshold, places) else fail :on_threshold(at)
    readings.push(rounded)
    distance = (Int(rounded) - reading).abs()
    if distance > margin {
      margin = distance
      furthest = at
    }
  }

  if margin > limits.tolerance { fail :too_far(furthest, margin) }
  heading = Heading { ..record.heading, places }
  Rounded { record: Record { heading, times: record.times, readings }, margin }
}

// Returns the nearest number that has that many places and is on the reading's side, with halves
// up. There's none if the reading equals a threshold that has more places.
fn nearest(reading: Reading, threshold: Threshold, places: Places) -> Reading? {
  claim if result is some(rounded) {
    Int(rounded) % degrees.unit(places) == 0
      and (Int(rounded) - reading).abs() < degrees.unit(places)
      and (Int(rounded) - threshold).sign() == (Int(reading) - threshold).sign()
  }

  claim every other: Int {
    if other % degrees.unit(places) == 0
        and (other - threshold).sign() == (Int(reading) - threshold).sign() {
      result is some(rounded) and (Int(rounded) - reading).abs() <= (other - reading).abs()
    }
  }

  (ticks, unit) = (Int(reading), degrees.unit(places))
  near = (ticks + unit / 2).floor_div(unit) * unit
  if ticks > threshold and near <= threshold { return Reading(near + unit) }
  if ticks < threshold and near >= threshold { return Reading(near - unit) }
  if ticks == threshold and near != threshold { return none }
  Reading(near)
}

spec fn are_rounded(
  rounded: [Reading?],
  originals: [Reading?],
  limits: Limits,
  places: Places,
) -> Bool {
  rounded.size == originals.size and every at in 0..originals.size {
    match (rounded[at], originals[at]) {
      (some(number), some(reading)) => will_do(number, reading, limits, places)
      (none, none) => true
      else => false
    }
  }
}

spec fn will_do(number: Int, reading: Int, limits: Limits, places: Places) -> Bool {
  number % degrees.unit(places) == 0 and is_faithful(number, reading, limits)
}

spec fn is_hopeless(reading: Int, limits: Limits, places: Places) -> Bool {
  every number: Int { not will_do(number, reading, limits, places) }
}
