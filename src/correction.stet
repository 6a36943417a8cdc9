// Turns any prediction of a reading, however poor, into a value that keeps the user's limits.
//
// A correction moves the prediction by a whole number of steps, to the center of the bin that holds
// the reading. If the bin also holds the threshold, the correction names the reading's side too.
must not panic

import ./degrees { Places, Reading, Unit, coldest, warmest }

// These are in ticks.
pub type Tolerance = Int where 0 <= it <= warmest
pub type Threshold = Int where coldest < it < warmest
pub data Limits { tolerance: Tolerance, threshold: Threshold }

pub type Side = below | at | above

// A temperature in units of the record's last decimal place, as 27.31 is 2731.
pub type Count = Int where coldest <= it <= warmest
pub type Steps = Int where coldest - warmest <= it <= warmest - coldest

// All but `unit` are in counts. If a count can equal the threshold, it lies between `last_below`
// and `first_above`.
pub type Quantizer {
  pub readonly unit: Unit,
  pub readonly slack: Tolerance,
  pub readonly lowest: Count,
  pub readonly highest: Count,
  last_below: Count,
  first_above: Count,
}
  where lowest <= last_below < first_above <= highest,
    first_above - last_below <= 2,
    coldest <= lowest * unit,
    highest * unit <= warmest

pub fn Quantizer.new(limits: Limits, places: Places) -> Quantizer {
  unit = degrees.unit(places)
  Quantizer {
    unit,
    slack: limits.tolerance / unit,
    lowest: coldest / unit,
    highest: warmest / unit,
    last_below: (limits.threshold - 1).floor_div(unit),
    first_above: limits.threshold.floor_div(unit) + 1,
  }
}

// The width of a bin.
pub fn Quantizer.step(self) -> Int { 2 * @slack + 1 }

pub fn Quantizer.count(self, reading: Reading) -> Count { Int(reading) / @unit }

pub fn Quantizer.reading(self, count: Count) -> Reading {
  require @lowest <= count <= @highest

  Reading(count * @unit)
}

pub fn Quantizer.side(self, count: Int) -> Side {
  if count <= @last_below { :below } else if count >= @first_above { :above } else { :at }
}

pub fn Quantizer.can_equal_threshold(self) -> Bool { @first_above - @last_below == 2 }

pub fn Quantizer.steps(self, prediction: Count, count: Count) -> Steps {
  claim (@center(prediction, result) - count).abs() <= @slack

  miss = count - prediction
  if miss.abs() <= @slack { 0 } else { (miss + @slack).floor_div(@step()) }
}

pub fn Quantizer.center(self, prediction: Count, steps: Steps) -> Int {
  prediction + steps * @step()
}

// Returns the side that the whole bin is on, or none if the reading's side has to be stored.
pub fn Quantizer.side_of_bin(self, center: Int) -> Side? {
  side = @side(center.saturating_sub(@slack))
  if side == @side(center.saturating_add(@slack)) { side } else { none }
}

// Returns the count on that side that's nearest to the bin's center.
pub fn Quantizer.restore(self, center: Int, side: Side) -> Count {
  claim @lowest <= result <= @highest

  match side {
    :below => center.clamp(@lowest, @last_below)
    :at => @last_below + 1
    :above => center.clamp(@first_above, @highest)
  }
}

// The promise in the user's terms, with everything in ticks.
pub spec fn is_faithful(restored: Int, original: Int, limits: Limits) -> Bool {
  -limits.tolerance <= restored - original <= limits.tolerance
    and (restored > limits.threshold) == (original > limits.threshold)
    and (restored < limits.threshold) == (original < limits.threshold)
}

// Returns what a decoder makes of a reading's correction.
fn round_trip(quantizer: Quantizer, prediction: Count, reading: Reading) -> Reading {
  count = quantizer.count(reading)
  center = quantizer.center(prediction, quantizer.steps(prediction, count))
  side = quantizer.side_of_bin(center) else quantizer.side(count)
  quantizer.reading(quantizer.restore(center, side))
}

pub proof fn any_prediction_is_corrected(
  limits: Limits,
  places: Places,
  prediction: Count,
  reading: Reading,
) {
  require Int(reading) % degrees.unit(places) == 0
  claim is_faithful(round_trip(Quantizer.new(limits, places), prediction, reading), reading, limits)
}
