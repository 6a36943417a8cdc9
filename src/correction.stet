// Turns any prediction of a reading, however poor, into a value that keeps the user's limits.
//
// A correction moves the prediction by a whole number of steps, to the center of the bin that holds
// the reading. If the bin also holds the threshold, the correction names the reading's side too.
must not panic

import ./degrees { Places, Reading, Unit, coldest, warmest }

// These are in ticks.
pub type Tolerance = Int where 0 <= it <= warmest
pub type Threshold = Int where coldest < it < warmest
pub data Limits { tolerance: Tolerance, threshold: Threshold }

pub type Side = below | at | above

// A temperature in units of the record's last decimal place, as 27.31 is 2731.
pub type Count = Int where coldest <= it <= warmest
pub type Steps = Int where coldest - warmest <= it <= warmest - coldest

// All but `unit` are in counts. If a count can equal the threshold, it lies between `last_below`
// and `first_above`.
pub type Quantizer {
  pub readonly unit: Unit,
  pub readonly slack: Tolerance,
  pub readonly lowest: Count,
  pub readonly highest: Count,
  last_below: Count,
  first_above: Count,
}
  where lowest <= last_below < first_above <= highest,
    first_above - last_below <= 2,
    coldest <= lowest * unit,
    highest * unit <= warmest

pub fn Quantizer.new(limits: Limits, places: Places) -> Quantizer {
  unit = degrees.unit(places)
  Quantizer {
    unit,
    slack: limits.tolerance / unit,
    lowest: coldest / unit,
    highest: warmest / unit,
    last_below: (limits.threshold - 1).floor_div(unit),
    first_above: limits.threshold.floor_div(unit) + 1,
  }
}

// The width of a bin.
pub fn Quantizer.step(self) -> Int { 2 * @slack + 1 }

pub fn Quantizer.count(self, reading: Reading) -> Count { Int(reading) / @unit }

fn Quantizer.reading(self, count: Count) -> Reading {
  require @lowest <= count <= @highest

  Reading(count * @unit)
}

pub fn Quantizer.side(self, count: Int) -> Side {
  if count <= @last_below { :below } else if count >= @first_above { :above } else { :at }
}

pub fn Quantizer.can_equal_threshold(self) -> Bool { @first_above - @last_below == 2 }

pub fn Quantizer.steps(self, prediction: Count, count: Count) -> Steps {
  claim (@center(prediction, result) - count).abs() <= @slack

  miss = count - prediction
  if miss.abs() <= @slack { 0 } else { (miss + @slack).floor_div(@step()) }
}

pub fn Quantizer.center(self, prediction: Count, steps: Steps) -> Int {
  prediction + steps * @step()
}

// All that's stored of a reading. It has a side only if its bin needs one.
pub data Correction { steps: Steps, side: Side? }

// Whether the bin isn't all on one side of the threshold.
pub fn Quantizer.needs_side(self, center: Int) -> Bool {
  @side(center.saturating_sub(@slack)) != @side(center.saturating_add(@slack))
}

// Returns what `pack` stores for a reading.
pub inline fn Quantizer.correction(self, prediction: Count, reading: Reading) -> Correction {
  // The decoder can tell whether a side was stored, and which sides it may be.
  claim (result.side is not none) == @needs_side(@center(prediction, result.steps))
  claim if result.side == :at { @can_equal_threshold() }

  count = @count(reading)
  steps = @steps(prediction, count)
  side: Side? = if @needs_side(@center(prediction, steps)) { @side(count) } else { none }
  Correction { steps, side }
}

// Returns what `unpack` makes of it: the reading on that side that's nearest to the bin's center.
pub inline fn Quantizer.corrected(self, prediction: Count, correction: Correction) -> Reading {
  claim Int(result) % @unit == 0

  center = @center(prediction, correction.steps)
  @reading(match correction.side else @side(center) {
    :below => center.clamp(@lowest, @last_below)
    :at => @last_below + 1
    :above => center.clamp(@first_above, @highest)
  })
}

// The promise in the user's terms, with everything in ticks.
pub spec fn is_faithful(restored: Int, original: Int, limits: Limits) -> Bool {
  -limits.tolerance <= restored - original <= limits.tolerance
    and (restored > limits.threshold) == (original > limits.threshold)
    and (restored < limits.threshold) == (original < limits.threshold)
}

pub proof fn any_prediction_is_corrected(
  limits: Limits,
  places: Places,
  prediction: Count,
  reading: Reading,
) {
  require Int(reading) % degrees.unit(places) == 0
  claim {
    quantizer = Quantizer.new(limits, places)
    stored = quantizer.correction(prediction, reading)
    is_faithful(quantizer.corrected(prediction, stored), reading, limits)
  }
}
