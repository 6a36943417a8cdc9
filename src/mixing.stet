// Codes a moment's readings as corrections to what the displaced profile expects of them.
//
// Water that has mixed or turned over stays that way for a while, and usually covers more than one
// sensor. So a reading's departure from the profile is predicted from the sensor's own earlier
// departures, and from how the sensors before it have just surprised. Temperatures here are in
// steps of the quantizer.
import ./correction { Correction, Count, Quantizer, Side, Steps }
import ./degrees { Reading, coldest, warmest }
import ./filter { Filter }
import ./fitting { Observation }
import ./profile { Station }
import ./range_coder { Decoder, Encoder, Impossible, NumberOdds, Odds }
import ./record { are_multiples }

type Unrest = Int where 0 <= it <= (warmest - coldest) * 256

// What is remembered of one sensor.
type Track {
  departure: F64 = 0.0,
  trend: F64 = 0.0,     // The latest change in the departure.
  usual: F64 = 0.0,     // A slow mean of the departures, such as an error of calibration.
  unrest: Unrest = 0,   // A quick mean of its corrections' sizes, in 256ths of a step.
  is_new: Bool = true,  // It has had no reading since the profile changed.
}

// The corrections of the two sensors before this one, at this moment.
data Nearby { last: Steps = 0, second_last: Steps = 0 }

const clue_count = 5
type Clues = [F64; clue_count]

const unrest_classes = 20
const nearby_classes = 4

// Before it has learned, a filter expects a departure to fade to the usual one.
const first_filter = Filter.new([0.8, 0.0, 0.2, 0.0, 0.0], 0.006)

// Calm water and stirred water follow different rules, so each class of unrest learns its own.
pub type Corrections {
  pub readonly quantizer: Quantizer,
  tracks: List<Track>,
  filters: [Filter<clue_count>; unrest_classes] = [first_filter; unrest_classes],
  steps_odds: List<NumberOdds> = List.filled(unrest_classes * nearby_classes, NumberOdds.new()),
  is_at_odds: Odds = Odds.new(),
  is_above_odds: [Odds; 2] = [Odds.new(); 2],
}

pub fn Corrections.new(quantizer: Quantizer, sensor_count: Size) -> Corrections {
  Corrections { quantizer, tracks: List.filled(sensor_count, Track {}) }
}

pub fn Corrections.in_steps(self, reading: Reading) -> F64 {
  F64(reading) / (F64(@quantizer.unit) * F64(@quantizer.step()))
}

// Departures from one profile say nothing about the next.
pub fn Corrections.forget_departures(edit self) {
  for edit track in @tracks { track = Track { unrest: track.unrest } }
}

// Lists what the waves should explain: each reading, and the departure that's expected of it.
// A sensor in stirred water has less say.
pub fn Corrections.observe(
  self,
  stations: [Station],
  row: [Reading?],
  edit observations: List<Observation>,
) {
  // A failed sensor has no say.
  claim observations.size == row.count(cell => cell is not none)
  claim every observation in observations {
    any sensor, cell in row {
      cell is not none
        and sensor < stations.size
        and identical(observation.station, stations[sensor])
    }
  }

  observations.clear()
  for sensor, cell in row {
    reading = cell else continue
    track = @tracks[sensor]
    departure = @filters[track.unrest_class()].predict(track.clues(Nearby {}))
    unrest = F64(track.unrest) / 128.0
    observations.push(Observation {
      station: stations[sensor],
      temperature: @in_steps(reading),
      departure,
      weight: 1.0 / (1.0 + unrest * unrest),
    })
  }
}

// `expected` has a temperature for each sensor.
pub fn Corrections.write(edit self, edit encoder: Encoder, expected: [F64], row: [Reading?]) {
  // It stores the corrections that `any_prediction_is_corrected` is about, and no others.
  claim before Corrections.write_correction(_, _, guess, stored) {
    any cell in row {
      cell is some(reading) and stored == (old @quantizer).correction(guess.count, reading)
    }
  }

  var nearby = Nearby {}
  for sensor, cell in row {
    reading = cell else continue
    guess = @guess(sensor, expected[sensor], nearby)
    correction = @quantizer.correction(guess.count, reading)
    @write_correction(edit encoder, guess, correction)
    @learn(sensor, guess, correction.steps)
    nearby = Nearby { last: correction.steps, second_last: nearby.last }
  }
}

// Appends the moment's row to `readings`.
pub fn Corrections.read(
  edit self,
  edit decoder: Decoder,
  expected: [F64],
  is_working: [Bool],
  edit readings: List<Reading?>,
) {
  claim if succeeds {
    readings.size == old readings.size + is_working.size and every sensor, works in is_working {
      (readings[old readings.size + sensor] is not none) == works
    }
  }

  claim if are_multiples(old readings, @quantizer.unit) { are_multiples(readings, @quantizer.unit) }

  var nearby = Nearby {}
  for sensor, works in is_working {
    if not works {
      readings.push(none)
      continue
    }

    guess = @guess(sensor, expected[sensor], nearby)
    correction = @read_correction(edit decoder, guess)
    readings.push(@quantizer.corrected(guess.count, correction))
    @learn(sensor, guess, correction.steps)
    nearby = Nearby { last: correction.steps, second_last: nearby.last }
  }
}

// What both ends know of a reading before its correction. `departure` is that of `count`.
data Guess { count: Count, departure: F64, clues: Clues, unrest_class: Int, odds_class: Int }

inline fn Corrections.guess(self, sensor: Int, expected: F64, nearby: Nearby) -> Guess {
  track = @tracks[sensor]
  clues = track.clues(nearby)
  unrest_class = track.unrest_class()
  step = F64(@quantizer.step())
  exact = (expected + @filters[unrest_class].predict(clues)) * step
  count = exact.round().to_int_clamped(@quantizer.lowest, @quantizer.highest)
  Guess {
    count,
    departure: F64(count) / step - expected,
    clues,
    unrest_class,
    odds_class: unrest_class * nearby_classes + nearby.class(track.unrest),
  }
}

inline fn Corrections.learn(edit self, sensor: Int, guess: Guess, steps: Steps) {
  if steps != 0 {
    @filters[guess.unrest_class].learn(guess.clues, F64(steps), 1.0)
  }

  edit track = @tracks[sensor]
  departure = guess.departure + F64(steps)
  if track.is_new {
    track = Track { departure, usual: departure, unrest: track.unrest, is_new: false }
  }

  track.trend = departure - track.departure
  track.departure = departure
  track.usual += (departure - track.usual) / 16.0
  track.unrest += (steps.abs() * 256 - track.unrest) >> 3
}

fn Track.clues(self, nearby: Nearby) -> Clues {
  [@departure, @trend, @usual, F64(nearby.last), F64(nearby.second_last)]
}

// There are two classes for each doubling.
fn Track.unrest_class(self) -> Int {
  coarse = u64(min(@unrest / 8, 1 << 16))
  min((coarse * coarse).bit_width(), unrest_classes - 1)
}

// Compares the neighbors' corrections with what's usual for this sensor.
fn Nearby.class(self, unrest: Unrest) -> Int {
  size = (2 * @last.abs() + @second_last.abs()) * 256
  usual = max(unrest, 128)
  Int(size > usual) + Int(size > 3 * usual) + Int(size > 7 * usual)
}

inline fn Corrections.write_correction(
  edit self,
  edit encoder: Encoder,
  guess: Guess,
  correction: Correction,
) {
  encoder.put_number(edit @steps_odds[guess.odds_class], correction.steps)
  side = correction.side else return
  @write_side(edit encoder, @quantizer.center(guess.count, correction.steps), side)
}

inline fn Corrections.read_correction(
  edit self,
  edit decoder: Decoder,
  guess: Guess,
) -> Correction {
  steps = Steps.of(decoder.number(edit @steps_odds[guess.odds_class])) else fail Impossible {}
  center = @quantizer.center(guess.count, steps)
  if not @quantizer.needs_side(center) { return Correction { steps, side: none } }
  Correction { steps, side: @read_side(edit decoder, center) }
}

fn Corrections.write_side(edit self, edit encoder: Encoder, center: Int, side: Side) {
  if @quantizer.can_equal_threshold() { encoder.put_bit(edit @is_at_odds, side == :at) }
  if side == :at { return }
  encoder.put_bit(edit @is_above_odds[Int(@quantizer.side(center) == :above)], side == :above)
}

fn Corrections.read_side(edit self, edit decoder: Decoder, center: Int) -> Side {
  if @quantizer.can_equal_threshold() and decoder.bit(edit @is_at_odds) { return :at }
  is_above = decoder.bit(edit @is_above_odds[Int(@quantizer.side(center) == :above)])
  if is_above { :above } else { :below }
}
