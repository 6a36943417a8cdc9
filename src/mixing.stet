// Codes a moment's readings as corrections to what was expected of them.
//
// Water that has mixed or turned over stays that way for a while. So each sensor's departure from
// what was expected carries on to the next moment, and only a change in it costs anything.
import ./correction { Count, Quantizer, Side, Steps }
import ./degrees { Reading }
import ./range_coder { Decoder, Encoder, NumberOdds, Odds }
import ./timeline { Impossible }

// A level is a temperature in sixteenths of a count, so that predictions are finer than readings.
pub const levels_per_count = 16

// `unrest` is a running mean of the steps in the sensor's corrections, in 256ths.
type Track { departure: Int = 0, unrest: Int = 0 }

const unrest_classes = 12
const nearby_classes = 3

pub type Corrections {
  quantizer: Quantizer,
  tracks: List<Track>,
  steps_odds: List<NumberOdds> = List.filled(unrest_classes * nearby_classes, NumberOdds.new()),
  is_at_odds: Odds = Odds.new(),
  is_above_odds: [Odds; 2] = [Odds.new(); 2],
}

pub fn Corrections.new(quantizer: Quantizer, sensor_count: Size) -> Corrections {
  Corrections { quantizer, tracks: List.filled(sensor_count, Track {}) }
}

// `expected` has a level for each sensor.
pub fn Corrections.write(edit self, edit encoder: Encoder, expected: [Int], row: [Reading?]) {
  var nearby = 0
  for sensor, cell in row {
    reading = cell else continue
    count = @quantizer.count(reading)
    prediction = @predict(sensor, expected[sensor])
    steps = @quantizer.steps(prediction, count)
    encoder.put_number(edit @steps_odds[@tracks[sensor].class(nearby)], steps)

    center = @quantizer.center(prediction, steps)
    side = @quantizer.side(count)
    if @quantizer.side_of_bin(center) is none { @write_side(edit encoder, center, side) }
    @tracks[sensor].learn(expected[sensor], @quantizer.restore(center, side), steps)
    nearby = steps
  }
}

// Appends the moment's row to `readings`.
pub fn Corrections.read(
  edit self,
  edit decoder: Decoder,
  expected: [Int],
  is_working: [Bool],
  edit readings: List<Reading?>,
) {
  var nearby = 0
  for sensor, works in is_working {
    if not works {
      readings.push(none)
      continue
    }

    prediction = @predict(sensor, expected[sensor])
    number = decoder.number(edit @steps_odds[@tracks[sensor].class(nearby)])
    steps = Steps.of(number) else fail Impossible {}

    center = @quantizer.center(prediction, steps)
    side = @quantizer.side_of_bin(center) else @read_side(edit decoder, center)
    restored = @quantizer.restore(center, side)
    @tracks[sensor].learn(expected[sensor], restored, steps)
    nearby = steps
    readings.push(@quantizer.reading(restored))
  }
}

fn Corrections.predict(self, sensor: Int, expected: Int) -> Count {
  level = expected + @tracks[sensor].departure
  count = (level + levels_per_count / 2).floor_div(levels_per_count)
  count.clamp(@quantizer.lowest, @quantizer.highest)
}

fn Corrections.write_side(edit self, edit encoder: Encoder, center: Int, side: Side) {
  if @quantizer.can_equal_threshold() { encoder.put_bit(edit @is_at_odds, side == :at) }
  if side == :at { return }
  encoder.put_bit(edit @is_above_odds[Int(@quantizer.side(center) == :above)], side == :above)
}

fn Corrections.read_side(edit self, edit decoder: Decoder, center: Int) -> Side {
  if @quantizer.can_equal_threshold() and decoder.bit(edit @is_at_odds) { return :at }
  is_above = decoder.bit(edit @is_above_odds[Int(@quantizer.side(center) == :above)])
  if is_above { :above } else { :below }
}

// Chooses the odds for a correction. `nearby` is the one that the sensor before has just had.
fn Track.class(self, nearby: Int) -> Int {
  unrest = min(u64(@unrest / 4).bit_width(), unrest_classes - 1)
  unrest * nearby_classes + min(nearby.abs(), nearby_classes - 1)
}

fn Track.learn(edit self, expected: Int, restored: Count, steps: Steps) {
  @departure = restored * levels_per_count - expected
  @unrest += (steps.abs() * 256 - @unrest) >> 4
}
