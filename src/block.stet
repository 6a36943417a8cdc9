// Codes a run of moments as one string of bytes, which may begin with a new profile and its span.
//
// Each moment has its time, which sensors work, a displacement if there's a profile yet, and then a
// correction for each reading.
import parallel
import ./correction { Quantizer }
import ./degrees { Reading }
import ./fitting { Observation }
import ./learning
import ./mixing { Corrections }
import ./profile { Displacement, Profile, Span, Station, sample, working_span }
import ./range_coder { Decoder, Encoder, Impossible, Odds }
import ./record { Heading, Moments, Record, Sensor }
import ./timeline { Outages, Times }
import ./waves { Waves }

// All that carries on from one block to the next. The writer's and the reader's stay the same.
pub type Coder {
  sensors: List<Sensor>,
  shared_span: Span?,  // If all the profiles have one span, they don't store it.
  profile: Profile? = none,
  has_profile_odds: Odds = Odds.new(),
  times: Times = Times.new(),
  waves: Waves = Waves.new(),
  outages: Outages,
  corrections: Corrections,
}

pub fn Coder.new(quantizer: Quantizer, sensors: [Sensor], shared_span: Span?) -> Coder {
  Coder {
    sensors,
    shared_span,
    outages: Outages.new(sensors.size),
    corrections: Corrections.new(quantizer, sensors.size),
  }
}

pub spec fn Coder.suits(self, heading: Heading) -> Bool {
  @outages.is_working.size == heading.sensors.size
    and @corrections.quantizer.unit == degrees.unit(heading.places)
}

// One way to code a block, and the coder that it leaves.
pub data Trial { bytes: List<u8>, next: Coder }

// Codes the block with the profile in use and with one that's learned from it, and keeps the
// shorter.
pub fn Coder.best_trial(self, moments: Moments) -> Trial {
  claim {
    kept = @trial(moments, none)
    renewed = @trial(moments, @learn(moments))
    identical(result, if renewed.bytes.size < kept.bytes.size { renewed } else { kept })
  }

  // The profile never changes unless that saves bytes.
  claim identical(result.next.profile, @profile)
    or result.bytes.size < @trial(moments, none).bytes.size

  (kept, renewed) =
    parallel.both_complete(() => @trial(moments, none), () => @trial(moments, @learn(moments)))

  if renewed.bytes.size < kept.bytes.size { renewed } else { kept }
}

// More moments than this would take longer, and teach little more.
const learning_moments = 128

fn Coder.learn(self, moments: Moments) -> Profile? {
  // The profile is spread over the sensors that work in this block, and no others.
  claim if result is some(profile) { profile.span == working_span(@sensors, moments.readings) }

  // It learns from the observations of this block's own rows, and from nothing else.
  claim before Coder.observations(_, placed_in, row) {
    placed_in == working_span(@sensors, moments.readings) and any moment in 0..moments.times.size {
      moments.readings.slice(moment * @sensors.size, (moment + 1) * @sensors.size) == row
    }
  }

  claim before learning.learn(_, given) {
    every lesson in given {
      any Coder.observations(_, _, _) returned seen { identical(seen, lesson) }
    }
  }

  span = working_span(@sensors, moments.readings)
  var lessons = List<List<Observation>>()
  for moment in to_learn_from(moments, @sensors.size) {
    lessons.push(@observations(span, moments.readings.chunk(moment, @sensors.size)))
  }

  learning.learn(span, lessons)
}

// Picks a moment from each stretch of the block: the one with most to say of the sensors that have
// been heard least. Evenly spaced moments could all miss a logger that isn't read in every row.
fn to_learn_from(moments: Moments, sensor_count: Size) -> List<Int> {
  claim every moment in result { 0 <= moment < moments.times.size }

  count = min(moments.times.size, learning_moments)
  var picked = List<Int>(), worth = List.filled(sensor_count, 1.0)
  for nth in 0..count {
    (start, end) = (nth * moments.times.size / count, (nth + 1) * moments.times.size / count)
    stretch = List.filled_by(end - start, at => start + at)
    moment = stretch.max_by(at => total_worth(moments.readings.chunk(at, sensor_count), worth))
      else panic("a stretch has a moment")
    picked.push(moment)
    for sensor, cell in moments.readings.chunk(moment, sensor_count) {
      if cell is not none { worth[sensor] /= 2.0 }
    }
  }

  picked
}

fn total_worth(row: [Reading?], worth: [F64]) -> F64 {
  var total = 0.0
  for sensor, cell in row {
    if cell is not none { total += worth[sensor] }
  }

  total
}

// Returns all that a profile is learned from at one moment.
fn Coder.observations(self, span: Span, row: [Reading?]) -> List<Observation> {
  // Each is a working sensor's own reading at its own depth, so nothing stands in for a failed one.
  claim result.size == row.count(cell => cell is not none)
  claim every observation in result {
    any sensor, cell in row {
      cell is some(reading)
        and sensor < @sensors.size
        and identical(observation.station, span.station(@sensors[sensor].depth))
        and identical(observation.temperature, @corrections.in_steps(reading))
    }
  }

  var observations = List<Observation>()
  for sensor, cell in row {
    temperature = @corrections.in_steps(cell else continue)
    observations.push(Observation { station: span.station(@sensors[sensor].depth), temperature })
  }

  observations
}

fn Coder.trial(self, moments: Moments, new_profile: Profile?) -> Trial {
  var next = copy self
  bytes = next.write(moments, new_profile)
  Trial { bytes, next }
}

fn Coder.write(edit self, moments: Moments, new_profile: Profile?) -> List<u8> {
  claim (Profile.write called) == (new_profile is not none)
  claim identical(@profile, if new_profile is none { old @profile } else { new_profile })

  var encoder = Encoder.new()
  encoder.put_bit(edit @has_profile_odds, new_profile is not none)
  if new_profile is some(profile) {
    if @shared_span is none { profile.span.write(edit encoder) }
    profile.write(edit encoder)
    @adopt(profile)
  }

  stations = @stations()
  var expected = List.filled(@sensors.size, 0.0), observations = List<Observation>()
  for moment, stamp in moments.times {
    row = moments.readings.chunk(moment, @sensors.size)
    @times.write(edit encoder, stamp)
    @outages.write(edit encoder, row)
    if @profile is some(profile) {
      @corrections.observe(stations, row, edit observations)

      // The profile knows nothing of the water at a sensor that has begun to work beyond it.
      observations.retain(observation => observation.station.is_in_span())
      @waves.write(edit encoder, profile, observations)
      displace(profile, stations, @waves.displacement(), edit expected)
    }

    @corrections.write(edit encoder, expected, row)
  }

  encoder.finish()
}

// How the coder saw the water move. `lifts` has a number for each moment, which is how far the
// water in its profile's span had risen, in meters, or none with no profile or no working sensor
// there.
pub data Movement { lifts: List<F64?> = [], renewals: List<Renewal> = [] }

// A new profile: the moment at which it begins, and the depths that it's spread over.
pub data Renewal { moment: Int, span: Span }

// Appends the block's moments to `record` and `movement`.
pub fn Coder.read(
  edit self,
  bytes: [u8],
  moment_count: Int,
  edit record: Record,
  edit movement: Movement,
) {
  proved require record.is_well_formed() and @suits(record.heading)
  claim if succeeds { record.is_well_formed() and @suits(record.heading) }

  var decoder = Decoder.new(bytes)
  if decoder.bit(edit @has_profile_odds) {
    span = @shared_span else Span.read(edit decoder)
    @adopt(Profile.read(edit decoder, span))
    movement.renewals.push(Renewal { moment: record.times.size, span })
  }

  stations = @stations()
  var expected = List.filled(@sensors.size, 0.0)
  for _ in 0..moment_count {
    invariant record.is_well_formed() and @suits(record.heading)

    record.times.push(@times.read(edit decoder))
    @outages.read(edit decoder)
    if @profile is some(profile) {
      @waves.read(edit decoder, profile)
      displace(profile, stations, @waves.displacement(), edit expected)
    }

    movement.lifts.push(@lift(stations))
    @corrections.read(edit decoder, expected, @outages.is_working, edit record.readings)
  }

  if not decoder.is_at_end() { fail Impossible {} }
}

// Where each sensor is in the profile in use. There are none before the first.
fn Coder.stations(self) -> List<Station> {
  span = @profile?.span else return []
  @sensors.map(sensor => span.station(sensor.depth))
}

fn Coder.lift(self, stations: [Station]) -> F64? {
  span = try @profile?.span
  is_measured = any sensor, station in stations {
    @outages.is_working[sensor] and station.is_in_span()
  }

  if is_measured { @waves.displacement()[0] * span.meters_per_node() } else { none }
}

fn Coder.adopt(edit self, profile: Profile) {
  @profile = profile
  @waves.expect_jump()
  @corrections.forget_departures()
}

fn displace(
  profile: Profile,
  stations: [Station],
  displacement: Displacement,
  edit expected: [F64],
) {
  for sensor, station in stations {
    expected[sensor] = sample(profile.curve, station, displacement).0
  }
}
