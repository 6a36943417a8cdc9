import ./archive
import ./moorings { Visitor, archived, layered, renewed_at, swell, usual_limits }
import ./profile { at_rest }

fn quantizer_for(record: Record) -> Quantizer { Quantizer.new(usual_limits, record.heading.places) }

fn coder_for(record: Record, shared_span: Span? = none) -> Coder {
  Coder.new(quantizer_for(record), record.heading.sensors, shared_span)
}

fn as_one_block(record: Record) -> Moments { record.block(0, record.times.size) }

// Writes the record as one block, with a profile that's learned from `lessons`, and reads it back.
fn coded_lifts(record: Record, lessons: Moments) -> List<F64?> {
  var coder = coder_for(record)
  bytes = coder.trial(as_one_block(record), coder.learn(lessons)).bytes

  var restored = Record { heading: record.heading, times: [], readings: [] }, movement = Movement {}
  coder.read(bytes, record.times.size, edit restored, edit movement)
  movement.lifts
}

// Returns how many bytes a new profile would save in each block, when each block is coded the
// shorter way.
fn savings(record: Record, span: Span, block_size: Size) -> List<Int> {
  var coder = coder_for(record, span), found = List<Int>()
  for start in 0..record.times.size by block_size {
    moments = record.block(start, block_size)
    kept = coder.trial(moments, none)
    renewed = coder.trial(moments, coder.learn(moments))
    found.push(kept.bytes.size - renewed.bytes.size)
    coder = if kept.bytes.size > renewed.bytes.size { renewed.next } else { kept.next }
  }

  found
}

test "an archive has a new profile in just the blocks where that saves a byte or more" {
  // The water changes as the second block begins, and the longer that block is, the more a new
  // profile saves. So some of these are close calls.
  var close_calls = Set<Int>()
  for sensor_count in 12..24 {
    for moment_count in 61..90 {
      record = moorings.changing(sensor_count, moment_count, 60)
      contents = archived(record, 60)
      saved = savings(record, contents.header.span, 60)
      expect saved[0] > 0
      expect renewed_at(contents) == if saved[1] > 0 { [0, 60][..] } else { [0][..] }
      if saved[1].abs() <= 1 { close_calls.add(saved[1]) }
    }
  }

  expect close_calls == Set.of([-1, 0, 1])
}

type Period = Int where 1 <= it <= 16

// A logger that's read at every `period`th row.
data Schedule { period: Period, phase: u8 }

fn Schedule.has(self, row: Int) -> Bool { row % @period == Int(@phase) % @period }

test "a profile is learned from all of the string, whichever rows its sensors are read in" (
  schedules: [Schedule; 3],
) {
  // Each logger has a third of the string, and no third's water could be guessed from the others'.
  water = [28.0, 22.0, 25.0]
  record = moorings.by_sensor(12, archive.usual_block_size, (sensor, row) => {
    third = sensor / 4
    if schedules[third].has(row) { water[third] } else { none }
  })

  learned = coder_for(record).learn(as_one_block(record)) else panic("some sensors work")

  // The curve rounds off the steps between thirds, but is nearest to each third's own water.
  for third, sensor in [0, 5, 11] {
    (steps, _) =
      sample(learned.curve, learned.span.station(record.heading.sensors[sensor].depth), at_rest)
    expect (steps * F64(quantizer_for(record).step()) / 1000.0 - water[third]).abs() < 1.5
  }
}

// The profile that's on trial for the minutes 200 to 299.
fn learned_from_third_block(record: Record) -> Profile? {
  coder_for(record, archived(record).header.span).learn(record.block(200, 100))
}

type Meters = Int where 0 <= it <= 600
type Visit = Int where 1 <= it <= 100

test "a sensor has no say in a profile that's learned while it's failed, wherever it hangs" (
  meters: Meters,
  minutes: Visit,
) {
  set_time_limit(120s)

  // The string is from 101 to 124 m, and its water calls for a new profile at the minute 200.
  var plain = moorings.changing(24, 400, 200)
  for edit sensor in plain.heading.sensors { sensor.depth += 100_000 }

  start = each(0, 200 - minutes, 300, 400 - minutes)
  record = moorings.with_visitor(plain, Visitor { depth: meters * 1_000, start, minutes })
  expect learned_from_third_block(record) == learned_from_third_block(plain)

  contents = archived(record)
  expect renewed_at(contents).has(200)
  for minute in 200..300 {
    expect contents.movement.lifts[minute] is some(lift) and (lift - swell(minute)).abs() < 0.5
  }
}

test "the lift follows the waves when a sensor starts beyond the profile in use" {
  // One moment is wild, and for a while only the new sensor works.
  plain = moorings.sampled(24, 200, (depth, minute) => {
    if minute == 130 { return 85.0 }
    if 160 <= minute < 170 { none } else { layered(depth + swell(minute)) }
  })

  visitor = Visitor { depth: each(0, 24_001, 30_000, 500_000), start: 100, minutes: 100 }
  record = moorings.with_visitor(plain, visitor)
  for minute, found in coded_lifts(record, record.block(0, 100)) {
    expect (found is none) == (160 <= minute < 170)
    if found is some(lift) and minute != 130 { expect (lift - swell(minute)).abs() < 1.0 }
  }
}

// For a while, a run of sensors all read `degrees`, or have failed. It leaves out some at each end.
data Upset { start: u8, minutes: Minutes, above: u8, below: u8, degrees: WholeDegrees? }
type Minutes = Int where 1 <= it <= 30
type WholeDegrees = Int where -50 <= it <= 150

test "whatever upsets the sensors, the lift follows the waves once it's over" (upset: Upset) {
  (start, end) = (Int(upset.start), Int(upset.start) + upset.minutes)
  record = moorings.sampled(24, 320, (depth, minute) => {
    is_upset = start <= minute < end and F64(upset.above % 24) < depth <= F64(24 - upset.below % 24)
    if is_upset { upset.degrees.map(it => F64(it)) } else { layered(depth + swell(minute)) }
  })

  // The profile is that of the true water, since wild readings would bend it.
  calm = moorings.wavy(24, 320)
  lifts = coded_lifts(record, as_one_block(calm))
  for minute in end..320 {
    expect lifts[minute] is some(lift) and (lift - swell(minute)).abs() < 1.0
  }
}
