import ./moorings { Visitor, archived, layered, renewed_at, swell, usual_limits }
import ./range_coder
import ./record { Depth, Sensor }
import ./sheet
import ./stamps { Stamp }

// This states the rules again, and shares nothing with the check in `pack`.
fn expect_round_trip(
  record: Record,
  limits: Limits,
  block_size: BlockSize,
  asked_places: Places = 7,
) {
  Contents { header, record: restored, .. } = archived(record, block_size, limits, asked_places)
  places = min(record.heading.places, asked_places)
  expect restored.heading == Heading { ..record.heading, places } and restored.times == record.times
  expect header.limits == limits
  expect restored.readings.map(cell => cell is none) == record.readings.map(cell => cell is none)
  for at, cell in record.readings {
    was = Int(cell else continue)
    now = Int(restored.readings[at] else continue)
    expect now % 10.pow(7 - places) == 0
    expect was - limits.tolerance <= now <= was + limits.tolerance
    expect (now > limits.threshold) == (was > limits.threshold)
    expect (now >= limits.threshold) == (was >= limits.threshold)
  }
}

type SmallBlock = Int where 1 <= it <= 5

test "any record comes back within its limits" (
  depths: [Depth; 3],
  rows: List<(Stamp, [Reading?; 3])>,
  places: Places,
  limits: Limits,
  block_size: SmallBlock,
) {
  unit = degrees.unit(places)
  var record = Record { heading: moorings.heading(depths, places), times: [], readings: [] }
  for (stamp, row) in rows {
    record.times.push(stamp)
    for cell in row {
      record.readings.push(cell.map(fine => Reading(Int(fine) / unit * unit)))
    }
  }

  expect_round_trip(record, limits, block_size)
}

test "waves that cross the threshold come back within their limits" {
  tolerance = each(0, 5_000, 200_000, 5_000_000)
  threshold = each(270_000_000, 260_000_000, 260_005_000)
  expect_round_trip(moorings.wavy(each(1, 20), 150), Limits { tolerance, threshold }, 64)
}

test "rounded waves come back within their limits, with any tolerance to spare" {
  record = moorings.wavy(20, 150)
  (places, tolerance) =
    each((2, 90_000), (2, 100_000), (2, 190_000), (2, 200_000), (1, 1_490_000), (0, 35_000_000))
  threshold = each(270_000_000, 260_005_000)
  expect_round_trip(record, Limits { tolerance, threshold }, 64, places)
}

test "a record that has no more places than are allowed gets the same archive" {
  record = moorings.wavy(6, 24)
  expect pack(record, usual_limits, 8, each(3..8)) == pack(record, usual_limits, 8)
}

test "a record with no moments, or no working sensor, comes back" {
  expect_round_trip(moorings.sampled(3, each(0, 10), (_, _) => none), usual_limits, 4)
}

test "the check sees each kind of wrong copy" {
  original = moorings.by_sensor(4, 1, (sensor, _) => [26.0, 26.999, 27.0].get(sensor))
  expect matches(original, original, usual_limits)

  var wrong = copy original
  match each(0..7) {
    0 => wrong.readings[0] = Reading(260_200_001)
    1 => wrong.readings[1] = Reading(270_000_000)
    2 => wrong.readings[2] = Reading(270_000_001)
    3 => wrong.readings[3] = Reading(0)
    4 => wrong.readings[0] = none
    5 => wrong.times[0] = 1
    else => wrong.heading.sensors[0].depth = 5
  }

  expect not matches(wrong, original, usual_limits)
}

test "an archive that fails the check isn't returned" {
  // The coder trusts the heading's places, so it loses this reading's last digit.
  var record = moorings.sampled(1, 1, (_, _) => 26.001)
  record.heading.places = 2
  expect pack(record, Limits { ..usual_limits, tolerance: 0 }, 1) fails FailedCheck {}
}

// A test that calls this runs once for each version.
fn small_archive() -> List<u8> {
  (version, asked_places) = each((1, 3), (2, 2), (3, 3), (3, 2))
  visitor = Visitor { depth: 30_000, start: 0, minutes: 8 }
  record = if version == 3 {
    moorings.with_visitor(moorings.wavy(6, 24), visitor)
  } else {
    moorings.wavy(6, 24)
  }

  packed = pack(record, usual_limits, 8, asked_places)
  expect Int(packed[magic.size]) == version
  packed
}

test "the third version is only for a string whose end is failed for a whole block" {
  (depth, start, minutes, version) =
    each((7_000, 7, 10, 1), (7_000, 8, 16, 3), (500, 0, 16, 3), (7_000, 0, 0, 1), (3_500, 0, 8, 1))

  var record =
    moorings.with_visitor(moorings.wavy(6, 32), Visitor { depth: Depth(depth), start, minutes })

  // A block in which nothing works has no profile to learn.
  for edit cell in record.readings[24 * 7..] { cell = none }
  expect Int(pack(record, usual_limits, 8)[magic.size]) == version
}

test "an archive that's cut short, longer or changed anywhere is refused" {
  packed = small_archive()
  expect unpack(packed + [0]) fails :damaged
  for at in 0..packed.size {
    var changed = copy packed
    changed[at] ^= 1
    if at < magic.size {
      expect unpack(packed[..at]) fails :not_an_archive
      expect unpack(changed) fails :not_an_archive
    } else {
      expect unpack(packed[..at]) fails :damaged
      expect unpack(changed) fails :damaged
    }
  }
}

// Replaces the checksum, so that a change reaches the decoder.
fn resealed(take packed: List<u8>) -> List<u8> {
  packed.truncate(packed.size - checksum_size)
  packed.put_le32(crc.crc32(0, packed))
  packed
}

test "a later version is told from damage" {
  var packed = small_archive()
  packed[magic.size] = Version.own_spans.byte + 1
  expect unpack(resealed(packed)) fails :unknown_version
}

test "an archive whose rounding took more than its tolerance is refused" {
  var packed = pack(moorings.wavy(6, 24), usual_limits, 8, 2)
  margin_at = signature_size + 1 + Int(packed[signature_size])
  expect packed.le32(margin_at) == 50_000  // This is half of the last place.

  packed[margin_at + 3] = 1
  expect unpack(resealed(packed)) fails :damaged
}

test "bytes left over or missing are refused, even if the checksum is right" {
  packed = small_archive()
  expect unpack(resealed(packed + [0])) fails :damaged
  for size in magic.size + 1 + checksum_size..packed.size {
    expect unpack(resealed(packed[..size])) fails :damaged
  }
}

test "a forged archive doesn't crash the reader" {
  packed = small_archive()
  for at in 0..packed.size {
    for flip in [u8(0x01), 0x10, 0x80, 0xff] {
      var forged = copy packed
      forged[at] ^= flip
      contents = unpack(resealed(forged)) catch _ { continue }
      expect contents.record.times.size == contents.header.moment_count
    }
  }
}

fn renewals(record: Record) -> List<Int> { renewed_at(archived(record)) }

test "steady water needs one profile, however it's moved" {
  expect renewals(moorings.wavy(24, 400)) == [0]
}

test "water that changes gets a new profile, from that block on" {
  expect renewals(moorings.changing(24, 400, 200)) == [0, 200]
}

test "still water isn't worth a profile" {
  expect renewals(moorings.sampled(3, 200, (depth, _) => 28.0 - depth)) == []
}

test "waves cost a few bits a moment, and not a few a reading" {
  expect pack(moorings.wavy(24, 1000), usual_limits, 1000).size * 8 < 24 * 1000 / 2
}

// How many meters the coded lift is above the real one.
fn lift_miss(contents: Contents, minute: Int) -> F64 {
  lift = contents.movement.lifts[minute] else panic("it has a profile and working sensors")
  lift - swell(minute)
}

test "the stored displacements follow the real waves" {
  contents = archived(moorings.wavy(24, 300), 300)
  for minute in 0..300 { expect lift_miss(contents, minute).abs() < 0.25 }
}

test "one wild moment doesn't lose the waves that follow it" {
  (wild, degrees_read) = each((101, 85.0), (0, 0.0))
  record = moorings.sampled(24, 300, (depth, minute) => {
    if minute == wild { degrees_read } else { layered(depth + swell(minute)) }
  })

  contents = archived(record, 300)
  misses = List.filled_by(299 - wild, at => lift_miss(contents, wild + 1 + at))

  // The lift is measured from the profile, which may rest a little above or below the water.
  middle = misses.sorted()[misses.size / 2]
  for miss in misses { expect (miss - middle).abs() < 1.0 }
}

test "a dead sensor changes nothing else, wherever it hangs" {
  working = moorings.wavy(24, 120)
  var with_dead = Record { ..working, readings: [] }
  with_dead.heading.sensors.insert(5, Sensor { name: "dead", depth: each(0, 5_500, 900_000) })
  for moment in 0..120 {
    with_dead.readings.extend(working.row(moment)[..5])
    with_dead.readings.push(none)
    with_dead.readings.extend(working.row(moment)[5..])
  }

  plain = archived(working, 120)
  other = archived(with_dead, 120)
  expect other.movement == plain.movement and renewed_at(plain) == [0]
  expect other.record.readings.filter(cell => cell is not none) == plain.record.readings
}

test "a sensor that fails partway doesn't call for a new profile" {
  record = moorings.sampled(24, 400, (depth, minute) => {
    if depth == 12.0 and 50 <= minute < 350 { none } else { layered(depth + swell(minute)) }
  })

  expect renewals(record) == [0]
}

test "waves get a profile even if every other row is blank" {
  record = moorings.sampled(24, 512, (depth, minute) => {
    if minute % 2 == 0 { none } else { layered(depth + swell(minute)) }
  })

  expect renewed_at(archived(record, usual_block_size)) == [0]
}

// A plain coder, with no profile. It corrects each sensor's last reading.
fn plain_size(record: Record, limits: Limits) -> Int {
  quantizer = Quantizer.new(limits, record.heading.places)
  var encoder = range_coder.Encoder.new()
  for column in 0..record.heading.sensors.size {
    var odds = range_coder.NumberOdds.new(), last = 0
    for moment in 0..record.times.size {
      steps = quantizer.steps(last, quantizer.count(record.row(moment)[column] else continue))
      encoder.put_number(edit odds, steps)
      last = quantizer.center(last, steps)
    }
  }

  encoder.finish().size
}

test "on waves, it's several times smaller than a plain coder" {
  record = moorings.wavy(24, 500)
  expect pack(record, usual_limits, usual_block_size).size * 4 < plain_size(record, usual_limits)
}

// The decoder's predictions are part of the format. If this fails, the change needs a new version.
const saved_files = embed "../test/archives/"

fn saved_file(name: Str) -> [u8] {
  (saved_files.first_where(file => file.0 == name) else panic("{name} is saved")).1
}

test "archives of each version still restore the same tables" {
  listed = saved_file("restored.txt").utf8_lossy().lines().filter(line => not line.starts_with("#"))
  expect listed.size == saved_files.count(file => file.0.ends_with(".reef"))

  row = listed[each(0..listed.size)].words().list()
  contents = unpack(saved_file(row[0]))
  var checksum = u32(0)
  sheet.write(contents.record, line => { checksum = crc.crc32(checksum, line) })
  expect checksum.hex(8) == row[1]
  expect contents.movement.renewals.size == row[2].to_int()
}
