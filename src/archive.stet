// The archive's layout:
//
//   4 bytes   "REEF"
//   1 byte    the format's version
//   a Header, after its size as a varint
//   4 bytes   if the version has a margin: the ticks that rounding used up, lowest byte first
//   the blocks, each after its size as a varint. All but the last have `block_size` moments
//   4 bytes   the CRC-32 of all that's before, lowest byte first
import bytes { Bytes }
import crc
import cursor
import ./block { Coder, Movement }
import ./correction { Limits, Quantizer, Tolerance, is_faithful }
import ./degrees { Places, Reading }
import ./profile { Span, working_span }
import ./record { Heading, Record }
import ./rounding { Obstacle }

const magic = "REEF"
const checksum_size = 4

// What each version holds. With a margin, the header is followed by how much of the tolerance went
// on rounding. With own spans, each profile stores its span, and otherwise all have the header's.
table Version | byte: u8 | has_margin: Bool | has_own_spans: Bool {
  first       | 1        | false            | false
  rounded     | 2        | true             | false
  own_spans   | 3        | true             | true
}

fn Version.of_byte(byte: u8) -> Version? { Version.all.first_where(each => each.byte == byte) }

// An archive is in the earliest version that can hold it, so that older programs read all they can.
fn Version.earliest(needs_margin: Bool, needs_own_spans: Bool) -> Version {
  Version.all.first_where(each => {
    (each.has_margin or not needs_margin) and (each.has_own_spans or not needs_own_spans)
  }) else panic("the latest version holds any archive")
}

pub const signature_size = magic.size + 1

// Whether a file begins as an archive does. A table may begin with the magic, but not with a
// version after it.
pub fn has_signature(start: [u8]) -> Bool {
  start.starts_with(magic)
    and start.get(magic.size) is some(byte)
    and Version.of_byte(byte) is not none
}

pub type BlockSize = Size where it >= 1
pub const usual_block_size = 512

pub data Header {
  heading: Heading,
  limits: Limits,

  // From the top to the bottom sensor that ever works, which is the chart's axis of depth. It's
  // every profile's span too, unless the version gives them their own.
  span: Span,

  moment_count: Size,
  block_size: BlockSize,
}

Header is Bytes { is_saved = true }

pub data Contents { header: Header, record: Record, movement: Movement }

pub table Refusal | message: Str {
  not_an_archive  | "this isn't a reef archive"
  unknown_version | "this archive is from a later version of the program"
  damaged         | "this archive is damaged"
}

// The archive didn't restore the record, which only a bug in the coder can cause.
pub data FailedCheck {}

// Returns an archive, which it has read back and compared with the record, as that was before any
// rounding to `asked_places`.
pub fn pack(
  record: Record,
  limits: Limits,
  block_size: BlockSize,
  asked_places: Places = degrees.max_places,
) -> List<u8> fails FailedCheck | Obstacle {
  claim if succeeds { is_faithful_copy(unpack(result).record, record, limits) }
  claim if succeeds {
    unpack(result).record.heading.places == min(record.heading.places, asked_places)
  }

  places = min(record.heading.places, asked_places)
  packed = if places < record.heading.places {
    rounded = rounding.round(record, limits, places)
    encode(rounded.record, limits, rounded.margin, block_size)
  } else {
    encode(record, limits, 0, block_size)
  }

  contents = unpack(packed) catch _ { fail FailedCheck {} }
  if contents.record.heading.places != places { fail FailedCheck {} }
  if not matches(contents.record, record, limits) { fail FailedCheck {} }
  packed
}

// `margin` is how much of the tolerance has been used up by rounding the record.
fn encode(record: Record, limits: Limits, margin: Tolerance, block_size: BlockSize) -> List<u8> {
  header = Header {
    heading: record.heading,
    limits,
    span: working_span(record.heading.sensors, record.readings),
    moment_count: record.times.size,
    block_size,
  }

  version = Version.earliest(margin > 0, needs_own_spans(record, header))
  var out = copy magic.bytes
  out.push(version.byte)
  cursor.put_length_prefixed(edit out, bytes.encode(header))
  if version.has_margin { out.put_le32(u32(margin)) }

  var coder = header.coder(margin, version)
  for start in 0..record.times.size by block_size {
    best = coder.best_trial(record.block(start, block_size))
    cursor.put_length_prefixed(edit out, best.bytes)
    coder = take best.next
  }

  out.put_le32(crc.crc32(0, out))
  out
}

// Whether the top or the bottom sensor is failed for all of a block in which others work.
fn needs_own_spans(record: Record, header: Header) -> Bool {
  for start in 0..record.times.size by header.block_size {
    rows = record.block(start, header.block_size).readings
    if rows.any(cell => cell is not none)
        and working_span(record.heading.sensors, rows) != header.span {
      return true
    }
  }

  false
}

pub fn unpack(packed: [u8]) -> Contents fails Refusal {
  // Nothing is read from an archive unless its checksum covers all of it.
  claim if succeeds {
    packed.size >= 4 and packed.le32(packed.size - 4) == crc.crc32(0, packed[..packed.size - 4])
  }

  claim if succeeds { result.record.is_well_formed() }
  claim never panics

  if not packed.starts_with(magic) { fail :not_an_archive }
  if packed.size < signature_size + checksum_size { fail :damaged }

  end = packed.size - checksum_size
  if packed.load_le32(end) != crc.crc32(0, packed[..end]) { fail :damaged }
  version = Version.of_byte(packed[magic.size]) else fail :unknown_version
  decode(packed[signature_size..end], version) catch _ { fail :damaged }
}

fn decode(body: [u8], version: Version) -> Contents {
  claim if succeeds { result.record.is_well_formed() }

  var input = cursor.new(body)
  header = bytes.try_decode<Header>(input.length_prefixed()) else fail Refusal.damaged
  margin = if version.has_margin { Int(input.le32()) } else { 0 }
  if margin > header.limits.tolerance { fail Refusal.damaged }

  // The record grows as it's decoded, so a false count can't reserve memory.
  var record = Record { heading: header.heading, times: [], readings: [] }
  var coder = header.coder(margin, version), movement = Movement {}
  for start in 0..header.moment_count by header.block_size {
    invariant record.heading == header.heading
      and record.is_well_formed()
      and coder.suits(header.heading)

    count = min(header.block_size, header.moment_count - start)
    coder.read(input.length_prefixed(), count, edit record, edit movement)
  }

  if not input.is_at_end() { fail Refusal.damaged }
  Contents { header, record, movement }
}

// The coder has what's left of the tolerance after rounding.
fn Header.coder(self, margin: Tolerance, version: Version) -> Coder {
  require margin <= @limits.tolerance

  limits = Limits { ..@limits, tolerance: @limits.tolerance - margin }
  shared_span: Span? = if version.has_own_spans { none } else { @span }
  Coder.new(Quantizer.new(limits, @heading.places), @heading.sensors, shared_span)
}

// The copy may be written with another number of places.
pub spec fn is_faithful_copy(restored: Record, original: Record, limits: Limits) -> Bool {
  restored.heading == Heading { ..original.heading, places: restored.heading.places }
    and restored.times == original.times
    and restored.readings.size == original.readings.size
    and every at in 0..original.readings.size {
      match (restored.readings[at], original.readings[at]) {
        (some(copied), some(reading)) => is_faithful(copied, reading, limits)
        (none, none) => true
        else => false
      }
    }
}

fn matches(restored: Record, original: Record, limits: Limits) -> Bool {
  claim result == is_faithful_copy(restored, original, limits)

  heading = Heading { ..original.heading, places: restored.heading.places }
  if restored.heading != heading or restored.times != original.times { return false }
  if restored.readings.size != original.readings.size { return false }
  for at, cell in original.readings {
    if not cell_matches(restored.readings[at], cell, limits) { return false }
  }

  true
}

fn cell_matches(restored: Reading?, original: Reading?, limits: Limits) -> Bool {
  reading = original else return restored is none
  copied = restored else return false
  (Int(copied) - reading).abs() <= limits.tolerance
    and (Int(copied) - limits.threshold).sign() == (Int(reading) - limits.threshold).sign()
}
