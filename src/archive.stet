// The archive's layout:
//
//   4 bytes   "REEF"
//   1 byte    the format's version
//   a Header, after its size as a varint
//   the blocks, each after its size as a varint. All but the last have `block_size` moments
//   4 bytes   the CRC-32 of all that's before, lowest byte first
import bytes { Bytes }
import crc
import cursor
import ./block { Coder, Moments, Movement }
import ./correction { Limits, Quantizer, is_faithful }
import ./degrees { Reading }
import ./profile { Span }
import ./record { Depth, Heading, Record }

const magic = "REEF"
const version = 1
const checksum_size = 4

// How an archive begins. A table may begin with the magic, but not with the version after it.
pub const signature = concat([magic, [u8(version)]])

pub type BlockSize = Size where it >= 1
pub const usual_block_size = 512

pub data Header {
  heading: Heading,
  limits: Limits,
  span: Span,
  moment_count: Size,
  block_size: BlockSize,
}

Header is Bytes { is_saved = true }

pub data Contents { header: Header, record: Record, movement: Movement }

pub table Refusal | message: Str {
  not_an_archive  | "this isn't a reef archive"
  unknown_version | "this archive is from a later version of the program"
  damaged         | "this archive is damaged"
}

// The archive didn't restore the record, which only a bug in the coder can cause.
pub data FailedCheck {}

// Returns an archive, which it has read back and compared with the record.
pub fn pack(record: Record, limits: Limits, block_size: BlockSize) -> List<u8> fails FailedCheck {
  claim if succeeds { is_faithful_copy(unpack(result).record, record, limits) }

  packed = encode(record, limits, block_size)
  contents = unpack(packed) catch _ { fail FailedCheck {} }
  if not matches(contents.record, record, limits) { fail FailedCheck {} }
  packed
}

fn encode(record: Record, limits: Limits, block_size: BlockSize) -> List<u8> {
  header = Header {
    heading: record.heading,
    limits,
    span: working_span(record),
    moment_count: record.times.size,
    block_size,
  }

  var out = copy signature
  cursor.put_length_prefixed(edit out, bytes.encode(header))

  var coder = header.coder()
  for start in 0..record.times.size by block_size {
    end = min(start + block_size, record.times.size)
    best = coder.best_trial(Moments {
      times: record.times[start..end],
      readings: record.rows(start, end),
    })

    cursor.put_length_prefixed(edit out, best.bytes)
    coder = take best.next
  }

  out.put_le32(crc.crc32(0, out))
  out
}

// A sensor that never works is left out, so that it can't stretch the profile's nodes. A string
// with one depth, or none, still needs a height.
fn working_span(record: Record) -> Span {
  claim every column, sensor in record.heading.sensors {
    if ever_works(record, column) {
      0 <= sensor.depth - result.top <= result.height
        and is_working_depth(record, result.top)
        and (is_working_depth(record, result.top + result.height)
          or (sensor.depth == result.top and result.height == 1_000))
    }
  }

  var depths = List<Depth>()
  for column, sensor in record.heading.sensors {
    invariant every depth in depths { is_working_depth(record, depth) }
    invariant every earlier in 0..column {
      if ever_works(record, earlier) { depths.has(record.heading.sensors[earlier].depth) }
    }

    if any moment in 0..record.times.size { record.row(moment)[column] is not none } {
      depths.push(sensor.depth)
    }
  }

  top = depths.min() else 0
  bottom = depths.max() else 0
  Span { top, height: if top == bottom { 1_000 } else { bottom - top } }
}

spec fn ever_works(record: Record, column: Int) -> Bool {
  any moment in 0..record.times.size {
    record.readings.get(moment * record.heading.sensors.size + column) is some(some(_))
  }
}

spec fn is_working_depth(record: Record, depth: Int) -> Bool {
  any column, sensor in record.heading.sensors {
    sensor.depth == depth and ever_works(record, column)
  }
}

pub fn unpack(packed: [u8]) -> Contents fails Refusal {
  // Nothing is read from an archive unless its checksum covers all of it.
  claim if succeeds {
    packed.size >= 4 and packed.le32(packed.size - 4) == crc.crc32(0, packed[..packed.size - 4])
  }

  claim if succeeds { result.record.is_well_formed() }
  claim never panics

  if not packed.starts_with(magic) { fail :not_an_archive }
  if packed.size < magic.size + 1 + checksum_size { fail :damaged }

  end = packed.size - checksum_size
  if packed.load_le32(end) != crc.crc32(0, packed[..end]) { fail :damaged }
  if packed[magic.size] != version { fail :unknown_version }
  decode(packed[magic.size + 1..end]) catch _ { fail :damaged }
}

fn decode(body: [u8]) -> Contents {
  claim if succeeds { result.record.is_well_formed() }

  var input = cursor.new(body)
  header = bytes.try_decode<Header>(input.length_prefixed()) else fail Refusal.damaged

  // The record grows as it's decoded, so a false count can't reserve memory.
  var record = Record { heading: header.heading, times: [], readings: [] }
  var coder = header.coder(), movement = Movement {}
  for start in 0..header.moment_count by header.block_size {
    invariant record.heading == header.heading
      and record.is_well_formed()
      and coder.suits(header.heading)

    count = min(header.block_size, header.moment_count - start)
    coder.read(input.length_prefixed(), count, edit record, edit movement)
  }

  if not input.is_at_end() { fail Refusal.damaged }
  Contents { header, record, movement }
}

fn Header.coder(self) -> Coder {
  Coder.new(Quantizer.new(@limits, @heading.places), @span, @heading.sensors)
}

pub spec fn is_faithful_copy(restored: Record, original: Record, limits: Limits) -> Bool {
  restored.heading == original.heading
    and restored.times == original.times
    and restored.readings.size == original.readings.size
    and every at in 0..original.readings.size {
      match (restored.readings[at], original.readings[at]) {
        (some(copied), some(reading)) => is_faithful(copied, reading, limits)
        (none, none) => true
        else => false
      }
    }
}

fn matches(restored: Record, original: Record, limits: Limits) -> Bool {
  claim result == is_faithful_copy(restored, original, limits)

  if restored.heading != original.heading or restored.times != original.times { return false }
  if restored.readings.size != original.readings.size { return false }
  for at, cell in original.readings {
    if not cell_matches(restored.readings[at], cell, limits) { return false }
  }

  true
}

fn cell_matches(restored: Reading?, original: Reading?, limits: Limits) -> Bool {
  reading = original else return restored is none
  copied = restored else return false
  (Int(copied) - reading).abs() <= limits.tolerance
    and (Int(copied) - limits.threshold).sign() == (Int(reading) - limits.threshold).sign()
}
