// Codes a run of moments as one string of bytes.
import ./correction { Quantizer }
import ./degrees { Reading }
import ./mixing { Corrections }
import ./range_coder { Decoder, Encoder }
import ./record { Record }
import ./stamps { Stamp }
import ./timeline { Impossible, Outages, Times }

// All that carries on from one block to the next. The writer's and the reader's stay the same.
pub type Coder { sensor_count: Size, times: Times, outages: Outages, corrections: Corrections }

pub fn Coder.new(quantizer: Quantizer, sensor_count: Size) -> Coder {
  Coder {
    sensor_count,
    times: Times.new(),
    outages: Outages.new(sensor_count),
    corrections: Corrections.new(quantizer, sensor_count),
  }
}

pub fn Coder.write(edit self, times: [Stamp], readings: [Reading?]) -> List<u8> {
  var encoder = Encoder.new()
  expected = List.filled(@sensor_count, 0)
  for moment, stamp in times {
    row = readings.chunk(moment, @sensor_count)
    @times.write(edit encoder, stamp)
    @outages.write(edit encoder, row)
    @corrections.write(edit encoder, expected, row)
  }

  encoder.finish()
}

// Appends the block's moments to `record`.
pub fn Coder.read(edit self, bytes: [u8], moment_count: Int, edit record: Record) {
  var decoder = Decoder.new(bytes)
  expected = List.filled(@sensor_count, 0)
  for _ in 0..moment_count {
    record.times.push(@times.read(edit decoder))
    @outages.read(edit decoder)
    @corrections.read(edit decoder, expected, @outages.is_working, edit record.readings)
  }

  if not decoder.is_at_end() { fail Impossible {} }
}
