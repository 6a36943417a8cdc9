// Made-up records and their archives, for other modules' tests.
import math { tau }
import ./archive { BlockSize, Contents }
import ./correction { Limits }
import ./degrees { Places, Reading }
import ./record { Depth, Heading, Record, Sensor }
import ./stamps { Stamp }

// A tolerance of 0.02 degrees, and a threshold of 27.
pub const usual_limits = Limits { tolerance: 200_000, threshold: 270_000_000 }

pub fn heading(depths: [Depth], places: Places) -> Heading {
  sensors = depths.map(depth => Sensor { name: "{F64(depth) / 1000.0}", depth })
  Heading { time_name: "time", time_style: :seconds, sensors, places }
}

// Sensors a meter apart from 1 m down, read each minute to a thousandth of a degree. `water` is
// given a depth and a minute.
pub fn sampled(sensor_count: Size, moment_count: Size, water: fn(F64, Int) -> F64?) -> Record {
  by_sensor(sensor_count, moment_count, (sensor, minute) => water(F64(sensor + 1), minute))
}

// The same, but `water` is given a sensor's index in place of its depth.
pub fn by_sensor(sensor_count: Size, moment_count: Size, water: fn(Int, Int) -> F64?) -> Record {
  var readings = List<Reading?>()
  for moment in 0..moment_count {
    for sensor in 0..sensor_count {
      readings.push(water(sensor, moment).map(value => thousandths(value)))
    }
  }

  Record {
    heading: heading(List<Depth>.filled_by(sensor_count, at => Depth((at + 1) * 1000)), 3),
    times: List<Stamp>.filled_by(moment_count, minute => Stamp(minute * 60_000_000)),
    readings,
  }
}

fn thousandths(value: F64) -> Reading {
  Reading(((value * 1000.0).round().to_int() else panic("a temperature is finite")) * 10_000)
}

// Water at 29 degrees above water at 23, which meet at `middle` meters.
pub fn layered(depth: F64, middle: F64 = 12.0) -> F64 {
  26.0 - 3.0 * ((depth - middle) / 4.0).tanh()
}

// How many meters two passing waves lift the water.
pub fn swell(minute: Int) -> F64 {
  2.0 * (tau * F64(minute) / 17.0).sin() + (tau * F64(minute) / 7.3).sin()
}

pub fn wavy(sensor_count: Size, moment_count: Size) -> Record {
  sampled(sensor_count, moment_count, (depth, minute) => layered(depth + swell(minute)))
}

// Wavy water whose one thermocline becomes two at the minute `change`.
pub fn changing(sensor_count: Size, moment_count: Size, change: Int) -> Record {
  sampled(sensor_count, moment_count, (depth, minute) => {
    source = depth + swell(minute)
    if minute < change {
      layered(source)
    } else {
      (layered(source, 5.0) + layered(source, 19.0)) / 2.0
    }
  })
}

// A sensor that reads 12 degrees from the minute `start`, for some minutes, and is otherwise
// failed.
pub data Visitor { depth: Depth, start: Int, minutes: Int }

pub fn with_visitor(record: Record, visitor: Visitor) -> Record {
  var joined = Record { ..record, readings: [] }
  joined.heading.sensors.push(Sensor { name: "visitor", depth: visitor.depth })
  for minute in 0..record.times.size {
    joined.readings.extend(record.row(minute))
    works = visitor.start <= minute < visitor.start + visitor.minutes
    joined.readings.push(if works { thousandths(12.0) } else { none })
  }

  joined
}

// Packs a record, and returns what unpacking that gives.
pub fn archived(
  record: Record,
  block_size: BlockSize = 100,
  limits: Limits = usual_limits,
  places: Places = 7,
) -> Contents {
  archive.unpack(archive.pack(record, limits, block_size, places))
}

// The moments at which an archive's profiles begin.
pub fn renewed_at(contents: Contents) -> List<Int> {
  contents.movement.renewals.map(renewal => renewal.moment)
}
