// What a mooring recorded: a reading or a gap for each sensor at each moment.
import ./degrees { Places, Reading }
import ./stamps { Stamp }

// In millimeters. No sea is deeper than this.
pub type Depth = Int where 0 <= it <= 11_000_000

// `name` is the column's heading, as it was written.
pub data Sensor { name: Text, depth: Depth }

pub data Heading {
  time_name: Text,
  time_style: stamps.Style,
  sensors: List<Sensor>,
  places: Places,
} where sensors.size > 0

// `readings` has one row for each time. None stands for a failed sensor.
pub data Record { heading: Heading, times: List<Stamp>, readings: List<Reading?> }

// Each time has a whole row, and no reading has more decimal places than the heading says.
pub spec fn Record.is_well_formed(self) -> Bool {
  @readings.size == @times.size * @heading.sensors.size
    and are_multiples(@readings, degrees.unit(@heading.places))
}

pub spec fn are_multiples(readings: [Reading?], unit: degrees.Unit) -> Bool {
  every cell in readings {
    if cell is some(reading) { Int(reading) % unit == 0 }
  }
}

fn Record.rows(self, start: Int, end: Int) -> [Reading?] {
  @readings[start * @heading.sensors.size..end * @heading.sensors.size]
}

pub fn Record.row(self, moment: Int) -> [Reading?] { @rows(moment, moment + 1) }

// A run of a record's moments. `readings` has a row for each time.
pub data Moments { times: [Stamp], readings: [Reading?] }

// Returns the block that begins at the moment `start`. The record's last may be short.
pub fn Record.block(self, start: Int, block_size: Size) -> Moments {
  end = min(start + block_size, @times.size)
  Moments { times: @times[start..end], readings: @rows(start, end) }
}

// The depths of the sensors that have a reading in these rows, in column order.
pub fn working_depths(sensors: [Sensor], rows: [Reading?]) -> List<Depth> {
  claim every depth in result { is_working_depth(sensors, rows, depth) }
  claim every column, sensor in sensors {
    if ever_works(sensors, rows, column) { result.has(sensor.depth) }
  }

  var depths = List<Depth>()
  for column, sensor in sensors {
    if any moment in 0..rows.size / sensors.size {
      rows[moment * sensors.size + column] is not none
    } {
      depths.push(sensor.depth)
    }
  }

  depths
}

pub spec fn ever_works(sensors: [Sensor], rows: [Reading?], column: Int) -> Bool {
  sensors.size > 0 and any moment in 0..rows.size / sensors.size {
    rows.get(moment * sensors.size + column) is some(some(_))
  }
}

pub spec fn is_working_depth(sensors: [Sensor], rows: [Reading?], depth: Int) -> Bool {
  any column, sensor in sensors { sensor.depth == depth and ever_works(sensors, rows, column) }
}
