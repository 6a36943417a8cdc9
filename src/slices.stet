// Reduces an archive to what a chart shows: a column of water for each slice of time.
import ./archive { Contents }
import ./degrees { ticks_per_degree }
import ./hot_spells { has_heat, hot_columns }
import ./pauses { Pauses }
import ./record { Record }
import ./scales { column_at, mix }
import ./stamps { Stamp }
import ./wide_gaps { Lift }

// In meters.
pub data Lifts { least: F64, most: F64 }

// `temperatures` has a mean in degrees for each sensor, or none if it was failed throughout.
// `lifts` is none if no moment in the slice measured one.
pub data Column { temperatures: List<F64?>, lifts: Lifts? }

// For sensors that share a depth, so that none hides another's heat. It's none if all have failed.
pub fn Column.warmest(self, sensors: [Int]) -> F64? {
  sensors.filter_map(sensor => @temperatures[sensor]).max()
}

// A column is none where nothing was recorded. `is_averaged` says that some moments share one.
// `hot` says whether each column holds a reading above the threshold, whatever its mean.
// `hides_lift` says that some moment's lift is left out, because its profile has a wide gap.
pub data Slices {
  start: Stamp,
  end: Stamp,
  moment_count: Size,
  is_averaged: Bool,
  columns: List<Column?>,
  hot: List<Bool>,
  hides_lift: Bool,
}

// Returns none if no moment is from `from` to `to`. The moments may be in any order.
pub fn Slices.new(contents: Contents, from: Stamp?, to: Stamp?, width: Size) -> Slices? {
  require width >= 2

  // A column is hot just if it holds a moment of the range at which some reading is above the
  // threshold.
  claim if result is some(found) {
    found.hot.size == width and every x in 0..width {
      found.hot[x] == any moment, stamp in contents.record.times {
        (from else stamp) <= stamp <= (to else stamp)
          and (found.start == found.end or column_at(stamp, found.start, found.end, width) == x)
          and has_heat(contents.record, moment, contents.header.limits.threshold)
      }
    }
  }

  claim (result is none)
    == every stamp in contents.record.times { not ((from else stamp) <= stamp <= (to else stamp)) }

  record = contents.record
  times = record.times.filter(stamp => (from else stamp) <= stamp <= (to else stamp)).sorted()
  start = try times.first()
  end = try times.last()

  lifts = wide_gaps.judge_lifts(contents)
  hides_lift = any moment, stamp in record.times {
    start <= stamp <= end and lifts[moment] is :hidden
  }

  totals = add_up(record, lifts, start, end, width)
  columns = if start == end {
    List.filled(width, totals[0]?.column())
  } else {
    bridged(totals, Pauses.new(record))
  }

  is_averaged = totals.count(total => total is not none) < times.size
  hot = hot_columns(record, contents.header.limits.threshold, start, end, width)
  Slices { start, end, moment_count: times.size, is_averaged, columns, hot, hides_lift }
}

// Adds up the moments that share a column. `last` is the latest of their times.
type Totals { sums: List<F64>, counts: List<Int>, lifts: Lifts? = none, last: Stamp }

fn Totals.add(edit self, stamp: Stamp, lift: Lift, row: [degrees.Reading?]) {
  if lift is :shown(meters) {
    so_far = @lifts else Lifts { least: meters, most: meters }
    @lifts = Lifts { least: min(so_far.least, meters), most: max(so_far.most, meters) }
  }

  @last = max(@last, stamp)
  for sensor, cell in row {
    @sums[sensor] += F64(cell else continue)
    @counts[sensor] += 1
  }
}

fn Totals.column(self) -> Column {
  temperatures = List<F64?>.filled_by(@sums.size, sensor => {
    if @counts[sensor] == 0 { return none }
    @sums[sensor] / F64(@counts[sensor]) / F64(ticks_per_degree)
  })

  Column { temperatures, lifts: @lifts }
}

// Returns none for a column that holds no moment.
fn add_up(record: Record, lifts: [Lift], start: Stamp, end: Stamp, width: Size) -> List<Totals?> {
  sensor_count = record.heading.sensors.size
  var totals = List<Totals?>.filled(width, none)
  for moment, stamp in record.times {
    if not (start <= stamp <= end) { continue }
    x = column_at(stamp, start, end, width)
    var total = totals[x].take() else Totals {
      sums: List.filled(sensor_count, 0.0),
      counts: List.filled(sensor_count, 0),
      last: stamp,
    }

    total.add(stamp, lifts[moment], record.row(moment))
    totals[x] = total
  }

  totals
}

// Fills the columns that fall between two moments, unless there was a pause between them.
fn bridged(totals: [Totals?], pauses: Pauses) -> List<Column?> {
  var columns = totals.map(total => total?.column())
  var previous: (Int, Totals)? = none
  for x, slot in totals {
    total = slot else continue
    if previous is some((left, earlier)) and not pauses.begins_at(earlier.last) {
      for between in left + 1..x {
        columns[between] =
          blend(earlier.column(), total.column(), F64(between - left) / F64(x - left))
      }
    }

    previous = (x, total)
  }

  columns
}

fn blend(left: Column, right: Column, way: F64) -> Column {
  temperatures = List<F64?>.filled_by(left.temperatures.size, sensor => {
    mix(try left.temperatures[sensor], try right.temperatures[sensor], way)
  })

  Column { temperatures, lifts: blend_lifts(left, right, way) }
}

fn blend_lifts(left: Column, right: Column, way: F64) -> Lifts? {
  (from, to) = (try left.lifts, try right.lifts)
  Lifts { least: mix(from.least, to.least, way), most: mix(from.most, to.most, way) }
}
