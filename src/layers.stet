// Reduces an archive to what a chart shows: a column of water for each slice of time.
import ./archive { Contents }
import ./degrees { ticks_per_degree }
import ./pauses { Pauses }
import ./record { Record }
import ./stamps { Stamp }
import ./wide_gaps { Lift }

// In meters.
pub data Lifts { least: F64, most: F64 }

// `temperatures` has a mean in degrees for each sensor, or none if it was failed throughout.
// `lifts` is none if no moment in the slice measured one.
pub data Column { temperatures: List<F64?>, lifts: Lifts? }

// For sensors that share a depth, so that none hides another's heat. It's none if all have failed.
pub fn Column.warmest(self, sensors: [Int]) -> F64? {
  sensors.filter_map(sensor => @temperatures[sensor]).max()
}

// A column is none where nothing was recorded. `is_averaged` says that some moments share one.
// `hot` says whether each column holds a reading above the threshold, whatever its mean.
// `hides_lift` says that some moment's lift is left out, because its profile has a wide gap.
pub data Slices {
  start: Stamp,
  end: Stamp,
  moment_count: Size,
  is_averaged: Bool,
  columns: List<Column?>,
  hot: List<Bool>,
  hides_lift: Bool,
}

type Totals { sums: List<F64>, counts: List<Int>, lifts: Lifts? = none, last: Stamp }

// Returns none if no moment is from `from` to `to`. The moments may be in any order.
pub fn slices(contents: Contents, from: Stamp?, to: Stamp?, width: Size) -> Slices? {
  require width >= 2

  // A column is hot just if it holds a moment of the range at which some reading is above the
  // threshold.
  claim if result is some(found) {
    found.hot.size == width and every x in 0..width {
      found.hot[x] == any moment, stamp in contents.record.times {
        (from else stamp) <= stamp <= (to else stamp)
          and (found.start == found.end or column_at(stamp, found.start, found.end, width) == x)
          and has_heat(contents.record, moment, contents.header.limits.threshold)
      }
    }
  }

  claim (result is none)
    == every stamp in contents.record.times { not ((from else stamp) <= stamp <= (to else stamp)) }

  record = contents.record
  times = record.times.filter(stamp => (from else stamp) <= stamp <= (to else stamp)).sorted()
  start = try times.first()
  end = try times.last()

  sensor_count = record.heading.sensors.size
  lifts = wide_gaps.judge_lifts(contents)
  var totals = List<Totals?>.filled(width, none), hides_lift = false
  for moment, stamp in record.times {
    if not (start <= stamp <= end) { continue }
    if lifts[moment] is :hidden { hides_lift = true }
    x = column_at(stamp, start, end, width)
    var total = totals[x].take() else Totals {
      sums: List.filled(sensor_count, 0.0),
      counts: List.filled(sensor_count, 0),
      last: stamp,
    }

    total.add(stamp, lifts[moment], record.row(moment))
    totals[x] = total
  }

  columns = if start == end {
    List.filled(width, totals[0]?.column())
  } else {
    bridged(totals, Pauses.new(record))
  }

  is_averaged = totals.count(total => total is not none) < times.size
  hot = hot_columns(record, contents.header.limits.threshold, start, end, width)
  Slices { start, end, moment_count: times.size, is_averaged, columns, hot, hides_lift }
}

spec fn has_heat(record: Record, moment: Int, threshold: Int) -> Bool {
  count = record.heading.sensors.size
  any at in moment * count..(moment + 1) * count {
    record.readings.get(at) is some(some(reading)) and reading > threshold
  }
}

fn column_at(stamp: Stamp, start: Stamp, end: Stamp, width: Size) -> Int {
  (share(stamp, start, end) * F64(width - 1)).round().to_int_clamped(0, width - 1)
}

fn hot_columns(
  record: Record,
  threshold: Int,
  start: Stamp,
  end: Stamp,
  width: Size,
) -> List<Bool> {
  claim result.size == width and every x in 0..width {
    result[x] == any moment, stamp in record.times {
      start <= stamp <= end
        and (start == end or column_at(stamp, start, end, width) == x)
        and has_heat(record, moment, threshold)
    }
  }

  var hot = List.filled(width, false)
  for moment, stamp in record.times {
    invariant hot.size == width and every x in 0..width {
      hot[x] == any earlier in 0..moment {
        start <= record.times[earlier] <= end
          and column_at(record.times[earlier], start, end, width) == x
          and has_heat(record, earlier, threshold)
      }
    }

    if start <= stamp <= end
        and record.row(moment).any(cell => cell is some(reading) and reading > threshold) {
      hot[column_at(stamp, start, end, width)] = true
    }
  }

  // A single time fills every column.
  if start == end { List.filled(width, hot[column_at(start, start, end, width)]) } else { hot }
}

// How far a time is from `start` to `end`.
pub fn share(stamp: Stamp, start: Stamp, end: Stamp) -> F64 {
  if start == end { 0.0 } else { F64(stamp - start) / F64(end - start) }
}

fn Totals.add(edit self, stamp: Stamp, lift: Lift, row: [degrees.Reading?]) {
  if lift is :shown(meters) {
    so_far = @lifts else Lifts { least: meters, most: meters }
    @lifts = Lifts { least: min(so_far.least, meters), most: max(so_far.most, meters) }
  }

  @last = max(@last, stamp)
  for sensor, cell in row {
    @sums[sensor] += F64(cell else continue)
    @counts[sensor] += 1
  }
}

fn Totals.column(self) -> Column {
  temperatures = List<F64?>.filled_by(@sums.size, sensor => {
    if @counts[sensor] == 0 { return none }
    @sums[sensor] / F64(@counts[sensor]) / F64(ticks_per_degree)
  })

  Column { temperatures, lifts: @lifts }
}

// Fills the columns that fall between two moments, unless there was a pause between them.
fn bridged(totals: [Totals?], pauses: Pauses) -> List<Column?> {
  var columns = totals.map(total => total?.column())
  var previous: (Int, Totals)? = none
  for x, slot in totals {
    total = slot else continue
    if previous is some((left, earlier)) and not pauses.begins_at(earlier.last) {
      for between in left + 1..x {
        columns[between] =
          blend(earlier.column(), total.column(), F64(between - left) / F64(x - left))
      }
    }

    previous = (x, total)
  }

  columns
}

fn blend(left: Column, right: Column, way: F64) -> Column {
  temperatures = List<F64?>.filled_by(left.temperatures.size, sensor => {
    mix(try left.temperatures[sensor], try right.temperatures[sensor], way)
  })

  Column { temperatures, lifts: blend_lifts(left, right, way) }
}

fn blend_lifts(left: Column, right: Column, way: F64) -> Lifts? {
  (from, to) = (try left.lifts, try right.lifts)
  Lifts { least: mix(from.least, to.least, way), most: mix(from.most, to.most, way) }
}

fn mix(from: F64, to: F64, way: F64) -> F64 { from + (to - from) * way }

// Band 0 is from the threshold up to one interval above it, and band -1 is just below.
pub data Bands { threshold: F64, interval: F64 }

// Water at the threshold isn't above it.
pub fn Bands.of(self, temperature: F64) -> Int {
  intervals = ((temperature - @threshold) / @interval).ceil()
  (intervals.to_int() else panic("temperatures are finite")) - 1
}

// The temperature at which a band begins.
pub fn Bands.edge(self, band: Int) -> F64 { @threshold + F64(band) * @interval }

// A stretch of depths, in meters, whose water is in one band. It has none beside a failed sensor.
pub data Layer { top: F64, bottom: F64, band: Int? }

// Cuts a column into layers. `sensors` has each one's depth and temperature, from the top down.
pub fn layers(sensors: [(F64, F64?)], bands: Bands) -> List<Layer> {
  var found = List<Layer>()
  for at in 1..sensors.size {
    (top, above) = sensors[at - 1]
    (bottom, below) = sensors[at]
    if (above, below) is (some(upper), some(lower)) {
      var depth = top, band = bands.of(upper)
      while band != bands.of(lower) {
        next = band + (bands.of(lower) - band).sign()
        crossing = mix(top, bottom, (bands.edge(max(band, next)) - upper) / (lower - upper))
        extend(edit found, Layer { top: depth, bottom: crossing, band })
        (depth, band) = (crossing, next)
      }

      extend(edit found, Layer { top: depth, bottom, band })
    } else {
      middle = mix(top, bottom, 0.5)
      extend(edit found, Layer { top, bottom: middle, band: above.map(value => bands.of(value)) })
      extend(edit found, Layer { top: middle, bottom, band: below.map(value => bands.of(value)) })
    }
  }

  found
}

fn extend(edit found: List<Layer>, layer: Layer) {
  if found.size > 0 and found[found.size - 1].band == layer.band {
    found[found.size - 1].bottom = layer.bottom
  } else {
    found.push(layer)
  }
}
