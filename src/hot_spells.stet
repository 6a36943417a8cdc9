// Finds the columns of a chart that hold a reading above the threshold, whatever their mean.
import ./record { Record }
import ./scales { column_at }
import ./stamps { Stamp }

pub spec fn has_heat(record: Record, moment: Int, threshold: Int) -> Bool {
  count = record.heading.sensors.size
  any at in moment * count..(moment + 1) * count {
    record.readings.get(at) is some(some(reading)) and reading > threshold
  }
}

pub fn hot_columns(
  record: Record,
  threshold: Int,
  start: Stamp,
  end: Stamp,
  width: Size,
) -> List<Bool> {
  claim result.size == width and every x in 0..width {
    result[x] == any moment, stamp in record.times {
      start <= stamp <= end
        and (start == end or column_at(stamp, start, end, width) == x)
        and has_heat(record, moment, threshold)
    }
  }

  var hot = List.filled(width, false)
  for moment, stamp in record.times {
    invariant hot.size == width and every x in 0..width {
      hot[x] == any earlier in 0..moment {
        start <= record.times[earlier] <= end
          and column_at(record.times[earlier], start, end, width) == x
          and has_heat(record, earlier, threshold)
      }
    }

    if start <= stamp <= end
        and record.row(moment).any(cell => cell is some(reading) and reading > threshold) {
      hot[column_at(stamp, start, end, width)] = true
    }
  }

  // A single time fills every column.
  if start == end { List.filled(width, hot[column_at(start, start, end, width)]) } else { hot }
}
