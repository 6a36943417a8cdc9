// Finds the gaps between a record's times that a chart leaves blank.
import ./record { Record }
import ./stamps { Stamp }

// Holds the whole record's different times in order, so a chart's range can't change a pause.
pub type Pauses { times: List<Stamp> }

pub fn Pauses.new(record: Record) -> Pauses {
  var times = record.times.sorted()
  times.dedup()
  Pauses { times }
}

// A pause is more than this many times the median of itself and the gaps on each side of it.
const pause_ratio = 3
const gaps_on_each_side = 5

// `stamp` is one of the record's times, and not its latest.
pub fn Pauses.begins_at(self, stamp: Stamp) -> Bool {
  at = @times.partition_point(time => time < stamp)
  first = max(at - gaps_on_each_side, 0)
  last = min(at + gaps_on_each_side, @times.size - 2)
  gaps = List.filled_by(last + 1 - first, nth => @gap(first + nth)).sorted()
  @gap(at) > pause_ratio * gaps[(gaps.size - 1) / 2]
}

fn Pauses.gap(self, at: Int) -> Int { @times[at + 1] - @times[at] }
