// Codes when each moment was, and which sensors had failed by then. Both seldom surprise.
import ./degrees { Reading }
import ./range_coder { Decoder, Encoder, Impossible, NumberOdds, Odds }
import ./stamps { Stamp }

// A time is coded as the change in the gap between moments.
pub type Times {
  last: Stamp = 0,
  gap: Int = 0,
  odds: NumberOdds = NumberOdds.new(),
  is_whole_seconds: Odds = Odds.new(),
}

const second = 1_000_000

pub fn Times.new() -> Times { Times {} }

pub fn Times.write(edit self, edit encoder: Encoder, stamp: Stamp) {
  change = stamp - @last - @gap
  is_whole_seconds = change % second == 0
  encoder.put_bit(edit @is_whole_seconds, is_whole_seconds)
  encoder.put_number(edit @odds, if is_whole_seconds { change / second } else { change })
  @advance(stamp)
}

pub fn Times.read(edit self, edit decoder: Decoder) -> Stamp {
  scale = if decoder.bit(edit @is_whole_seconds) { second } else { 1 }
  change = i128(decoder.number(edit @odds)) * scale
  stamp = Stamp.of(change + @last + @gap) else fail Impossible {}
  @advance(stamp)
  stamp
}

fn Times.advance(edit self, stamp: Stamp) {
  @gap = stamp - @last
  @last = stamp
}

// One bit says whether the same sensors work as before. If they don't, each has a bit of its own.
pub type Outages {
  pub readonly is_working: List<Bool>,
  is_same: Odds = Odds.new(),
  works_next: [Odds; 2] = [Odds.new(); 2],
}

pub fn Outages.new(sensor_count: Size) -> Outages {
  Outages { is_working: List.filled(sensor_count, true) }
}

pub fn Outages.write(edit self, edit encoder: Encoder, row: [Reading?]) {
  var is_same = true
  for sensor, cell in row {
    if (cell is not none) != @is_working[sensor] { is_same = false }
  }

  encoder.put_bit(edit @is_same, is_same)
  if is_same { return }
  for sensor, cell in row {
    encoder.put_bit(edit @works_next[Int(@is_working[sensor])], cell is not none)
    @is_working[sensor] = cell is not none
  }
}

pub fn Outages.read(edit self, edit decoder: Decoder) {
  if decoder.bit(edit @is_same) { return }
  for edit is_working in @is_working { is_working = decoder.bit(edit @works_next[Int(is_working)]) }
}
