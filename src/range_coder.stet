// Adaptive binary arithmetic coding. A bit costs less the more often its Odds have seen its value.
//
// Both ends keep an interval of 32-bit numbers, and split it by the odds of each bit. Once the ends
// of the interval agree in their top byte, that byte is final. There are no carries.

// The chance that a bit is set, in 65536ths.
type Chance = u16 where 32 <= it <= 65_504

// New odds learn quickly, and settle as they see more bits.
const settled = 126
type Seen = u8 where it <= settled
const rates = learning_rates()

fn learning_rates() -> [u16; settled + 1] {
  var found = [u16(0); settled + 1]
  for seen in 0..=settled { found[seen] = u16(65_536 / (seen + 2)) }
  found
}

pub type Odds { chance: Chance = 32_768, seen: Seen = 0 }

pub fn Odds.new() -> Odds { Odds {} }

inline fn Odds.learn(edit self, bit: Bool) {
  target = if bit { 65_504 } else { 32 }
  @chance = Chance(@chance + (target - @chance) * rates[@seen] / 65_536)
  if @seen < settled { @seen += 1 }
}

// Between bits, the ends differ in their top byte, so there's room for either value of the next.
type Interval { low: u32 = 0, high: u32 = 0xffff_ffff }

// Returns the last number that stands for a set bit.
inline fn Interval.split(self, chance: Chance) -> u32 {
  @low + u32((Int(@high - @low) * chance) >> 16)
}

inline fn Interval.is_top_byte_final(self) -> Bool { @low >> 24 == @high >> 24 }

inline fn Interval.narrow(edit self, split: u32, bit: Bool) {
  if bit { @high = split } else { @low = split + 1 }
}

inline fn Interval.shift(edit self) {
  self = Interval { low: @low <<% 8, high: (@high <<% 8) | 0xff }
}

// The odds for one kind of whole number. It's coded as whether it's zero, its sign, the count of
// its bits in unary, and then those bits, of which only the first has odds.
pub type NumberOdds {
  is_zero: Odds = Odds {},
  is_negative: Odds = Odds {},
  is_wider: [Odds; modeled_widths] = [Odds {}; modeled_widths],
  second_bit: [Odds; modeled_widths] = [Odds {}; modeled_widths],
}

const modeled_widths = 16
const max_width = 62
pub type Number = Int where -(1 << max_width) < it < 1 << max_width

pub fn NumberOdds.new() -> NumberOdds { NumberOdds {} }

fn slot(width: Int) -> Int {
  require width >= 1

  min(width, modeled_widths) - 1
}

pub type Encoder { interval: Interval = Interval {}, out: List<u8> = [] }

pub fn Encoder.new() -> Encoder { Encoder {} }

inline fn Encoder.put_by_chance(edit self, chance: Chance, bit: Bool) {
  @interval.narrow(@interval.split(chance), bit)
  while @interval.is_top_byte_final() {
    @out.push(u8(@interval.low >> 24))
    @interval.shift()
  }
}

pub inline fn Encoder.put_bit(edit self, edit odds: Odds, bit: Bool) {
  @put_by_chance(odds.chance, bit)
  odds.learn(bit)
}

pub fn Encoder.put_number(edit self, edit odds: NumberOdds, number: Number) {
  @put_bit(edit odds.is_zero, number == 0)
  if number == 0 { return }

  @put_bit(edit odds.is_negative, number < 0)
  magnitude = number.abs()
  width = u64(magnitude).bit_width()
  for narrower in 1..width { @put_bit(edit odds.is_wider[slot(narrower)], true) }
  if width < max_width { @put_bit(edit odds.is_wider[slot(width)], false) }
  if width == 1 { return }

  @put_bit(edit odds.second_bit[slot(width)], (magnitude >> (width - 2)) & 1 == 1)
  for place in reverse 0..width - 2 { @put_by_chance(32_768, (magnitude >> place) & 1 == 1) }
}

// Ends with one byte that, when zeros follow it, is inside the interval.
pub fn Encoder.finish(take self) -> List<u8> {
  var out = take @out
  out.push(u8(@interval.high >> 24))
  out
}

// The bytes ended before the bits did.
pub data Overrun {}

// What was decoded can't have come from an encoder. Any reader of a Decoder may fail with this.
pub data Impossible {}

// The decoder looks this many bytes past the encoder's last one.
const implied_zeros = 3

pub type Decoder { bytes: [u8], at: Size, window: u32, interval: Interval = Interval {} }
  claim @interval.low <= @window <= @interval.high

pub fn Decoder.new(bytes: [u8]) -> Decoder {
  var window = u32(0)
  for at in 0..4 { window = (window <<% 8) | u32(bytes.get(at) else 0) }
  Decoder { bytes, at: 4, window }
}

// Whether it has used just the bytes that an encoder would have written.
pub fn Decoder.is_at_end(self) -> Bool { @at == @bytes.size + implied_zeros }

inline fn Decoder.bit_by_chance(edit self, chance: Chance) -> Bool fails Overrun {
  split = @interval.split(chance)
  bit = @window <= split
  @interval.narrow(split, bit)
  while @interval.is_top_byte_final() {
    invariant @interval.low <= @window <= @interval.high

    if @at >= @bytes.size + implied_zeros { fail Overrun {} }
    @window = (@window <<% 8) | u32(@bytes.get(@at) else 0)
    @at += 1
    @interval.shift()
  }

  bit
}

pub inline fn Decoder.bit(edit self, edit odds: Odds) -> Bool fails Overrun {
  bit = @bit_by_chance(odds.chance)
  odds.learn(bit)
  bit
}

pub fn Decoder.number(edit self, edit odds: NumberOdds) -> Number fails Overrun {
  if @bit(edit odds.is_zero) { return 0 }

  is_negative = @bit(edit odds.is_negative)
  var width = 1
  while width < max_width and @bit(edit odds.is_wider[slot(width)]) { width += 1 }

  var magnitude = 1 << (width - 1)
  if width > 1 {
    magnitude |= Int(@bit(edit odds.second_bit[slot(width)])) << (width - 2)
    for place in reverse 0..width - 2 { magnitude |= Int(@bit_by_chance(32_768)) << place }
  }

  if is_negative { -magnitude } else { magnitude }
}
