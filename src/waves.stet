// Codes each moment's displacement, as whole strides from where its recent motion was leading.
import ./filter { Filter }
import ./fitting { Observation, Prior }
import ./profile { Displacement, Profile, node_count, per_shape, shape_count }
import ./range_coder { Decoder, Encoder, NumberOdds }

const history = 8
const max_amount = F64(node_count)
const max_strides = 1 << 40

// About the square of what a calm sensor misses by, in steps.
const reading_variance = 0.2

// The same for a forecast when the profile has changed, in nodes.
const jump_variance = 25.0

// One shape's amount, and its latest changes, newest first.
type Motion {
  amount: F64 = 0.0,
  variance: F64 = 1.0,  // A running mean of the squared misses of its forecasts.
  changes: [F64; history] = [0.0; history],
  filter: Filter<history> = Filter.new([0.0; history], 0.04),
  odds: NumberOdds = NumberOdds.new(),
  is_jumping: Bool = false,  // The next change is due to a new profile, and not to a wave.
}

fn Motion.forecast(self) -> F64 { @amount + @filter.predict(@changes) }

fn Motion.advance(edit self, strides: Int, stride: F64) {
  miss = F64(strides) * stride
  amount = (@forecast() + miss).clamp(-max_amount, max_amount)
  if @is_jumping {
    @is_jumping = false
    @amount = amount
    return
  }

  @variance += (miss * miss - @variance) / 16.0
  @filter.learn(@changes, miss, stride)
  for age in reverse 1..history { @changes[age] = @changes[age - 1] }
  @changes[0] = amount - @amount
  @amount = amount
}

pub type Waves { motions: [Motion; shape_count] = [Motion {}; shape_count] }

pub fn Waves.new() -> Waves { Waves {} }

// A new profile rests at a different depth, so the next displacement may be far from its forecast.
pub fn Waves.expect_jump(edit self) {
  for edit motion in @motions { motion.is_jumping = true }
}

pub fn Waves.displacement(self) -> Displacement { per_shape(shape => @motions[shape].amount) }

pub fn Waves.write(
  edit self,
  edit encoder: Encoder,
  profile: Profile,
  observations: [Observation],
) {
  strides = profile.strides()
  forecast = per_shape(shape => @motions[shape].forecast())

  // Straying from the forecast costs bits, and most for a shape that seldom does.
  stiffness = per_shape(shape => {
    variance = if @motions[shape].is_jumping { jump_variance } else { @motions[shape].variance }
    reading_variance / (variance + strides[shape] * strides[shape])
  })

  prior = Prior { center: forecast, stiffness }
  var counts = [0; shape_count]
  _ = fitting.follow(profile.curve, observations, prior).rounded_solution((shape, amount) => {
    wanted = (amount - forecast[shape]) / strides[shape]
    counts[shape] = wanted.round().to_int_clamped(-max_strides, max_strides)
    forecast[shape] + F64(counts[shape]) * strides[shape]
  })

  for shape, edit motion in @motions {
    encoder.put_number(edit motion.odds, counts[shape])
    motion.advance(counts[shape], strides[shape])
  }
}

pub fn Waves.read(edit self, edit decoder: Decoder, profile: Profile) {
  strides = profile.strides()
  for shape, edit motion in @motions {
    motion.advance(decoder.number(edit motion.odds), strides[shape])
  }
}
