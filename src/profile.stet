// The model of the water: a profile of temperature by depth, and the displacements that move it.
//
// The decoder repeats this arithmetic, so it's part of the format. It uses only the float
// operations that IEEE 754 rounds exactly, which give the same bits on every machine.
import ./degrees { Reading }
import ./range_coder { Decoder, Encoder, Impossible, NumberOdds }
import ./record { Depth, Sensor, ever_works, is_working_depth, working_depths }

// A profile has evenly spaced nodes, and a position is a depth that's measured in them. It reaches
// past both ends of the string, since waves bring water from there.
pub const string_nodes = 64
pub const margin_nodes = 32
pub const node_count = string_nodes + 2 * margin_nodes + 1

// A moment has an amount for each of four shapes, in nodes. Its shapes lift the whole string, tilt
// it, bow it and bend it into an S. They are the first Legendre polynomials.
pub const shape_count = 4
pub type Displacement = [F64; shape_count]
pub const at_rest: Displacement = [0.0; shape_count]

pub inline fn per_shape(amount: fn(Int) -> F64) -> Displacement {
  var amounts = at_rest
  for shape in 0..shape_count { amounts[shape] = amount(shape) }
  amounts
}

// The depths from a string's top sensor to its bottom one.
pub data Span { top: Depth, height: Depth } where height > 0

// A sensor with no reading in these rows is left out, so that it can't stretch a profile's nodes. A
// string with one depth, or none, still needs a height.
pub fn working_span(sensors: [Sensor], rows: [Reading?]) -> Span {
  claim every column, sensor in sensors {
    if ever_works(sensors, rows, column) {
      0 <= sensor.depth - result.top <= result.height
        and is_working_depth(sensors, rows, result.top)
        and (is_working_depth(sensors, rows, result.top + result.height)
          or (sensor.depth == result.top and result.height == 1_000))
    }
  }

  depths = working_depths(sensors, rows)
  top = depths.min() else 0
  bottom = depths.max() else 0
  Span { top, height: if top == bottom { 1_000 } else { bottom - top } }
}

pub fn Span.write(self, edit encoder: Encoder) {
  var odds = NumberOdds.new()
  encoder.put_number(edit odds, @top)
  encoder.put_number(edit odds, @height)
}

pub fn Span.read(edit decoder: Decoder) -> Span {
  var odds = NumberOdds.new()
  top = Depth.of(decoder.number(edit odds)) else fail Impossible {}
  height = Depth.of(decoder.number(edit odds)) else fail Impossible {}
  if height == 0 { fail Impossible {} }
  Span { top, height }
}

// Where a depth is in the profile, and how much each shape moves the water there.
pub data Station { position: F64, shapes: [F64; shape_count] }

// Beyond the span, the water moves as it does at the nearer end.
pub fn Span.station(self, depth: Depth) -> Station {
  share = F64(depth - @top) / F64(@height)
  x = 2.0 * share.clamp(0.0, 1.0) - 1.0
  Station {
    position: F64(margin_nodes) + share * F64(string_nodes),
    shapes: [1.0, x, 1.5 * x * x - 0.5, (2.5 * x * x - 1.5) * x],
  }
}

pub fn Span.meters_per_node(self) -> F64 { F64(@height) / 1000.0 / F64(string_nodes) }

pub fn Station.is_in_span(self) -> Bool {
  F64(margin_nodes) <= @position <= F64(margin_nodes + string_nodes)
}

// How many nodes the water here has risen.
pub fn Station.lift(self, displacement: Displacement) -> F64 {
  var lift = 0.0
  for shape in 0..shape_count { lift += @shapes[shape] * displacement[shape] }
  lift
}

// Returns where the water that's now here rests: the node above that, and the way to the next.
pub inline fn Station.source(self, displacement: Displacement) -> (Int, F64) {
  position = (@position + @lift(displacement)).clamp(0.0, F64(node_count - 1))
  node = position.to_int_clamped(0, node_count - 2)
  (node, position - F64(node))
}

// A temperature at each node. Temperatures here are in steps of the quantizer.
pub type Curve = [F64; node_count]

pub fn per_node(temperature: fn(Int) -> F64) -> Curve {
  var curve = [0.0; node_count]
  for node in 0..node_count { curve[node] = temperature(node) }
  curve
}

// Returns the temperature at a station, and how much it changes for each node of lift.
pub inline fn sample(curve: Curve, station: Station, displacement: Displacement) -> (F64, F64) {
  (node, share) = station.source(displacement)
  slope = curve[node + 1] - curve[node]
  (curve[node] + share * slope, slope)
}

// A stored profile is rounded to this share of a step.
const grain = 0.25
const max_grains = 1 << 36
type Grains = Int where -max_grains <= it <= max_grains

// Each shape moves in strides of (4 + code % 4) * 2^(code / 4) / 2^26 nodes.
const max_stride_code = 127
type StrideCode = Int where 0 <= it <= max_stride_code

fn stride(code: StrideCode) -> F64 { F64((4 + code % 4) << (code / 4)) / F64(1 << 26) }

pub type Profile {
  pub readonly span: Span,
  pub readonly curve: Curve,
  stride_codes: [StrideCode; shape_count],
}

// Rounds a curve, and the strides of its displacements, to what can be stored.
pub fn Profile.new(span: Span, curve: Curve, strides: Displacement) -> Profile {
  var stride_codes = [StrideCode(0); shape_count]
  for shape, wanted in strides { stride_codes[shape] = nearest_code(wanted) }
  Profile { span, curve: per_node(node => F64(grains(curve[node])) * grain), stride_codes }
}

fn grains(value: F64) -> Grains {
  (value / grain).round().to_int_clamped(-max_grains, max_grains)
}

fn nearest_code(wanted: F64) -> StrideCode {
  for code in 0..max_stride_code {
    if stride(code) >= wanted { return code }
  }

  max_stride_code
}

pub fn Profile.strides(self) -> Displacement { per_shape(shape => stride(@stride_codes[shape])) }

// Each node is coded as its distance from the line through the two before it. The span is left to
// the caller.
pub fn Profile.write(self, edit encoder: Encoder) {
  var odds = NumberOdds.new(), last = 0, slope = 0
  for value in @curve {
    encoder.put_number(edit odds, grains(value) - last - slope)
    (last, slope) = (grains(value), grains(value) - last)
  }

  var stride_odds = NumberOdds.new()
  for code in @stride_codes { encoder.put_number(edit stride_odds, code) }
}

pub fn Profile.read(edit decoder: Decoder, span: Span) -> Profile {
  var odds = NumberOdds.new(), last = 0, slope = 0
  var curve = [0.0; node_count]
  for edit value in curve {
    next = Grains.of(last + slope + decoder.number(edit odds)) else fail Impossible {}
    (last, slope) = (next, next - last)
    value = F64(next) * grain
  }

  var stride_odds = NumberOdds.new()
  var stride_codes = [StrideCode(0); shape_count]
  for edit code in stride_codes {
    code = StrideCode.of(decoder.number(edit stride_odds)) else fail Impossible {}
  }

  Profile { span, curve, stride_codes }
}
