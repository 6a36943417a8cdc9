// Draws an archive as SVG: the layers by depth and time, and below them the hot spells and the lift
// that was coded. Only numbers and times go into it, so there's nothing to escape.
import ./archive { Contents }
import ./degrees
import ./layers { Bands }
import ./page { Panel, left, plot_width }
import ./profile { Span }
import ./record { Depth, Record, working_depths }
import ./scales { share }
import ./slices { Slices }
import ./stamps { Stamp }

// A panel, and the values at its top and bottom edges.
data Axis { panel: Panel, first: F64, last: F64 }

fn Axis.y(self, value: F64) -> F64 {
  F64(@panel.top) + F64(@panel.height) * (value - @first) / (@last - @first)
}

// Returns none if there's no moment to draw.
pub fn draw(contents: Contents, from: Stamp?, to: Stamp?) -> Text? {
  slices = try Slices.new(contents, from, to, plot_width)
  var svg = """
    <svg xmlns="http://www.w3.org/2000/svg" width="{page.width}" height="{page.height}" viewBox="0 0 {page.width} {page.height}" font-family="sans-serif" font-size="13">
    <rect width="{page.width}" height="{page.height}" fill="white"/>
    <text x="{left}" y="{page.title_y}" font-size="20">Water layers</text>

    """

  averaged = if slices.is_averaged {
    " Each column shows a mean, which can hide a brief peak."
  } else {
    ""
  }

  caption(
    edit svg,
    page.caption_y,
    "{slices.moment_count.with_noun("moment", "moments")}. Orange and red water is above the threshold of {degrees.text(contents.header.limits.threshold)} °C.{averaged}",
  )
  draw_layers(edit svg, contents, slices)
  draw_hot_spells(edit svg, slices)
  draw_lift(edit svg, slices)
  draw_renewals(edit svg, contents, slices)
  draw_times(edit svg, slices, contents.record.heading.time_style)
  svg + "</svg>\n"
}

fn draw_layers(edit svg: Text, contents: Contents, slices: Slices) {
  axis = depth_axis(contents.header.span)
  palette = Palette.new(slices, contents.header.limits.threshold)
  paint_water(edit svg, slices, shown_levels(contents.record, axis), axis, palette)
  draw_axis(edit svg, axis, "Depth (m)")
  draw_legend(edit svg, palette)
}

fn depth_axis(span: Span) -> Axis {
  Axis { panel: page.layers, first: meters(span.top), last: meters(span.top + span.height) }
}

fn meters(millimeters: Int) -> F64 { F64(millimeters) / 1000.0 }

// The sensors that hang at one depth, by their places in the heading.
data Level { meters: F64, sensors: List<Int> }

// Returns the levels from the top one that ever works down to the bottom one.
fn shown_levels(record: Record, axis: Axis) -> List<Level> {
  var sensors_at = Map<Depth, List<Int>>()
  for at, sensor in record.heading.sensors { sensors_at.get_or_insert(sensor.depth, []).push(at) }

  depths = sensors_at.keys().sorted()
  working = Set.of(working_depths(record.heading.sensors, record.readings))
  first = depths.find_where(depth => working.has(depth)) else return []
  last = depths.find_last_where(depth => working.has(depth)) else return []
  var levels =
    depths[first..=last].map(depth => Level { meters: meters(depth), sensors: sensors_at[depth] })

  // A string with one depth fills the panel.
  lowest = levels[levels.size - 1]
  if lowest.meters < axis.last { levels.push(Level { ..lowest, meters: axis.last }) }
  levels
}

fn paint_water(edit svg: Text, slices: Slices, levels: [Level], axis: Axis, palette: Palette) {
  var outlines = Map<Int?, Text>()
  for x, slot in slices.columns {
    column = slot else continue
    water = levels.map(level => (level.meters, column.warmest(level.sensors)))
    for layer in layers.layers(water, palette.bands) {
      outlines.get_or_insert(layer.band, "").add(bar(x, axis.y(layer.top), axis.y(layer.bottom)))
    }
  }

  for band, outline in outlines {
    fill(edit svg, outline, band.map(it => palette.color(it)) else failed_color)
  }
}

const failed_color = "#8c8c8c"

// A chart's bands of temperature, and the lowest and the highest that it shows.
data Palette { bands: Bands, lowest: Int, highest: Int }

// The water's range of temperatures is cut into at most about this many bands.
const most_bands = 16.0

fn Palette.new(slices: Slices, threshold_ticks: Int) -> Palette {
  temperatures =
    slices.columns.flat_map(column => (column?.temperatures else []).filter_map(cell => cell))
  threshold = F64(threshold_ticks) / F64(degrees.ticks_per_degree)
  coolest = temperatures.min() else threshold
  warmest = temperatures.max() else threshold
  bands = Bands { threshold, interval: round_interval(max(warmest - coolest, 0.1) / most_bands) }
  Palette { bands, lowest: bands.of(coolest), highest: bands.of(warmest) }
}

// Colors darken away from the threshold: from orange to red above it, and in blues below.
fn Palette.color(self, band: Int) -> Text {
  if band >= 0 {
    lightest = max(@lowest, 0)
    shade([253, 190, 110], [190, 30, 40], band - lightest, max(@highest - lightest, 3))
  } else {
    lightest = min(@highest, -1)
    shade([214, 240, 240], [12, 52, 120], lightest - band, max(lightest - @lowest, 3))
  }
}

fn shade(light: [Int; 3], dark: [Int; 3], step: Int, steps: Int) -> Text {
  "#" + List.filled_by(3, at => (light[at] + (dark[at] - light[at]) * step / steps).hex(2)).join("")
}

fn draw_legend(edit svg: Text, palette: Palette) {
  label(edit svg, page.legend_x, F64(page.legend_title_y), "start", "°C")
  var y = page.legend_top
  for band in reverse palette.lowest..=palette.highest {
    fill(edit svg, swatch(y), palette.color(band))
    y += page.swatch_height
    label_swatch(edit svg, y, number(palette.bands.edge(band)))
  }

  y += page.swatch_height
  fill(edit svg, swatch(y), failed_color)
  label_swatch(edit svg, y + page.swatch_height / 2, "failed")
}

fn swatch(top: Int) -> Text {
  rectangle(page.legend_x, top, page.swatch_width, page.swatch_height)
}

fn label_swatch(edit svg: Text, y: Int, words: Str) {
  label(edit svg, page.swatch_label_x, F64(y + page.baseline_drop), "start", words)
}

fn draw_hot_spells(edit svg: Text, slices: Slices) {
  var marks = ""
  for x, is_hot in slices.hot {
    if is_hot {
      marks.add(bar(x, F64(page.strip.top), F64(page.strip.bottom())))
    }
  }

  words = if marks.is_empty() {
    "Hot spells: no reading is above the threshold at these times."
  } else {
    "Hot spells: a mark shows each column that holds a reading above the threshold."
  }

  caption(edit svg, page.strip_label_y, words)
  line(edit svg, frame(page.strip, page.strip_clearance))
  fill(edit svg, marks, "#a50f15")
}

fn draw_lift(edit svg: Text, slices: Slices) {
  var reach = 0.1
  for slot in slices.columns {
    if slot?.lifts is some(lifts) { reach = max(reach, max(-lifts.least, lifts.most)) }
  }

  axis = Axis { panel: page.lift, first: 1.1 * reach, last: -1.1 * reach }
  var outline = "", previous: (F64, F64)? = none
  for x, slot in slices.columns {
    ends = (slot?.lifts).map(lifts => (axis.y(lifts.most), axis.y(lifts.least)))
    if ends is some((top, bottom)) {
      // Each bar reaches the one before, so that a steep wave is an unbroken line.
      (last_top, last_bottom) = previous else (top, bottom)
      (from, to) = (min(top, last_bottom), max(bottom, last_top))
      outline.add(bar(x, from - page.half_line_width, to + page.half_line_width))
    }

    previous = ends
  }

  fill(edit svg, outline, "#1d5c96")
  draw_axis(edit svg, axis, "Lift (m)")
  caption(
    edit svg,
    page.lift_label_y,
    "How far waves lifted the profile, averaged over the string. The line stops with no profile or no working sensor. A triangle marks each new profile.",
  )

  if slices.hides_lift {
    caption(
      edit svg,
      page.footnote_y,
      "No lift is drawn where a gap between sensors is over twice as tall as the middle half of them, since such a gap gives false waves.",
    )
  }
}

fn draw_renewals(edit svg: Text, contents: Contents, slices: Slices) {
  size = page.triangle_size
  var marks = ""
  for renewal in contents.movement.renewals {
    stamp = contents.record.times[renewal.moment]
    if slices.start <= stamp <= slices.end {
      marks.add("M{time_x(slices, stamp)} {page.lift.top}l-{size / 2} -{size}h{size}z")
    }
  }

  fill(edit svg, marks, "#333333")
}

// In seconds.
const clock_intervals = [1, 5, 15, 60, 300, 900, 1_800, 3_600, 10_800, 21_600, 43_200, 86_400]

fn draw_times(edit svg: Text, slices: Slices, style: stamps.Style) {
  least = (slices.end - slices.start).ceil_div(6_000_000)
  seconds = clock_intervals.first_where(interval => interval >= least) else least.round_up(86_400)
  interval = seconds * 1_000_000

  // The marks are at round times of the record's own zone.
  offset = style.offset()
  round = (slices.start + offset).ceil_div(interval) * interval - offset
  for stamp in (if round > slices.end { slices.start } else { round })..=slices.end by interval {
    x = time_x(slices, Stamp(stamp))
    line(edit svg, "M{x} {page.lift.bottom()}v{page.tick_length}")
    label(edit svg, x, F64(page.times_y), "middle", stamps.text(Stamp(stamp), style))
  }
}

fn time_x(slices: Slices, stamp: Stamp) -> Int {
  left + (share(stamp, slices.start, slices.end) * F64(plot_width)).to_int_clamped(0, plot_width)
}

fn draw_axis(edit svg: Text, axis: Axis, title: Str) {
  Axis { panel, first, last } = axis
  line(edit svg, frame(panel))
  interval = round_interval((last - first).abs() * page.least_tick_spacing / F64(panel.height))
  var count = (min(first, last) / interval).ceil()
  while count * interval <= max(first, last) {
    y = axis.y(count * interval)
    line(edit svg, "M{left} {y.to_fixed(1)}h-{page.tick_length}")
    label(edit svg, page.tick_label_x, y + F64(page.baseline_drop), "end", number(count * interval))
    count += 1.0
  }

  middle = panel.top + panel.height / 2
  svg.add(
    "<text transform='translate({page.axis_title_x} {middle}) rotate(-90)' text-anchor='middle'>{title}</text>\n"
  )
}

// Returns 1, 2 or 5 times a power of ten, and no less than `least`.
fn round_interval(least: F64) -> F64 {
  power = F64(10).pow(least.log10().floor())
  power * ([1.0, 2.0, 5.0].first_where(factor => factor * power >= least) else 10.0)
}

// Adding 0 turns -0 into 0.
fn number(value: F64) -> Text { (value + 0.0).to_fixed(6).without_trailing_zeros() }

// The outline of a bar that's one column wide.
fn bar(x: Int, top: F64, bottom: F64) -> Text {
  "M{left + x} {top.to_fixed(1)}h1V{bottom.to_fixed(1)}h-1z"
}

// The outline around a panel.
fn frame(panel: Panel, clearance: Int = 0) -> Text {
  (width, height) = (plot_width + 2 * clearance, panel.height + 2 * clearance)
  rectangle(left - clearance, panel.top - clearance, width, height)
}

fn rectangle(x: Int, y: Int, width: Int, height: Int) -> Text {
  "M{x} {y}h{width}v{height}h-{width}z"
}

fn fill(edit svg: Text, outline: Str, color: Str) {
  svg.add("<path fill='{color}' shape-rendering='crispEdges' d='{outline}'/>\n")
}

fn line(edit svg: Text, outline: Str) {
  svg.add("<path fill='none' stroke='#333333' d='{outline}'/>\n")
}

fn label(edit svg: Text, x: Int, y: F64, anchor: Str, words: Str) {
  svg.add("<text x='{x}' y='{y.to_fixed(1)}' text-anchor='{anchor}'>{words}</text>\n")
}

// A line of text that begins at the panels' left edge.
fn caption(edit svg: Text, y: Int, words: Str) { label(edit svg, left, F64(y), "start", words) }
