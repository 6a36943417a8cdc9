// Draws an archive as SVG: the layers by depth and time, and below them the hot spells and the lift
// that was coded. Only numbers and times go into it, so there's nothing to escape.
import ./archive { Contents }
import ./degrees
import ./layers { Bands }
import ./record { working_depths }
import ./scales { share }
import ./slices { Slices }
import ./stamps { Stamp }

const page_width = 1280
const page_height = 760
const left = 90
const plot_width = 1080

// A panel's place on the page, and the values at its top and bottom edges.
data Panel { top: Int, height: Int, first: F64, last: F64 }

fn Panel.y(self, value: F64) -> F64 {
  F64(@top) + F64(@height) * (value - @first) / (@last - @first)
}

// Returns none if there's no moment to draw.
pub fn draw(contents: Contents, from: Stamp?, to: Stamp?) -> Text? {
  slices = try Slices.new(contents, from, to, plot_width)
  var svg = """
    <svg xmlns="http://www.w3.org/2000/svg" width="{page_width}" height="{page_height}" viewBox="0 0 {page_width} {page_height}" font-family="sans-serif" font-size="13">
    <rect width="{page_width}" height="{page_height}" fill="white"/>
    <text x="{left}" y="30" font-size="20">Water layers</text>

    """

  averaged = if slices.is_averaged {
    " Each column shows a mean, which can hide a brief peak."
  } else {
    ""
  }

  label(
    edit svg,
    left,
    52.0,
    "start",
    "{slices.moment_count.with_noun("moment", "moments")}. Orange and red water is above the threshold of {degrees.text(contents.header.limits.threshold)} °C.{averaged}",
  )
  draw_layers(edit svg, contents, slices)
  draw_hot_spells(edit svg, slices)
  lift_panel = draw_lift(edit svg, slices)
  draw_renewals(edit svg, contents, slices, lift_panel)
  draw_times(edit svg, slices, contents.record.heading.time_style, lift_panel)
  svg + "</svg>\n"
}

const failed_color = "#8c8c8c"

fn draw_layers(edit svg: Text, contents: Contents, slices: Slices) {
  // The span reaches below a lone working depth, so it can't say which sensors to show.
  span = contents.header.span
  working = working_depths(contents.record.heading.sensors, contents.record.readings)
  ends = (working.min(), working.max())
  var sensors_at = Map<Int, List<Int>>()
  for at, sensor in contents.record.heading.sensors {
    if ends is (some(top), some(bottom)) and top <= sensor.depth <= bottom {
      sensors_at.get_or_insert(sensor.depth, []).push(at)
    }
  }

  var hung = sensors_at.map((depth, sensors) => (F64(depth) / 1000.0, sensors))
  hung.sort_by(((depth, _)) => depth)
  panel = Panel {
    top: 68,
    height: 420,
    first: F64(span.top) / 1000.0,
    last: F64(span.top + span.height) / 1000.0,
  }

  // A string with one depth fills the panel.
  if hung.last() is some((depth, sensors)) and depth < panel.last {
    hung.push((panel.last, sensors))
  }

  temperatures =
    slices.columns.flat_map(column => (column?.temperatures else []).filter_map(cell => cell))
  threshold = F64(contents.header.limits.threshold) / F64(degrees.ticks_per_degree)
  coolest = temperatures.min() else threshold
  warmest = temperatures.max() else threshold
  bands = Bands { threshold, interval: round_interval(max(warmest - coolest, 0.1) / 16.0) }

  var outlines = Map<Int?, Text>()
  for x, slot in slices.columns {
    column = slot else continue
    water = hung.map(((depth, sensors)) => (depth, column.warmest(sensors)))
    for layer in layers.layers(water, bands) {
      outlines.get_or_insert(layer.band, "").add(bar(x, panel.y(layer.top), panel.y(layer.bottom)))
    }
  }

  shown = (bands.of(coolest), bands.of(warmest))
  for band, outline in outlines {
    fill(edit svg, outline, band.map(it => color(it, shown)) else failed_color)
  }

  draw_axis(edit svg, panel, "Depth (m)")
  draw_legend(edit svg, panel, bands, shown)
}

// `shown` is the lowest and the highest band.
fn color(band: Int, shown: (Int, Int)) -> Text {
  if band >= 0 {
    shade([253, 190, 110], [190, 30, 40], band - max(shown.0, 0), max(shown.1 - max(shown.0, 0), 3))
  } else {
    shade(
      [214, 240, 240],
      [12, 52, 120],
      min(shown.1, -1) - band,
      max(min(shown.1, -1) - shown.0, 3),
    )
  }
}

fn shade(light: [Int; 3], dark: [Int; 3], step: Int, steps: Int) -> Text {
  "#" + List.filled_by(3, at => (light[at] + (dark[at] - light[at]) * step / steps).hex(2)).join("")
}

fn draw_legend(edit svg: Text, panel: Panel, bands: Bands, shown: (Int, Int)) {
  x = left + plot_width + 20
  label(edit svg, x, F64(panel.top + 10), "start", "°C")
  var y = F64(panel.top + 26)
  for band in reverse shown.0..=shown.1 {
    fill(edit svg, "M{x} {y}h18v20h-18z", color(band, shown))
    y += 20.0
    label(edit svg, x + 24, y + 4.0, "start", number(bands.edge(band)))
  }

  fill(edit svg, "M{x} {y + 20.0}h18v20h-18z", failed_color)
  label(edit svg, x + 24, y + 34.0, "start", "failed")
}

fn draw_hot_spells(edit svg: Text, slices: Slices) {
  (top, height) = (524, 20)
  var marks = ""
  for x, is_hot in slices.hot {
    if is_hot { marks.add(bar(x, F64(top), F64(top + height))) }
  }

  words = if marks.is_empty() {
    "Hot spells: no reading is above the threshold at these times."
  } else {
    "Hot spells: a mark shows each column that holds a reading above the threshold."
  }

  label(edit svg, left, F64(top - 10), "start", words)

  // The frame stands clear, or it would hide a mark in the first or the last column.
  line(edit svg, "M{left - 3} {top - 3}h{plot_width + 6}v{height + 6}h-{plot_width + 6}z")
  fill(edit svg, marks, "#a50f15")
}

fn draw_lift(edit svg: Text, slices: Slices) -> Panel {
  var reach = 0.1
  for slot in slices.columns {
    if slot?.lifts is some(lifts) { reach = max(reach, max(-lifts.least, lifts.most)) }
  }

  panel = Panel { top: 590, height: 130, first: 1.1 * reach, last: -1.1 * reach }
  var outline = "", previous: (F64, F64)? = none
  for x, slot in slices.columns {
    ends = (slot?.lifts).map(lifts => (panel.y(lifts.most), panel.y(lifts.least)))
    if ends is some((top, bottom)) {
      // Each bar reaches the one before, so that a steep wave is an unbroken line.
      (last_top, last_bottom) = previous else (top, bottom)
      outline.add(bar(x, min(top, last_bottom) - 0.6, max(bottom, last_top) + 0.6))
    }

    previous = ends
  }

  fill(edit svg, outline, "#1d5c96")
  draw_axis(edit svg, panel, "Lift (m)")
  label(
    edit svg,
    left,
    F64(panel.top - 16),
    "start",
    "How far waves lifted the profile, averaged over the string. The line stops with no profile or no working sensor. A triangle marks each new profile.",
  )

  if slices.hides_lift {
    label(
      edit svg,
      left,
      F64(panel.top + panel.height + 35),
      "start",
      "No lift is drawn where a gap between sensors is over twice as tall as the middle half of them, since such a gap gives false waves.",
    )
  }

  panel
}

fn draw_renewals(edit svg: Text, contents: Contents, slices: Slices, panel: Panel) {
  var marks = ""
  for renewal in contents.movement.renewals {
    stamp = contents.record.times[renewal.moment]
    if slices.start <= stamp <= slices.end {
      marks.add("M{time_x(slices, stamp)} {panel.top}l-4 -8h8z")
    }
  }

  fill(edit svg, marks, "#333333")
}

// In seconds.
const clock_intervals = [1, 5, 15, 60, 300, 900, 1_800, 3_600, 10_800, 21_600, 43_200, 86_400]

fn draw_times(edit svg: Text, slices: Slices, style: stamps.Style, panel: Panel) {
  least = (slices.end - slices.start).ceil_div(6_000_000)
  seconds = clock_intervals.first_where(interval => interval >= least) else least.round_up(86_400)
  interval = seconds * 1_000_000

  // The marks are at round times of the record's own zone.
  offset = style.offset()
  round = (slices.start + offset).ceil_div(interval) * interval - offset
  y = panel.top + panel.height
  for stamp in (if round > slices.end { slices.start } else { round })..=slices.end by interval {
    x = time_x(slices, Stamp(stamp))
    line(edit svg, "M{x} {y}v5")
    label(edit svg, x, F64(y + 20), "middle", stamps.text(Stamp(stamp), style))
  }
}

fn time_x(slices: Slices, stamp: Stamp) -> Int {
  left + (share(stamp, slices.start, slices.end) * F64(plot_width)).to_int_clamped(0, plot_width)
}

fn draw_axis(edit svg: Text, panel: Panel, title: Str) {
  line(edit svg, "M{left} {panel.top}h{plot_width}v{panel.height}h-{plot_width}z")
  interval = round_interval((panel.last - panel.first).abs() * 25.0 / F64(panel.height))
  var count = (min(panel.first, panel.last) / interval).ceil()
  while count * interval <= max(panel.first, panel.last) {
    y = panel.y(count * interval)
    line(edit svg, "M{left} {y.to_fixed(1)}h-5")
    label(edit svg, left - 8, y + 4.0, "end", number(count * interval))
    count += 1.0
  }

  middle = panel.top + panel.height / 2
  svg.add(
    "<text transform='translate(22 {middle}) rotate(-90)' text-anchor='middle'>{title}</text>\n"
  )
}

// Returns 1, 2 or 5 times a power of ten, and no less than `least`.
fn round_interval(least: F64) -> F64 {
  power = F64(10).pow(least.log10().floor())
  power * ([1.0, 2.0, 5.0].first_where(factor => factor * power >= least) else 10.0)
}

// Adding 0 turns -0 into 0.
fn number(value: F64) -> Text { (value + 0.0).to_fixed(6).without_trailing_zeros() }

// The outline of a bar that's one column wide.
fn bar(x: Int, top: F64, bottom: F64) -> Text {
  "M{left + x} {top.to_fixed(1)}h1V{bottom.to_fixed(1)}h-1z"
}

fn fill(edit svg: Text, outline: Str, color: Str) {
  svg.add("<path fill='{color}' shape-rendering='crispEdges' d='{outline}'/>\n")
}

fn line(edit svg: Text, outline: Str) {
  svg.add("<path fill='none' stroke='#333333' d='{outline}'/>\n")
}

fn label(edit svg: Text, x: Int, y: F64, anchor: Str, words: Str) {
  svg.add("<text x='{x}' y='{y.to_fixed(1)}' text-anchor='{anchor}'>{words}</text>\n")
}
