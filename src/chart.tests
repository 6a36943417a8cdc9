import ./degrees { Reading }
import ./moorings { Visitor, archived, layered, renewed_at, swell, usual_limits }
import ./pictures { Picture, place }
import ./record { Depth, Heading, Record }

fn chart_of(record: Record) -> Text? { draw(archived(record), none, none) }

fn count_of(record: Record, piece: Str) -> Int { (chart_of(record) else "").count(piece) }

test "a chart has its threshold, its scales and a mark for each profile" {
  svg = chart_of(moorings.wavy(24, 61)) else ""
  expect svg.starts_with("<svg ") and svg.ends_with("</svg>\n")
  expect svg.contains("61 moments. Orange and red water is above the threshold of 27 °C.<")
  expect svg.contains(">3600<") and svg.contains(">28.5<") and svg.contains(">-2<")
  expect svg.count("l-4 -8h8z") == 1
}

const warning = "can hide a brief peak"

test "a short record's chart warns of a peak that it averages away" {
  // The last time is a year late, so the others share a column, whose mean is cool.
  var record = moorings.sampled(2, 20, (_, moment) => if moment == 5 { 31.0 } else { 25.0 })
  record.times[19] = Stamp(525_600 * minute)
  expect count_of(record, "#fdbe6e") == 0
  expect count_of(record, warning) == 1
}

type Power = Int where 0 <= it <= 6

test "however the moments are spaced, a chart shows a hot one or warns that it may not" (
  gaps: [Power; 6],
  hot: u8,
) {
  set_time_limit(120s)
  var record = moorings.sampled(2, 6, (_, moment) => if moment == hot % 6 { 27.5 } else { 25.0 })
  var seconds = 0
  for moment, power in gaps {
    seconds += 10.pow(power) - 1
    record.times[moment] = Stamp(seconds * 1_000_000)
  }

  svg = chart_of(record) else panic("there are moments")
  expect svg.contains("#fdbe6e") or svg.contains(warning)
}

test "only water above the threshold is orange, and only a failed sensor is gray" {
  // The legend has each color once more.
  (orange, gray) = ("#fdbe6e", failed_color)
  expect count_of(moorings.sampled(2, 2, (_, _) => 27.0), orange) == 0
  expect count_of(moorings.sampled(2, 2, (_, _) => 27.001), orange) == 2
  expect count_of(moorings.sampled(3, 2, (_, _) => 26.0), gray) == 1
  expect count_of(
    moorings.sampled(3, 2, (depth, _) => if depth == 2.0 { none } else { 26.0 }),
    gray,
  ) == 2
}

test "any record with a moment can be drawn" (
  depths: [Depth; 2],
  rows: [(Stamp, [Reading?; 2]); 3],
  count: u8,
) {
  set_time_limit(120s)
  var record = Record { heading: moorings.heading(depths, 7), times: [], readings: [] }
  for (stamp, row) in rows[..Int(count) % 4] {
    record.times.push(stamp)
    record.readings.extend(row)
  }

  svg = chart_of(record)
  expect (svg is none) == record.times.is_empty()
  expect not (svg else "").contains("NaN") and not (svg else "").contains("inf")
}

const minute = 60_000_000

fn picture_of(record: Record, from: Stamp? = none, to: Stamp? = none) -> Picture {
  pictures.read(draw(archived(record), from, to) else panic("there are moments"))
}

test "depth runs down the page, lift up it and time across it, each in even steps" {
  picture = picture_of(moorings.wavy(24, 61))
  expect place(picture.depths, 1.0) < place(picture.depths, 24.0)
  expect place(picture.depths, 24.0) < place(picture.lifts, 3.0)
  expect place(picture.lifts, 3.0) < place(picture.lifts, -3.0)
  expect place(picture.times, 0.0) < place(picture.times, 3600.0)
  for axis in [picture.depths, picture.lifts, picture.times] {
    expect axis.size >= 3
    for tick in axis {
      expect (place(axis, pictures.number(tick.label)) - tick.at).abs() <= 1.0
    }
  }
}

// Returns the same water, with its columns from the deepest up and its rows from the latest back.
fn backward(record: Record) -> Record {
  Record {
    heading: Heading { ..record.heading, sensors: record.heading.sensors.reversed() },
    times: record.times.reversed(),
    readings: record.readings.reversed(),
  }
}

test "the legend gives each sensor's temperature, at its depth and time" {
  wavy = moorings.wavy(24, 61)
  record = if each(false, true) { backward(wavy) } else { wavy }
  (from, to) = each((0, 60), (20, 45))
  picture = picture_of(record, Stamp(from * minute), Stamp(to * minute))
  edges = picture.legend.filter_map(swatch => swatch.label.to_float())

  // This allows for the tolerance, and for how far the water moves in a pixel.
  margin = 0.1
  for moment in from + 1..to {
    for meters in 1..=24 {
      temperature = layered(F64(meters) + swell(moment))
      band = picture.swatch_at(F64(moment), F64(meters)) else panic("there's water there")
      expect temperature > edges[band] - margin
      expect band == 0 or temperature < edges[band - 1] + margin
    }
  }
}

test "a single sensor's water is drawn too" {
  picture = picture_of(moorings.sampled(1, 11, (_, moment) => 26.5 + 0.1 * F64(moment)))
  expect picture.swatch_at(9.0, 1.5) is some(hot)
    and picture.swatch_at(1.0, 1.5) is some(cool)
    and hot < cool
}

test "a failed sensor doesn't hide a working one at the same depth" {
  var record = moorings.sampled(2, 11, (depth, _) => if depth == 1.0 { 30.0 } else { none })
  record.heading.sensors[1].depth = 1_000
  picture = picture_of(record)
  expect picture.swatch_at(5.0, 1.5) is some(at) and picture.legend[at].label != "failed"
}

test "a dead sensor just beyond the only working one isn't shown" {
  var record = moorings.by_sensor(2, 2, (sensor, _) => if sensor == 0 { 30.0 } else { none })
  record.heading = moorings.heading([5_000, each(4_500, 5_500, 6_000)], 3)

  // The legend has the only gray.
  expect count_of(record, failed_color) == 1
}

// The threshold is 27.
table Water | degrees: F64? {
  cool      | 20.0
  just_cool | 26.999
  equal     | 27.0
  just_hot  | 27.001
  hot       | 31.0
  failed    | none
}

// This is far from the threshold, so blending it with a little of its neighbor's keeps its side.
type PlainWater = Water where it is :cool | :hot | :failed

type Meters = Int where 1 <= it <= 3

test "a depth is hot if any sensor there is, and gray only if all have failed" (
  sensors: [(Meters, PlainWater); 5],
) {
  set_time_limit(120s)
  var record = moorings.by_sensor(5, 11, (sensor, _) => sensors[sensor].1.degrees)
  for at, (meters, _) in sensors { record.heading.sensors[at].depth = meters * 1_000 }
  working = sensors.filter(((_, water)) => water != :failed).map(((meters, _)) => meters)
  (top, bottom) = (working.min() else return, working.max() else return)

  picture = picture_of(record)
  for (meters, _) in sensors {
    for beside in [F64(meters) - 0.05, F64(meters) + 0.05] {
      if not (F64(top) < beside < max(F64(bottom), F64(top) + 0.5)) { continue }
      band = picture.swatch_at(5.0, beside) else panic("there's water there")
      edge = picture.legend[band].label.to_float()
      expect (edge is none) == not working.has(meters)
      expect ((edge else 0.0) >= 27.0) == sensors.has((meters, :hot))
    }
  }
}

// Returns what's drawn for one moment, which fills every column alike.
fn layers_of(sensors: [(Depth, Water)]) -> List<pictures.Bar> {
  var record = moorings.by_sensor(sensors.size, 1, (sensor, _) => sensors[sensor].1.degrees)
  record.heading = moorings.heading(sensors.map(((depth, _)) => depth), 3)
  picture_of(record).bars.filter(bar => bar.x == left)
}

test "the layers are those of the sensors from the top working one to the bottom one" {
  set_time_limit(120s)
  var sensors = List<(Depth, Water)>()
  for depth in [0, 500, 1_000, 1_250, 2_500] {
    if each(true, false) { sensors.push((Depth(depth), each(Water.hot, Water.failed))) }
  }

  if sensors.is_empty() { return }
  first = sensors.find_where(((_, water)) => water != :failed) else {
    expect layers_of(sensors).is_empty()
    return
  }

  last = sensors.find_last_where(((_, water)) => water != :failed) else panic("one works")
  expect layers_of(sensors) == layers_of(sensors[first..=last])
}

test "the legend is orange or red above the threshold, and blue below it" {
  legend = picture_of(moorings.wavy(24, 61)).legend
  expect legend.any(swatch => swatch.label == "27")
  for at, swatch in legend {
    expect swatch.color.size == 7 and legend.count(other => other.color == swatch.color) == 1
    expect at == 0 or legend[at - 1].top < swatch.top
    edge = swatch.label.to_float() else continue
    (red, blue) = (swatch.color[1..3], swatch.color[5..7])
    expect (red > blue) == (edge >= 27.0)
  }
}

// Whether the lift's line passes within some meters of a lift.
fn line_passes(picture: Picture, moment: Int, lift: F64, margin: F64) -> Bool {
  (top, bottom) = picture.line_at(F64(moment)) else return false
  top <= place(picture.lifts, lift - margin) and place(picture.lifts, lift + margin) <= bottom
}

test "the lift's line rises and falls with the real waves" {
  picture = picture_of(moorings.wavy(24, 100))
  for moment in 1..99 {
    expect line_passes(picture, moment, swell(moment), 0.25)
    expect not line_passes(picture, moment, swell(moment) + 1.0, 0.25)
    expect not line_passes(picture, moment, swell(moment) - 1.0, 0.25)
  }
}

test "where a column holds many moments, the line reaches their crests and troughs" {
  // A hundred moments are a second apart, so they share the first column.
  var record = moorings.wavy(24, 101)
  for moment in 0..100 { record.times[moment] = Stamp(moment * 1_000_000) }
  record.times[100] = 10_000 * minute

  picture = picture_of(record)
  expect line_passes(picture, 0, each(-2.8, 2.8), 0.25)
  expect not line_passes(picture, 0, each(-3.6, 3.6), 0.25)
}

test "a failed sensor is gray at its own depth and times, and a pause is blank" {
  var record = moorings.sampled(24, 60, (depth, moment) => {
    if depth == 2.0 and 10 <= moment <= 20 { none } else { layered(depth + swell(moment)) }
  })

  // Three intervals pass after the minute 29, and four after the minute 41.
  for moment, edit stamp in record.times {
    stamp = Stamp(stamp + (2 * Int(moment >= 30) + 3 * Int(moment >= 40)) * minute)
  }

  picture = picture_of(record)
  gray = picture.legend.find_where(swatch => swatch.label == "failed")
  expect picture.swatch_at(each(10.0, 20.0), each(1.6, 2.4)) == gray
  for (moment, meters) in [(8.0, 2.0), (22.0, 2.0), (15.0, 1.4), (15.0, 2.6), (15.0, 4.0)] {
    expect picture.swatch_at(moment, meters) != gray
  }

  expect picture.swatch_at(30.5, 3.0) is not none and picture.line_at(30.5) is not none
  expect picture.column(43.0).is_empty()
}

// Returns the columns that have water, in a chart of readings at these seconds.
fn painted(seconds: [Int], from: Int, to: Int) -> List<Int> {
  var record = moorings.sampled(2, seconds.size, (_, _) => 30.0)
  record.times = seconds.map(second => Stamp(second * 1_000_000))
  picture = picture_of(record, Stamp(from * 1_000_000), Stamp(to * 1_000_000))
  Set.of(picture.bars.map(bar => bar.x - left)).keys().sorted()
}

test "a chart of just a pause is blank between its ends" {
  expect painted([0, 60, 120, 2_592_000, 2_592_060], 120, 2_592_000) == [0, 1079]
}

test "a logger that changes its interval is charted at both" {
  seconds = List.filled_by(1_000, nth => nth * 600) + List.filled_by(300, nth => 599_401 + nth)
  expect painted(seconds, each(513_000, 0), 600_000).size == 1080
}

test "no lift is drawn while every sensor has failed" {
  record = moorings.sampled(24, 100, (depth, moment) => {
    if 60 <= moment < 80 { none } else { layered(depth + swell(moment)) }
  })

  expect picture_of(record).line_at(70.0) is none
}

test "no lift is drawn for a record that has no profile" {
  picture = picture_of(moorings.sampled(3, 20, (depth, _) => 28.0 - depth))
  expect picture.triangles.is_empty() and picture.line_at(10.0) is none
}

type Minute = Int where 0 <= it <= 160

test "a lift is drawn at just the moments that have a profile and a working sensor" (
  waves_begin: Minute,
  outage: (Minute, Minute),
  survivor: u8?,
) {
  set_time_limit(120s)
  record = moorings.sampled(12, 160, (depth, moment) => {
    has_failed = outage.0 <= moment < outage.1 and survivor.map(it => F64(it % 12 + 1)) != depth
    lift = if moment < waves_begin { 0.0 } else { swell(moment) }
    if has_failed { none } else { layered(depth + lift, 6.0) }
  })

  picture = picture_of(record)
  first_profile = renewed_at(archived(record)).first()
  for moment in 0..160 {
    is_measured =
      moment >= (first_profile else 160) and record.row(moment).any(cell => cell is not none)
    expect picture.has_line_near(F64(moment)) == is_measured
  }
}

const excuse = "No lift is drawn"

test "however far some sensors hang from the rest, a chart has no false waves, and says why if it has none" {
  set_time_limit(120s)

  // The string is 23 units tall, and its waves are 3.
  var record = moorings.wavy(24, 300)
  (unit, top) = (each(100, 1_000), 2_000_000)
  for at, edit sensor in record.heading.sensors { sensor.depth = Depth(top + at * unit) }

  (gap, is_below, minutes) = (each(10, 22, 30, 60, 120, 480), each(true, false), each(300, 150))
  for nth in 1..=each(1, 3) {
    depth = Depth(top + unit * if is_below { 23 + nth * gap } else { -nth * gap })
    record = moorings.with_visitor(record, Visitor { depth, start: 0, minutes })
  }

  contents = archived(record)
  svg = draw(contents, none, none) else panic("there are moments")
  picture = pictures.read(svg)
  reach = F64(10 * unit) / 1000.0
  var is_any_hidden = false
  for moment, coded in contents.movement.lifts {
    if picture.line_at(F64(moment)) is some((crest, trough)) {
      expect place(picture.lifts, reach) <= crest and trough <= place(picture.lifts, -reach)
    }

    if coded is not none and not picture.has_line_near(F64(moment)) { is_any_hidden = true }
  }

  expect svg.contains(excuse) == is_any_hidden
  expect gap > 22 or not is_any_hidden
}

test "a lift is only excused in the times that lack it, below their labels and on the page" {
  visitor = Visitor { depth: 60_000, start: 0, minutes: 100 }
  record = moorings.with_visitor(moorings.changing(24, 400, 200), visitor)
  contents = archived(record)
  expect not (draw(contents, 200 * minute, none) else panic("there are moments")).contains(excuse)

  svg = draw(contents, none, none) else panic("there are moments")
  expect svg.contains("y='740.0' text-anchor='middle'>0<") and svg.contains(" height=\"760\"")
  expect svg.contains("y='755.0' text-anchor='start'>{excuse}")
  expect pictures.read(svg).line_at(50.0) is none and pictures.read(svg).line_at(250.0) is not none
}

test "a triangle marks the time of each new profile that's in the range" {
  record = moorings.changing(24, 400, 200)
  (from, renewals) = each((0, [0, 200][..]), (150, [200][..]))
  picture = picture_of(record, Stamp(from * minute))
  expect picture.triangles.size == renewals.size
  for at, moment in renewals {
    expect (picture.triangles[at] - place(picture.times, F64(moment * 60))).abs() <= 2.0
  }
}

test "times are marked at round times of the record's own zone" {
  var record = moorings.sampled(2, 301, (_, _) => 26.0)
  record.heading.time_style = :calendar(false, 345)
  times = picture_of(record).times
  expect times.map(tick => tick.label)
    == ["06", "07", "08", "09", "10"].map(hour => "1970-01-01T{hour}:00:00+05:45")

  // The record begins at 05:45, and the plot is 1,080 pixels for 300 minutes.
  expect times[0].at == F64(left + 54)
}

fn strip_of(picture: Picture) -> pictures.Strip { picture.strip else panic("there's a strip") }

fn marked_columns(picture: Picture) -> List<Int> {
  strip_of(picture).marks.map(mark => mark.x - left)
}

test "a string that never works has a strip with no marks" {
  picture = picture_of(moorings.sampled(3, 6, (_, _) => none))
  expect marked_columns(picture).is_empty()
  expect strip_of(picture).label.contains("no reading is above the threshold")
}

// These are so near each other, or so far apart, that some share a column and some don't.
const odd_seconds = [0, 1, 2, 40, 50, 700, 50_001, 99_950, 99_999, 100_003]

type Nth = Int where 0 <= it < 10

test "just the columns that hold a reading above the threshold are marked" (
  rows: [(Nth, [Water; 3]); 6],
  from: Nth?,
  to: Nth?,
) {
  set_time_limit(120s)
  var record = moorings.by_sensor(3, 6, (sensor, moment) => rows[moment].1[sensor].degrees)
  record.times = rows.map(((nth, _)) => Stamp(odd_seconds[nth] * 1_000_000))
  record.heading.sensors[2].depth = 2_000

  charted = rows.filter(((nth, _)) => (from else 0) <= nth <= (to else 9))
  seconds = charted.map(((nth, _)) => odd_seconds[nth])
  (start, end) = (seconds.min() else return, seconds.max() else return)
  var expected = Set<Int>()
  for at, (_, waters) in charted {
    if not waters.has(:just_hot) and not waters.has(:hot) { continue }
    if start == end {
      for x in 0..1080 { expected.add(x) }
    } else {
      // The first and last times have the end columns, and any other has the nearest.
      expected.add((2 * 1079 * (seconds[at] - start) + end - start) / (2 * (end - start)))
    }
  }

  picture = picture_of(
    record,
    from.map(nth => Stamp(odd_seconds[nth] * 1_000_000)),
    to.map(nth => Stamp(odd_seconds[nth] * 1_000_000)),
  )
  expect marked_columns(picture) == expected.keys().sorted()
  expect strip_of(picture).label.contains("no reading is above the threshold")
    == expected.is_empty()
}

test "a mark is below its own water, and none is below water that's only blended" {
  picture =
    picture_of(moorings.sampled(2, 61, (_, moment) => if moment is 20 | 21 { 30.0 } else { 25.0 }))
  marks = strip_of(picture).marks
  expect marks.size == 2
  for at, mark in marks {
    expect (F64(mark.x) - place(picture.times, F64((20 + at) * 60))).abs() <= 1.0
  }

  expect picture.swatch_at(20.5, 1.5) == 0
}

test "a mark is tall, and clear of its frame and of all the other bars" {
  // The water at the top is always hot, so the end columns are marked.
  picture = picture_of(moorings.wavy(24, 61))
  (frame, marks) = (strip_of(picture).frame, strip_of(picture).marks)
  expect marks.size == 61
  for mark in marks {
    expect mark.bottom - mark.top >= 16.0
    expect frame.left + 1.0 <= F64(mark.x) and F64(mark.x + 1) <= frame.right - 1.0
    expect frame.top + 1.0 <= mark.top and mark.bottom <= frame.bottom - 1.0
  }

  // This leaves room for the labels.
  expect picture.bars.all(bar => bar.bottom < frame.top - 25.0 or bar.top > frame.bottom + 25.0)
}

const saved_month: [u8] = embed "../test/archives/month.reef"

test "an archive that was saved earlier gets the strip" {
  picture =
    pictures.read(draw(archive.unpack(saved_month), none, none) else panic("it has moments"))
  expect not strip_of(picture).marks.is_empty()
}
