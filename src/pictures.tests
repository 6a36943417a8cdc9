// Reads a chart's SVG back as a person would, by its own scales and legend. It shares nothing with
// the code that draws one.

// A mark on an axis: its place on the page, and the text beside it.
pub data Tick { at: F64, label: Text }

// A filled bar that's one pixel wide.
pub data Bar { color: Text, x: Int, top: F64, bottom: F64 }

// A color in the legend. Its label is at its bottom edge, and is the band's coolest temperature.
pub data Swatch { color: Text, top: F64, label: Text }

// The frame around a panel.
pub data Frame { left: F64, top: F64, right: F64, bottom: F64 }

// The strip of hot spells: its label, the frame below that, and the bars that begin inside that.
pub data Strip { label: Text, frame: Frame, marks: List<Bar> }

pub data Picture {
  depths: List<Tick> = [],
  lifts: List<Tick> = [],
  times: List<Tick> = [],
  bars: List<Bar> = [],  // All but the strip's.
  strip: Strip? = none,
  legend: List<Swatch> = [],
  triangles: List<F64> = [],  // How far across the page each is.
}

pub fn read(svg: Str) -> Picture {
  var picture = Picture {}, ticks = List<Tick>(), frames = List<Frame>()
  lines = svg.lines()
  for at, line in lines {
    if line.contains(">Depth (m)<") { picture.depths = replace(edit ticks, []) }
    if line.contains(">Lift (m)<") { picture.lifts = replace(edit ticks, []) }
    if not line.starts_with("<path") { continue }

    (color, next) = (attribute(line, "fill"), lines[at + 1])
    for shape in attribute(line, "d").split('M').list()[1..] {
      numbers = shape.split_in(separators).filter_map(word => word.to_float())
      (x, y) = (numbers[0], numbers[1])
      if shape.ends_with("h-5") {
        expect (number(attribute(next, "y")) - y).abs() < 5.0
        ticks.push(Tick { at: y, label: content(next) })
      } else if shape.ends_with("v5") {
        expect number(attribute(next, "x")) == x
        picture.times.push(Tick { at: x, label: content(next) })
      } else if shape.ends_with("h18v20h-18z") {
        edge = if content(next) == "failed" { y + 10.0 } else { y + 20.0 }
        expect (number(attribute(next, "y")) - edge).abs() < 5.0
        picture.legend.push(Swatch { color, top: y, label: content(next) })
      } else if shape.ends_with("l-4 -8h8z") {
        picture.triangles.push(x)
      } else if shape.contains("h1V") {
        picture.bars.push(Bar { color, x: pixel(x), top: y, bottom: numbers[3] })
      } else if color == "none" {
        frames.push(Frame { left: x, top: y, right: x + numbers[2], bottom: y + numbers[3] })
      }
    }
  }

  if lines.first_where(line => line.contains(">Hot spells")) is some(label) {
    y = number(attribute(label, "y"))
    frame = frames.first_where(each => y < each.top < y + 15.0) else panic("it labels a frame")
    marks = picture.bars.filter(bar => frame.top <= bar.top <= frame.bottom)
    picture.bars.retain(bar => not marks.has(bar))
    picture.strip = Strip { label: content(label), frame, marks }
  }

  picture
}

const separators = ascii_set(" hlvVz")

fn attribute(element: Str, name: Str) -> Str {
  (element.cut_text(" {name}='").1 else panic("{element} has a {name}")).cut('\'').0
}

fn content(element: Str) -> Str {
  (element.cut('>').1 else panic("it's an element")).cut('<').0
}

pub fn number(text: Str) -> F64 { text.to_float() else panic("{text} is a number") }

fn pixel(x: F64) -> Int { x.floor().to_int() else panic("it's on the page") }

// Returns where a value is on the page, by the first and last of an axis's ticks.
pub fn place(axis: [Tick], value: F64) -> F64 {
  (first, last) = (axis[0], axis[axis.size - 1])
  share = (value - number(first.label)) / (number(last.label) - number(first.label))
  first.at + share * (last.at - first.at)
}

// The bars above a time, in a chart whose times are seconds.
pub fn Picture.column(self, minute: F64) -> List<Bar> {
  x = pixel(place(@times, minute * 60.0))
  @bars.filter(bar => bar.x == x)
}

// Returns the position in the legend of the color that's there, or none if the page is blank.
pub fn Picture.swatch_at(self, minute: F64, meters: F64) -> Int? {
  y = place(@depths, meters)
  bars = @column(minute)
  bar = try bars.first_where(each => each.top - 0.1 <= y <= each.bottom + 0.1)
  @legend.find_where(swatch => swatch.color == bar.color) else panic("the legend has each color")
}

// Returns the top and bottom of the lift's line, whose color isn't in the legend.
pub fn Picture.line_at(self, minute: F64) -> (F64, F64)? {
  bars = @column(minute)
  bar = try bars.first_where(each => not @legend.any(swatch => swatch.color == each.color))
  (bar.top, bar.bottom)
}

// Whether any of the lift's line is within two pixels of a time.
pub fn Picture.has_line_near(self, minute: F64) -> Bool {
  x = pixel(place(@times, minute * 60.0))
  @bars.any(bar => (bar.x - x).abs() <= 2 and not @legend.any(swatch => swatch.color == bar.color))
}
