// Reads an SVG sheet as a browser would: what is where, and in which style. It shares no code with
// the program.
import vectors { Vec2 }
import ./fonts

// A rectangle's points are two opposite corners, and a path's radius is half of its width.
pub data Element {
  tag: Text,
  classes: List<Text>,
  points: List<Vec2<F64>>,
  radius: F64,
  words: Text,
}

pub fn Element.is_any(self, names: [Str]) -> Bool { names.any(name => @classes.has(name)) }

// Points along a line, at most two units apart.
pub fn Element.dots(self) -> List<Vec2<F64>> {
  var dots = List<Vec2<F64>>()
  for at, to in @points[1..] {
    steps = 1 + ((to - @points[at]).length().to_int() else panic("a line is finite")) / 2
    for step in 0..=steps { dots.push(@points[at].mix(to, F64(step) / F64(steps))) }
  }

  dots
}

fn attribute(line: Str, name: Str) -> Text? { (try line.cut_text(" {name}='").1).cut('\'').0 }
fn number(digits: Str?) -> F64 { digits?.to_float() else panic("expected a number") }

fn pair(line: Str, x: Str, y: Str) -> Vec2<F64> {
  Vec2 { x: number(attribute(line, x)), y: number(attribute(line, y)) }
}

// The sheets have one element on each line.
fn read_element(line: Str) -> Element {
  tag = line[1..].cut(' ').0
  points: List<Vec2<F64>> = match tag {
    "circle" => [pair(line, "cx", "cy")]
    "text" => [pair(line, "x", "y")]
    "rect" => [pair(line, "x", "y"), pair(line, "x", "y") + pair(line, "width", "height")]
    else => (attribute(line, "points") else attribute(line, "d") else "").trim_prefix("M")
      .words()
      .map(point => Vec2 { x: number(point.cut(',').0), y: number(point.cut(',').1) })
  }

  radius = match tag {
    "circle" => number(attribute(line, "r"))
    "path" => number(attribute(line, "stroke-width")) / 2
    else => 0.0
  }

  Element {
    tag,
    classes: classes(line),
    points,
    radius,
    words: (line.cut('>').1 else "").cut('<').0,
  }
}

fn classes(line: Str) -> List<Text> {
  (attribute(line.first_bytes(60), "class") else "").words().map(name => "{name}")
}

// In the order that they're drawn, so the last is on top.
pub fn elements(sheet: Str, class: Str) -> List<Element> {
  sheet.lines().filter(line => classes(line).has(class)).map(read_element)
}

pub fn words(sheet: Str, class: Str) -> List<Text> {
  elements(sheet, class).map(text => text.words)
}

// One property of one selector, such as `fill` of `text.motor`.
data Rule { tag: Text, classes: List<Text>, property: Text, value: Text }

fn read_rules(style: Str) -> List<Rule> {
  var rules = List<Rule>()
  for line in style.lines() {
    (selectors, some(body)) = line.cut_text(" \{ ") else continue
    for selector in selectors.split_text(", ") {
      names = selector.split('.').map(name => "{name}")
      for setting in body.trim_suffix(" }").split_text("; ") {
        (property, some(value)) = setting.cut_text(": ") else panic("a setting has no value")
        rules.push(Rule { tag: names[0], classes: names[1..], property, value })
      }
    }
  }

  rules
}

// The picture's elements are in its own units, and the rest are in the page's.
pub data View {
  extent: Vec2<F64>,
  rules: List<Rule>,
  offset: Vec2<F64>,
  scale: F64,
  picture: List<Element>,
  rest: List<Element>,
}

fn between(text: Str, start: Str, end: Str) -> Text {
  (text.cut_text(start).1 else panic("a part of the sheet is missing")).cut_text(end).0
}

pub fn View.new(sheet: Str) -> View {
  extent = pair(sheet, "width", "height")
  if attribute(sheet, "viewBox") != "0 0 {extent.x} {extent.y}" { panic("the page is cropped") }

  shift = between(sheet, "translate(", ")")
  rest = between(sheet, "height='100%'/>\n", "<g ") + between(sheet, "</g>\n", "</svg>")
  View {
    extent,
    rules: read_rules(between(sheet, "<style>", "</style>")),
    offset: Vec2 { x: number(shift.cut(' ').0), y: number(shift.cut(' ').1) },
    scale: number(between(sheet, "scale(", ")")),
    picture: between(sheet, ")'>\n", "</g>").lines().map(read_element),
    rest: rest.lines().map(read_element),
  }
}

// The most specific rule wins, and of those the latest.
pub fn View.style(self, element: Element, property: Str) -> Text? {
  rules = @rules.filter(rule => {
    rule.property == property
      and (rule.tag == "" or rule.tag == element.tag)
      and rule.classes.all(class => element.classes.has(class))
  })

  rules.sorted_by(rule => (rule.classes.size, rule.tag != "")).last()?.value
}

// The red, green and blue in an element's "fill" or "stroke".
fn View.channels(self, element: Element, property: Str) -> (Int, Int, Int) {
  hex = @style(element, property)?.strip_prefix("#") else panic("a part has no color")
  rgb = Int(hex.parse_digits(16) else panic("a color isn't a number"))
  if hex.size == 3 { return (rgb / 256 * 17, rgb / 16 % 16 * 17, rgb % 16 * 17) }
  (rgb / 65536, rgb / 256 % 256, rgb % 256)
}

// How it would print in gray, from 0 for black to 255 for white.
pub fn View.lightness(self, element: Element, property: Str) -> Int {
  (red, green, blue) = @channels(element, property)
  (30 * red + 59 * green + 11 * blue) / 100
}

pub type Color = red | orange | blue | other

// What a person would call it.
pub fn View.color(self, element: Element, property: Str) -> Color {
  (red, green, blue) = @channels(element, property)
  if blue > red + 40 and blue > green > red { return :blue }
  if red <= blue + 40 { return :other }

  // From red to yellow, the hue goes from 0 to 60 degrees.
  match 60 * (green - blue) / (red - blue) {
    -10..=10 => :red
    20..=38 => :orange
    else => :other
  }
}

pub fn View.font_size(self, text: Element) -> F64 {
  font = @style(text, "font-size") else @style(text, "font") else ""
  number(font.words().filter_map(word => word.strip_suffix("px")).first())
}

pub data Frame { low: Vec2<F64>, high: Vec2<F64> }

pub fn Frame.holds(self, other: Frame) -> Bool {
  @low.x <= other.low.x
    and @low.y <= other.low.y
    and other.high.x <= @high.x
    and other.high.y <= @high.y
}

pub fn Frame.overlaps(self, other: Frame) -> Bool {
  @low.x < other.high.x
    and other.low.x < @high.x
    and @low.y < other.high.y
    and other.low.y < @high.y
}

pub fn Frame.nearest(self, point: Vec2<F64>) -> Vec2<F64> { point.max(@low).min(@high) }

pub fn Frame.distance(self, other: Frame) -> F64 {
  (@low - other.high).max(other.low - @high).max(Vec2.zero()).length()
}

// The upright rectangle around an element.
pub fn View.frame(self, element: Element) -> Frame {
  if element.tag == "text" { return @text_frame(element) }

  var low = element.points[0], high = element.points[0]
  for point in element.points {
    low = low.min(point)
    high = high.max(point)
  }

  reach = Vec2 { x: element.radius, y: element.radius }
  Frame { low: low - reach, high: high + reach }
}

// It holds the words in either font. The sheets put the baseline 0.35 of the type's size below `y`.
fn View.text_frame(self, text: Element) -> Frame {
  is_bold = (@style(text, "font-weight") else @style(text, "font") else "").contains("bold")
  height = fonts.above_baseline + fonts.below_baseline(text.words)
  extent = Vec2 { x: fonts.width(text.words, is_bold), y: height } * @font_size(text)
  part_before = match @style(text, "text-anchor") else "start" {
    "middle" => 0.5
    "end" => 1.0
    else => 0.0
  }

  low = text.points[0]
    - Vec2 { x: extent.x * part_before, y: (fonts.above_baseline - 0.35) * @font_size(text) }
  Frame { low, high: low + extent }
}

pub fn View.frame_on_page(self, pictured: Element) -> Frame {
  Frame { low, high } = @frame(pictured)
  Frame { low: @offset + low * @scale, high: @offset + high * @scale }
}
