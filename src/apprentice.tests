// Answers a question from its SVG alone, as an apprentice would. It shares no code with the
// program.
import vectors { Vec2 }
import ./browser { Element, elements }

pub data Wheel { axle: Text, center: Vec2<F64>, radius: F64, size: Int, teeth: List<Vec2<F64>> }

pub fn Wheel.is_gear(self) -> Bool { not @teeth.is_empty() }
pub fn Wheel.beyond_rim(self, point: Vec2<F64>) -> F64 { (point - @center).length() - @radius }

// Wheels are in the order that they're drawn, so the last is on top.
pub fn wheel_under(wheels: [Wheel], point: Vec2<F64>) -> Int {
  wheels.find_last_where(wheel => wheel.beyond_rim(point) < 0) else panic("no wheel is there")
}

// The shape of each wheel, in the same order as a Reading's `wheels`.
pub fn wheel_shapes(sheet: Str) -> List<Element> {
  elements(sheet, "gear") + elements(sheet, "pulley")
}

fn read_wheels(sheet: Str) -> List<Wheel> {
  letters = elements(sheet, "letter")
  var wheels = List<Wheel>()
  for shape in wheel_shapes(sheet) {
    center = Vec2 { x: shape.points.sum(point => point.x), y: shape.points.sum(point => point.y) }
      / F64(shape.points.size)
    hub = letters.first_where(letter => (letter.points[0] - center).length() < 1)
      else panic("a wheel has no letter")
    tip = shape.points.map(point => (point - center).length()).max_by(reach => reach) else 0.0
    teeth: List<Vec2<F64>> = if shape.points.size > 1 { shape.points } else { [] }
    wheels.push(Wheel { axle: hub.words, center, radius: tip + shape.radius, size: 0, teeth })
  }

  for label in elements(sheet, "size") {
    edit wheel = wheels[wheel_under(wheels, label.points[0])]
    digits = if wheel.is_gear() {
      label.words.strip_suffix("T")
    } else {
      label.words.strip_prefix("Ø")
    }

    wheel.size = digits?.to_int() else panic("a label is on the wrong kind of wheel")
  }

  wheels
}

// The shaft runs from `tail` to `neck`, and the head from there to `tip`.
pub data Arrow { tail: Vec2<F64>, neck: Vec2<F64>, tip: Vec2<F64> }

// Goes by the heads, as a person does, and not by the order of the points in the file.
pub fn arrows(sheet: Str, class: Str) -> List<Arrow> {
  parts = elements(sheet, class)
  shafts = parts.filter(part => part.classes.has("shaft"))
  heads = parts.filter(part => part.classes.has("head"))
  if shafts.size != heads.size { panic("an arrow has no head, or no shaft") }
  List.filled_by(heads.size, at => read_arrow(shafts[at].points, heads[at].points))
}

fn read_arrow(shaft: [Vec2<F64>], head: [Vec2<F64>]) -> Arrow {
  // The tip is the corner that faces the shortest side.
  sides = [(head[0], head[1], head[2]), (head[1], head[2], head[0]), (head[2], head[0], head[1])]
  (tip, a, b) = sides.min_by(side => (side.1 - side.2).length()) else panic("there are sides")
  neck = a.mix(b, 0.5)

  inward = if (shaft[0] - neck).length() < 1 { shaft.reversed() } else { copy shaft }
  if (inward[inward.size - 1] - neck).length() >= 1 { panic("an arrow's head is off its shaft") }
  if (tip - neck).dot(neck - inward[inward.size - 2]) <= 0 { panic("an arrow's head is backward") }
  Arrow { tail: inward[0], neck, tip }
}

// 1 if it points clockwise around this place, and -1 if not.
pub fn Arrow.sense(self, around: Vec2<F64>) -> Int {
  if (@neck - around).cross(@tip - @neck) > 0 { 1 } else { -1 }
}

// A speed or a ratio, in lowest terms. Negative means anticlockwise, or reversed.
pub data Ratio { top: Int, bottom: Int }

pub fn Ratio.times(self, other: Ratio) -> Ratio {
  common = (@top * other.top).gcd(@bottom * other.bottom)
  Ratio { top: @top * other.top / common, bottom: @bottom * other.bottom / common }
}

pub fn Ratio.size(self) -> Text { "{@top.abs()}/{@bottom}".trim_suffix("/1") }

// How a speed is written. No key has one that's finer than quarters, and no decimal is a third.
pub fn Ratio.figure(self, in_decimals: Bool) -> Text {
  if not in_decimals or 4 % @bottom != 0 { return @size() }
  quarters = @top.abs() * 4 / @bottom
  "{quarters / 4}{["", ".25", ".5", ".75"][quarters % 4]}"
}

// `ratio` has the two printed sizes, and `runs` is empty unless it's a belt.
pub data Drive { from: Text, to: Text, ratio: Ratio, runs: List<Element> }

fn both_ways(a: Wheel, b: Wheel, sign: Int, runs: [Element]) -> List<Drive> {
  [
    Drive { from: a.axle, to: b.axle, ratio: Ratio { top: sign * a.size, bottom: b.size }, runs },
    Drive { from: b.axle, to: a.axle, ratio: Ratio { top: sign * b.size, bottom: a.size }, runs },
  ]
}

fn pulley_at(wheels: [Wheel], point: Vec2<F64>) -> Wheel {
  wheels.first_where(wheel => not wheel.is_gear() and wheel.beyond_rim(point).abs() < 1)
    else panic("a belt ends in the air")
}

fn read_drives(sheet: Str, wheels: [Wheel]) -> List<Drive> {
  var drives = List<Drive>()
  gears = wheels.filter(wheel => wheel.is_gear())
  for at, a in gears {
    for b in gears[..at] {
      if a.beyond_rim(b.center) - b.radius < 10 { drives += both_ways(a, b, -1, []) }
    }
  }

  for pair in elements(sheet, "belt").chunks(2) {
    (start, end) = (pair[0].points[0], pair[0].points[1])
    sides = pair[1].points.map(point => (end - start).cross(point - start) > 0)
    sign = if sides[0] == sides[1] { 1 } else { -1 }
    drives += both_ways(pulley_at(wheels, start), pulley_at(wheels, end), sign, pair)
  }

  drives
}

pub data Reading {
  wheels: List<Wheel>,
  drives: List<Drive>,
  motor: Ratio,
  speeds: Map<Text, Ratio>?,
}

pub fn Reading.drive(self, from: Str, to: Str) -> Drive {
  [drive] = @drives.filter(drive => drive.from == from and drive.to == to)
    else panic("two axles aren't joined, or are joined twice")
  drive
}

// `speeds` is none if the machine is jammed.
pub fn study(sheet: Str) -> Reading {
  wheels = read_wheels(sheet)
  drives = read_drives(sheet, wheels)
  first = wheels.first_where(wheel => wheel.axle == "A") else panic("there's no axle A")
  rpm = elements(sheet, "rpm")[0].words.trim_suffix(" rpm").to_int() else panic("no speed")

  [arrow] = arrows(sheet, "motor") else panic("the motor needs one arrow")
  if not 0 < first.beyond_rim(arrow.neck) < 25 { panic("the motor's arrow isn't beside axle A") }

  motor = Ratio { top: rpm * arrow.sense(first.center), bottom: 1 }
  var speeds = Map<Text, Ratio>()
  speeds["A"] = motor
  for _ in wheels {
    for drive in drives {
      demanded = (speeds.get(drive.from) else continue).times(drive.ratio)
      if speeds.get_or_insert(drive.to, demanded) != demanded {
        return Reading { wheels, drives, motor, speeds: none }
      }
    }
  }

  Reading { wheels, drives, motor, speeds }
}

pub data Hoist { axle: Text, hangs_left: Bool }

pub fn read_hoist(sheet: Str, wheels: [Wheel]) -> Hoist {
  [drum] = elements(sheet, "drum") else panic("there has to be one drum")
  wheel = wheels.first_where(wheel => (wheel.center - drum.points[0]).length() < 1)
    else panic("the drum is on no axle")

  [top, knot] = elements(sheet, "rope")[0].points.sorted_by(end => end.y) else panic("no rope")
  leaves_rim =
    ((top.x - wheel.center.x).abs() - drum.radius).abs() < 1 and (top.y - wheel.center.y).abs() < 1
  if not leaves_rim or knot.x != top.x { panic("the rope doesn't hang from the drum's side") }
  if elements(sheet, "handle")[0].points.all(point => (point - knot).length() > 1) {
    panic("the bucket isn't on the rope")
  }

  Hoist { axle: wheel.axle, hangs_left: top.x < wheel.center.x }
}

// A clock's hand goes up as it passes nine.
pub fn Hoist.rises(self, speed: Ratio) -> Bool { @hangs_left == (speed.top > 0) }

pub fn bucket_answer(
  sheet: Str,
  wheels: [Wheel],
  speeds: Map<Text, Ratio>,
  in_decimals: Bool,
) -> Text {
  hoist = read_hoist(sheet, wheels)
  speed = speeds.get(hoist.axle) else panic("nothing drives the bucket")
  verb = if hoist.rises(speed) { "rises" } else { "falls" }
  "The bucket {verb}, and its axle, {hoist.axle}, turns at {speed.figure(in_decimals)} rpm."
}

// What the apprentice writes down, such as "falls 27/2 rpm".
pub fn short_answer(sheet: Str, in_decimals: Bool) -> Text {
  reading = study(sheet)
  speeds = reading.speeds else return "jammed"
  hoist = read_hoist(sheet, reading.wheels)
  speed = speeds.get(hoist.axle) else panic("nothing drives the bucket")
  "{if hoist.rises(speed) { "rises" } else { "falls" }} {speed.figure(in_decimals)} rpm"
}

// Whether any corner of one gear's teeth is inside the other gear.
pub fn teeth_collide(a: Wheel, b: Wheel) -> Bool {
  a.teeth.any(corner => b.beyond_rim(corner) < 0 and is_inside(corner, b.teeth))
}

fn is_inside(point: Vec2<F64>, outline: [Vec2<F64>]) -> Bool {
  var crossings = 0
  for at, a in outline {
    b = outline[(at + 1) % outline.size]
    if (a.y > point.y) == (b.y > point.y) { continue }
    if point.x < a.x + (b.x - a.x) * (point.y - a.y) / (b.y - a.y) { crossings += 1 }
  }

  crossings % 2 == 1
}
