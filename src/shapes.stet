// Plane geometry, in pixels. Since y grows downward, angles grow clockwise.
import vectors { Vec2 }

pub type Vec = Vec2<F64>

pub fn vec(x: F64, y: F64) -> Vec { Vec2 { x, y } }
pub fn polar(length: F64, angle: F64) -> Vec { vec(angle.cos(), angle.sin()) * length }
pub fn bearing(from: Vec, to: Vec) -> F64 { (to.y - from.y).atan2(to.x - from.x) }

// All that's within `radius` of a line segment. It stands for a wheel, a belt, a rope or a label.
pub data Capsule { from: Vec, to: Vec, radius: F64 }

pub fn disc(center: Vec, radius: F64) -> Capsule { Capsule { from: center, to: center, radius } }

// A level capsule of this overall width and height.
pub fn pill(center: Vec, width: F64, height: F64) -> Capsule {
  half = vec((width - height) / 2, 0)
  Capsule { from: center - half, to: center + half, radius: height / 2 }
}

pub fn Capsule.middle(self) -> Vec { @from.mix(@to, 0.5) }

pub fn Capsule.grown(self, by_radius: F64) -> Capsule {
  Capsule { ..self, radius: @radius + by_radius }
}

// The clear space between two capsules, which is negative if they overlap.
pub fn Capsule.gap(self, other: Capsule) -> F64 {
  between = if @separates_ends(other) and other.separates_ends(self) {
    0.0
  } else {
    min(@distance_to_ends(other), other.distance_to_ends(self))
  }

  between - @radius - other.radius
}

fn Capsule.separates_ends(self, other: Capsule) -> Bool {
  along = @to - @from
  along.cross(other.from - @from) * along.cross(other.to - @from) < 0
}

fn Capsule.distance_to_ends(self, other: Capsule) -> F64 {
  min(@distance_to(other.from), @distance_to(other.to))
}

fn Capsule.distance_to(self, point: Vec) -> F64 {
  along = @to - @from
  offset = point - @from
  if along.length_squared() == 0 { return offset.length() }
  (offset - along * (offset.dot(along) / along.length_squared()).clamp(0, 1)).length()
}

// Points along the rim of a disc, from one angle to another.
pub fn arc(around: Capsule, from: F64, to: F64) -> List<Vec> {
  List.filled_by(
    33,
    step => around.from + polar(around.radius, from + (to - from) * F64(step) / 32),
  )
}

pub data Arrow { shaft: List<Vec>, head: List<Vec> }

// An arrow along the rim of a disc, from one angle to another, with a head that's `head` long.
pub fn curved_arrow(around: Capsule, from: F64, to: F64, head: F64) -> Arrow {
  neck = to - (if to > from { head } else { -head }) / around.radius
  base = around.from + polar(around.radius, neck)
  barb = polar(head * 0.45, neck)
  tip = around.from + polar(around.radius, to)
  Arrow { shaft: arc(around, from, neck), head: [tip, base + barb, base - barb] }
}

// All that's within `radius` of its shaft, or of the edges of its head.
pub fn Arrow.outline(self, radius: F64) -> List<Capsule> {
  path = @shaft + @head + [@head[0]]
  List.filled_by(path.size - 1, at => Capsule { from: path[at], to: path[at + 1], radius })
}

pub data Bounds { low: Vec, high: Vec }

pub fn bounds(capsules: [Capsule]) -> Bounds {
  require not capsules.is_empty()

  var low = capsules[0].from, high = capsules[0].from
  for capsule in capsules {
    margin = vec(capsule.radius, capsule.radius)
    low = low.min(capsule.from.min(capsule.to) - margin)
    high = high.max(capsule.from.max(capsule.to) + margin)
  }

  Bounds { low, high }
}

pub fn Bounds.extent(self) -> Vec { @high - @low }

// The two straight runs of a belt between two separate discs.
pub fn tangents(a: Capsule, b: Capsule, is_crossed: Bool, width: F64) -> List<Capsule> {
  far_radius = if is_crossed { -b.radius } else { b.radius }
  spread = ((a.radius - far_radius) / (b.from - a.from).length()).acos()
  [spread, -spread].map(turn => {
    angle = bearing(a.from, b.from) + turn
    Capsule {
      from: a.from + polar(a.radius, angle),
      to: b.from + polar(far_radius, angle),
      radius: width / 2,
    }
  })
}

// Where the rims of two discs cross, on the left of someone who walks from `a` to `b`.
pub fn crossing(a: Capsule, b: Capsule) -> Vec? {
  apart = (b.from - a.from).length()
  if not (a.radius - b.radius).abs() < apart < a.radius + b.radius { return none }
  cosine = (a.radius * a.radius + apart * apart - b.radius * b.radius) / (2 * a.radius * apart)

  // Where the discs barely meet, rounding can take the cosine just past 1.
  a.from + polar(a.radius, bearing(a.from, b.from) - cosine.clamp(-1, 1).acos())
}
