// Where a key's tags are, and what they cover. These go by the SVG alone, and not by the shapes
// that the search for their places used.
import vectors { Vec2 }
import ./browser { Element, Frame, View }
import ./cases
import ./fraction { Notation }
import ./key { key_sheet }
import ./levels { Level }
import ./question { Question }

test "a tag covers only teeth, belts, the rope and its own rim" (level: Level, seed: u64) {
  expect_well_placed_tags(Question(level, seed))
}

test "a tag that's short of room covers no more than any other may" {
  (level, seed) = each(cases.crowded)
  expect_well_placed_tags(Question(level, seed))
}

// A sheet's lengths are rounded to hundredths.
const rounding = 0.02

// A tag sits on its own pulley's rim, no deeper than it would among a gear's teeth.
const pulley_edge = 13.5

fn expect_well_placed_tags(question: Question) {
  for notation in Notation.all {
    view = View(key_sheet(question, notation))
    for at, part in view.picture {
      if not part.classes.has("tag") { continue }

      // A tag's words are drawn just after it.
      hub = hub_of(view, view.picture[at + 1].words.cut(':').0)
      others = view.picture[..at] + view.picture[at + 2..]
      expect spoiled_by(drawn_tag(part), hub, view, others).map(other => other.classes) == []
    }
  }
}

fn hub_of(view: View, axle: Str) -> Vec2<F64> {
  letter = view.picture.first_where(part => part.classes.has("letter") and part.words == axle)
    else panic("a tag names no axle")
  letter.points[0]
}

// A tag has round ends, so it's all that's within `radius` of a level line.
data DrawnTag { spine: Frame, radius: F64 }

fn drawn_tag(box: Element) -> DrawnTag {
  radius = (box.points[1].y - box.points[0].y) / 2
  inset = Vec2 { x: radius, y: radius }
  DrawnTag { spine: Frame { low: box.points[0] + inset, high: box.points[1] - inset }, radius }
}

// The parts that the tag of the axle at `hub` covers, and mustn't.
fn spoiled_by(tag: DrawnTag, hub: Vec2<F64>, view: View, parts: [Element]) -> List<Element> {
  parts.filter(part => {
    if part.is_any(["belt", "belt-edge", "wrap", "rope", "twist"]) { return false }
    is_own_pulley = part.is_any(["pulley", "groove"]) and part.points[0] == hub
    edge = if is_own_pulley { pulley_edge } else { 0.0 }

    // A tag may just touch a wheel or an arrow, but never words.
    slack = if part.tag == "text" { 0.0 } else { rounding }
    distance_to_ink(view, tag.spine, part) + edge + slack < tag.radius
  })
}

// A wheel counts up to the roots of its teeth, and a line as wide as it's drawn.
fn distance_to_ink(view: View, from: Frame, part: Element) -> F64 {
  if part.tag == "text" { return from.distance(view.frame(part)) }
  if part.classes.has("tag") {
    tag = drawn_tag(part)
    return from.distance(tag.spine) - tag.radius
  }

  if part.is_any(["gear", "pulley"]) {
    center = Vec2 { x: part.points.sum(point => point.x), y: part.points.sum(point => point.y) }
      / F64(part.points.size)
    root = part.radius + (part.points[0] - center).length()
    return (from.nearest(center) - center).length() - root
  }

  path = if part.tag == "polyline" { part.points } else { part.points + [part.points[0]] }
  gaps = Element { ..part, points: path }.dots().map(dot => (from.nearest(dot) - dot).length())
  line_width = view.style(part, "stroke-width")?.to_float() else panic("a line has no width")
  (gaps.min_by(gap => gap) else panic("a line has dots")) - part.radius - line_width / 2
}
