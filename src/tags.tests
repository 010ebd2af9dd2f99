// Where a key's tags are, and what they cover. These go by the SVG alone, and not by the shapes
// that the search for their places used.
import math { tau }
import vectors { Vec2 }
import ./apprentice { Wheel }
import ./browser { Element, Frame, View }
import ./sample_questions
import ./fraction { Notation }
import ./key { key_sheet }
import ./levels { Level }
import ./question { Question }

test "a tag is on its rim, and covers only teeth, belts and the rope" (level: Level, seed: u64) {
  expect_well_placed_tags(Question(level, seed))
}

test "on a crowded key, a tag spoils nothing, and leaves its rim only if that has no room" {
  (level, seed) = each(sample_questions.crowded)
  expect_well_placed_tags(Question(level, seed))
}

// A sheet's lengths are rounded to hundredths.
const rounding = 0.02

// A tag sits on its own pulley's rim, no deeper than it would among a gear's teeth.
const pulley_edge = 13.5

// A place has room for a tag if it would stand this far from all that it mustn't cover.
const clearance = 3.0

// How far a tag may be from a rim that has no room.
const farthest = 100.0

fn expect_well_placed_tags(question: Question) {
  for notation in Notation.all {
    page = key_sheet(question, notation)
    (view, wheels) = (View(page), apprentice.study(page).wheels)
    for at, box in view.picture {
      if not box.classes.has("tag") { continue }

      // A tag's words are drawn just after it.
      label = view.picture[at + 1]
      expect label.classes.has("speed") and view.frame(box).holds(view.frame(label))

      // An axle's largest wheel is drawn first.
      wheel = wheels.first_where(drawn => drawn.axle == label.words.cut(':').0)
        else panic("a tag names no axle")
      (tag, others) = (drawn_tag(box), view.picture[..at] + view.picture[at + 2..])
      expect others.filter(part => tag.spoils(view, part, wheel)).map(part => part.classes) == []

      if tag.beyond_rim(wheel) >= 0 {
        expect wheel.is_gear() and tag.beyond_rim(wheel) < farthest
        expect room_on_rim(view, tag, wheel, others) is none
      }
    }
  }
}

// Slides a tag round its wheel a degree at a time, just touching it, to look for a clear place.
fn room_on_rim(view: View, tag: DrawnTag, wheel: Wheel, others: [Element]) -> Frame? {
  for degrees in 0..360 {
    spine = tag.spine_on_rim(wheel, F64(degrees) * tau / 360)
    padded = DrawnTag { spine, radius: tag.radius + clearance }
    if not others.any(part => padded.spoils(view, part, wheel)) { return spine }
  }

  none
}

// A tag has round ends, so it's all that's within `radius` of a level line.
data DrawnTag { spine: Frame, radius: F64 }

fn drawn_tag(box: Element) -> DrawnTag {
  radius = (box.points[1].y - box.points[0].y) / 2
  inset = Vec2 { x: radius, y: radius }
  DrawnTag { spine: Frame { low: box.points[0] + inset, high: box.points[1] - inset }, radius }
}

// This is negative if the tag overlaps the wheel, or its teeth.
fn DrawnTag.beyond_rim(self, wheel: Wheel) -> F64 {
  wheel.beyond_rim(@spine.nearest(wheel.center)) - @radius
}

// Where its spine would be if one end touched the rim at this angle, and the other pointed away.
fn DrawnTag.spine_on_rim(self, wheel: Wheel, angle: F64) -> Frame {
  near = wheel.center + Vec2 { x: angle.cos(), y: angle.sin() } * (wheel.radius + @radius)
  length = @spine.high - @spine.low
  low = if angle.cos() < 0 { near - length } else { near }
  Frame { low, high: low + length }
}

// Whether it covers a part that the tag of the wheel `own` mustn't.
fn DrawnTag.spoils(self, view: View, part: Element, own: Wheel) -> Bool {
  if part.is_any(["belt", "belt-edge", "wrap", "rope", "twist"]) { return false }
  is_own_pulley = part.is_any(["pulley", "groove"]) and part.points[0] == own.center
  edge = if is_own_pulley { pulley_edge } else { 0.0 }

  // A tag may just touch a wheel or an arrow, but never words.
  slack = if part.tag == "text" { 0.0 } else { rounding }
  distance_to_ink(view, @spine, part) + edge + slack < @radius
}

// A wheel counts up to the roots of its teeth, and a line as wide as it's drawn.
fn distance_to_ink(view: View, from: Frame, part: Element) -> F64 {
  if part.tag == "text" { return from.distance(view.frame(part)) }
  if part.classes.has("tag") {
    tag = drawn_tag(part)
    return from.distance(tag.spine) - tag.radius
  }

  if part.is_any(["gear", "pulley"]) {
    center = Vec2 { x: part.points.sum(point => point.x), y: part.points.sum(point => point.y) }
      / F64(part.points.size)
    root = part.radius + (part.points[0] - center).length()
    return (from.nearest(center) - center).length() - root
  }

  path = if part.tag == "polyline" { part.points } else { part.points + [part.points[0]] }
  gaps = Element { ..part, points: path }.dots().map(dot => (from.nearest(dot) - dot).length())
  line_width = view.style(part, "stroke-width")?.to_float() else panic("a line has no width")
  (gaps.min_by(gap => gap) else panic("a line has dots")) - part.radius - line_width / 2
}
