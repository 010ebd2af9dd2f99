// Searches for the places of a key's arrows and tags.
import math { pi, tau }
import ./drawing
import ./layout { outline }
import ./machine { Machine, Seat }
import ./shapes { Arrow, Capsule, arc, disc, pill, polar, vec }
import ./train { Speed }

const tag_height = 22.0

// How far an arrow's line keeps from other marks, which leaves a gap beside its barbs.
const arrow_room = 9.0

// An arrow on a wheel's face. It's opposite the label, or as near to that as belts and rope allow.
pub fn turn_arrow(machine: Machine, seat: Seat, speed: Speed) -> Arrow {
  face = layout.face(machine, seat)
  track = disc(face.center, face.middle())
  sweep = min(28 / track.radius, 1.1) * F64(speed.top.sign())
  label_angle = drawing.label_angle(machine, seat)
  obstacles = layout.fitting_shapes(machine) + [layout.label_shape(face.at(label_angle))]

  turns = List.filled_by(24, step => F64(step) * tau / 24)
  best = turns.min_by(turn => {
    dots = arc(track, label_angle + turn - sweep, label_angle + turn + sweep)
    blocked = dots.count(dot => obstacles.any(shape => shape.gap(disc(dot, arrow_room)) < 0))
    (blocked, (turn - pi).abs())
  })

  middle = label_angle + (best else panic("there are turns"))
  shapes.curved_arrow(track, middle - sweep, middle + sweep, 11)
}

// A tag for each axle, wide enough for its words. Earlier axles have the first choice of places.
pub fn speed_tags(machine: Machine, turn_arrows: [Arrow], words: [Text]) -> List<Capsule> {
  var spared = never_covered(machine, turn_arrows)
  var tags = List<Capsule>()
  for axle, text in words {
    tag = place_tag(machine, axle, 16 + 8 * F64(text.size), tags, spared)
    tags.push(tag)
    spared.push(tag.grown(2))
  }

  tags
}

// All that a tag has to keep off, which leaves it the teeth, the belts and the rope. Each shape has
// room for the width of its lines, or for its words in DejaVu Sans.
fn never_covered(machine: Machine, turn_arrows: [Arrow]) -> List<Capsule> {
  var all = drawing.motor_arrow(machine).outline(3)
  all.push(pill(layout.motor_sign(machine).label.middle(), 116, 52))
  for arrow in turn_arrows { all += arrow.outline(2) }
  for seat in machine.seats() {
    face = layout.face(machine, seat)
    all.push(disc(face.center, face.outer))
    all.push(disc(face.center, face.inner + 2))
    all.push(pill(drawing.label_place(machine, seat), 38, 16))
  }

  if machine.rope is some(side) { all.push(layout.hoist(machine, side).bucket.grown(2)) }
  all
}

// Puts a tag on its wheel's rim, where it has the most room, or else as near to the rim as it can.
fn place_tag(
  machine: Machine,
  axle: Size,
  width: F64,
  tags: [Capsule],
  spared: [Capsule],
) -> Capsule {
  // However crowded the key is, a tag overlaps nothing that's spared, but its own pulley's rim.
  claim every shape in spared {
    shape == outline(machine.axles[axle]) or shape.gap(result) >= 0
  }

  wheel = outline(machine.axles[axle])
  obstacles = layout.all_shapes(machine).filter(shape => shape != wheel) + tags
  var places = places_around(wheel.grown(8), width, 48), reach = 4.0
  loop {
    for place in places.sorted_by(place => -elbow_room(place, obstacles)) {
      if spared.all(shape => shape == wheel or shape.gap(place) >= 0) { return place }
    }

    // In a crowd, it looks more closely, from deep among the teeth outward.
    places = places_around(wheel.grown(reach), width, 192)
    reach += 2
  }
}

// Tags that stand out from a disc, clockwise from its top.
fn places_around(ring: Capsule, width: F64, count: Size) -> List<Capsule> {
  List.filled_by(count, step => {
    outward = polar(1, F64(step) * tau / F64(count) - pi / 2)
    shift = vec(outward.x * (width - tag_height) / 2, 0)
    pill(ring.from + outward * ring.radius + shift, width, tag_height)
  })
}

// The gap between a shape and the nearest obstacle, up to the point where more doesn't help.
fn elbow_room(shape: Capsule, obstacles: [Capsule]) -> F64 {
  var room = 40.0
  for obstacle in obstacles { room = min(room, obstacle.gap(shape)) }
  room
}
