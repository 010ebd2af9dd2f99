// Searches for the places of a key's arrows and tags.
import math { pi, tau }
import ./drawing
import ./layout { outline }
import ./machine { Machine, Seat }
import ./shapes { Arrow, Capsule, arc, disc, pill, polar, vec }
import ./train { Speed }

const tag_height = 22.0
const gap_between_tags = 2.0

// How far an arrow's line keeps from other marks, which leaves a gap beside its barbs.
const arrow_room = 9.0

// An arrow on a wheel's face. It's opposite the label, or as near to that as belts and rope allow.
pub fn turn_arrow(machine: Machine, seat: Seat, speed: Speed) -> Arrow {
  face = layout.face(machine, seat)
  track = disc(face.center, face.middle())
  sweep = min(28 / track.radius, 1.1) * F64(speed.top.sign())
  label_angle = drawing.label_angle(machine, seat)
  obstacles = layout.fitting_shapes(machine) + [layout.label_shape(face.at(label_angle))]

  turns = List.filled_by(24, step => F64(step) * tau / 24)
  best = turns.min_by(turn => {
    dots = arc(track, label_angle + turn - sweep, label_angle + turn + sweep)
    blocked = dots.count(dot => obstacles.any(shape => shape.gap(disc(dot, arrow_room)) < 0))
    (blocked, (turn - pi).abs())
  })

  middle = label_angle + (best else panic("there are turns"))
  shapes.curved_arrow(track, middle - sweep, middle + sweep, 11)
}

// A tag for each axle, wide enough for its words. Earlier axles have the first choice of places.
pub fn speed_tags(machine: Machine, turn_arrows: [Arrow], words: [Text]) -> List<Capsule> {
  protected = protected_parts(machine, turn_arrows)
  var tags = List<Capsule>()
  for axle, text in words {
    width = 16 + 8 * F64(text.size)
    tags.push(place_tag(machine, axle, width, protected, tags))
  }

  tags
}

// A shape that tags have to keep off. If it's the rim of an axle's main pulley, which has no teeth
// for a tag to sit on, that axle's own tag is excused.
data Protected { shape: Capsule, rim_of: Size? = none }

// Everything but the teeth, the belts and the rope. Each shape has room for the width of its lines.
fn protected_parts(machine: Machine, turn_arrows: [Arrow]) -> List<Protected> {
  var details = drawing.motor_arrow(machine).outline(3)
  details.push(padded_motor_label(machine))
  for arrow in turn_arrows { details += arrow.outline(2) }
  if machine.rope is some(side) { details.push(layout.hoist(machine, side).bucket.grown(2)) }

  var wheels = List<Protected>()
  for seat in machine.seats() {
    face = layout.face(machine, seat)
    details.push(disc(face.center, face.inner + 2))
    details.push(padded_size_label(machine, seat))

    is_main_pulley = not seat.is_front and machine.axles[seat.axle].kind is :pulley
    rim_of: Size? = if is_main_pulley { seat.axle } else { none }
    wheels.push(Protected { shape: disc(face.center, face.outer), rim_of })
  }

  wheels + details.map(shape => Protected { shape })
}

// In DejaVu Sans, the corners of a label's words stick out of the shape that the layout gives it.
// That shape can't grow, so tags keep off a larger one.
fn padded_motor_label(machine: Machine) -> Capsule {
  middle = layout.motor_sign(machine).label.middle()
  pill(middle, layout.motor_label_width + 40, layout.motor_label_height + 8)
}

fn padded_size_label(machine: Machine, seat: Seat) -> Capsule {
  middle = drawing.label_place(machine, seat)
  pill(middle, layout.size_label_width + 10, layout.size_label_height + 4)
}

// Puts a tag on its wheel's rim, where it has the most room, or else as near to the rim as it can.
fn place_tag(
  machine: Machine,
  axle: Size,
  width: F64,
  protected: [Protected],
  earlier_tags: [Capsule],
) -> Capsule {
  // However crowded the key is, a tag overlaps no protected part but its own pulley's rim, and
  // stands clear of every earlier tag.
  claim every part in protected { part.rim_of == axle or part.shape.gap(result) >= 0 }
  claim every tag in earlier_tags { tag.grown(gap_between_tags).gap(result) >= 0 }

  var neighbors = machine.axles.map(outline)
  wheel = neighbors.remove(axle)
  obstacles = neighbors + layout.fitting_shapes(machine) + earlier_tags
  var places = places_around(wheel.grown(8), width, 48), reach = 4.0
  loop {
    for place in places.sorted_by(place => -elbow_room(place, obstacles)) {
      is_free = protected.all(part => part.rim_of == axle or part.shape.gap(place) >= 0)
        and earlier_tags.all(tag => tag.grown(gap_between_tags).gap(place) >= 0)
      if is_free { return place }
    }

    // In a crowd, it looks more closely, from deep among the teeth outward.
    places = places_around(wheel.grown(reach), width, 192)
    reach += 2
  }
}

// Tags that stand out from a disc, clockwise from its top.
fn places_around(ring: Capsule, width: F64, count: Size) -> List<Capsule> {
  List.filled_by(count, step => {
    outward = polar(1, F64(step) * tau / F64(count) - pi / 2)
    shift = vec(outward.x * (width - tag_height) / 2, 0)
    pill(ring.from + outward * ring.radius + shift, width, tag_height)
  })
}

// The gap between a shape and the nearest obstacle, up to the point where more doesn't help.
fn elbow_room(shape: Capsule, obstacles: [Capsule]) -> F64 {
  var room = 40.0
  for obstacle in obstacles { room = min(room, obstacle.gap(shape)) }
  room
}
