// The answer key. It marks the motion of every wheel, or outlines the loop that jams.
import markup
import math { pi, tau }
import ./drawing { letter }
import ./fraction { Notation }
import ./layout { outline }
import ./machine { Machine, Seat }
import ./question { Question }
import ./shapes { Arrow, Capsule, arc, disc, pill, polar, vec }
import ./sheet { Page }
import ./svg
import ./train { Speed }
import ./verdict { Jam }
import ./working { Working, direction }

const tag_height = 22.0
const halo_width = 12.0

// How far an arrow's line keeps from other marks, which leaves a gap beside its barbs.
const arrow_room = 9.0

// This leaves room for the longest sum after the longest connection, even in DejaVu Sans.
const sum_end = 620.0

// `shapes` are what the marks add to the machine's own outline.
data Marked { picture: Html, shapes: List<Capsule>, legend: Text }

pub fn key_sheet(question: Question, notation: Notation) -> Text {
  key_svg(question, notation).xml()
}

pub fn key_svg(question: Question, notation: Notation) -> Html {
  marked = match question.verdict {
    :turns(routes) => mark_wheels(question.machine, routes.map(route => route.speed), notation)
    :jammed(jam) => outline_loop(question.machine, jam)
  }

  bounds = shapes.bounds(layout.all_shapes(question.machine) + marked.shapes)
  var page = Page("Key to question {question.seed} · {question.level.name}", marked.picture, bounds)
  page.skip(24)
  page.write("note", 0, marked.legend)
  write_working(edit page, working.explain(question, notation))
  page.finish()
}

fn write_working(edit page: Page, steps: Working) {
  page.skip(46)
  page.write("answer", 0, steps.answer)
  page.skip(16)
  for row in steps.rows {
    page.skip(28)
    page.write("step", 24, row.axles)
    page.write("connection", 120, row.connection)
    page.write("sum", sum_end, row.sum)
    page.write(if row.is_clash { "step clash" } else { "step" }, sum_end + 8, row.motion)
  }

  page.skip(44)
  page.write("conclusion", 0, steps.conclusion)
}

fn mark_wheels(machine: Machine, speeds: [Speed], notation: Notation) -> Marked {
  var picture = drawing.draw(machine, speeds.map(speed => "{direction(speed)}"))
  arrows = machine.seats().map(seat => turn_arrow(machine, seat, speeds[seat.axle]))
  for arrow in arrows { picture.add(svg.arrow("turn", arrow)) }

  var spared = never_covered(machine, arrows)
  var tags = List<Capsule>()
  for axle, speed in speeds {
    words = "{letter(axle)}: {speed.abs().written(notation)}"
    tag = place_tag(machine, axle, 16 + 8 * F64(words.size), tags, spared)
    frame = shapes.bounds([tag])
    picture.add(svg.box("tag {direction(speed)}", frame.low, frame.extent(), tag.radius))
    picture.add(svg.text("speed", tag.middle(), words))
    tags.push(tag)
    spared.push(tag.grown(2))
  }

  legend = "Blue wheels turn clockwise, and orange ones anticlockwise. Each tag gives an axle’s speed in rpm."
  Marked { picture, shapes: tags, legend }
}

// The gap between a shape and the nearest obstacle, up to the point where more doesn't help.
fn elbow_room(shape: Capsule, obstacles: [Capsule]) -> F64 {
  var room = 40.0
  for obstacle in obstacles { room = min(room, obstacle.gap(shape)) }
  room
}

// An arrow on a wheel's face. It's opposite the label, or as near to that as belts and rope allow.
fn turn_arrow(machine: Machine, seat: Seat, speed: Speed) -> Arrow {
  face = layout.face(machine, seat)
  track = disc(face.center, face.middle())
  sweep = min(28 / track.radius, 1.1) * F64(speed.top.sign())
  label_angle = drawing.label_angle(machine, seat)
  obstacles = layout.fitting_shapes(machine) + [layout.label_shape(face.at(label_angle))]

  turns = List.filled_by(24, step => F64(step) * tau / 24)
  best = turns.min_by(turn => {
    dots = arc(track, label_angle + turn - sweep, label_angle + turn + sweep)
    blocked = dots.count(dot => obstacles.any(shape => shape.gap(disc(dot, arrow_room)) < 0))
    (blocked, (turn - pi).abs())
  })

  middle = label_angle + (best else panic("there are turns"))
  shapes.curved_arrow(track, middle - sweep, middle + sweep, 11)
}

// All that a tag has to keep off, which leaves it the teeth, the belts and the rope. Each shape has
// room for the width of its lines, or for its words in DejaVu Sans.
fn never_covered(machine: Machine, turn_arrows: [Arrow]) -> List<Capsule> {
  var all = drawing.motor_arrow(machine).outline(3)
  all.push(pill(layout.motor_sign(machine).label.middle(), 116, 52))
  for arrow in turn_arrows { all += arrow.outline(2) }
  for seat in machine.seats() {
    face = layout.face(machine, seat)
    all.push(disc(face.center, face.outer))
    all.push(disc(face.center, face.inner + 2))
    all.push(pill(drawing.label_place(machine, seat), 38, 16))
  }

  if machine.rope is some(side) { all.push(layout.hoist(machine, side).bucket.grown(2)) }
  all
}

// Puts a tag on its wheel's rim, where it has the most room, or else as near to the rim as it can.
fn place_tag(
  machine: Machine,
  axle: Size,
  width: F64,
  tags: [Capsule],
  spared: [Capsule],
) -> Capsule {
  // However crowded the key is, a tag overlaps nothing that's spared, but its own pulley's rim.
  claim every shape in spared {
    shape == outline(machine.axles[axle]) or shape.gap(result) >= 0
  }

  wheel = outline(machine.axles[axle])
  obstacles = layout.all_shapes(machine).filter(shape => shape != wheel) + tags
  var places = places_around(wheel.grown(8), width, 48), reach = 4.0
  loop {
    for place in places.sorted_by(place => -elbow_room(place, obstacles)) {
      if spared.all(shape => shape == wheel or shape.gap(place) >= 0) { return place }
    }

    // In a crowd, it looks more closely, from deep among the teeth outward.
    places = places_around(wheel.grown(reach), width, 192)
    reach += 2
  }
}

// Tags that stand out from a disc, clockwise from its top.
fn places_around(ring: Capsule, width: F64, count: Size) -> List<Capsule> {
  List.filled_by(count, step => {
    outward = polar(1, F64(step) * tau / F64(count) - pi / 2)
    shift = vec(outward.x * (width - tag_height) / 2, 0)
    pill(ring.from + outward * ring.radius + shift, width, tag_height)
  })
}

fn outline_loop(machine: Machine, jam: Jam) -> Marked {
  var parts = jam.round.map(link => outline(machine.axles[link.from]))
  for belt in machine.belts {
    link = machine.belt_link(belt)
    if jam.round.has(link) or jam.round.has(link.reversed()) { parts += layout.runs(machine, belt) }
  }

  // The pale shapes cover the dark ones, apart from an edge around the whole loop.
  edges = parts.map(part => part.grown(halo_width))
  var picture = Html.join(edges.map(edge => svg.capsule("halo-edge", edge)))
  for edge in edges { picture.add(svg.capsule("halo", edge.grown(-4))) }

  var tints = List<Text>.filled(machine.axles.size, "idle")
  for link in jam.round { tints[link.from] = "jammed" }
  picture.add(drawing.draw(machine, tints))
  Marked { picture, shapes: edges, legend: "The loop that jams is outlined in red." }
}
