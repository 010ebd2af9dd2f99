// Draws a machine. It never sees the verdict, so it can't give the answer away.
import markup
import math { pi, tau }
import ./layout { Face, bucket_radius, center, drum_radius, hub_radius, pixels }
import ./machine { Axle, Belt, Machine, Seat, Side, radius }
import ./shapes { Arrow, Capsule, Vec, arc, bearing, disc, polar, vec }
import ./svg
import ./teeth
import ./train { driver }

pub fn letter(axle: Int) -> Text { "{Char("ABCDEFGHJKLMNPQRSTUVWXYZ"[axle])}" }

// `tints` has a class for each axle's wheels, which the key uses to color them.
pub fn draw(machine: Machine, tints: [Text]) -> Html {
  phases = teeth.phases(machine) else panic("a printed machine's teeth fit")
  var parts = List<Html>()
  for at, axle in machine.axles {
    parts.push(
      main_wheel(
        axle,
        layout.face(machine, Seat { axle: at, is_front: false }),
        phases[at],
        tints[at],
      )
    )
  }

  for seat in machine.seats() {
    if not seat.is_front { continue }
    rim = layout.pulley(machine, seat)
    parts.push(svg.circle("pulley {tints[seat.axle]}", rim.from, rim.radius))
  }

  for belt in machine.belts { parts.push(belt_band(machine, belt)) }
  if machine.rope is some(side) { parts.push(hoist(machine, side)) }
  for seat in machine.seats() { parts.push(size_label(machine, seat)) }
  for at, axle in machine.axles {
    parts.push(svg.circle("hub", center(axle), hub_radius))
    parts.push(svg.text("letter", center(axle), letter(at)))
  }

  parts.push(motor_sign(machine))
  Html.join(parts)
}

fn main_wheel(axle: Axle, face: Face, phase: F64, tint: Str) -> Html {
  var wheel = match axle.kind {
    :gear => svg.polygon("gear {tint}", gear_outline(axle, face.outer, phase))
    :pulley => svg.circle("pulley {tint}", face.center, face.outer)
  }

  if face.outer - face.inner > 48 { wheel.add(svg.circle("groove", face.center, face.outer - 8)) }
  wheel
}

fn gear_outline(axle: Axle, root: F64, phase: F64) -> List<Vec> {
  pitch = pixels(radius(axle.size))
  tip = pixels(axle.outer_radius())

  // Each corner's radius, and its distance in teeth from the middle of its tooth.
  profile = [(root, -0.27), (pitch, -0.21), (tip, -0.1), (tip, 0.1), (pitch, 0.21), (root, 0.27)]
  var corners = List<Vec>()
  for tooth in 0..axle.size {
    for (reach, offset) in profile {
      angle = (phase + F64(tooth) + offset) * tau / F64(axle.size)
      corners.push(center(axle) + polar(reach, angle))
    }
  }

  corners
}

fn belt_band(machine: Machine, belt: Belt) -> Html {
  runs = layout.runs(machine, belt)
  var parts = runs.map(run => svg.line("belt", [run.from, run.to]))
  if belt.is_crossed {
    // A pale edge shows one run passing over the other.
    crossover = layout.crossover(machine, belt)
    along = polar(13, bearing(runs[1].from, runs[1].to))
    parts.insert(1, svg.line("belt-edge", [crossover - along, crossover + along]))
  }

  (from, to) = (layout.pulley(machine, belt.from), layout.pulley(machine, belt.to))
  Html.join(parts + [wrap(from, to, runs[0].from), wrap(to, from, runs[0].to)])
}

// The belt lies on the side of a pulley that faces away from its partner, as far as `leaves_at`.
fn wrap(pulley: Capsule, partner: Capsule, leaves_at: Vec) -> Html {
  away = bearing(partner.from, pulley.from)
  sweep = (bearing(pulley.from, leaves_at) - away).cos().acos()
  svg.line("wrap", arc(pulley, away - sweep, away + sweep))
}

fn hoist(machine: Machine, side: Side) -> Html {
  axle = center(machine.axles[machine.last_axle()])
  rope = layout.hoist(machine, side).rope
  Html.join([
    svg.circle("drum", axle, drum_radius),
    svg.line("rope", [rope.from, rope.to]),
    svg.circle("twist", axle, drum_radius),
    svg.line("twist", [rope.from, rope.to]),
    bucket(rope.to),
  ])
}

fn bucket(knot: Vec) -> Html {
  brim = knot + vec(0, 26)
  depth = 2 * bucket_radius - 30
  Html.join([
    svg.line("handle", arc(disc(brim, 26), pi, tau)),
    svg.polygon(
      "bucket",
      [vec(-27, 0), vec(27, 0), vec(19, depth), vec(-19, depth)].map(corner => brim + corner),
    ),
    svg.polygon(
      "bucket",
      [vec(-30, -2), vec(30, -2), vec(29, 4), vec(-29, 4)].map(corner => brim + corner),
    ),
  ])
}

pub fn label_angle(machine: Machine, seat: Seat) -> F64 {
  layout.label_angle(machine, seat) else panic("a printed machine has room for its labels")
}

pub fn label_place(machine: Machine, seat: Seat) -> Vec {
  layout.face(machine, seat).at(label_angle(machine, seat))
}

fn size_label(machine: Machine, seat: Seat) -> Html {
  axle = machine.axles[seat.axle]
  is_gear = axle.kind is :gear and not seat.is_front
  words = if is_gear { "{axle.size}T" } else { "Ø{machine.pulley_size(seat)}" }
  svg.text("size", label_place(machine, seat), words)
}

pub fn motor_arrow(machine: Machine) -> Arrow {
  sweep = layout.motor_sweep * F64(machine.rpm.sign())
  around = disc(center(machine.axles[driver]), layout.motor_sign(machine).arrow_radius)
  shapes.curved_arrow(around, pi - sweep, pi + sweep, 18)
}

fn motor_sign(machine: Machine) -> Html {
  middle = layout.motor_sign(machine).label.middle()
  Html.join([
    svg.arrow("motor", motor_arrow(machine)),
    svg.text("motor", middle - vec(0, 11), "motor"),
    svg.text("motor rpm", middle + vec(0, 11), "{machine.rpm.abs()} rpm"),
  ])
}
