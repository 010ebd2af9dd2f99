// The shape of each part, in pixels. The drawing and the search for flaws both work from these.
import math { pi, tau }
import ./machine { Axle, Belt, Machine, Seat, Side, pixel, radius }
import ./shapes { Bounds, Capsule, Vec, disc, pill, polar, vec }
import ./train { driver }

pub const hub_radius = 10.0
pub const drum_radius = 24.0
pub const belt_width = 4.0
pub const bucket_radius = 36.0

// The room that a machine leaves for the motor's words, and for a wheel's size. These help to
// decide which machines are kept, so changing them would change the machines that numbers make.
pub const motor_label_width = 76.0
pub const motor_label_height = 44.0
pub const size_label_width = 28.0
pub const size_label_height = 12.0

// The gap between two teeth is a little deeper than a tooth is high.
const gap_depth = 7.5

pub fn pixels(length: Int) -> F64 { F64(length) / F64(pixel) }
pub fn center(axle: Axle) -> Vec { vec(pixels(axle.center.x), pixels(axle.center.y)) }
pub fn outline(axle: Axle) -> Capsule { disc(center(axle), pixels(axle.outer_radius())) }

pub fn pulley(machine: Machine, seat: Seat) -> Capsule {
  disc(center(machine.axles[seat.axle]), pixels(radius(machine.pulley_size(seat))))
}

pub fn runs(machine: Machine, belt: Belt) -> List<Capsule> {
  shapes.tangents(pulley(machine, belt.from), pulley(machine, belt.to), belt.is_crossed, belt_width)
}

// Where the runs of a crossed belt pass each other.
pub fn crossover(machine: Machine, belt: Belt) -> Vec {
  (from, to) = (pulley(machine, belt.from), pulley(machine, belt.to))
  from.middle().mix(to.middle(), from.radius / (from.radius + to.radius))
}

pub data Hoist { rope: Capsule, bucket: Capsule }

pub fn hoist(machine: Machine, side: Side) -> Hoist {
  wheel = outline(machine.axles[machine.last_axle()])
  top = wheel.from + vec(F64(side.x) * drum_radius, 0)
  knot = top + vec(0, wheel.radius + 45)
  Hoist {
    rope: Capsule { from: top, to: knot, radius: 2 },
    bucket: disc(knot + vec(0, bucket_radius), bucket_radius),
  }
}

// An arrow curves around the left of the first wheel, with the motor's speed beside it.
pub data MotorSign { arrow_radius: F64, label: Capsule }

// How far that arrow reaches each way from its middle, in radians.
pub const motor_sweep = 0.65

pub fn motor_sign(machine: Machine) -> MotorSign {
  wheel = outline(machine.axles[driver])
  MotorSign {
    arrow_radius: wheel.radius + 16,
    label: pill(wheel.from - vec(wheel.radius + 64, 0), motor_label_width, motor_label_height),
  }
}

// A belt, the hoist or the motor's sign. It may overlap only the axles that it belongs to.
pub data Fitting { shapes: List<Capsule>, axles: List<Int> }

pub fn fittings(machine: Machine) -> List<Fitting> {
  sign = motor_sign(machine)
  arrow = [-1.0, -0.5, 0.0, 0.5, 1.0].map(part => {
    disc(center(machine.axles[driver]) + polar(sign.arrow_radius, pi + part * motor_sweep), 14)
  })

  var all = machine.belts.map(belt => {
    Fitting { shapes: runs(machine, belt), axles: [belt.from.axle, belt.to.axle] }
  })

  all.push(Fitting { shapes: arrow + [sign.label], axles: [driver] })
  if machine.rope is some(side) {
    Hoist { rope, bucket } = hoist(machine, side)
    all.push(Fitting { shapes: [rope, bucket], axles: [machine.last_axle()] })
  }

  all
}

pub fn fitting_shapes(machine: Machine) -> List<Capsule> {
  fittings(machine).flat_map(fitting => fitting.shapes)
}

pub fn all_shapes(machine: Machine) -> List<Capsule> {
  machine.axles.map(outline) + fitting_shapes(machine)
}

pub fn bounds(machine: Machine) -> Bounds { shapes.bounds(all_shapes(machine)) }

// The ring of a wheel that can be seen and written on.
pub data Face { center: Vec, inner: F64, outer: F64 }

pub fn Face.middle(self) -> F64 { (@inner + @outer) / 2 }
pub fn Face.at(self, angle: F64) -> Vec { @center + polar(@middle(), angle) }

pub fn face(machine: Machine, seat: Seat) -> Face {
  axle = machine.axles[seat.axle]
  if seat.is_front {
    return Face { center: center(axle), inner: hub_radius, outer: pulley(machine, seat).radius }
  }

  has_drum = machine.rope is not none and seat.axle == machine.last_axle()
  inner = match axle.front_pulley {
    some(size) => pixels(radius(size))
    none => if has_drum { drum_radius } else { hub_radius }
  }

  outer = pixels(radius(axle.size)) - if axle.kind is :gear { gap_depth } else { 0.0 }
  Face { center: center(axle), inner, outer }
}

pub fn label_shape(place: Vec) -> Capsule { pill(place, size_label_width, size_label_height) }

// Where a wheel's size is printed: below or above the hub if it can, clear of belts and rope.
pub fn label_angle(machine: Machine, seat: Seat) -> F64? {
  ring = face(machine, seat)
  crossing = fitting_shapes(machine)
  for step in [0, 12, 1, -1, 11, -11, 2, -2, 10, -10, 3, -3, 9, -9, 4, -4, 8, -8, 6, -6] {
    angle = pi / 2 + F64(step) * tau / 24
    label = label_shape(ring.at(angle))
    reach =
      max((label.from - ring.center).length(), (label.to - ring.center).length()) + label.radius
    is_on_face = label.gap(disc(ring.center, ring.inner)) >= 2 and reach <= ring.outer - 1.5
    if is_on_face and crossing.all(shape => shape.gap(label) >= 2) { return angle }
  }

  none
}
