// The ways to extend a machine from its last axle. Each only proposes: it picks sizes and places at
// random, and the builder throws away what doesn't fit.
import random { Rng }
import ./layout { center, pixels }
import ./machine { Axle, Belt, Kind, Machine, Point, Seat, WheelSize, pixel, radius }
import ./shapes { Capsule, Vec, disc, polar }

// These share small factors, which keeps the ratios within reach of mental arithmetic.
const wheel_sizes: List<WheelSize> = [12, 15, 16, 18, 20, 24, 25, 30, 32, 36, 40]
const front_sizes: List<WheelSize> = [12, 15, 16, 18, 20, 24]
const motor_speeds: List<Int> = [20, 24, 30, 36, 40, 48, 50, 60, 72, 80, 90, 100, 120, 150, 180]

// A wheel has to be this much larger than a pulley in front of it, to show its own size.
const front_margin = 12
const wide_sizes: List<WheelSize> = wheel_sizes.filter(is_wide)

// Whether a wheel has room for a pulley or the drum in front of it.
pub fn is_wide(size: WheelSize) -> Bool { not front_choices(size).is_empty() }

fn front_choices(behind: WheelSize) -> List<WheelSize> {
  front_sizes.filter(size => size + front_margin <= behind)
}

pub type Stage =
  | mesh
  | fork        // one gear that leads nowhere, and one that goes on
  | belt(Kind)  // to a new pulley, or to a pulley on a new gear
  | ring(gears: RingSize)
  | shortcut(Detour, Fault?)  // a belt that joins the two ends of a detour

pub type RingSize = Int where 3 <= it <= 6

// Two meshes would be too few, since an open belt could hardly ever clear the gear between them.
pub type Detour = three_meshes | four_meshes | mesh_belt_mesh

// How a shortcut disagrees with its detour.
pub type Fault = direction | speed

pub fn Stage.is_loop(self) -> Bool { self is :ring(_) | :shortcut(_, _) }
pub fn Stage.adds_belt(self) -> Bool { self is :belt(_) | :shortcut(_, _) }

pub fn pick<T: Copy>(edit rng: Rng, choices: [T]) -> T { choices[rng.below(choices.size)] }
fn float_between(edit rng: Rng, low: F64, high: F64) -> F64 { low + (high - low) * rng.float() }

fn nearest_point(place: Vec) -> Point {
  rounded = (place * F64(pixel)).map(length => length.round())
  (some(x), some(y)) = (rounded.x.to_int(), rounded.y.to_int()) else panic("a place is finite")
  Point { x, y }
}

// The motor, with the kind of wheel that the first stage needs.
pub fn motor(edit rng: Rng, first: Stage) -> Machine {
  kind: Kind = if first is :belt(_) { :pulley } else { :gear }
  size = if first is :shortcut(_, _) {
    pick(edit rng, wide_sizes)
  } else {
    pick(edit rng, wheel_sizes)
  }

  axle = Axle { center: Point { x: 0, y: 0 }, kind, size }
  Machine { rpm: pick(edit rng, motor_speeds) * pick(edit rng, [1, -1]), axles: [axle] }
}

// Returns none if the sizes that it picked can't close a loop. A stage that adds a belt needs a
// wide wheel to start from, unless that's the motor's pulley.
pub fn Stage.propose(self, edit rng: Rng, take machine: Machine) -> Machine? {
  // Mostly to the right, so that a machine reads like a sentence.
  heading = float_between(edit rng, -1.7, 1.7)
  match self {
    :mesh => add_gear(edit rng, edit machine, machine.last_axle(), heading)
    :fork => {
      from = machine.last_axle()
      add_gear(edit rng, edit machine, from, float_between(edit rng, -2.2, 2.2))
      add_gear(edit rng, edit machine, from, heading)
    }
    :belt(kind) => add_belt(edit rng, edit machine, kind, heading)
    :ring(gears) => return with_ring(edit rng, machine, gears, heading)
    :shortcut(detour, fault) => {
      from = machine.last_axle()
      add_detour(edit rng, edit machine, detour, heading)
      return with_shortcut(edit rng, machine, from, fault)
    }
  }

  machine
}

fn add_gear(
  edit rng: Rng,
  edit machine: Machine,
  from: Size,
  heading: F64,
  sizes: [WheelSize] = wheel_sizes,
) {
  size = pick(edit rng, sizes)
  distance = pixels(radius(machine.axles[from].size) + radius(size))
  place = center(machine.axles[from]) + polar(distance, heading)
  machine.axles.push(Axle { center: nearest_point(place), kind: :gear, size })
}

fn add_belt(edit rng: Rng, edit machine: Machine, kind: Kind, heading: F64) {
  last = machine.last_axle()

  // Any main pulley but the motor's already carries the belt that drives it.
  from = Seat { axle: last, is_front: last > 0 or machine.axles[last].kind is :gear }
  to = Seat { axle: last + 1, is_front: kind is :gear }
  if from.is_front {
    machine.axles[last].front_pulley = pick(edit rng, front_choices(machine.axles[last].size))
  }

  size = pick(edit rng, wide_sizes)
  front_pulley: WheelSize? = if to.is_front { pick(edit rng, front_choices(size)) } else { none }
  distance =
    pixels(radius(machine.axles[last].size) + radius(size)) + float_between(edit rng, 70, 160)
  place = center(machine.axles[last]) + polar(distance, heading)
  machine.axles.push(Axle { center: nearest_point(place), kind, size, front_pulley })
  machine.belts.push(Belt { from, to, is_crossed: rng.chance(0.5) })
}

// Two arms of gears spread from the last one, and a final gear meshes with the end of each.
fn with_ring(edit rng: Rng, take machine: Machine, gears: RingSize, heading: F64) -> Machine? {
  from = machine.last_axle()
  left_count = (gears - pick(edit rng, [1, 2])) / 2
  left = add_arm(edit rng, edit machine, from, left_count, heading, -1)
  right = add_arm(edit rng, edit machine, from, gears - 2 - left_count, heading, 1)

  size = pick(edit rng, wheel_sizes)
  place = try shapes.crossing(orbit(left, size), orbit(right, size))
  machine.axles.push(Axle { center: nearest_point(place), kind: :gear, size })
  machine
}

// Returns the gear at the arm's end.
fn add_arm(
  edit rng: Rng,
  edit machine: Machine,
  from: Size,
  gears: Int,
  heading: F64,
  side: F64,
) -> Axle {
  var end = from, spread = float_between(edit rng, 0.5, 1.3)
  for _ in 0..gears {
    add_gear(edit rng, edit machine, end, heading + side * spread)
    end = machine.last_axle()
    spread -= float_between(edit rng, 0.6, 1.4)
  }

  machine.axles[end]
}

// The circle of places where a gear of this size would mesh with `gear`.
fn orbit(gear: Axle, size: WheelSize) -> Capsule {
  disc(center(gear), pixels(radius(gear.size) + radius(size)))
}

// A detour arches to one side, to leave room for its shortcut.
fn add_detour(edit rng: Rng, edit machine: Machine, detour: Detour, heading: F64) {
  arch = float_between(edit rng, 0.7, 1.5) * pick(edit rng, [1.0, -1.0])
  first_sizes = if detour is :mesh_belt_mesh { wide_sizes } else { wheel_sizes }
  add_gear(edit rng, edit machine, machine.last_axle(), heading + arch, first_sizes)
  match detour {
    :three_meshes => add_gear(edit rng, edit machine, machine.last_axle(), heading)
    :four_meshes => for bend in [arch / 3, -arch / 3] {
      add_gear(edit rng, edit machine, machine.last_axle(), heading + bend)
    }
    :mesh_belt_mesh => add_belt(edit rng, edit machine, :gear, heading)
  }

  add_gear(edit rng, edit machine, machine.last_axle(), heading - arch, wide_sizes)
}

// Every shortcut starts as one that agrees with its detour, so that only the fault tells a jammed
// loop from a sound one.
fn with_shortcut(edit rng: Rng, take machine: Machine, from: Size, fault: Fault?) -> Machine? {
  to = machine.last_axle()
  routes = machine.train().routes() catch _ { panic("a detour is connected") }
  from_speed = routes[from].speed
  to_speed = routes[to].speed

  // It takes two choices to leave one that's wrong.
  choices = front_choices(machine.axles[to].size)
  if choices.size < 2 { return none }

  from_size = pick(edit rng, front_choices(machine.axles[from].size))
  var to_size = try choices.first_where(size => {
    from_speed.abs().scaled(from_size, size).equals(to_speed.abs())
  })

  var is_crossed = from_speed.top.sign() != to_speed.top.sign()
  match fault {
    some(:direction) => is_crossed = not is_crossed
    some(:speed) => to_size = pick(edit rng, choices.filter(size => size != to_size))
    none => {}
  }

  machine.axles[from].front_pulley = from_size
  machine.axles[to].front_pulley = to_size
  machine.belts.push(Belt {
    from: Seat { axle: from, is_front: true },
    to: Seat { axle: to, is_front: true },
    is_crossed,
  })

  machine
}
