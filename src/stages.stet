// The ways to extend a machine from its last axle. Each only proposes: it picks sizes and places at
// random, and the builder throws away what doesn't fit.
import random { Rng }
import ./layout { center, pixels }
import ./machine { Axle, Belt, Kind, Machine, Point, Seat, WheelSize, pixel, radius }
import ./shapes { Vec, polar }

// These share small factors, which keeps the ratios within reach of mental arithmetic.
const gear_sizes: List<WheelSize> = [12, 15, 16, 18, 20, 24, 25, 30, 32, 36, 40]
const pulley_sizes: List<WheelSize> = [12, 15, 16, 18, 20, 24, 25, 30, 32, 36]
const front_sizes: List<WheelSize> = [12, 15, 16, 18, 20, 24]
const motor_speeds: List<Int> = [20, 24, 30, 36, 40, 48, 50, 60, 72, 80, 90, 100, 120, 150, 180]

pub type Stage =
  | mesh
  | fork        // one gear that leads nowhere, and one that goes on
  | belt(Kind)  // to a new pulley, or to a pulley on a new gear

fn pick<T: Copy>(edit rng: Rng, choices: [T]) -> T { choices[rng.below(choices.size)] }
fn float_between(edit rng: Rng, low: F64, high: F64) -> F64 { low + (high - low) * rng.float() }

fn pick_size(edit rng: Rng, kind: Kind) -> WheelSize {
  if kind is :gear { pick(edit rng, gear_sizes) } else { pick(edit rng, pulley_sizes) }
}

fn nearest_point(place: Vec) -> Point {
  rounded = (place * F64(pixel)).map(length => length.round())
  (some(x), some(y)) = (rounded.x.to_int(), rounded.y.to_int()) else panic("a place is finite")
  Point { x, y }
}

// The motor, with the kind of wheel that the first stage needs.
pub fn motor(edit rng: Rng, first: Stage) -> Machine {
  kind: Kind = if first is :belt(_) { :pulley } else { :gear }
  axle = Axle { center: Point { x: 0, y: 0 }, kind, size: pick_size(edit rng, kind) }
  Machine { rpm: pick(edit rng, motor_speeds) * pick(edit rng, [1, -1]), axles: [axle] }
}

pub fn Stage.propose(self, edit rng: Rng, take machine: Machine) -> Machine {
  // Mostly to the right, so that a machine reads like a sentence.
  heading = float_between(edit rng, -1.7, 1.7)
  match self {
    :mesh => add_gear(edit rng, edit machine, machine.last_axle(), heading)
    :fork => {
      from = machine.last_axle()
      add_gear(edit rng, edit machine, from, float_between(edit rng, -2.2, 2.2))
      add_gear(edit rng, edit machine, from, heading)
    }
    :belt(kind) => add_belt(edit rng, edit machine, kind, heading)
  }

  machine
}

fn add_gear(edit rng: Rng, edit machine: Machine, from: Size, heading: F64) {
  size = pick_size(edit rng, :gear)
  distance = pixels(radius(machine.axles[from].size) + radius(size))
  place = center(machine.axles[from]) + polar(distance, heading)
  machine.axles.push(Axle { center: nearest_point(place), kind: :gear, size })
}

fn add_belt(edit rng: Rng, edit machine: Machine, kind: Kind, heading: F64) {
  last = machine.last_axle()

  // Any main pulley but the motor's already carries the belt that drives it.
  from = Seat { axle: last, is_front: last > 0 or machine.axles[last].kind is :gear }
  to = Seat { axle: last + 1, is_front: kind is :gear }
  if from.is_front {
    machine.axles[last].front_pulley = pick(edit rng, front_sizes)
  }

  front_pulley: WheelSize? = if to.is_front { pick(edit rng, front_sizes) } else { none }

  size = pick_size(edit rng, kind)
  distance =
    pixels(radius(machine.axles[last].size) + radius(size)) + float_between(edit rng, 70, 130)
  place = center(machine.axles[last]) + polar(distance, heading)
  machine.axles.push(Axle { center: nearest_point(place), kind, size, front_pulley })
  machine.belts.push(Belt { from, to, is_crossed: rng.chance(0.5) })
}
