// What would make a machine's picture misleading or hard to read.
import ./layout { Fitting, outline, pixels }
import ./machine { Axle, Machine, distance_squared, gears_touch, radius, visible_gap }
import ./shapes { Capsule, disc }
import ./teeth

pub type Flaw =
  | bad_mesh
  | wheels_crowded
  | fitting_blocked
  | teeth_collide
  | crossover_unclear
  | label_hidden

pub fn find(machine: Machine) -> Flaw? {
  for at, axle in machine.axles {
    for other in machine.axles[..at] {
      if gears_touch(axle, other) {
        if not pitch_circles_meet(axle, other) { return :bad_mesh }
      } else if not are_apart([outline(axle)], [outline(other)]) {
        return :wheels_crowded
      }
    }
  }

  if teeth.phases(machine) is none { return :teeth_collide }

  fittings = layout.fittings(machine)
  for at, fitting in fittings {
    if not is_clear(machine, fitting, fittings[..at]) { return :fitting_blocked }
  }

  crossed = machine.belts.filter(belt => belt.is_crossed)
  crossovers = crossed.map(belt => disc(layout.crossover(machine, belt), 0))
  if not are_apart(crossovers, machine.axles.map(outline)) { return :crossover_unclear }

  if machine.seats().any(seat => layout.label_angle(machine, seat) is none) { return :label_hidden }
  none
}

// Centers are rounded to a tenth of a pixel, so the circles may miss by that much.
fn pitch_circles_meet(a: Axle, b: Axle) -> Bool {
  (distance_squared(a.center, b.center).isqrt() - radius(a.size) - radius(b.size)).abs() <= 1
}

fn is_clear(machine: Machine, fitting: Fitting, others: [Fitting]) -> Bool {
  for at, axle in machine.axles {
    if not fitting.axles.has(at) and not are_apart(fitting.shapes, [outline(axle)]) { return false }
  }

  others.all(other => are_apart(fitting.shapes, other.shapes))
}

fn are_apart(these: [Capsule], those: [Capsule]) -> Bool {
  these.all(this => those.all(that => this.gap(that) >= pixels(visible_gap)))
}
