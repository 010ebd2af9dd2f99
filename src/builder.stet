// Builds a machine stage by stage, keeping only the proposals that leave it fit to print.
import random { Rng }
import ./flaws
import ./layout
import ./machine { Machine, Side }
import ./stages { Stage }
import ./train { Train }
import ./verdict { judge }

// The largest picture, in pixels, whose numbers can still be read on a sheet.
pub const max_width = 1400.0
pub const max_height = 800.0

const width_per_stage = 130.0
const tries_per_stage = 400
const max_steps = 80

const min_rpm = 4

// The rule is only that no axle passes 600 rpm. A cap on the numerator is stricter, since it also
// refuses 675/2, but it has to stay. Capping the speed would give about 3 hard numbers in 10
// another machine, and sheets that are already printed would lose their keys.
const max_numerator = 600

// `finest` is the largest denominator that any speed on the key may have.
pub data Plan { stages: List<Stage>, finest: Int, rope: Side }

// Returns none if it gives up, as it may on a plan that hardly fits the sheet.
pub fn build(edit rng: Rng, plan: Plan) -> Machine? {
  claim if result is some(machine) { flaws.find(machine) is none and machine.rope == plan.rope }
  claim if result is some(machine) { makes_good_sums(machine, plan.finest) }

  // drafts[n] has the first n stages.
  var drafts = List<Machine>()
  for _ in 0..max_steps {
    if drafts.is_empty() { drafts.push(stages.motor(edit rng, plan.stages[0])) }
    done = drafts.size - 1
    if done == plan.stages.size {
      finished = Machine { ..drafts[done], rope: plan.rope }
      is_legible = flaws.find(finished) is none and fits(finished, max_width)
      if is_legible and makes_good_sums(finished, plan.finest) { return finished }
    } else if extend(edit rng, drafts[done], plan, done) is some(next) {
      drafts.push(next)
      continue
    }

    // Any earlier stage may be what's in the way, but most often it's the last.
    drafts.truncate(if rng.chance(0.75) { done } else { rng.below(drafts.size) })
  }

  none
}

fn extend(edit rng: Rng, draft: Machine, plan: Plan, done: Size) -> Machine? {
  stage = plan.stages[done]
  loops = plan.stages[..done + 1].count(planned => planned.is_loop())
  later = plan.stages[done + 1..]
  must_end_wide = later.is_empty() or later[0].adds_belt()

  // An early stage mustn't take the width that the later ones need.
  width = max_width - width_per_stage * F64(later.size)
  for _ in 0..tries_per_stage {
    next = stage.propose(edit rng, draft) else continue
    if must_end_wide and not stages.is_wide(next.axles[next.last_axle()].size) { continue }
    if loop_count(next) != loops or not makes_good_sums(next, plan.finest) { continue }
    if flaws.find(next) is none and fits(next, width) { return next }
  }

  none
}

// A tree has one link fewer than it has axles, and each further link closes a loop.
fn loop_count(machine: Machine) -> Int { machine.train().links.size - machine.last_axle() }

fn fits(machine: Machine, width: F64) -> Bool {
  extent = layout.bounds(machine).extent()
  extent.x <= width and extent.y <= max_height
}

// Every link changes the speed, and every speed is one that can be worked out by hand.
pub fn makes_good_sums(machine: Machine, finest: Int) -> Bool {
  train = machine.train()
  train.links.all(link => link.from_size != link.to_size)
    and axle_speeds_are_simple(train, finest)
    and jam_speeds_are_simple(train, finest)
}

// These are the speeds by each axle's shortest route from the motor.
fn axle_speeds_are_simple(train: Train, finest: Int) -> Bool {
  routes = train.routes() catch _ { panic("each stage connects the axles that it adds") }
  routes.all(route => {
    speed = route.speed.abs()
    speed.bottom <= finest and min_rpm * speed.bottom <= speed.top <= max_numerator
  })
}

// A jam's working goes all the way round its loop, so it has speeds that no shortest route does.
// Only their denominators are limited.
fn jam_speeds_are_simple(train: Train, finest: Int) -> Bool {
  found = judge(train) catch _ { panic("each stage connects the axles that it adds") }
  :jammed(jam) = found else return true
  jam.speeds(train.motor_speed()).all(speed => speed.bottom <= finest)
}
