// Builds a machine stage by stage, keeping only the proposals that leave it fit to print.
import random { Rng }
import ./flaws
import ./layout
import ./machine { Machine, Side }
import ./stages { Stage }
import ./train { Speed }

// The largest picture, in pixels, whose numbers can still be read on a sheet.
pub const max_width = 1400.0
pub const max_height = 800.0

const tries_per_stage = 400

// `finest` is the largest denominator that any axle's speed may have.
pub data Plan { stages: List<Stage>, finest: Int, rope: Side }

// This searches until it succeeds, so each of the plan's stages has to suit the one before it.
pub fn build(edit rng: Rng, plan: Plan) -> Machine {
  claim flaws.find(result) is none and result.rope == plan.rope

  // drafts[n] has the first n stages.
  var drafts = List<Machine>()
  loop {
    if drafts.is_empty() { drafts.push(stages.motor(edit rng, plan.stages[0])) }
    done = drafts.size - 1
    if done == plan.stages.size {
      finished = Machine { ..drafts[done], rope: plan.rope }
      if flaws.find(finished) is none and fits_sheet(finished) { return finished }
    } else if extend(edit rng, drafts[done], plan.stages[done], plan.finest) is some(next) {
      drafts.push(next)
      continue
    }

    // Any earlier stage may be what's in the way, but most often it's the last.
    drafts.truncate(if rng.chance(0.75) { done } else { rng.below(drafts.size) })
  }
}

fn extend(edit rng: Rng, draft: Machine, stage: Stage, finest: Int) -> Machine? {
  for _ in 0..tries_per_stage {
    next = stage.propose(edit rng, draft) else continue
    is_as_planned = loop_count(next) == loop_count(draft) + if stage.is_loop() { 1 } else { 0 }
    if is_as_planned
        and flaws.find(next) is none
        and fits_sheet(next)
        and has_good_numbers(next, finest) {
      return next
    }
  }

  none
}

// A tree has one link fewer than it has axles, and each further link closes a loop.
fn loop_count(machine: Machine) -> Int { machine.train().links.size - machine.last_axle() }

fn fits_sheet(machine: Machine) -> Bool {
  extent = layout.bounds(machine).extent()
  extent.x <= max_width and extent.y <= max_height
}

// Every link changes the speed, and every speed is one that can be worked out by hand.
fn has_good_numbers(machine: Machine, finest: Int) -> Bool {
  train = machine.train()
  routes = train.routes() catch _ { panic("each stage connects the axles that it adds") }
  train.links.all(link => link.from_size != link.to_size)
    and routes.all(route => is_handy(route.speed.abs(), finest))
}

fn is_handy(speed: Speed, finest: Int) -> Bool {
  speed.bottom <= finest and 4 * speed.bottom <= speed.top <= 600
}
