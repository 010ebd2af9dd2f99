// A question is a machine and what it does. Its level and seed decide all of it.
import random { Rng }
import ./builder
import ./flaws
import ./levels { Level }
import ./fraction { Fraction, Notation, is_same }
import ./machine { Machine, Side, can_run }
import ./train { Route, Speed }
import ./verdict { Verdict, is_to_blame, judge }

pub type Question {
  pub readonly level: Level,
  pub readonly seed: u64,
  pub readonly machine: Machine,
  pub readonly verdict: Verdict,
}
  // Whatever makes a question, its verdict is true of its own machine.
  claim is_true_of(@verdict, @machine)

  // Nor can it skip the checks on the picture and the numbers.
  claim flaws.find(@machine) is none and @machine.rope is not none
  claim has_simple_speeds(@verdict, @machine, @level)

spec fn is_true_of(verdict: Verdict, machine: Machine) -> Bool {
  match verdict {
    :turns(routes) => can_run(machine, routes.map(route => route.speed))
      and (every route in routes { route.speed.top != 0 })
      and every speeds: List<Speed> {
        if can_run(machine, speeds) {
          every axle, route in routes { is_same(speeds[axle], route.speed) }
        }
      }
    :jammed(jam) => is_to_blame(jam, machine.train())
      and every speeds: List<Speed> { not can_run(machine, speeds) }
  }
}

spec fn has_simple_speeds(verdict: Verdict, machine: Machine, level: Level) -> Bool {
  finest = if level is :hard { 4 } else { 1 }
  match verdict {
    :turns(routes) => every route in routes {
      route.speed.bottom <= finest
        and 4 * route.speed.bottom <= route.speed.top.abs() <= 600 * route.speed.bottom
    }
    :jammed(jam) => every speed in jam.speeds(machine.train().motor_speed()) {
      speed.bottom <= finest
    }
  }
}

pub fn Question.new(level: Level, seed: u64) -> Question {
  claim result.level == level and result.seed == seed

  var rng = random.stream(seed, Int(level))

  // One machine in three jams, so that no answer is a better guess than another.
  jams = rng.below(3) == 0
  machine = invent(edit rng, level, jams)

  // The verdict comes from the finished machine, and never from what the plan intended.
  verdict = judge(machine.train()) catch _ { panic("the builder connects every axle") }
  Question { level, seed, machine, verdict }
}

// A new plan keeps `jams`, so that the kinds that are harder to build don't become rarer answers.
fn invent(edit rng: Rng, level: Level, jams: Bool) -> Machine {
  claim flaws.find(result) is none and result.rope is not none
  claim builder.makes_good_sums(result, level.finest)

  loop {
    plan = level.plan(edit rng, jams)
    if builder.build(edit rng, plan) is some(machine) { return machine }
  }
}

pub type Outcome = rises | falls | jammed

pub fn Question.rope(self) -> Side { @machine.rope else panic("a finished machine has a bucket") }

// How the motor drives the bucket's axle, which is the last. It's none if the machine is jammed.
pub fn Question.bucket_route(self) -> Route? {
  claim every speeds: List<Speed> {
    if can_run(@machine, speeds) {
      result is some(route) and is_same(speeds[speeds.size - 1], route.speed)
    }
  }

  :turns(routes) = @verdict else return none
  routes[@machine.last_axle()]
}

pub fn Question.outcome(self) -> Outcome {
  // However the machine can run, the bucket goes with the rope's side of the last axle.
  claim every speeds: List<Speed> {
    if can_run(@machine, speeds) and @machine.rope is some(side) {
      spec downward = speeds[speeds.size - 1].top * side.x
      (result is :rises and downward < 0) or (result is :falls and downward > 0)
    }
  }

  // And if it can't run, the bucket is never said to move.
  claim if result is not :jammed {
    any speeds: List<Speed> { can_run(@machine, speeds) }
  }

  route = @bucket_route() else return :jammed
  bucket_motion(route.speed, @rope())
}

// How fast the bucket's axle turns, whichever way that is.
pub fn Question.rpm(self) -> Fraction {
  claim every speeds: List<Speed> {
    if can_run(@machine, speeds) {
      spec last = speeds[speeds.size - 1]
      result.top * last.bottom == last.top.abs() * result.bottom
    }
  }

  claim (result.top == 0) == (@outcome() is :jammed)

  route = @bucket_route() else return Fraction.whole(0)
  route.speed.abs()
}

// The answer as a key's list and the marking give it, such as "falls 27/2 rpm".
pub fn Question.short_answer(self, notation: Notation) -> Text {
  if @outcome() is :jammed { "jammed" } else { "{@outcome().name} {@rpm().written(notation)} rpm" }
}

fn bucket_motion(drum: Speed, rope: Side) -> Outcome {
  // The rope moves with the rim that it hangs from, whose downward speed is its spin times its x.
  claim if drum.top * rope.x < 0 { result is :rises }
  claim if drum.top * rope.x > 0 { result is :falls }

  is_clockwise = drum.top > 0
  if is_clockwise == (rope is :left) { :rises } else { :falls }
}
