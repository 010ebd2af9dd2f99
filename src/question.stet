// A question is a machine and what it does. Its level and seed decide all of it.
import random { Rng }
import ./builder
import ./flaws
import ./levels { Level }
import ./machine { Machine, Side }
import ./train { Speed, can_turn }
import ./verdict { Verdict, judge }

pub type Question {
  pub readonly level: Level,
  pub readonly seed: u64,
  pub readonly machine: Machine,
  pub readonly verdict: Verdict,
}

pub fn Question.new(level: Level, seed: u64) -> Question {
  claim flaws.find(result.machine) is none
  claim match result.verdict {
    :turns(routes) => can_turn(result.machine.train(), routes.map(route => route.speed))
    :jammed(_) => every speeds: List<Speed> { not can_turn(result.machine.train(), speeds) }
  }

  var rng = random.stream(seed, Int(level))

  // One machine in three jams, so that no answer is a better guess than another.
  jams = rng.below(3) == 0
  machine = invent(edit rng, level, jams)

  // The verdict comes from the finished machine, and never from what the plan intended.
  verdict = judge(machine.train()) catch _ { panic("the builder connects every axle") }
  Question { level, seed, machine, verdict }
}

// A new plan keeps `jams`, so that the kinds that are harder to build don't become rarer answers.
fn invent(edit rng: Rng, level: Level, jams: Bool) -> Machine {
  claim flaws.find(result) is none

  loop {
    plan = level.plan(edit rng, jams)
    if builder.build(edit rng, plan) is some(machine) { return machine }
  }
}

pub type Outcome = rises | falls | jammed

pub fn Question.rope(self) -> Side { @machine.rope else panic("a finished machine has a bucket") }

pub fn Question.outcome(self) -> Outcome {
  match @verdict {
    :turns(routes) => bucket_motion(routes[@machine.last_axle()].speed, @rope())
    :jammed(_) => :jammed
  }
}

fn bucket_motion(drum: Speed, rope: Side) -> Outcome {
  // The rope moves with the rim that it hangs from, whose downward speed is its spin times its x.
  claim if drum.top * rope.x < 0 { result is :rises }
  claim if drum.top * rope.x > 0 { result is :falls }

  is_clockwise = drum.top > 0
  if is_clockwise == (rope is :left) { :rises } else { :falls }
}
