// Plans what a question's machine will be made of.
import random { Rng }
import ./builder { Plan }
import ./machine { Side }
import ./stages { Detour, Fault, Stage, pick }

pub table Level | stages: Int | fewest_loops: Int | most_loops: Int | finest: Int {
  easy          | 3           | 0                 | 1               | 1
  medium        | 4           | 1                 | 1               | 1
  hard          | 6           | 2                 | 2               | 4
}

pub fn Level.plan(self, edit rng: Rng, jams: Bool) -> Plan {
  claim result.finest == @finest

  var loops = List<Stage>()
  if jams { loops.push(@pick_loop(edit rng, jams: true)) }
  loop_count = rng.between(@fewest_loops, @most_loops)
  while loops.size < loop_count { loops.push(@pick_loop(edit rng, jams: false)) }

  var fillers: List<Stage> = [:mesh, :mesh, :belt(:gear), :belt(:pulley)]
  if self is not :easy { fillers.push(:fork) }
  loop {
    var order = copy loops
    while order.size < @stages { order.push(pick(edit rng, fillers)) }
    rng.shuffle(edit order)
    if can_build(order) and has_gears_and_belt(order) {
      return Plan { stages: order, finest: @finest, rope: pick(edit rng, Side.all) }
    }
  }
}

// Each loop that jams has a sound lookalike, so that spotting a loop isn't enough.
fn Level.pick_loop(self, edit rng: Rng, jams: Bool) -> Stage {
  is_easy = self is :easy
  if rng.chance(0.45) {
    if is_easy or rng.chance(0.4) {
      return :ring(if jams { 3 } else { 4 })
    }

    return :ring(if jams { 5 } else { 6 })
  }

  detour: Detour = if is_easy { :three_meshes } else { pick(edit rng, Detour.all) }
  fault: Fault = if is_easy { :direction } else { pick(edit rng, Fault.all) }
  :shortcut(detour, if jams { fault } else { none })
}

fn has_gears_and_belt(order: [Stage]) -> Bool {
  order.any(stage => stage is not :belt(_)) and order.any(stage => stage.adds_belt())
}

// What's on the last axle so far. A belted gear has no room for another pulley, or for the drum.
type Tip = motor | bare_gear | belted_gear | pulley

// What a stage leaves for the next one, or none if it can't start from this tip.
table tip_after(tip: Tip, stage: Stage) -> Tip? {
  :motor or :bare_gear or :belted_gear | :mesh or :fork or :ring(_) => :bare_gear
  :motor or :bare_gear or :pulley      | :belt(:gear)               => :belted_gear
  :motor or :bare_gear or :pulley      | :belt(:pulley)             => :pulley
  :motor or :bare_gear                 | :shortcut(_, _)            => :belted_gear
  _                                    | _                          => none
}

fn can_build(order: [Stage]) -> Bool {
  var tip = Tip.motor
  for stage in order { tip = tip_after(tip, stage) else return false }
  tip is not :belted_gear
}

expect can_build([:belt(:pulley), :belt(:gear), :ring(4)])
expect not can_build([:belt(:pulley), :mesh])
expect not can_build([:mesh, :belt(:gear)])
