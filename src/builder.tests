import random
import ./stages { Detour, Fault }
import ./verdict { Verdict, judge }

fn built(seed: Int, planned: [Stage], rope: Side) -> Machine {
  var rng = random.new(seed)
  plan = Plan { stages: planned, finest: 1, rope }

  // The builder gives up on a few searches in a hundred, and its caller then tries again.
  if build(edit rng, plan) is some(machine) { return machine }
  build(edit rng, plan) else panic("the builder gave up twice")
}

test "builds the planned stages, with whole speeds" {
  machine = built(each(0..20), [:belt(:gear), :fork, :mesh, :belt(:pulley)], :left)
  expect machine.axles.map(axle => axle.kind.name).join(" ") == "pulley gear gear gear gear pulley"
  expect machine.meshes().map(mesh => "{mesh.from}-{mesh.to}").join(" ") == "1-2 1-3 3-4"
  expect judge(machine.train()) is :turns(routes) and routes.all(route => route.speed.bottom == 1)
}

fn verdict_with(stage: Stage, seed: Int) -> Verdict {
  judge(built(seed, [:mesh, stage, :mesh], :right).train())
}

test "a ring jams if it has an odd number of gears" {
  gears = each(3..=6)
  match verdict_with(:ring(gears), each(0..5)) {
    :turns(routes) => expect gears % 2 == 0 and routes.size == gears + 2
    :jammed(jam) => expect gears % 2 == 1 and jam.round.size == gears
  }
}

test "a shortcut jams if it has a fault" {
  detour = each(Detour.all)
  seed = each(0..3)
  expect verdict_with(:shortcut(detour, none), seed) is :turns(_)
  for fault in Fault.all {
    expect verdict_with(:shortcut(detour, fault), seed) is :jammed(_)
  }
}
