import random
import ./verdict { judge }

test "builds the planned stages, with whole speeds" {
  var rng = random.new(each(0..20))
  planned: List<Stage> = [:belt(:gear), :fork, :mesh, :belt(:pulley)]
  machine = build(edit rng, Plan { stages: planned, finest: 1, rope: :left })
  expect machine.axles.map(axle => axle.kind.name).join(" ") == "pulley gear gear gear gear pulley"
  expect machine.meshes().map(mesh => "{mesh.from}-{mesh.to}").join(" ") == "1-2 1-3 3-4"
  expect judge(machine.train()) is :turns(routes) and routes.all(route => route.speed.bottom == 1)
}
