import ./machine { Belt, Side }
import ./sample_parts { gear, open_belt, pulley }

fn flaw(axles: [Axle], belts: [Belt] = [], rope: Side? = none) -> Flaw? {
  find(Machine { rpm: 60, axles, belts, rope })
}

test "gears either mesh properly or stand clearly apart" {
  x = each(100..160)
  expected: Flaw? = if x == 120 or x >= 146 { none } else { :bad_mesh }
  expect flaw([gear(0, 0, 20), gear(x, 0, 20)]) == expected
}

test "a pulley keeps away from a gear" {
  expect flaw([gear(0, 0, 20), pulley(130, 0, 20)]) == :wheels_crowded
}

test "the teeth have to fit all the way round a ring" {
  expect flaw([gear(0, 0, 20), gear(120, 0, 20), gear(120, 120, 20), gear(0, 120, 20)]) is none
  expect flaw([gear(0, 0, 20), gear(120, 0, 20), gear(192, 96, 20), gear(72, 96, 20)]) == :bad_mesh
  expect flaw([gear(0, 0, 25), gear(150, 0, 25), gear(192, 144, 25), gear(42, 144, 25)])
    == :teeth_collide
}

test "a belt crosses no other wheel or belt" {
  ends: List<Axle> = [pulley(0, 0, 20), pulley(600, 0, 20)]
  expect flaw(ends, [open_belt(0, 1)]) is none
  expect flaw(ends + [gear(300, 100, 20)], [open_belt(0, 1)]) == :fitting_blocked
  across = [pulley(300, -300, 20), pulley(300, 300, 20)]
  expect flaw(ends + across, [open_belt(0, 1), open_belt(2, 3)]) == :fitting_blocked
}

test "nothing hides the bucket or the motor's arrow" {
  expect flaw([gear(0, 0, 20), gear(0, 120, 20)], rope: :right) is none
  expect flaw([gear(0, 0, 20), gear(0, -120, 20)], rope: :right) == :fitting_blocked
  expect flaw([gear(0, 0, 20), gear(-120, 0, 20)]) == :fitting_blocked
}

test "a pulley or a drum leaves room for the tooth count behind it" {
  expect flaw([Axle { ..gear(0, 0, 24), front_pulley: 12 }]) is none
  expect flaw([Axle { ..gear(0, 0, 24), front_pulley: 20 }]) == :label_hidden
  expect flaw([Axle { ..gear(0, 0, 24), front_pulley: 40 }]) == :label_hidden
  expect flaw([gear(0, 0, 12)], rope: :right) == :label_hidden
}

test "a belt crosses itself in the open" {
  crossed = Belt { ..open_belt(0, 1), is_crossed: true }
  expect flaw([pulley(0, 0, 20), pulley(200, 0, 20)], [crossed]) is none
  expect flaw([pulley(0, 0, 20), pulley(140, 0, 20)], [crossed]) == :crossover_unclear
}
