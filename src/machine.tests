import ./sample_parts { gear, pulley }

test "gears are meshed until there's a clear gap between their teeth" {
  // Each has a pitch radius of 60 pixels, and teeth that reach 66.
  x = each(100, 120, 132, 145, 146, 300)
  machine = Machine { rpm: 60, axles: [gear(0, 0, 20), gear(x, 0, 20)] }
  expect machine.meshes().size == if x < 146 { 1 } else { 0 }
}

test "a pulley meshes with nothing" {
  expect Machine { rpm: 60, axles: [gear(0, 0, 20), pulley(120, 0, 20)] }.meshes().is_empty()
}

test "a belt takes its ratio from the pulley on a shared axle, and not from the gear" {
  machine = Machine {
    rpm: 60,
    axles: [
      gear(0, 0, 20),
      Axle { ..gear(180, 0, 40), front_pulley: 10 },
      Axle { ..gear(500, 0, 24), kind: :pulley },
    ],
    belts: [
      Belt {
        from: Seat { axle: 1, is_front: true },
        to: Seat { axle: 2, is_front: false },
        is_crossed: true,
      },
    ],
  }

  expect machine.train().routes().map(route => "{route.speed}").join(" ") == "60 -30 25/2"
}
