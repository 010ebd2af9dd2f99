fn speeds(train: Train) -> Text { train.routes().map(route => "{route.speed}").join(" ") }

test "gears and crossed belts reverse, open belts don't, and small wheels turn faster" {
  links: List<Link> = [
    Link { coupling: :mesh, from: 0, to: 1, from_size: 12, to_size: 36 },
    Link { coupling: :open_belt, from: 1, to: 2, from_size: 20, to_size: 10 },
    Link { coupling: :crossed_belt, from: 2, to: 3, from_size: 10, to_size: 24 },
  ]
  expect speeds(Train { axle_count: 4, rpm: 60, links }) == "60 -20 -40 50/3"

  backward = links.reversed().map(link => link.reversed())
  expect speeds(Train { axle_count: 4, rpm: -60, links: backward }) == "-60 20 40 -50/3"
}

test "an axle that nothing drives has no speed" {
  expect Train { axle_count: 2, rpm: 60, links: [] }.routes() fails Undriven { axle: 1 }
}

test "a route takes the short way round a loop" {
  links = [(0, 1), (1, 2), (2, 3), (0, 3)].map(((from, to)) => {
    Link { coupling: :mesh, from, to, from_size: 12, to_size: 12 }
  })

  expect Train { axle_count: 4, rpm: 60, links }.routes()[3].links == [links[3]]
}
