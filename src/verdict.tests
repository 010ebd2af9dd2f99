import ./train { Coupling }

fn mesh(from: Size, to: Size) -> Link {
  Link { coupling: :mesh, from, to, from_size: 12, to_size: 12 }
}

// The motor drives a ring of this many gears.
fn ring(gears: Size) -> Train {
  links = List.filled_by(gears, at => mesh(at, at + 1)) + [mesh(gears, 1)]
  Train { axle_count: gears + 1, rpm: 60, links }
}

test "a ring of gears jams if it's odd, and the gear that drives it isn't blamed" {
  gears = each(3..9)
  match judge(ring(gears)) {
    :turns(_) => expect gears % 2 == 0
    :jammed(jam) =>
      expect gears % 2 == 1 and jam.round.size == gears and jam.lead_in == [mesh(0, 1)]
  }
}

test "a belt beside a mesh has to match it in both direction and ratio" {
  coupling = each(Coupling.open_belt, Coupling.crossed_belt)
  to_size = each(10, 11)
  belt = Link { coupling, from: 0, to: 1, from_size: 10, to_size }
  verdict = judge(Train { axle_count: 2, rpm: 60, links: [mesh(0, 1), belt] })
  expect (verdict is :turns(_)) == (coupling is :crossed_belt and to_size == 10)
}

test "a loop that's open, broken, made up or consistent is no contradiction" {
  lead_in: List<Link> = [mesh(0, 1)]
  triangle = Jam { lead_in, round: [mesh(1, 2), mesh(2, 3), mesh(3, 1)] }
  expect triangle.is_contradiction(ring(3))
  expect not triangle.is_contradiction(ring(4))
  expect not Jam { lead_in, round: [] }.is_contradiction(ring(3))
  expect not Jam { lead_in, round: [mesh(1, 2)] }.is_contradiction(ring(3))
  expect not Jam { lead_in, round: [mesh(3, 1)] }.is_contradiction(ring(3))
  expect not Jam { lead_in, round: ring(4).links[1..] }.is_contradiction(ring(4))
}

type OneOfFive = Int where 0 <= it < 5
type Small = Int where 1 <= it <= 3
data Joint { coupling: Coupling, from: OneOfFive, to: OneOfFive, from_size: Small, to_size: Small }

// Collects every speed that any walk of up to five links demands of each axle. The motor's speed
// is 6^5, so each division is exact.
fn demands(links: [Link]) -> List<Set<Int>> {
  var demanded = List.filled(5, Set<Int>())
  demanded[0].add(7776)
  for _ in 0..5 {
    before = copy demanded
    for link in links {
      sign = if link.coupling is :open_belt { 1 } else { -1 }
      for rpm in before[link.from] {
        demanded[link.to].add(sign * rpm * link.from_size / link.to_size)
      }

      for rpm in before[link.to] {
        demanded[link.from].add(sign * rpm * link.to_size / link.from_size)
      }
    }
  }

  demanded
}

fn Joint.link(self, from: Size, to: Size) -> Link {
  Link { coupling: @coupling, from, to, from_size: @from_size, to_size: @to_size }
}

test "matches a model that tries every walk" (tree: [Joint; 4], first: Joint?, last: Joint?) {
  var links = List<Link>()
  if first is some(joint) { links.push(joint.link(joint.from, joint.to)) }
  for at, joint in tree { links.push(joint.link(joint.from % (at + 1), at + 1)) }
  if last is some(joint) { links.push(joint.link(joint.from, joint.to)) }

  demanded = demands(links)
  match judge(Train { axle_count: 5, rpm: 7776, links }) {
    :jammed(jam) => {
      expect demanded.any(speeds => speeds.size > 1)

      // A loop that doubled back would take in axles that only lead to the jam.
      passed = (jam.lead_in + jam.round).map(link => link.from)
      expect Set.of(passed).size == passed.size
    }
    :turns(routes) => for axle, speeds in demanded {
      expect speeds.keys() == [routes[axle].speed.top] and routes[axle].speed.bottom == 1
    }
  }
}
