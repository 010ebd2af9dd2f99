// Decides whether a train turns, and finds the loop to blame if it doesn't.
import ./fraction { is_same }
import ./train {
  Link, Route, Speed, Train, can_turn, carried_alike, driver, link_forces, rims_agree, speeds_along,
}

pub type Verdict = turns(List<Route>) | jammed(Jam)

// `lead_in` brings a motion to one axle, and `round` comes back to that axle with another.
pub data Jam { lead_in: List<Link>, round: List<Link> }

// The speeds that the motor demands, all the way to the end of the loop.
pub fn Jam.speeds(self, motor: Speed) -> List<Speed> { speeds_along(motor, @lead_in + @round) }

pub fn judge(train: Train) -> Verdict {
  // The speeds suit every mesh and belt, and no other speeds do.
  claim if succeeds and result is :turns(routes) {
    can_turn(train, routes.map(route => route.speed))
  }

  claim if succeeds and result is :turns(routes) {
    every speeds: List<Speed> {
      if can_turn(train, speeds) {
        every axle, route in routes { is_same(speeds[axle], route.speed) }
      }
    }
  }

  claim if succeeds and result is :turns(routes) {
    every route in routes { route.speed.top != 0 }
  }

  claim if succeeds and result is :turns(routes) { routes == train.routes() }

  // A machine that could turn is never called jammed.
  claim if succeeds and result is :jammed(_) {
    every speeds: List<Speed> { not can_turn(train, speeds) }
  }

  claim if succeeds and result is :jammed(jam) { is_to_blame(jam, train) }

  routes = train.routes()
  for at, link in train.links {
    invariant every done in train.links[..at] {
      rims_agree(done, routes[done.from].speed, routes[done.to].speed)
    }

    demanded = link.carry(routes[link.from].speed)
    if not demanded.equals(routes[link.to].speed) {
      // Both speeds are forced on this axle, so there's no way for the train to turn.
      proof link_forces(train, link, routes[link.from].speed, demanded)
      jam = close_loop(routes[link.from].links, link, routes[link.to].links)
      if not jam.is_contradiction(train) { panic("two routes that disagree make a loop that does") }
      return :jammed(jam)
    }
  }

  :turns(routes)
}

// Goes out along one route from where the two part, across the bridge, and back along the other.
fn close_loop(out: [Link], bridge: Link, back: [Link]) -> Jam {
  var common = 0
  while common < min(out.size, back.size) and out[common] == back[common] { common += 1 }

  homeward = back[common..].reversed().map(link => link.reversed())
  Jam { lead_in: out[..common], round: out[common..] + [bridge] + homeward }
}

// Whether this is a loop of the train's own links that demands two motions of one axle.
pub fn Jam.is_contradiction(self, train: Train) -> Bool {
  claim if result { is_to_blame(self, train) }

  speeds = @speeds(train.motor_speed())
  links = @lead_in + @round
  axle = walk(train, @lead_in, speeds) else return false
  walk(train, links, speeds) == axle and not speeds[@lead_in.size].equals(speeds[links.size])
}

// Follows links from the motor to an axle. Returns none if they don't join up. `along` has the
// speeds on the way.
fn walk(train: Train, links: [Link], along: [Speed]) -> Int? {
  proved require along.size > links.size and along[0] == train.motor_speed()
  proved require every at, link in links { rims_agree(link, along[at], along[at + 1]) }
  claim if result is some(end) { leads_to(train, links, end, along[links.size]) }

  var axle = driver
  for at, link in links {
    invariant leads_to(train, links[..at], axle, along[at])

    if link.from != axle or not train.has_link(link) { return none }
    prove every speeds: List<Speed> {
      if suits(train, links[..at + 1], speeds) { is_same(speeds[link.to], along[at + 1]) }
    } by {
      carried_alike(link, speeds[link.from], speeds[link.to], along[at], along[at + 1])
    }

    axle = link.to
  }

  axle
}

// The loop comes back to its first axle with another motion, and it and its lead-in would jam the
// motor even with every other link gone.
pub spec fn is_to_blame(jam: Jam, train: Train) -> Bool {
  links = jam.lead_in + jam.round
  along = jam.speeds(train.motor_speed())
  joins_up(train, links)
    and end_of(links) == end_of(jam.lead_in)
    and not is_same(along[jam.lead_in.size], along[links.size])
    and every speeds: List<Speed> { not suits(train, links, speeds) }
}

// These are the train's own links, and each starts where the one before it ends.
spec fn joins_up(train: Train, links: [Link]) -> Bool {
  every at, link in links { train.has_link(link) and link.from == end_of(links[..at]) }
}

spec fn end_of(links: [Link]) -> Int { links.last()?.to else driver }

// Whether the speeds suit the motor and just these links.
spec fn suits(train: Train, links: [Link], speeds: [Speed]) -> Bool {
  speeds.size == train.axle_count
    and is_same(speeds[driver], train.motor_speed())
    and every link in links {
      link.from < speeds.size
        and link.to < speeds.size
        and rims_agree(link, speeds[link.from], speeds[link.to])
    }
}

spec fn leads_to(train: Train, links: [Link], axle: Int, speed: Speed) -> Bool {
  joins_up(train, links) and axle == end_of(links) and every speeds: List<Speed> {
    if suits(train, links, speeds) { is_same(speeds[axle], speed) }
  }
}
