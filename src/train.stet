// Carries direction and speed through a machine's connections. It knows nothing of where they are.
part proofs/train

import ./fraction { Fraction, Positive, is_same, is_scaled }

// Turns a minute. Clockwise is positive.
pub type Speed = Fraction

// The axle that the motor turns.
pub const driver = 0

pub table Coupling | sign: Int {
  mesh             | -1
  open_belt        | 1
  crossed_belt     | -1
}

// Joins a wheel on the axle `from` to one on the axle `to`. A size is a tooth count or a diameter.
pub data Link { coupling: Coupling, from: Size, to: Size, from_size: Positive, to_size: Positive }

pub fn Link.reversed(self) -> Link {
  Link { coupling: @coupling, from: @to, to: @from, from_size: @to_size, to_size: @from_size }
}

// The speed of `to` when `from` turns at `speed`.
pub fn Link.carry(self, speed: Speed) -> Speed {
  claim rims_agree(self, speed, result)

  speed.scaled(@coupling.sign * @from_size, @to_size)
}

// The two rims move equally fast, and only an open belt keeps the direction.
pub spec fn rims_agree(link: Link, from: Speed, to: Speed) -> Bool {
  from_rim = from.top * link.from_size * to.bottom
  to_rim = to.top * link.to_size * from.bottom
  if link.coupling is :open_belt { to_rim == from_rim } else { to_rim == -from_rim }
}

// The motor's speed, and then the speed after each link.
pub fn speeds_along(motor: Speed, links: [Link]) -> List<Speed> {
  claim result.size == links.size + 1 and result[0] == motor
  claim every at, link in links { rims_agree(link, result[at], result[at + 1]) }

  var speeds: List<Speed> = [motor]
  for at, link in links { speeds.push(link.carry(speeds[at])) }
  speeds
}

pub data Train { axle_count: Size, rpm: Int, links: List<Link> }
  where axle_count > 0
    and rpm != 0
    and links.all(link => link.from < axle_count and link.to < axle_count)

pub fn Train.motor_speed(self) -> Speed { Fraction.whole(@rpm) }

// Whether the axles can turn at these speeds, with the motor running and nothing slipping.
pub spec fn can_turn(train: Train, speeds: [Speed]) -> Bool {
  speeds.size == train.axle_count
    and speeds[driver].top == train.rpm * speeds[driver].bottom
    and every link in train.links { rims_agree(link, speeds[link.from], speeds[link.to]) }
}

// If the train turns at all, the axle has this speed.
pub spec fn is_forced(train: Train, axle: Int, speed: Speed) -> Bool {
  every speeds: List<Speed> {
    if can_turn(train, speeds) and 0 <= axle < speeds.size { is_same(speeds[axle], speed) }
  }
}

// One way from the motor to an axle, and the speed that it gives that axle.
pub data Route { links: List<Link>, speed: Speed }

// Nothing connects this axle to the motor.
pub data Undriven { axle: Size }

// Finds a shortest route to each axle. They form a tree, so two that part never meet again.
pub fn Train.routes(self) -> List<Route> {
  claim if succeeds {
    result.size == @axle_count
      and every axle, route in result { is_forced(self, axle, route.speed) }
      and result[driver].speed == @motor_speed()
  }

  // Every axle moves, so each has a direction.
  claim if succeeds {
    every route in result { route.speed.top != 0 }
  }

  var found = List<Route?>.filled(@axle_count, none)
  found[driver] = Route { links: [], speed: @motor_speed() }
  for longest in 1..@axle_count {
    for link in @links {
      @extend(edit found, link, longest)
      @extend(edit found, link.reversed(), longest)
    }
  }

  var routes = List<Route>()
  for axle, route in found { routes.push(route else fail Undriven { axle }) }

  routes
}

spec fn are_forced(train: Train, found: [Route?]) -> Bool {
  found.size == train.axle_count
    and found[driver]?.speed == train.motor_speed()
    and every axle, entry in found {
      if entry is some(route) { is_forced(train, axle, route.speed) and route.speed.top != 0 }
    }
}

pub fn Train.has_link(self, link: Link) -> Bool { @links.has(link) or @links.has(link.reversed()) }

// Follows the link if it leads from an axle that has a route to one that has none.
fn Train.extend(self, edit found: [Route?], link: Link, longest: Int) {
  proved require @has_link(link) and are_forced(self, found)
  claim are_forced(self, found)

  if found[link.to] is none and found[link.from] is some(route) and route.links.size < longest {
    speed = link.carry(route.speed)
    proof link_forces(self, link, route.speed, speed)
    found[link.to] = Route { links: route.links + [link], speed }
  }
}
