// A machine's parts and where they are. Meshes aren't stored: they follow from the positions, so
// that the picture and the answer can't disagree about them.
import ./train { Link, Speed, Train, can_turn }

// Lengths are whole tenths of a pixel, and y grows downward.
pub const pixel = 10
pub data Point { x: Int, y: Int }

// How far a tooth stands out from its gear's pitch circle.
pub const tooth_height = 6 * pixel

// Parts that are closer than this could be taken to touch.
pub const visible_gap = 14 * pixel

// A gear's tooth count, or a pulley's diameter in centimetres. Both are drawn to scale.
pub type WheelSize = Int where 10 <= it <= 40

// The radius of a pulley, or of a gear's pitch circle.
pub fn radius(size: WheelSize) -> Int { size * 3 * pixel }

pub type Kind = gear | pulley

// An axle has one main wheel, and may have a smaller pulley fixed in front of it.
pub data Axle { center: Point, kind: Kind, size: WheelSize, front_pulley: WheelSize? = none }

pub fn Axle.outer_radius(self) -> Int {
  radius(@size) + if @kind is :gear { tooth_height } else { 0 }
}

pub fn distance_squared(a: Point, b: Point) -> Int {
  (a.x - b.x) * (a.x - b.x) + (a.y - b.y) * (a.y - b.y)
}

// Whether these are two gears that appear to touch.
pub fn gears_touch(a: Axle, b: Axle) -> Bool {
  reach = a.outer_radius() + b.outer_radius() + visible_gap
  a.kind is :gear and b.kind is :gear and distance_squared(a.center, b.center) < reach * reach
}

// The place of one wheel: an axle's main wheel, or the pulley in front of it.
pub data Seat { axle: Size, is_front: Bool }
pub data Belt { from: Seat, to: Seat, is_crossed: Bool }

// The side of its drum that the bucket's rope hangs from, and which way along x that is.
pub table Side | x: Int {
  left         | -1
  right        | 1
}

pub data Machine {
  rpm: Int,  // The motor turns the first axle at this speed. Clockwise is positive.
  axles: List<Axle>,
  belts: List<Belt> = [],
  rope: Side? = none,  // It hangs from a drum on the last axle, once the machine is finished.
}

pub fn Machine.last_axle(self) -> Size { @axles.size - 1 }

pub fn Machine.seats(self) -> List<Seat> {
  var seats = List<Seat>()
  for at, axle in @axles {
    seats.push(Seat { axle: at, is_front: false })
    if axle.front_pulley is not none { seats.push(Seat { axle: at, is_front: true }) }
  }

  seats
}

pub fn Machine.pulley_size(self, seat: Seat) -> WheelSize {
  axle = @axles[seat.axle]
  size = if seat.is_front {
    axle.front_pulley
  } else if axle.kind is :pulley {
    axle.size
  } else {
    none
  }

  size else panic("a belt runs on a pulley")
}

pub fn Machine.meshes(self) -> List<Link> {
  // Gears that appear to touch are meshed, by their tooth counts, and no others are.
  claim every to in 0..@axles.size { has_meshes(@axles, result, to, to) }
  claim every link in result { is_seen_mesh(@axles, link) }

  var links = List<Link>()
  for to in 0..@axles.size {
    for from in 0..to {
      // The earlier gears keep all their meshes, and this one has those tried so far.
      invariant every done in 0..to { has_meshes(@axles, links, done, done) }
      invariant has_meshes(@axles, links, to, from)

      if gears_touch(@axles[from], @axles[to]) { links.push(mesh(@axles, from, to)) }
    }
  }

  links
}

fn mesh(axles: [Axle], from: Size, to: Size) -> Link {
  Link { coupling: :mesh, from, to, from_size: axles[from].size, to_size: axles[to].size }
}

// The tips of the two gears' teeth come within 14 pixels of each other.
spec fn appear_to_touch(a: Axle, b: Axle) -> Bool {
  across = a.center.x - b.center.x
  down = a.center.y - b.center.y
  reach = (3 * a.size + 6 + 14 + 6 + 3 * b.size) * pixel
  a.kind is :gear and b.kind is :gear and across * across + down * down < reach * reach
}

// Whether `links` meshes the gear `to` with each of the first `count` gears that it touches.
spec fn has_meshes(axles: [Axle], links: [Link], to: Size, count: Size) -> Bool {
  require count <= to < axles.size

  every from in 0..count {
    if appear_to_touch(axles[from], axles[to]) { links.has(mesh(axles, from, to)) }
  }
}

spec fn is_seen_mesh(axles: [Axle], link: Link) -> Bool {
  link.from < link.to < axles.size
    and appear_to_touch(axles[link.from], axles[link.to])
    and link.coupling is :mesh
    and link.from_size == axles[link.from].size
    and link.to_size == axles[link.to].size
}

pub fn Machine.belt_link(self, belt: Belt) -> Link {
  Link {
    coupling: if belt.is_crossed { :crossed_belt } else { :open_belt },
    from: belt.from.axle,
    to: belt.to.axle,
    from_size: @pulley_size(belt.from),
    to_size: @pulley_size(belt.to),
  }
}

pub fn Machine.train(self) -> Train {
  // The answer is worked out from every mesh that can be seen, and from no other.
  claim every to in 0..@axles.size { has_meshes(@axles, result.links, to, to) }
  claim every link in result.links {
    if link.coupling is :mesh { is_seen_mesh(@axles, link) }
  }

  // Nothing is lost or added on the way to the answer: no mesh, belt, size or crossing.
  claim result.axle_count == @axles.size
  claim every speeds: List<Speed> { can_turn(result, speeds) == can_run(self, speeds) }

  links = @meshes() + @belts.map(belt => @belt_link(belt))
  Train { axle_count: @axles.size, rpm: @rpm, links }
}

// Whether the axles can turn at these speeds. This is the rule as an apprentice would read it from
// the picture, so it's stated of the wheels and belts, and not of the links that are made from
// them.
pub spec fn can_run(machine: Machine, speeds: [Speed]) -> Bool {
  speeds.size == machine.axles.size
    and speeds.size > 0
    and speeds[0].top == machine.rpm * speeds[0].bottom
    and (every to in 0..speeds.size {
      every from in 0..to {
        suits_gears(machine.axles[from], machine.axles[to], speeds[from], speeds[to])
      }
    })
    and every belt in machine.belts { suits_belt(machine.axles, belt, speeds) }
}

// Gears that touch pass the same number of teeth a minute, and turn opposite ways.
spec fn suits_gears(a: Axle, b: Axle, a_speed: Speed, b_speed: Speed) -> Bool {
  if appear_to_touch(a, b) {
    b_speed.top * b.size * a_speed.bottom == -(a_speed.top * a.size * b_speed.bottom)
  }
}

// The rims of a belt's pulleys move equally fast. They turn the same way, unless it's crossed.
spec fn suits_belt(axles: [Axle], belt: Belt, speeds: [Speed]) -> Bool {
  require speeds.size == axles.size

  (a, b) = (belt.from, belt.to)
  if a.axle >= axles.size or b.axle >= axles.size { return false }
  a_rim = speeds[a.axle].top * diameter(axles[a.axle], a.is_front) * speeds[b.axle].bottom
  b_rim = speeds[b.axle].top * diameter(axles[b.axle], b.is_front) * speeds[a.axle].bottom
  if belt.is_crossed { b_rim == -a_rim } else { b_rim == a_rim }
}

spec fn diameter(axle: Axle, is_front: Bool) -> Int {
  if is_front { axle.front_pulley else 0 } else { axle.size }
}
