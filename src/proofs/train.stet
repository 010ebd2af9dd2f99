// The algebra behind the claims about a train's speeds.
part of train

pub proof fn link_forces(train: Train, link: Link, from: Speed, to: Speed) {
  require train.has_link(link), is_forced(train, link.from, from), rims_agree(link, from, to)
  claim is_forced(train, link.to, to)

  prove every speeds: List<Speed> {
    if can_turn(train, speeds) { is_same(speeds[link.to], to) }
  } by {
    carried_alike(link, speeds[link.from], speeds[link.to], from, to)
  }
}

pub proof fn two_demands_jam(train: Train, axle: Size, a: Speed, b: Speed) {
  require axle < train.axle_count, is_forced(train, axle, a), is_forced(train, axle, b)
  require not is_same(a, b)
  claim every speeds: List<Speed> { not can_turn(train, speeds) } by {
    if can_turn(train, speeds) { both_same(speeds[axle], a, b) }
  }
}

pub proof fn same_speed_agrees(link: Link, from: Speed, to: Speed, other: Speed) {
  require rims_agree(link, from, to), is_same(to, other)
  claim rims_agree(link, from, other)

  ratio = link.coupling.sign * link.from_size
  multiply_both_sides(
    to.top * link.to_size * from.bottom,
    from.top * ratio * to.bottom,
    other.bottom,
  )
  multiply_both_sides(to.top * other.bottom, other.top * to.bottom, link.to_size * from.bottom)
  cancel(other.top * link.to_size * from.bottom, from.top * ratio * other.bottom, to.bottom)
}

proof fn both_same(middle: Speed, a: Speed, b: Speed) {
  require is_same(middle, a), is_same(middle, b)
  claim is_same(a, b)

  multiply_both_sides(middle.top * a.bottom, a.top * middle.bottom, b.bottom)
  multiply_both_sides(middle.top * b.bottom, b.top * middle.bottom, a.bottom)
  cancel(a.top * b.bottom, b.top * a.bottom, middle.bottom)
}

proof fn carried_alike(link: Link, from: Speed, to: Speed, other_from: Speed, other_to: Speed) {
  require rims_agree(link, from, to), rims_agree(link, other_from, other_to)
  require is_same(from, other_from)
  claim is_same(to, other_to)

  // Put all three equations over one denominator, and then cancel it.
  ratio = link.coupling.sign * link.from_size
  multiply_both_sides(
    to.top * link.to_size * from.bottom,
    from.top * ratio * to.bottom,
    other_from.bottom * other_to.bottom,
  )
  multiply_both_sides(
    other_to.top * link.to_size * other_from.bottom,
    other_from.top * ratio * other_to.bottom,
    from.bottom * to.bottom,
  )
  multiply_both_sides(
    from.top * other_from.bottom,
    other_from.top * from.bottom,
    ratio * to.bottom * other_to.bottom,
  )
  cancel(
    to.top * other_to.bottom,
    other_to.top * to.bottom,
    link.to_size * from.bottom * other_from.bottom,
  )
}

proof fn cancel(a: Int, b: Int, factor: Int) {
  require factor > 0, a * factor == b * factor
  claim a == b
}
