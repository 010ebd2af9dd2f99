// The algebra behind the claims about a train's speeds.
part of train

pub proof fn link_forces(train: Train, link: Link, from: Speed, to: Speed) {
  require train.has_link(link), is_forced(train, link.from, from), rims_agree(link, from, to)
  claim is_forced(train, link.to, to)

  prove every speeds: List<Speed> {
    if can_turn(train, speeds) { is_same(speeds[link.to], to) }
  } by {
    carried_alike(link, speeds[link.from], speeds[link.to], from, to)
  }
}

pub proof fn carried_alike(link: Link, from: Speed, to: Speed, other_from: Speed, other_to: Speed) {
  require rims_agree(link, from, to), rims_agree(link, other_from, other_to)
  require is_same(from, other_from)
  claim is_same(to, other_to)

  // Put all three equations over one denominator, and then cancel it.
  cancel(
    to.top * other_to.bottom,
    other_to.top * to.bottom,
    link.to_size * from.bottom * other_from.bottom,
  )
}

proof fn cancel(a: Int, b: Int, factor: Int) {
  require factor > 0, a * factor == b * factor
  claim a == b
}
