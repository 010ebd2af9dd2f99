test "the gap to a disc, to a parallel line and to a line that crosses" {
  line = Capsule { from: vec(0, 0), to: vec(100, 0), radius: 1 }
  expect line.gap(disc(vec(50, 30), 10)) == 19
  expect line.gap(disc(vec(130, 40), 10)) == 39
  expect line.gap(pill(vec(50, 20), 500, 10)) == 14
  expect line.gap(Capsule { from: vec(50, -90), to: vec(50, 90), radius: 1 }) < 0
}

test "a belt's runs graze both pulleys, and meet only if it's crossed" {
  is_crossed = each(false, true)
  small = disc(vec(0, 0), 30)
  large = disc(polar(200, F64(each(0..7))), 70)
  runs = tangents(small, large, is_crossed, 0)
  expect runs.all(run => run.gap(small).abs() < 0.001 and run.gap(large).abs() < 0.001)
  expect (runs[0].gap(runs[1]) == 0) == is_crossed
}

expect bounds([disc(vec(0, 0), 5), pill(vec(20, 10), 40, 4)]).extent() == vec(45, 17)

test "two rims cross only if the discs partly overlap" {
  here = disc(vec(0, 0), 5)
  expect crossing(here, disc(vec(8, 0), 5)) is some(place) and (place - vec(4, -3)).length() < 0.001
  expect crossing(here, disc(vec(11, 0), 5)) is none
  expect crossing(here, here) is none
}
