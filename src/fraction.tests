fn in_decimals(top: Int, bottom: Positive) -> Text {
  Fraction.whole(top).scaled(1, bottom).written(:decimals)
}

test in_decimals {
  27, 2   => "13.5"
  45, 4   => "11.25"
  40, 1   => "40"
  600, 1  => "600"
  0, 1    => "0"
  3, 4    => "0.75"
  -1, 2   => "-0.5"
  201, 20 => "10.05"
  125, 3  => "125/3"
  1, 8    => "1/8"
}
