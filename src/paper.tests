fn mixed_levels(pages: PageCount) -> Text {
  Paper(:mixed, 0, pages).questions.map(question => question.level.name).join(" ")
}

test mixed_levels {
  1 => "easy"
  2 => "easy medium"
  3 => "easy medium hard"
  4 => "easy easy medium hard"
  5 => "easy easy medium medium hard"
}

test "a mixed paper of any size gets harder, in shares that differ by at most one" {
  pages = each(1..=50)
  order = List.filled_by(pages, at => level_at(:mixed, pages, at))
  expect order.map(level => Int(level)).is_sorted()

  shares = Level.all.map(level => order.count(other => other == level))
  expect shares[2] <= shares[1] <= shares[0] <= shares[2] + 1
}

test "the numbers count up from the first, at the level that's asked for" {
  (difficulty, level) = each(
    (Difficulty.easy, Level.easy),
    (Difficulty.medium, Level.medium),
    (Difficulty.hard, Level.hard),
  )
  expect Paper(difficulty, 99, 2).questions == [Question(level, 99), Question(level, 100)]
}

test has_enough_seeds {
  0, 50                    => true
  18446744073709551615, 1  => true
  18446744073709551615, 2  => false
  18446744073709551566, 50 => true
  18446744073709551567, 50 => false
}
