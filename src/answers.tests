fn reads_as(speed: Str, top: Int, bottom: Int) -> Bool {
  written = read_answers("1 falls {speed}", 1)[0]?.speed else return false
  written.equals(Fraction.whole(top).scaled(1, bottom))
}

test reads_as {
  "40", 40, 1                                 => true
  "040rpm", 40, 1                             => true
  "0/7", 0, 1                                 => true
  "54/4", 27, 2                               => true
  "2/27", 27, 2                               => false
  "13 \t 1/2  RPM ", 27, 2                    => true
  "131/2", 27, 2                              => false
  "12 3/2", 27, 2                             => true
  "13.50", 27, 2                              => true
  "13.05", 27, 2                              => false
  "41.666666666666666666666666666667", 125, 3 => false
  "18446744073709551656", 40, 1               => false
}

test "every form of a speed equals it, and not its neighbor" (whole: u16, part: u8) {
  thousandths = 1000 * Int(whole) + part
  for form in ["{thousandths}/1000", "{whole} {part}/1000", "{whole}.{Int(part).zero_pad(3)}"] {
    expect reads_as(form, thousandths, 1000) and not reads_as(form, thousandths + 1, 1000)
  }
}

test "the last of thousands of digits counts" {
  zeros = "0".repeat(6000)
  expect reads_as("13.5{zeros}", 27, 2) and not reads_as("13.5{zeros}1", 27, 2)
  expect reads_as("27{zeros}/2{zeros}", 27, 2) and not reads_as("27{zeros}1/2{zeros}0", 27, 2)
}

test "order, capitals, spacing, line ends and a byte-order mark don't matter" {
  plain = read_answers("1 jammed\n3 rises 13 1/2\n", 3)
  expect plain.map(answer => answer?.outcome) == [:jammed, none, :rises]
  expect read_answers("\u{feff} 03\tRISES  13  1/2 Rpm \r\n \t\r\n\n1 Jammed", 3) == plain
}

fn problem(line: Str) -> Problem? {
  _ = read_answers(line, 3) catch bad { return bad.problem }
  none
}

test problem {
  "3 rises"                    => none
  "rises 40"                   => :no_page
  "+1 rises"                   => :no_page
  "1: rises"                   => :no_page
  "0 rises"                    => :outside_paper
  "4 rises"                    => :outside_paper
  "18446744073709551617 rises" => :outside_paper
  "1"                          => :no_outcome
  "1 40"                       => :no_outcome
  "1 rise"                     => :no_outcome
  "1 falls 5/0"                => :divides_by_zero
  "1 jammed 0/0"               => :divides_by_zero
  "1 falls 5 0/00"             => :divides_by_zero
}

test "a speed in no known form is refused" {
  for speed in [
    "-40", "+40", "27/-2", "13 +1/2", "13.-5", ".5", "5.", "1.2.3", "1e3", "1,000", "1_0", "½",
  ] {
    expect problem("1 falls {speed}") == :bad_speed
  }

  for speed in [
    "/2", "27/", "1/2/3", "27 / 2", "27 /2", "1.5/2", "13 1", "13 1.5", "1 2 3/4", "1/2 13",
  ] {
    expect problem("1 falls {speed}") == :bad_speed
  }

  for speed in ["rpm", "rpm 40", "40 rpm rpm", "40 rpm clockwise"] {
    expect problem("1 jammed {speed}") == :bad_speed
  }
}

test "the first bad line is named, counting blank ones" {
  expect read_answers("1 jammed\r\n\r\n01 jammed\r\nx", 3) fails BadLine {
    number: 3,
    problem: :repeated_page,
  }

  expect read_answers("\n9 jammed\n1 falls 5/0", 3) fails BadLine {
    number: 2,
    problem: :outside_paper,
  }
}
