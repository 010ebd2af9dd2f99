import ./apprentice { Drive, Ratio, Reading }
import ./browser { elements, words }
import ./sample_questions
import ./fraction { Fraction }
import ./key { key_sheet }
import ./levels { Level }
import ./sheet { question_sheet }

fn lines(working: Working) -> List<Text> {
  working.rows.map(
    row => "{row.axles}: {row.sum} {row.motion}{if row.is_clash { "!" } else { "" }}"
  )
}

test "a jam's working goes round the loop to a second motion" {
  jam = Jam {
    lead_in: [Link { coupling: :open_belt, from: 0, to: 1, from_size: 12, to_size: 24 }],
    round: [
      Link { coupling: :mesh, from: 1, to: 2, from_size: 30, to_size: 40 },
      Link { coupling: :crossed_belt, from: 2, to: 1, from_size: 24, to_size: 15 },
    ],
  }

  working = explain_jam(Fraction.whole(60), jam, :fractions)
  expect working.answer == "The machine is jammed by the loop B–C–B. The bucket stays still: 0 rpm."
  expect lines(working) == [
    "A:  60 rpm clockwise",
    "A → B: 60 × 12/24 = 30 rpm clockwise!",
    "B → C: 30 × 30/40 = 45/2 rpm anticlockwise",
    "C → B: 45/2 × 24/15 = 36 rpm clockwise!",
  ]
  expect working.conclusion
    == "B can’t turn at 30 rpm clockwise and at 36 rpm clockwise, so nothing moves."
}

test "a running machine's working ends at the answer" {
  question = Question(:easy, u64(each(0..12)))
  :turns(routes) = question.verdict else return
  working = explain(question, :fractions)
  speed = routes[question.machine.last_axle()].speed
  expect working.rows.last()?.motion == motion(speed, :fractions)
  expect working.answer.ends_with(" {speed.abs()} rpm.")
}

test "an apprentice can follow each line of the printed working" (level: Level, seed: u64) {
  question = Question(level, seed)
  for notation in Notation.all { expect_true_working(question, notation) }
}

test "an apprentice can follow each kind of working" {
  expect_true_working(each(sample_questions.kinds).question(), :fractions)
}

test "an apprentice can follow a working in decimals, with a jam or with thirds" {
  expect_true_working(Question(:hard, each(17, 34, 109)), :decimals)
}

fn expect_true_working(question: Question, notation: Notation) {
  in_decimals = notation is :decimals
  (asked, key_page) = (question_sheet(question), key_sheet(question, notation))
  reading = apprentice.study(asked)
  stops = follow_working(key_page, reading, in_decimals)
  if reading.speeds is none {
    expect_two_motions(key_page, stops, in_decimals)
  } else {
    expect_bucket_reached(key_page, stops, apprentice.read_hoist(asked, reading.wheels))
  }
}

// The axle that a row of the working arrives at.
data Stop { axle: Text, speed: Ratio }

// Takes only the order of the axles from the key, and works out the rest from the picture.
fn follow_working(key_page: Str, reading: Reading, in_decimals: Bool) -> List<Stop> {
  printed = printed_rows(key_page)
  expect printed[0] == ["A", "motor", "", spoken(reading.motor, in_decimals)]

  var stops: List<Stop> = [Stop { axle: "A", speed: reading.motor }]
  for at, row in printed[1..] {
    from = stops[at]
    axle = row[0].strip_prefix("{from.axle} → ") else panic("the working skips a step")
    drive = reading.drive(from.axle, axle)
    speed = from.speed.times(drive.ratio)
    sum = "{from.speed.figure(in_decimals)} × {drive.ratio.size()} ="
    expect row[1..] == [rule_of(drive), sum, spoken(speed, in_decimals)]
    stops.push(Stop { axle, speed })
  }

  stops
}

// From top to bottom, and each from left to right.
fn printed_rows(key_page: Str) -> List<List<Text>> {
  cells = ["step", "connection", "sum"]
    .flat_map(class => elements(key_page, class))
    .sorted_by(cell => (cell.points[0].y, cell.points[0].x))
  cells.chunks_by(cell => cell.points[0].y).map(row => row.map(cell => cell.words))
}

fn way(speed: Ratio) -> Str {
  if speed.top < 0 { "anticlockwise" } else { "clockwise" }
}

fn spoken(speed: Ratio, in_decimals: Bool) -> Text {
  "{speed.figure(in_decimals)} rpm {way(speed)}"
}

fn rule_of(drive: Drive) -> Text {
  if drive.ratio.top > 0 { return "open belt: same direction" }
  "{if drive.runs.is_empty() { "meshed gears" } else { "crossed belt" }}: direction reverses"
}

fn expect_bucket_reached(key_page: Str, stops: [Stop], hoist: apprentice.Hoist) {
  end = stops[stops.size - 1]
  expect end.axle == hoist.axle and words(key_page, "clash").is_empty()

  side = if hoist.hangs_left { "left" } else { "right" }
  effect = if hoist.rises(end.speed) { "winds it up" } else { "lets it out" }
  expect words(key_page, "conclusion")
    == ["The rope hangs from the {side} of the drum, so turning {way(end.speed)} {effect}."]
}

// The working goes round the loop that the answer names, and marks the two motions that disagree.
fn expect_two_motions(key_page: Str, stops: [Stop], in_decimals: Bool) {
  end = stops[stops.size - 1]
  entry = stops.find_where(stop => stop.axle == end.axle) else panic("the end is one of the stops")
  start = stops[entry]
  expect start.speed != end.speed

  round = stops[entry..].map(stop => stop.axle).join("–")
  (first, second) = (spoken(start.speed, in_decimals), spoken(end.speed, in_decimals))
  expect words(key_page, "answer")[0].contains(" {round}.")
  expect words(key_page, "clash") == [first, second]
  expect words(key_page, "conclusion")
    == ["{end.axle} can’t turn at {first} and at {second}, so nothing moves."]
}
