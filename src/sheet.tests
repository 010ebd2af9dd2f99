import ./apprentice
import ./browser { View, elements, words }
import ./key { key_sheet }

test "wheels are drawn as labeled, and teeth fall into gaps" (level: Level, seed: u64) {
  expect_true_wheels(Question(level, seed))
}

test "teeth don't clip where a ring uses up all their play" {
  expect_true_wheels(Question(:easy, 800))
}

fn expect_true_wheels(question: Question) {
  wheels = apprentice.study(question_sheet(question)).wheels
  for wheel in wheels {
    if not wheel.is_gear() {
      expect wheel.radius == F64(3 * wheel.size)
      continue
    }

    tip_corners = wheel.teeth.count(corner => (corner - wheel.center).length() > wheel.radius - 1)
    expect tip_corners == 2 * wheel.size
    for other in wheels {
      if other.axle != wheel.axle { expect not apprentice.teeth_collide(wheel, other) }
    }
  }
}

test "the sheet asks its two questions, and the bucket hangs from the last axle" (
  level: Level,
  seed: u64,
) {
  page = question_sheet(Question(level, seed))
  wheels = apprentice.study(page).wheels
  axle = apprentice.read_hoist(page, wheels).axle
  expect words(page, "ask") == [
    "1. The motor tries to turn axle A as the arrow shows. Does the bucket rise or fall?",
    "2. How fast does the bucket’s axle turn?",
  ]
  expect words(page, "choice")
    == ["It rises.", "It falls.", "Neither: the machine is jammed.", "rpm"]
  expect words(page, "number") == ["Question {seed} · {level.name}"]

  // No two axles share a letter, and the bucket's is the last.
  letters = words(page, "letter").sorted()
  expect "ABCDEFGHJKLMNPQRSTUVWXYZ".starts_with(letters.join("")) and letters.last() == axle
}

test "easy 9 is jammed, and its question doesn't name the bucket's axle" {
  question = Question(:easy, 9)
  expect words(question_sheet(question), "ask")[1] == "2. How fast does the bucket’s axle turn?"
  expect words(key_sheet(question, :fractions), "answer")[0].starts_with("The machine is jammed")
}

test "the sheet states the rules that its answer depends on" {
  notes = words(question_sheet(Question(:easy, 0)), "note").join(" ")
  expect notes.contains(
    each(
      "A gear shows its number of teeth (T), and a pulley its diameter (Ø)",
      "Gears that touch are meshed.",
      "Everything on one lettered axle turns together.",
      "Belts never slip.",
      "0 if the machine is jammed.",
    )
  )
}

test "every question has the same words around its picture, and none of the key's marks" (
  level: Level,
  seed: u64,
) {
  expect_no_hint(Question(level, seed))
}

test "a sheet gives no hint whether its bucket rises, falls or is jammed" {
  questions = List.filled_by(12, seed => Question(:easy, u64(seed)))
  expect Set.of(questions.map(question => question.outcome())).size == 3
  for question in questions { expect_no_hint(question) }
}

fn expect_no_hint(question: Question) {
  expect wording(question) == wording(Question(:easy, 0))

  page = question_sheet(question)
  for class in ["clockwise", "anticlockwise", "jammed", "idle", "halo", "turn", "speed", "answer"] {
    expect elements(page, class).is_empty()
  }
}

// Each part of the page around the picture, by its style and its words, apart from the number.
fn wording(question: Question) -> List<(List<Text>, Text)> {
  number = "Question {question.seed} · {question.level.name}"
  View(question_sheet(question)).rest.map(part => (part.classes, part.words.replace(number, "")))
}
