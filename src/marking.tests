import ./apprentice
import ./paper { Difficulty }
import ./sheet { question_sheet }

fn hard_marks(seed: u64, answer: Str) -> Int {
  marks(Question(:hard, seed), read_answers("1 {answer}", 1)[0])
}

// Number 101 falls at 27/2 rpm, and 102 is jammed.
test hard_marks {
  101, "falls 54/4"     => 2
  101, "falls 13"       => 1
  101, "falls"          => 1
  101, "rises 13.5"     => 1
  101, "jammed 13.5"    => 1
  101, "rises"          => 0
  101, "jammed"         => 0
  102, "jammed"         => 2
  102, "jammed 0.0 rpm" => 2
  102, "jammed 12"      => 1
  102, "rises 0"        => 1
  102, "rises"          => 0
  102, "falls 40"       => 0
}

test "an apprentice who reads every picture correctly has full marks" (
  difficulty: Difficulty,
  seed: u32,
  notation: Notation,
  writes_decimals: Bool,
) {
  paper = Paper(difficulty, seed, 3)
  var written = ""
  for at, question in reverse paper.questions {
    written.add("{at + 1} {apprentice.short_answer(question_sheet(question), writes_decimals)}\n")
  }

  expect report(paper, written, notation) == "1: 2 of 2\n2: 2 of 2\n3: 2 of 2\nScore: 6 of 6\n"
}

// These have a whole speed, a half, a jam, a third and a quarter.
test "the answer that's printed earns full marks, in either notation" {
  seed: u64 = each(100, 101, 102, 109, 130)
  expect hard_marks(seed, Question(:hard, seed).short_answer(each(Notation.all))) == 2
}
