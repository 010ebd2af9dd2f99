import ./levels { Level }
import ./paper { Difficulty }
import ./question { Question }
import ./sheet { question_sheet }

// Each stretch of a document from `start` to the next `end`, without either of them.
fn parts(text: Str, start: Str, end: Str) -> List<Text> {
  text.split_text(start).list()[1..].map(part => "{part.cut_text(end).0}")
}

fn pages(booklet: Str) -> List<Text> { parts(booklet, "<section>\n", "</section>") }

// The levels of `--paper 5 --level mixed`.
const five_mixed: List<Level> = [:easy, :easy, :medium, :medium, :hard]

test "each page has its place, the paper's options and the question that its number makes alone" {
  expect pages(question_booklet(Paper(:mixed, 100, 5))) == List.filled_by(5, at => {
    "<header><b>Page {at + 1} of 5</b> <code>--paper 5 --seed 100 --level mixed</code></header>\n"
      + question_sheet(Question(five_mixed[at], u64(100 + at)))
  })
}

// A paper's source, with its question sheets and its first number cut out.
fn binding(difficulty: Difficulty, seed: u32) -> Text {
  paper = Paper(difficulty, seed, 3)
  var rest = question_booklet(paper).replace("--seed {seed} ", "")
  for question in paper.questions { rest = rest.replace(question_sheet(question), "") }
  rest
}

test "around its sheets, a paper's source is the same whatever the answers" (
  difficulty: Difficulty,
  seed: u32,
) {
  expect binding(difficulty, seed) == binding(difficulty, 100)
}

test "a paper needs no other file" {
  source = question_booklet(Paper(:mixed, 100, 3))
  expect source.starts_with("<!doctype html>") and source.contains("<meta charset='utf-8'>")
  for link in ["href", "src", "url(", "@import", "<script"] { expect not source.contains(link) }
}
