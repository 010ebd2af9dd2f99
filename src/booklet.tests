import ./apprentice
import ./key { key_sheet }
import ./levels { Level }
import ./paper { Difficulty }
import ./question { Question }
import ./sheet { question_sheet }

// Each stretch of a document from `start` to the next `end`, without either of them.
fn parts(text: Str, start: Str, end: Str) -> List<Text> {
  text.split_text(start).list()[1..].map(part => "{part.cut_text(end).0}")
}

fn pages(booklet: Str) -> List<Text> { parts(booklet, "<section>\n", "</section>") }

// The levels of `--paper 5 --level mixed`.
const five_mixed: List<Level> = [:easy, :easy, :medium, :medium, :hard]

test "each page has its place, the paper's options and the question that its number makes alone" {
  expect pages(question_booklet(Paper(:mixed, 100, 5))) == List.filled_by(5, at => {
    "<header><b>Page {at + 1} of 5</b> <code>--paper 5 --seed 100 --level mixed</code></header>\n"
      + question_sheet(Question(five_mixed[at], u64(100 + at)))
  })
}

// A paper's source, with its question sheets and its first number cut out.
fn binding(difficulty: Difficulty, seed: u32) -> Text {
  paper = Paper(difficulty, seed, 3)
  var rest = question_booklet(paper).replace("--seed {seed} ", "")
  for question in paper.questions { rest = rest.replace(question_sheet(question), "") }
  rest
}

test "around its sheets, a paper's source is the same whatever the answers" (
  difficulty: Difficulty,
  seed: u32,
) {
  expect binding(difficulty, seed) == binding(difficulty, 100)
}

test "a paper and its key need no other file" {
  paper = Paper(:mixed, 100, 3)
  source = each(question_booklet(paper), key_booklet(paper, :fractions))
  expect source.starts_with("<!doctype html>") and source.contains("<meta charset='utf-8'>")
  for link in ["href", "src", "url(", "@import", "<script"] { expect not source.contains(link) }
}

test "after the list, each full key is on its own page and names the page that it answers" {
  notation = each(Notation.all)
  expect pages(key_booklet(Paper(:mixed, 100, 5), notation))[1..] == List.filled_by(5, at => {
    "<header><b>Key to page {at + 1} of 5</b> <code>--paper 5 --seed 100 --level mixed</code></header>\n"
      + key_sheet(Question(five_mixed[at], u64(100 + at)), notation)
  })
}

// The cells of the key's first page, below the row of headings.
fn listed(paper: Paper, notation: Notation) -> List<List<Text>> {
  parts(pages(key_booklet(paper, notation))[0], "<tr>", "</tr>")[1..]
    .map(row => parts(row, "<td>", "</td>"))
}

test "the key's first page lists each question's page, number, level and answer" {
  expect listed(Paper(:hard, 100, 3), :fractions).map(row => row.join(" | ")) == [
    "1 | 100 | hard | rises 120 rpm",
    "2 | 101 | hard | falls 27/2 rpm",
    "3 | 102 | hard | jammed",
  ]
}

test "the list agrees with an apprentice who sees only the paper" (
  difficulty: Difficulty,
  seed: u32,
) {
  paper = Paper(difficulty, seed, 3)
  sheets = pages(question_booklet(paper))
  for notation in Notation.all {
    expect listed(paper, notation).map(row => row[3])
      == sheets.map(sheet => apprentice.short_answer(sheet, notation is :decimals))
  }
}
