// Binds a paper's sheets into one HTML document, which prints with a sheet on each page.
import markup
import ./fraction { Notation }
import ./key { key_svg }
import ./paper { Paper }
import ./sheet { question_svg }

// Any sheet, or a list of 50 answers, fits below a heading on Letter, which is shorter than A4. The
// sheets' own styles apply to the whole document, so these use no classes.
const style: Html = embed "booklet.html"

pub fn question_booklet(paper: Paper) -> Text {
  // This repeats the code on purpose, so that a later edit can't bring a verdict in.
  claim result == bind_questions(options(paper), paper.questions.map(question_svg))

  bind_questions(options(paper), paper.questions.map(question_svg))
}

// This can't give an answer away, since it's only given what the apprentice may see.
fn bind_questions(remake: Str, sheets: [Html]) -> Text {
  pages =
    List.filled_by(sheets.size, at => page("Page {at + 1} of {sheets.size}", remake, sheets[at]))
  document("Practice paper", pages)
}

pub fn key_booklet(paper: Paper, notation: Notation) -> Text {
  var pages: List<Html> = [page("Answers", options(paper), answer_list(paper, notation))]
  for at, question in paper.questions {
    heading = "Key to page {at + 1} of {paper.questions.size}"
    pages.push(page(heading, options(paper), key_svg(question, notation)))
  }

  document("Key to a practice paper", pages)
}

fn answer_list(paper: Paper, notation: Notation) -> Html {
  var rows = List<Html>()
  for at, question in paper.questions {
    rows.push(
      "<tr><td>{at + 1}</td> <td>{question.seed}</td> <td>{question.level.name}</td> <td>{question.short_answer(notation)}</td></tr>\n"
    )
  }

  "<table>\n<tr><th>Page</th> <th>Number</th> <th>Level</th> <th>Answer</th></tr>\n{rows}</table>\n"
}

// The options that make this paper again.
fn options(paper: Paper) -> Text {
  "--paper {paper.questions.size} --seed {paper.first_seed} --level {paper.difficulty.name}"
}

fn page(heading: Str, remake: Str, content: Html) -> Html {
  "<section>\n<header><b>{heading}</b> <code>{remake}</code></header>\n{content}</section>\n"
}

fn document(title: Str, pages: [Html]) -> Text {
  whole: Html = """
    <!doctype html>
    <html lang='en'>
    <head>
    <meta charset='utf-8'>
    <title>Which Way the Wheel Turns: {title}</title>
    {style}</head>
    <body>
    {pages}</body>
    </html>

    """
  whole.into_text()
}
