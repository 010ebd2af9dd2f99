// The question sheet, and the heading and picture that its key shares.
import markup
import ./drawing
import ./layout
import ./levels { Level }
import ./machine { Machine }
import ./question { Outcome, Question }
import ./shapes { Bounds, vec }
import ./svg
import ./train { Link }

pub const width = 1120.0
pub const margin = 40.0
const picture_top = 84.0
const picture_padding = 26.0
const picture_height = 700.0
const largest_scale = 1.3

// A page that grows downward. `y` is how far it has got.
pub type Page { title: Text, content: Html, pub readonly y: F64 }

// Starts a page with its heading, and a picture that's scaled to fit.
pub fn Page.new(subtitle: Str, picture: Html, bounds: Bounds) -> Page {
  extent = bounds.extent()
  picture_width = width - 2 * (margin + picture_padding)
  scale = min(min(picture_width / extent.x, picture_height / extent.y), largest_scale)
  panel = vec(width - 2 * margin, extent.y * scale + 2 * picture_padding)
  corner = vec((width - extent.x * scale) / 2, picture_top + picture_padding)
  content = Html.join([
    svg.text("title", vec(margin, 48), "Which Way the Wheel Turns"),
    svg.text("number", vec(width - margin, 52), subtitle),
    svg.box("panel", vec(margin, picture_top), panel, 10),
    svg.moved(picture, corner - bounds.low * scale, scale),
  ])
  Page { title: "Which Way the Wheel Turns: {subtitle}", content, y: picture_top + panel.y }
}

pub fn Page.skip(edit self, height: F64) { @y += height }
pub fn Page.add(edit self, part: Html) { @content.add(part) }

pub fn Page.write(edit self, class: Str, indent: F64, words: Str) {
  @add(svg.text(class, vec(margin + indent, @y), words))
}

pub fn Page.finish(self) -> Html { svg.document(@title, vec(width, @y + margin), @content) }

table choice(outcome: Outcome) -> Str {
  :rises  => "It rises."
  :falls  => "It falls."
  :jammed => "Neither: the machine is jammed."
}

pub fn question_sheet(question: Question) -> Text {
  claim result == ask_about(question.machine, question.level, question.seed).xml()

  question_svg(question).xml()
}

pub fn question_svg(question: Question) -> Html {
  // This repeats the code on purpose, so that a later edit can't bring the verdict in.
  claim result == ask_about(question.machine, question.level, question.seed)

  ask_about(question.machine, question.level, question.seed)
}

// This can't give the answer away, since it isn't given the verdict and works out no speed.
fn ask_about(machine: Machine, level: Level, seed: u64) -> Html {
  claim Link.carry never called

  picture = drawing.draw(machine, machine.axles.map(_ => "plain"))
  var page = Page("Question {seed} · {level.name}", picture, layout.bounds(machine))
  write_questions(edit page)
  page.finish()
}

// This isn't given the machine, since even the letter of an axle can tell of a jam.
fn write_questions(edit page: Page) {
  page.skip(24)
  page.write(
    "note",
    0,
    "A gear shows its number of teeth (T), and a pulley its diameter (Ø) in centimetres. Speeds are in turns a minute (rpm).",
  )
  page.skip(22)
  page.write(
    "note",
    0,
    "Gears that touch are meshed. Everything on one lettered axle turns together. Belts never slip.",
  )

  page.skip(50)
  page.write(
    "ask",
    0,
    "1. The motor tries to turn axle A as the arrow shows. Does the bucket rise or fall?",
  )
  page.skip(40)
  for at, outcome in Outcome.all {
    indent = 24 + 170 * F64(at)
    page.add(svg.box("blank", vec(margin + indent, page.y - 10), vec(20, 20), 3))
    page.write("choice", indent + 30, choice(outcome))
  }

  page.skip(56)
  page.write("ask", 0, "2. How fast does the bucket’s axle turn?")
  page.skip(46)
  page.add(svg.box("blank", vec(margin + 24, page.y - 20), vec(110, 40), 3))
  page.write("choice", 144, "rpm")
  page.write(
    "note",
    224,
    "Give a whole number or an exact fraction, or 0 if the machine is jammed.",
  )
  page.skip(16)
}
