// The answer key. It marks the motion of every wheel, or outlines the loop that jams.
import markup
import ./drawing { letter }
import ./fraction { Notation }
import ./layout { outline }
import ./machine { Machine }
import ./placement
import ./question { Question }
import ./shapes { Capsule }
import ./sheet { Page }
import ./svg
import ./train { Speed }
import ./verdict { Jam }
import ./working { Working, direction }

const halo_width = 12.0

// This leaves room for the longest sum after the longest connection, even in DejaVu Sans.
const sum_end = 620.0

// `shapes` are what the marks add to the machine's own outline.
data Marked { picture: Html, shapes: List<Capsule>, legend: Text }

pub fn key_sheet(question: Question, notation: Notation) -> Text {
  key_svg(question, notation).xml()
}

pub fn key_svg(question: Question, notation: Notation) -> Html {
  marked = match question.verdict {
    :turns(routes) => mark_wheels(question.machine, routes.map(route => route.speed), notation)
    :jammed(jam) => outline_loop(question.machine, jam)
  }

  bounds = shapes.bounds(layout.all_shapes(question.machine) + marked.shapes)
  var page = Page("Key to question {question.seed} · {question.level.name}", marked.picture, bounds)
  page.skip(24)
  page.write("note", 0, marked.legend)
  write_working(edit page, working.explain(question, notation))
  page.finish()
}

fn write_working(edit page: Page, steps: Working) {
  page.skip(46)
  page.write("answer", 0, steps.answer)
  page.skip(16)
  for row in steps.rows {
    page.skip(28)
    page.write("step", 24, row.axles)
    page.write("connection", 120, row.connection)
    page.write("sum", sum_end, row.sum)
    page.write(if row.is_clash { "step clash" } else { "step" }, sum_end + 8, row.motion)
  }

  page.skip(44)
  page.write("conclusion", 0, steps.conclusion)
}

fn mark_wheels(machine: Machine, speeds: [Speed], notation: Notation) -> Marked {
  var picture = drawing.draw(machine, speeds.map(speed => "{direction(speed)}"))
  arrows = machine.seats().map(seat => placement.turn_arrow(machine, seat, speeds[seat.axle]))
  for arrow in arrows { picture.add(svg.arrow("turn", arrow)) }

  words = List.filled_by(speeds.size, axle => {
    "{letter(axle)}: {speeds[axle].abs().written(notation)}"
  })

  tags = placement.speed_tags(machine, arrows, words)
  for axle, tag in tags {
    frame = shapes.bounds([tag])
    picture.add(svg.box("tag {direction(speeds[axle])}", frame.low, frame.extent(), tag.radius))
    picture.add(svg.text("speed", tag.middle(), words[axle]))
  }

  legend = "Blue wheels turn clockwise, and orange ones anticlockwise. Each tag gives an axle’s speed in rpm."
  Marked { picture, shapes: tags, legend }
}

fn outline_loop(machine: Machine, jam: Jam) -> Marked {
  var parts = jam.round.map(link => outline(machine.axles[link.from]))
  for belt in machine.belts {
    link = machine.belt_link(belt)
    if jam.round.has(link) or jam.round.has(link.reversed()) { parts += layout.runs(machine, belt) }
  }

  // The pale shapes cover the dark ones, apart from an edge around the whole loop.
  edges = parts.map(part => part.grown(halo_width))
  var picture = Html.join(edges.map(edge => svg.capsule("halo-edge", edge)))
  for edge in edges { picture.add(svg.capsule("halo", edge.grown(-4))) }

  var tints = List<Text>.filled(machine.axles.size, "idle")
  for link in jam.round { tints[link.from] = "jammed" }
  picture.add(drawing.draw(machine, tints))
  Marked { picture, shapes: edges, legend: "The loop that jams is outlined in red." }
}
