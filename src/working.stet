// The key's words: its answer, and the steps that lead there.
import ./drawing { letter }
import ./fraction { Notation }
import ./question { Question }
import ./train { Coupling, Link, Speed, driver, speeds_along }
import ./verdict { Jam }

pub data Row { axles: Text, connection: Text, sum: Text, motion: Text, is_clash: Bool = false }
pub data Working { answer: Text, rows: List<Row>, conclusion: Text }

pub fn direction(speed: Speed) -> Str {
  if speed.top > 0 { "clockwise" } else { "anticlockwise" }
}

fn motion(speed: Speed, notation: Notation) -> Text {
  "{speed.abs().written(notation)} rpm {direction(speed)}"
}

table connection(coupling: Coupling) -> Str {
  :mesh         => "meshed gears: direction reverses"
  :open_belt    => "open belt: same direction"
  :crossed_belt => "crossed belt: direction reverses"
}

pub fn explain(question: Question, notation: Notation) -> Working {
  motor = question.machine.train().motor_speed()
  if question.verdict is :jammed(jam) { return explain_jam(motor, jam, notation) }

  route = question.bucket_route() else panic("a machine that isn't jammed turns")
  axle = letter(question.machine.last_axle())
  outcome = question.outcome()
  winding = if outcome is :rises { "winds it up" } else { "lets it out" }
  Working {
    answer: "The bucket {outcome.name}, and its axle, {axle}, turns at {route.speed.abs().written(notation)} rpm.",
    rows: rows(speeds_along(motor, route.links), route.links, notation),
    conclusion: "The rope hangs from the {question.rope().name} of the drum, so turning {direction(route.speed)} {winding}.",
  }
}

fn explain_jam(motor: Speed, jam: Jam, notation: Notation) -> Working {
  links = jam.lead_in + jam.round
  speeds = jam.speeds(motor)
  (first, second) = (jam.lead_in.size, links.size)
  var steps = rows(speeds, links, notation)
  steps[first].is_clash = true
  steps[second].is_clash = true

  axle = letter(jam.round[0].from)
  round = jam.round.map(link => letter(link.to)).join("–")
  Working {
    answer: "The machine is jammed by the loop {axle}–{round}. The bucket stays still: 0 rpm.",
    rows: steps,
    conclusion: "{axle} can’t turn at {motion(speeds[first], notation)} and at {motion(speeds[second], notation)}, so nothing moves.",
  }
}

fn rows(speeds: [Speed], links: [Link], notation: Notation) -> List<Row> {
  var all: List<Row> = [
    Row {
      axles: letter(driver),
      connection: "motor",
      sum: "",
      motion: motion(speeds[0], notation),
    },
  ]
  for at, link in links {
    all.push(Row {
      axles: "{letter(link.from)} → {letter(link.to)}",
      connection: connection(link.coupling),
      sum: "{speeds[at].abs().written(notation)} × {link.from_size}/{link.to_size} =",
      motion: motion(speeds[at + 1], notation),
    })
  }

  all
}
