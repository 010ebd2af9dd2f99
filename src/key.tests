import ./apprentice { Drive, Ratio, Reading, Wheel }
import ./browser { Color, View, elements, words }
import ./sample_questions
import ./levels { Level }
import ./sheet { question_sheet }

test "the key agrees with an apprentice who sees only the question" (level: Level, seed: u64) {
  question = Question(level, seed)
  for notation in Notation.all { expect_agreement(question, notation) }
}

test "each kind of key agrees with the apprentice" {
  expect_agreement(each(sample_questions.kinds).question(), :fractions)
}

test "a crowded key agrees with the apprentice" {
  (level, seed) = each(sample_questions.crowded)
  expect_agreement(Question(level, seed), each(Notation.all))
}

test "a key with halves, quarters or thirds agrees with the apprentice in decimals" {
  expect_agreement(Question(:hard, each(17, 109, 130)), :decimals)
}

fn expect_agreement(question: Question, notation: Notation) {
  in_decimals = notation is :decimals
  (asked, key) = (question_sheet(question), key_sheet(question, notation))
  reading = apprentice.study(asked)

  // The key has the question's number, and shows the same machine.
  expect words(key, "number") == [words(asked, "number")[0].replace("Question", "Key to question")]
  shown = apprentice.study(key)
  expect shown.wheels == reading.wheels and shown.drives == reading.drives
  expect shown.motor == reading.motor and shown.speeds == reading.speeds
  expect apprentice.read_hoist(key, shown.wheels) == apprentice.read_hoist(asked, reading.wheels)

  if reading.speeds is some(speeds) {
    expect elements(key, "answer")[0].words
      == apprentice.bucket_answer(asked, reading.wheels, speeds, in_decimals)
    expect_marks(key, reading.wheels, speeds, in_decimals)
    expect_colors(key, reading.wheels, speeds)
  } else {
    expect_loop(key, reading)
  }
}

// Every wheel has one arrow that points its way, and a tag with its speed.
fn expect_marks(key: Str, wheels: [Wheel], speeds: Map<Text, Ratio>, in_decimals: Bool) {
  arrows = apprentice.arrows(key, "turn")
  tags = elements(key, "speed")
  for at, wheel in wheels {
    speed = speeds.get(wheel.axle) else panic("nothing drives a wheel")
    own = arrows.filter(arrow => apprentice.wheel_under(wheels, arrow.tail) == at)
    expect own.map(arrow => arrow.sense(wheel.center)) == [speed.top.sign()]
    expect tags.any(tag => tag.words == "{wheel.axle}: {speed.figure(in_decimals)}")
  }
}

// Each wheel has the color that the legend gives its direction, and so does its tag.
fn expect_colors(key: Str, wheels: [Wheel], speeds: Map<Text, Ratio>) {
  expect words(key, "note")[0]
    .starts_with("Blue wheels turn clockwise, and orange ones anticlockwise.")
  view = View(key)
  for at, shape in apprentice.wheel_shapes(key) {
    expect view.color(shape, "fill") == legend_color(speeds, wheels[at].axle)
  }

  labels = elements(key, "speed")
  expect labels.size == speeds.size
  for at, tag in elements(key, "tag") {
    axle = labels[at].words.cut(':').0
    expect view.color(tag, "fill") == legend_color(speeds, axle)
  }
}

fn legend_color(speeds: Map<Text, Ratio>, axle: Str) -> Color {
  speed = speeds.get(axle) else panic("nothing drives an axle")
  if speed.top > 0 { :blue } else { :orange }
}

// The loop that the key names is in the picture, contradicts itself, and is the one that's
// outlined.
fn expect_loop(key: Str, reading: Reading) {
  answer = elements(key, "answer")[0].words
  named =
    answer.strip_prefix("The machine is jammed by the loop ") else panic("the key missed a jam")
  axles = named.cut('.').0.split_text("–").map(axle => "{axle}")
  expect axles.first() == axles.last() and Set.of(axles).size == axles.size - 1
  expect named.cut('.').1 == " The bucket stays still: 0 rpm."

  drives = List.filled_by(axles.size - 1, at => reading.drive(axles[at], axles[at + 1]))
  var round = Ratio { top: 1, bottom: 1 }
  for drive in drives { round = round.times(drive.ratio) }

  expect round != Ratio { top: 1, bottom: 1 }
  expect_outline(key, reading.wheels, drives)
}

// A red edge shows around each of the loop's wheels and belts, and around nothing else.
fn expect_outline(key: Str, wheels: [Wheel], round: [Drive]) {
  expect words(key, "note") == ["The loop that jams is outlined in red."]
  view = View(key)
  (edges, halos) = (elements(key, "halo-edge"), elements(key, "halo"))
  expect edges.map(edge => edge.points) == halos.map(halo => halo.points)
  for at, edge in edges {
    expect view.color(edge, "stroke") == :red and edge.radius >= halos[at].radius + 2
  }

  axles = round.map(drive => drive.from)
  discs = halos.filter(halo => halo.points[0] == halo.points[1])
  outlined = discs.map(halo => wheels[apprentice.wheel_under(wheels, halo.points[0])].axle)
  expect outlined.sorted() == axles.sorted()
  for at, axle in outlined {
    expect wheels.all(wheel => wheel.axle != axle or wheel.radius < discs[at].radius)
  }

  runs = round.flat_map(drive => drive.runs)
  expect halos.size == discs.size + runs.size
  expect runs.all(run => halos.any(halo => halo.points == run.points and halo.radius > 4))

  for at, shape in apprentice.wheel_shapes(key) {
    expect view.color(shape, "fill") == if axles.has(wheels[at].axle) { :red } else { :other }
  }
}
