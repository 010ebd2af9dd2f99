import ./apprentice { Ratio, Reading, Wheel }
import ./browser { elements }
import ./levels { Level }
import ./sheet { question_sheet }

test "the key agrees with an apprentice who sees only the question" (level: Level, seed: u64) {
  expect_agreement(Question(level, seed))
}

test "a wheel that's hemmed in still gets a tag that hides no number" {
  expect_agreement(Question(:hard, 583))
}

fn expect_agreement(question: Question) {
  (asked, key) = (question_sheet(question), key_sheet(question))
  reading = apprentice.study(asked)
  if reading.speeds is some(speeds) {
    expect elements(key, "answer")[0].words
      == apprentice.bucket_answer(asked, reading.wheels, speeds)
    expect_marks(key, reading.wheels, speeds)
  } else {
    expect_loop(key, reading)
  }
}

// Every wheel has one arrow that points its way, and a tag with its speed.
fn expect_marks(key: Str, wheels: [Wheel], speeds: Map<Text, Ratio>) {
  arrows = apprentice.arrows(key, "turn")
  tags = elements(key, "speed")
  for at, wheel in wheels {
    speed = speeds.get(wheel.axle) else panic("nothing drives a wheel")
    own = arrows.filter(arrow => apprentice.wheel_under(wheels, arrow.tail) == at)
    expect own.map(arrow => arrow.sense(wheel.center)) == [speed.top.sign()]
    expect tags.any(tag => tag.words == "{wheel.axle}: {speed.size()}")
  }

  // No tag covers another, or a wheel's size. A letter is about 8 pixels wide.
  labels = tags + elements(key, "size")
  for at, tag in tags {
    for label in labels[at + 1..] {
      apart = (tag.points[0] - label.points[0]).abs()
      expect apart.y >= 16 or apart.x >= 4 * F64(tag.words.size + label.words.char_count())
    }
  }
}

// The loop that the key names is in the picture, contradicts itself, and is the one that's
// outlined.
fn expect_loop(key: Str, reading: Reading) {
  answer = elements(key, "answer")[0].words
  named =
    answer.strip_prefix("The machine is jammed by the loop ") else panic("the key missed a jam")
  axles = named.cut('.').0.split_text("–").map(axle => "{axle}")
  expect axles.first() == axles.last() and Set.of(axles).size == axles.size - 1

  var round = Ratio { top: 1, bottom: 1 }
  for at in 1..axles.size {
    drives = reading.drives.filter(drive => drive.from == axles[at - 1] and drive.to == axles[at])
    expect drives.size == 1
    round = round.times(drives[0].ratio)
  }

  expect round != Ratio { top: 1, bottom: 1 }

  discs = elements(key, "halo").filter(halo => halo.points[0] == halo.points[1])
  outlined =
    discs.map(halo => reading.wheels[apprentice.wheel_under(reading.wheels, halo.points[0])].axle)
  expect Set.of(outlined) == Set.of(axles)
}
