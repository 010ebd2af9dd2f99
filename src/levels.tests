// Each level is what README.md says it is. The limits are written out, and not taken from `Level`.
import ./apprentice
import ./browser { words }
import ./key { key_sheet }
import ./question { Question }

test "every speed on a key is whole, or at hard no finer than quarters" (level: Level, seed: u64) {
  expect_simple_speeds(level, seed)
}

test "the way round a jammed loop keeps to its level's speeds too" {
  expect_simple_speeds(:medium, 18)
  expect_simple_speeds(:hard, 95)
}

fn expect_simple_speeds(level: Level, seed: u64) {
  page = key_sheet(Question(level, seed), :fractions)
  var speeds = List<Text>()
  for step in words(page, "step") {
    if step.cut_text(" rpm") is (speed, some(_)) { speeds.push(speed) }
  }

  for tag in words(page, "speed") { speeds.push(tag.cut(' ').1 else panic("a tag has no speed")) }

  expect speeds.size >= 3
  for speed in speeds {
    if speed.cut('/').1 is some(parts) { expect level is :hard and parts is "2" | "3" | "4" }
  }
}

test "each level has its number of axles and loops, and no link of equal sizes" (
  level: Level,
  seed: u64,
) {
  page = key_sheet(Question(level, seed), :fractions)
  axles = words(page, "letter").size
  drives = apprentice.study(page).drives.filter(drive => drive.from < drive.to)
  expect drives.all(drive => drive.ratio.top.abs() != drive.ratio.bottom)

  loops = drives.size - (axles - 1)
  match level {
    :easy => expect 4 <= axles <= 6 and 0 <= loops <= 1
    :medium => expect loops == 1
    :hard => expect loops == 2
  }
}

test "the harder levels have more axles, and only they jam by a clash of speeds" {
  (level, usual_axles) = each((Level.easy, 5), (Level.medium, 8), (Level.hard, 13))
  var axles = 0, by_speed = 0, by_direction = 0
  for seed in 0..60 {
    question = Question(level, u64(seed))
    axles += question.machine.axles.size
    :jammed(jam) = question.verdict else continue
    speeds = jam.speeds(question.machine.train().motor_speed())
    if speeds[jam.lead_in.size].abs() == speeds[speeds.size - 1].abs() {
      by_direction += 1
    } else {
      by_speed += 1
    }
  }

  expect (axles - 60 * usual_axles).abs() < 60
  expect by_direction > 0 and (by_speed == 0) == (level is :easy)
}
