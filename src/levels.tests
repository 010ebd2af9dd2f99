// Each level is what README.md says it is. The limits are written out, and not taken from `Level`.
import ./browser { words }
import ./key { key_sheet }
import ./question { Question }

test "every speed on a key is whole, or at hard no finer than quarters" (level: Level, seed: u64) {
  expect_simple_speeds(level, seed)
}

test "the way round a jammed loop keeps to its level's speeds too" {
  expect_simple_speeds(:medium, 18)
  expect_simple_speeds(:hard, 95)
}

fn expect_simple_speeds(level: Level, seed: u64) {
  page = key_sheet(Question(level, seed))
  var speeds = List<Text>()
  for step in words(page, "step") {
    if step.cut_text(" rpm") is (speed, some(_)) { speeds.push(speed) }
  }

  for tag in words(page, "speed") { speeds.push(tag.cut(' ').1 else panic("a tag has no speed")) }

  expect speeds.size >= 3
  for speed in speeds {
    if speed.cut('/').1 is some(parts) { expect level is :hard and parts is "2" | "3" | "4" }
  }
}
