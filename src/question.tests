test "any seed makes a question, and the same one each time" (level: Level, seed: u64) {
  expect Question(level, seed) == Question(level, seed)
}

test "no answer is a good guess, even for someone who spots a loop" {
  level = each(Level.all)
  questions = List.filled_by(150, seed => Question(level, u64(seed)))
  for outcome in Outcome.all {
    expect 30 <= questions.count(question => question.outcome() == outcome) <= 70
  }

  looped =
    questions.filter(question => question.machine.train().links.size >= question.machine.axles.size)
  expect 3 * looped.count(question => question.outcome() is :jammed) < 2 * looped.size
}

test "every machine has a mesh, a belt and a shared axle" {
  machine = Question(each(Level.all), u64(each(0..20))).machine
  expect not machine.meshes().is_empty() and not machine.belts.is_empty()
  expect machine.axles.any(axle => axle.front_pulley is not none)
}

fn summary(level: Level, seed: u64) -> Text {
  question = Question(level, seed)
  axles = question.machine.axles
  sizes = axles.map(axle => "{axle.size}").join(" ")
  end = axles[axles.size - 1].center
  "{question.machine.rpm} rpm through {sizes} to {end.x},{end.y}: {question.outcome().name}"
}

// A printed sheet's number has to find its key later. If these change, so have people's sheets.
test summary {
  :easy, 1    => "36 rpm through 30 20 15 36 24 36 to 5473,-291: falls"
  :easy, 7    => "30 rpm through 15 30 30 36 to 6091,4711: rises"
  :medium, 7  => "-50 rpm through 24 25 30 24 25 40 16 40 24 to 6967,-753: rises"
  :medium, 18 => "30 rpm through 12 40 30 24 20 12 36 16 32 to 7035,-3498: jammed"
  :hard, 7    => "40 rpm through 16 40 12 16 15 32 16 32 24 30 40 32 to 11351,919: falls"
  :hard, 95   => "40 rpm through 32 30 15 20 40 32 24 40 30 32 30 to 10874,-983: jammed"
}
