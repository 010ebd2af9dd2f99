test "any seed makes a question, and the same one each time" (level: Level, seed: u64) {
  expect Question(level, seed) == Question(level, seed)
}

test "no answer is a good guess, even for someone who spots a loop" {
  level = each(Level.all)
  questions = List.filled_by(150, seed => Question(level, u64(seed)))
  for outcome in Outcome.all {
    expect 30 <= questions.count(question => question.outcome() == outcome) <= 70
  }

  looped =
    questions.filter(question => question.machine.train().links.size >= question.machine.axles.size)
  expect 3 * looped.count(question => question.outcome() is :jammed) < 2 * looped.size
}

test "every machine has a mesh, a belt and a shared axle" {
  machine = Question(each(Level.all), u64(each(0..20))).machine
  expect not machine.meshes().is_empty() and not machine.belts.is_empty()
  expect machine.axles.any(axle => axle.front_pulley is not none)
}
