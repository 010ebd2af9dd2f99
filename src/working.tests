import ./fraction { Fraction }

fn lines(working: Working) -> List<Text> {
  working.rows.map(
    row => "{row.axles}: {row.sum} {row.motion}{if row.is_clash { "!" } else { "" }}"
  )
}

test "a jam's working goes round the loop to a second motion" {
  working = explain_jam(Fraction.whole(60), Jam {
    lead_in: [Link { coupling: :open_belt, from: 0, to: 1, from_size: 12, to_size: 24 }],
    round: [
      Link { coupling: :mesh, from: 1, to: 2, from_size: 30, to_size: 40 },
      Link { coupling: :crossed_belt, from: 2, to: 1, from_size: 24, to_size: 15 },
    ],
  })

  expect working.answer == "The machine is jammed by the loop B–C–B. The bucket stays still: 0 rpm."
  expect lines(working) == [
    "A:  60 rpm clockwise",
    "A → B: 60 × 12/24 = 30 rpm clockwise!",
    "B → C: 30 × 30/40 = 45/2 rpm anticlockwise",
    "C → B: 45/2 × 24/15 = 36 rpm clockwise!",
  ]
  expect working.conclusion
    == "B can’t turn at 30 rpm clockwise and at 36 rpm clockwise, so nothing moves."
}

test "a running machine's working ends at the answer" {
  question = Question(:easy, u64(each(0..12)))
  :turns(routes) = question.verdict else return
  working = explain(question)
  speed = routes[question.machine.last_axle()].speed
  expect working.rows.last()?.motion == motion(speed)
  expect working.answer.ends_with(" {speed.abs()} rpm.")
}
