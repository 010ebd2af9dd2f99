import ./sample_parts { gear }

test "each wheel has its letter and its size, and the motor its speed" {
  machine = Machine { rpm: -45, axles: [gear(0, 0, 12), gear(108, 0, 24)], rope: :left }
  picture = svg.document("Two gears", vec(400, 400), draw(machine, ["plain", "plain"])).xml()
  expect [">A<", ">B<", ">12T<", ">24T<", ">45 rpm<"].all(words => picture.count(words) == 1)
}

// I and O would look like digits.
expect letter(7) == "H" and letter(8) == "J"
