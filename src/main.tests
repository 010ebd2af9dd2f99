// These tests run the real main on a simulated machine.
import server/scenarios { CommandResult, read_file, run_command, write_file }
import ./browser

fn with_tool(scene: fn()) { scenarios.run(main, autostart: false, scene) }

fn expect_error(arguments: Str, exit_code: Int, words: Str) {
  ran = run_command(arguments)
  expect ran.exit_code == exit_code and ran.stdout == ""
  expect ran.stderr.contains(words)
}

test "prints or saves the question" with scenarios {
  with_tool(() => {
    expect run_command("--seed 7") == CommandResult { stdout: question_sheet(Question(:medium, 7)) }
    expect run_command("-s 7 -l easy -o q.svg") == CommandResult {}
    expect read_file("q.svg") == question_sheet(Question(:easy, 7))
  })
}

test "refuses a seed or a level that doesn't exist" with scenarios {
  with_tool(() => {
    for arguments in ["-s -1", "-s 18446744073709551616", "-s x", "-l brutal"] {
      expect run_command(arguments) is CommandResult { exit_code: 2, stdout: "", .. }
    }
  })
}

test "says so if it can't save" with scenarios {
  with_tool(() => {
    expect run_command("-s 7 -o missing/q.svg") == CommandResult {
      exit_code: 1,
      stderr: "wheel: \"missing/q.svg\": no such file or folder\n",
    }
  })
}

test "saves the key beside the question" with scenarios {
  with_tool(() => {
    expect run_command("-s 7 -k key.svg")
      == CommandResult { stdout: question_sheet(Question(:medium, 7)) }
    expect read_file("key.svg") == key_sheet(Question(:medium, 7), :fractions)
  })
}

test "there's no question if its key can't be saved" with scenarios {
  with_tool(() => {
    expect run_command("-s 7 -o q.svg -k missing/key.svg").exit_code == 1
    expect read_file("q.svg") is none
  })
}

test "the key never takes the question's place" with scenarios {
  with_tool(() => {
    expect_error("-s 7 -o q.svg -k ./q.svg", 2, "name the same file")
    expect read_file("q.svg") is none

    write_file("q.svg", "earlier")
    expect_error("-s 7 -o q.svg -k q.svg", 2, "name the same file")
    expect read_file("q.svg") == "earlier"
  })
}

test "files are replaced, and the new key stays if the question can't be saved" with scenarios {
  with_tool(() => {
    for name in ["q.svg", "key.svg"] { write_file(name, "earlier") }
    expect run_command("-s 7 -l easy -o q.svg -k key.svg") == CommandResult {}
    expect read_file("q.svg") == question_sheet(Question(:easy, 7))
    expect read_file("key.svg") == key_sheet(Question(:easy, 7), :fractions)

    expect run_command("-s 8 -l easy -o missing/q.svg -k key.svg").exit_code == 1
    expect read_file("key.svg") == key_sheet(Question(:easy, 8), :fractions)
  })
}

test "prints or saves a paper" with scenarios {
  with_tool(() => {
    expect run_command("--paper 1 --seed 18446744073709551615")
      == CommandResult { stdout: question_booklet(Paper(:medium, 18446744073709551615, 1)) }
    expect run_command("--paper 3 -s 7 -l mixed -o paper.html") == CommandResult {}
    expect read_file("paper.html") == question_booklet(Paper(:mixed, 7, 3))
  })
}

test "refuses a paper that can't be made, and saves nothing" with scenarios {
  (arguments, blamed) = each(
    ("--paper 0", "--paper"),
    ("--paper 51", "--paper"),
    ("--paper 3 --seed 18446744073709551614", "--seed"),
    ("--level mixed --seed 100", "--paper"),
  )
  with_tool(() => {
    expect_error(arguments, 2, blamed)
    expect_error("{arguments} -o paper.html -k key.html", 2, blamed)
    expect read_file("paper.html") is none and read_file("key.html") is none
  })
}

test "a paper's key is saved by the same rules as a question's" with scenarios {
  with_tool(() => {
    expect_error("--paper 2 -s 7 -l easy -o paper.html -k ./paper.html", 2, "name the same file")
    expect_error("--paper 2 -s 7 -l easy -o paper.html -k missing/key.html", 1, "missing/key.html")
    expect read_file("paper.html") is none

    expect run_command("--paper 2 -s 7 -l easy -o paper.html -k key.html") == CommandResult {}
    expect read_file("paper.html") == question_booklet(Paper(:easy, 7, 2))
    expect read_file("key.html") == key_booklet(Paper(:easy, 7, 2), :fractions)

    expect_error(
      "--paper 2 -s 8 -l easy -o missing/paper.html -k key.html",
      1,
      "missing/paper.html",
    )
    expect read_file("key.html") == key_booklet(Paper(:easy, 8, 2), :fractions)
  })
}

fn mark(options: Str, answers: [u8]) -> CommandResult {
  write_file("answers.txt", answers)
  run_command("{options} --mark answers.txt")
}

data Marking { options: Text, written: Text, report: List<Text> }

const markings: List<Marking> = [
  Marking {
    options: "--paper 3 --seed 100 --level hard",
    written: "1 rises 120\n2 rises 13 1/2\n3 falls 40\n",
    report: [
      "1: 2 of 2",
      "2: 1 of 2, answer: falls 27/2 rpm",
      "3: 0 of 2, answer: jammed",
      "Score: 3 of 6",
    ],
  },

  // A mixed paper, from an untidy file.
  Marking {
    options: "--paper 5 --seed 100 --level mixed",
    written: "5 jammed 0\r\n\r\n  3\tFALLS  75.00 RPM\r\n1 Jammed\r\n4 rises 108/2 rpm\r\n2 jammed 12",
    report: [
      "1: 2 of 2",
      "2: 1 of 2, answer: jammed",
      "3: 2 of 2",
      "4: 2 of 2",
      "5: 2 of 2",
      "Score: 9 of 10",
    ],
  },

  // Oddly written numbers are accepted, and a wrong word can still have the right speed.
  Marking {
    options: "--paper 3 --seed 100 --level hard",
    written: "\u{feff}01 rises 0120rpm\n2 falls 12 3/2\n3 rises 0\n",
    report: ["1: 2 of 2", "2: 2 of 2", "3: 1 of 2, answer: jammed", "Score: 5 of 6"],
  },

  // A missing line, a missing speed and a rounded one earn nothing.
  Marking {
    options: "--paper 4 --seed 108 --level hard",
    written: "2 falls 41.666666666666666666666666666667\n3 falls\n4 falls 13 1/3\n",
    report: [
      "1: 0 of 2, answer: rises 64 rpm",
      "2: 1 of 2, answer: falls 125/3 rpm",
      "3: 1 of 2, answer: falls 125 rpm",
      "4: 2 of 2",
      "Score: 4 of 8",
    ],
  },

  // An empty file gets every answer, on a mixed paper and on the one with the largest numbers.
  Marking {
    options: "--paper 4 --seed 7 --level mixed",
    written: "",
    report: [
      "1: 0 of 2, answer: rises 4 rpm",
      "2: 0 of 2, answer: rises 120 rpm",
      "3: 0 of 2, answer: jammed",
      "4: 0 of 2, answer: rises 25/2 rpm",
      "Score: 0 of 8",
    ],
  },
  Marking {
    options: "--paper 2 --seed 18446744073709551614 --level medium",
    written: "",
    report: ["1: 0 of 2, answer: falls 96 rpm", "2: 0 of 2, answer: jammed", "Score: 0 of 4"],
  },

  // With --decimal, the answers are decimals, and still nothing is rounded.
  Marking {
    options: "--paper 3 --seed 100 --level hard --decimal",
    written: "1 rises 120\n2 rises 13 1/2\n3 falls 40\n",
    report: [
      "1: 2 of 2",
      "2: 1 of 2, answer: falls 13.5 rpm",
      "3: 0 of 2, answer: jammed",
      "Score: 3 of 6",
    ],
  },
  Marking {
    options: "--paper 2 --seed 130 --level hard --decimal",
    written: "1 falls 93.751\n2 rises 135/2\n",
    report: ["1: 1 of 2, answer: falls 93.75 rpm", "2: 2 of 2", "Score: 3 of 4"],
  },
  Marking {
    options: "--paper 3 --seed 102 --level medium --decimal",
    written: "",
    report: [
      "1: 0 of 2, answer: falls 75 rpm",
      "2: 0 of 2, answer: rises 54 rpm",
      "3: 0 of 2, answer: rises 50 rpm",
      "Score: 0 of 6",
    ],
  },
  Marking {
    options: "--paper 2 --seed 108 -l hard --decimal",
    written: "2 falls 41.67\n",
    report: [
      "1: 0 of 2, answer: rises 64 rpm",
      "2: 1 of 2, answer: falls 125/3 rpm",
      "Score: 1 of 4",
    ],
  },
  Marking {
    options: "--paper 1 --seed 109 --level hard --decimal",
    written: "1 falls 41.67\n",
    report: ["1: 1 of 2, answer: falls 125/3 rpm", "Score: 1 of 2"],
  },
]

test "marks a paper, and gives the answer wherever a mark was lost" with scenarios {
  Marking { options, written, report } = each(markings)
  with_tool(() => {
    expect mark(options, written) == CommandResult { stdout: report.join("\n") + "\n" }
  })
}

test "a file that can't be marked gets only an error" with scenarios {
  with_tool(() => {
    easy = "--paper 3 --seed 100 --level easy"
    expect_error("{easy} --mark missing.txt", 1, "missing.txt")
    expect mark(easy, "1 jammed\n\n1 rises 60\n2 falls 5/0\n")
      == bad_line(3, "an earlier line answers the same page")

    // This is 13½ in Windows-1252.
    bad_speed = "expected a speed such as 40, 27/2, 13 1/2 or 13.5"
    expect mark(easy, concat(["1 jammed\n2 falls 13", [0xbd]])) == bad_line(2, bad_speed)

    hard = "--paper 3 --seed 100 --level hard"
    expect mark(hard, "1 rises 120\n2 falls 27 / 2\n") == bad_line(2, bad_speed)
    expect mark(hard, "3 jammed 0/0\n") == bad_line(1, "the speed divides by zero")
    expect mark(hard, "3 jammed\n4 rises 60\n") == bad_line(2, "the paper has no such page")
  })
}

fn bad_line(number: Int, message: Str) -> CommandResult {
  CommandResult { exit_code: 1, stderr: "wheel: line {number}: {message}\n" }
}

test "marking needs a paper, a seed and a level, whether or not the answers can be read"
    with scenarios {
  arguments = each(
    "--seed 3 --mark answers.txt",
    "--paper 3 --mark answers.txt",
    "--paper 3 --seed 100 --mark answers.txt",
    "--paper 3 --seed 100 --decimal --mark missing.txt",
    "--paper 2 --seed 18446744073709551614 --mark answers.txt",
  )
  with_tool(() => {
    write_file("answers.txt", "1 rises 120\n2 falls 13.5\n3 jammed\n")
    expect_error(arguments, 2, "--mark needs --paper, --seed and --level")
  })
}

test "marking refuses --out and --key, and saves nothing" with scenarios {
  options = each("--paper 3 --seed 3 --level easy", "--paper 3 --seed 100 --level hard")
  saving = each("--out", "--key")
  with_tool(() => {
    write_file("answers.txt", "3 jammed\n")
    expect_error("{options} --mark answers.txt {saving} new", 2, saving)
    expect read_file("new") is none
  })
}

test "right answers get full marks or a refusal, whichever of a page's options are forgotten" (
  difficulty: Difficulty,
  seed: u32,
) with scenarios {
  practice = Paper(difficulty, seed, 2)
  printed = question_booklet(practice).cut_text("<code>").1 else panic("a page has no options")
  var given = "", forgotten = List<Text>()
  for option in printed.cut('<').0.words().list().chunks(2) {
    if each(true, false) { given.add("{option.join(" ")} ") } else { forgotten.push(option[0]) }
  }

  var written = ""
  for at, question in practice.questions {
    written.add("{at + 1} {question.short_answer(:fractions)}\n")
  }

  with_tool(() => {
    ran = mark(given.trim(), written)
    if forgotten.is_empty() {
      expect ran == CommandResult { stdout: "1: 2 of 2\n2: 2 of 2\nScore: 4 of 4\n" }
    } else {
      expect ran.exit_code == 2 and ran.stdout == ""
      expect forgotten.all(name => ran.stderr.contains(name))
    }
  })
}

// Also checks that the question or the paper is the same as without --decimal.
fn decimal_key(options: Str) -> Text {
  expect run_command("{options} --decimal --out asked --key key") == CommandResult {}
  expect read_file("asked") == run_command(options).stdout
  read_file("key") else panic("no key was saved")
}

test "a key's tags, working and answer are in decimals, and its ratios aren't" with scenarios {
  with_tool(() => {
    saved = decimal_key("--level hard --seed 17")
    for tag in ["B: 22.5", "L: 11.25"] { expect browser.words(saved, "speed").has(tag) }
    expect browser.words(saved, "sum").has("22.5 × 16/30 =")
    expect browser.words(saved, "answer")
      == ["The bucket falls, and its axle, L, turns at 11.25 rpm."]
  })
}

test "a jam's two motions are in decimals" with scenarios {
  with_tool(() => {
    expect browser.words(decimal_key("--level hard --seed 34"), "conclusion")
      == ["A can’t turn at 40 rpm clockwise and at 37.5 rpm clockwise, so nothing moves."]
  })
}

test "a paper's key has decimals in its list and its full keys, and the paper's options"
    with scenarios {
  with_tool(() => {
    options = "--paper 2 --seed 130 --level hard"
    saved = decimal_key(options)
    for answer in ["falls 93.75 rpm", "rises 67.5 rpm"] {
      expect saved.contains("<td>{answer}</td>")
    }

    for seed in [130, 131] {
      expect saved.contains(decimal_key("--level hard --seed {seed}"))
    }

    expect saved.count("<code>{options}</code>") == 3
  })
}

test "--decimal needs a key or a marking, and saves nothing without one" with scenarios {
  options = each("--level hard --seed 17", "--paper 2")
  with_tool(() => {
    expect_error("{options} --decimal", 2, "--decimal needs --key or --mark")
    expect_error("{options} --decimal --out question.svg", 2, "--decimal needs --key or --mark")
    expect read_file("question.svg") is none
  })
}
