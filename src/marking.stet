// Marks a paper. Each page has a mark for its word, and another for its speed.
import ./answers { Answer, read_answers }
import ./fraction { Notation }
import ./machine { can_run }
import ./paper { Paper }
import ./question { Question }
import ./train { Speed }

fn marks(question: Question, given: Answer?) -> Int {
  claim if given is none { result == 0 }
  claim if given is some(answer) {
    spec key = question.rpm()
    spec is_exact = match answer.speed {
      some(speed) => speed.top.value() * key.bottom == key.top * speed.bottom.value()
      none => answer.outcome is :jammed and question.outcome() is :jammed
    }

    result == Int(answer.outcome == question.outcome()) + Int(is_exact)
  }

  // However the machine can run, someone who calls it jammed and stops there earns nothing, and
  // nobody has full marks without its last axle's exact speed.
  claim every speeds: List<Speed> {
    if can_run(question.machine, speeds) and given is some(answer) {
      spec last = speeds[speeds.size - 1]
      match answer.speed {
        some(speed) =>
          result < 2 or speed.top.value() * last.bottom == last.top.abs() * speed.bottom.value()
        none => result < (if answer.outcome is :jammed { 1 } else { 2 })
      }
    }
  }

  answer = given else return 0
  has_speed = match answer.speed {
    some(speed) => speed.equals(question.rpm())
    none => answer.outcome is :jammed and question.rpm().top == 0
  }

  Int(answer.outcome == question.outcome()) + Int(has_speed)
}

pub fn report(paper: Paper, written: Str, notation: Notation) -> Text {
  given = read_answers(written, paper.questions.size)
  var lines = "", score = 0
  for at, question in paper.questions {
    earned = marks(question, given[at])
    score += earned
    correction = if earned < 2 { ", answer: {question.short_answer(notation)}" } else { "" }
    lines.add("{at + 1}: {earned} of 2{correction}\n")
  }

  "{lines}Score: {score} of {2 * paper.questions.size}\n"
}
