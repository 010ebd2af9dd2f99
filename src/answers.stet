// Reads an apprentice's file of answers, which has lines such as "2 falls 13 1/2 rpm".
import big { Nat }
import system
import ./fraction { Fraction }
import ./paper { PageCount }
import ./question { Outcome }

pub data Answer { outcome: Outcome, speed: WrittenSpeed? }

// Unlike a Fraction, it may have any number of digits.
pub type WrittenSpeed { pub readonly top: Nat, pub readonly bottom: Nat }
  // 0/0 would be right for every question.
  claim @bottom.value() > 0

pub table Problem | message: LogLine {
  no_page         | "expected a page number first"
  no_outcome      | "expected rises, falls or jammed after the page number"
  bad_speed       | "expected a speed such as 40, 27/2, 13 1/2 or 13.5"
  divides_by_zero | "the speed divides by zero"
  outside_paper   | "the paper has no such page"
  repeated_page   | "an earlier line answers the same page"
}

pub data BadLine { number: Int, problem: Problem }

// The answer for each page in order, or none if it has no line.
pub fn read_answers(text: Str, pages: PageCount) -> List<Answer?> {
  claim if succeeds { result.size == pages }

  var answers = List<Answer?>.filled(pages, none)
  for at, line in text.lines() {
    if line.is_blank() { continue }
    (page, answer) = read_line(line, pages) catch problem {
      fail BadLine { number: at + 1, problem }
    }

    if answers[page - 1] is not none { fail BadLine { number: at + 1, problem: :repeated_page } }
    answers[page - 1] = answer
  }

  answers
}

fn read_line(line: Str, pages: PageCount) -> (Int, Answer) {
  words = line.words().map(word => word.lower_ascii())
  if not words[0].bytes.all(byte => byte.is_digit()) { fail Problem.no_page }
  page = words[0].parse_digits(10) else fail Problem.outside_paper
  if not 1 <= page <= pages { fail Problem.outside_paper }

  word = words.get(1) else fail Problem.no_outcome
  outcome = Outcome.from_name(word) else fail Problem.no_outcome
  if words.size == 2 { return (page, Answer { outcome, speed: none }) }

  speed = read_speed(words[2..].join(" ").trim_suffix("rpm").trim_end())
  (page, Answer { outcome, speed })
}

fn read_speed(text: Str) -> WrittenSpeed {
  if text.cut('.') is (whole, some(places)) {
    return mixed_number(whole, places, "1" + "0".repeat(places.size))
  }

  (above, some(bottom)) = text.cut('/') else return mixed_number(text, "0", "1")
  (whole, some(top)) = above.cut(' ') else return mixed_number("0", above, bottom)
  mixed_number(whole, top, bottom)
}

fn mixed_number(whole: Str, top: Str, bottom: Str) -> WrittenSpeed {
  // No number is too long, and no digit is lost.
  claim succeeds
    == (is_digits(whole)
      and is_digits(top)
      and is_digits(bottom)
      and value_of_digits(bottom, 10) > 0)
  claim if succeeds {
    result.bottom.value() == value_of_digits(bottom, 10)
      and result.top.value()
        == value_of_digits(whole, 10) * result.bottom.value() + value_of_digits(top, 10)
  }

  (units, parts, divisor) = (read_digits(whole), read_digits(top), read_digits(bottom))
  if divisor.is_zero() { fail Problem.divides_by_zero }
  WrittenSpeed { top: units.mul(divisor).add(parts), bottom: divisor }
}

spec fn is_digits(text: Str) -> Bool {
  text.size > 0 and every byte in text.bytes { '0' <= byte <= '9' }
}

fn read_digits(digits: Str) -> Nat {
  Nat.parse_decimal(digits, system.no_limit) else fail Problem.bad_speed
}

pub fn WrittenSpeed.equals(self, other: Fraction) -> Bool {
  claim result == (@top.value() * other.bottom == other.top * @bottom.value())

  @top.to_integer().mul_int(other.bottom).compare(@bottom.to_integer().mul_int(other.top)) == 0
}
