// A practice paper is a run of questions. Its size, first number and difficulty decide all of it.
import ./levels { Level }
import ./question { Question }

pub type PageCount = Int where 1 <= it <= 50
pub type Difficulty = easy | medium | hard | mixed

// The level of every question, if they all have the same one.
pub table only_level(difficulty: Difficulty) -> Level? {
  :easy   => :easy
  :medium => :medium
  :hard   => :hard
  :mixed  => none
}

pub type Paper {
  pub readonly difficulty: Difficulty,
  pub readonly first_seed: u64,
  pub readonly questions: List<Question>,
}
  // Each page has the very question that its number and level make alone, and the numbers count up.
  claim every question in @questions { question == Question(question.level, question.seed) }
  claim every at, question in @questions { question.seed == @first_seed + at }

pub fn has_enough_seeds(first_seed: u64, pages: PageCount) -> Bool {
  claim result == (first_seed + pages - 1 <= u64.max_value())

  first_seed <= u64.max_value() - u64(pages - 1)
}

pub fn Paper.new(difficulty: Difficulty, first_seed: u64, pages: PageCount) -> Paper {
  require has_enough_seeds(first_seed, pages)
  claim result.difficulty == difficulty and result.first_seed == first_seed
  claim result.questions.size == pages
  claim every at in 0..pages {
    result.questions[at].level == level_at(difficulty, pages, at)
  }

  questions =
    List.filled_by(pages, at => Question(level_at(difficulty, pages, at), first_seed + u64(at)))
  Paper { difficulty, first_seed, questions }
}

// `at` is 0 for the first page.
fn level_at(difficulty: Difficulty, pages: PageCount, at: Size) -> Level {
  claim if difficulty is not :mixed { result.name == difficulty.name }

  // There's one way to share the pages as equally as possible, with extras going to the easier
  // levels.
  claim every easy: Int, medium: Int, hard: Int {
    if difficulty is :mixed
        and easy + medium + hard == pages
        and hard <= medium <= easy <= hard + 1 {
      (result is :easy) == (at < easy) and (result is :hard) == (at >= easy + medium)
    }
  }

  if only_level(difficulty) is some(level) { return level }
  if at < pages.ceil_div(3) { :easy } else if at < pages - pages / 3 { :medium } else { :hard }
}
