import cli
import file_details
import io
import ./answers { BadLine }
import ./booklet { key_booklet, question_booklet }
import ./fraction { Notation }
import ./key { key_sheet }
import ./marking
import ./paper { Difficulty, PageCount, Paper, has_enough_seeds, only_level }
import ./question { Question }
import ./sheet { question_sheet }

// Makes a mechanical reasoning question about gears, belts and a bucket, as an SVG picture.
// It can also make a whole paper of them, as HTML.
data Options {
  level: Difficulty?,  // how large and tricky the machine is: medium by default, except with --mark
  seed: u64?,          // the first question's number, which is random if you leave it out
  paper: PageCount?,   // make a paper of N questions
  out: cli.File?,      // save the question or the paper here, and don't print it
  key: cli.File?,      // save the answer key here
  mark: cli.File?,     // mark the paper's answers in this file, with lines like: 2 falls 27/2
  decimal: Bool,       // write speeds as decimals, such as 13.5, though thirds stay fractions
}
  // A default would mark the answers against some other paper.
  where mark is none or (paper is not none and seed is not none and level is not none),
    "--mark needs --paper, --seed and --level",
    // One question has one level.
    level is not some(:mixed) or paper is not none, "--level mixed needs --paper",
    // A random seed isn't picked yet, so its upper bound stands in for it.
    has_enough_seeds(seed else random_seeds, paper else 1),
    "the paper's numbers would pass the largest --seed",
    // Marking saves nothing.
    mark is none or (out is none and key is none), "--mark can't go with --out or --key",
    // Only a key or a marking has worked-out speeds.
    not decimal or key is not none or mark is not none, "--decimal needs --key or --mark"

Options is cli.Cli {
  level as "-l --level",
  seed as "-s --seed N",
  paper as "--paper N",
  out as "-o --out FILE",
  key as "-k --key FILE",
  mark as "--mark FILE"
}

// A random number has at most six digits, so that it's easy to copy from the sheet.
const random_seeds = 1_000_000

fn random_seed() -> u64 { u64(Random.below(random_seeds)) }

const default_level = Difficulty.medium

fn Options.notation(self) -> Notation {
  if @decimal { :decimals } else { :fractions }
}

fn run(options: Options) {
  if options.mark?.path() is some(answers_path) {
    mark_paper(options, answers_path)
  } else if options.paper is some(pages) {
    make_paper(options, pages)
  } else {
    make_question(options)
  }
}

fn mark_paper(options: Options, answers_path: Path) {
  pages = options.paper else panic("--mark comes with --paper")
  seed = options.seed else panic("--mark comes with --seed")
  level = options.level else panic("--mark comes with --level")
  practice = Paper(level, seed, pages)

  // Bytes that aren't text make their own line malformed, so that it can be named.
  written = io.read(answers_path).utf8_lossy()
  io.write_stdout(marking.report(practice, written, options.notation()))
}

fn make_paper(options: Options, pages: PageCount) {
  practice = Paper(options.level else default_level, options.seed else random_seed(), pages)
  deliver(options, question_booklet(practice), () => key_booklet(practice, options.notation()))
}

fn make_question(options: Options) {
  level = only_level(options.level else default_level) else panic("only a paper is mixed")
  question = Question(level, options.seed else random_seed())
  deliver(options, question_sheet(question), () => key_sheet(question, options.notation()))
}

data SameFile {}

fn deliver(options: Options, questions: Str, make_key: fn() -> Text) {
  out = options.out?.path()

  // The key goes first, so that a failure never leaves a new question without its key.
  if options.key?.path() is some(key_path) {
    check_apart(out, key_path)
    io.save_or_print(key_path, add => add(make_key()))

    // Two names for a new file can only be told to be the same once it exists.
    check_apart(out, key_path) catch SameFile(e) {
      // If --key is a link, the key was saved where it leads, and the link is the user's.
      io.remove(file_details.resolve_link(key_path))
      fail e
    }
  }

  io.save_or_print(out, add => add(questions))
}

// A printed question has a file too, since standard output may be redirected.
fn check_apart(out: Path?, key_path: Path) {
  if io.is_same_file(out else "/dev/stdout", key_path) { fail SameFile {} }
}

fn main() -> u8 {
  options = cli.read<Options>("wheel") catch e { return cli.report(e) }
  run(options) catch e {
    return match e {
      SameFile(_) => {
        output: LogLine = if options.out is none { "standard output" } else { "--out" }
        cli.report(cli.invalid("wheel", "{output} and --key name the same file"))
      }
      BadLine(bad) => io.report(1, "wheel: line {bad.number}: {bad.problem.message}")
      io.Error(error) => io.report(1, "wheel: {error}")
    }
  }

  0
}
