import cli
import file_details
import io
import ./answers { BadLine }
import ./booklet { key_booklet, question_booklet }
import ./fraction { Notation }
import ./key { key_sheet }
import ./marking
import ./paper { Difficulty, PageCount, Paper, has_enough_seeds, only_level }
import ./question { Question }
import ./sheet { question_sheet }

// Makes a mechanical reasoning question about gears, belts and a bucket, as an SVG picture.
// It can also make a whole paper of them, as HTML.
data Options {
  level: Difficulty?,  // how large and tricky the machine is: medium by default, except with --mark
  seed: u64?,          // the first question's number, which is random if you leave it out
  paper: PageCount?,   // make a paper of N questions
  out: cli.File?,      // save the question or the paper here, and don't print it
  key: cli.File?,      // save the answer key here
  mark: cli.File?,     // mark the paper's answers in this file, with lines like: 2 falls 27/2
  decimal: Bool,       // write speeds as decimals, such as 13.5, though thirds stay fractions
}
  where mark is none or (paper is not none and seed is not none and level is not none),
    "--mark needs --paper, --seed and --level",
    level is not some(:mixed) or paper is not none, "--level mixed needs --paper",
    has_enough_seeds(seed else random_seeds, paper else 1),
    "the paper's numbers would pass the largest --seed",
    mark is none or (out is none and key is none), "--mark can't go with --out or --key",
    not decimal or key is not none or mark is not none, "--decimal needs --key or --mark"

Options is cli.Cli {
  level as "-l --level",
  seed as "-s --seed N",
  paper as "--paper N",
  out as "-o --out FILE",
  key as "-k --key FILE",
  mark as "--mark FILE"
}

// A random number has at most six digits, so that it's easy to copy from the sheet.
const random_seeds = 1_000_000

data SameFile {}

fn run(options: Options) {
  level = options.level else :medium
  seed = options.seed else u64(Random.below(random_seeds))
  notation: Notation = if options.decimal { :decimals } else { :fractions }
  if options.paper is some(pages) {
    practice = Paper(level, seed, pages)
    if options.mark?.path() is some(path) {
      // Bytes that aren't text make their own line malformed, so that it can be named.
      io.write_stdout(marking.report(practice, io.read(path).utf8_lossy(), notation))
    } else {
      deliver(options, question_booklet(practice), () => key_booklet(practice, notation))
    }
  } else {
    question = Question(only_level(level) else panic("only a paper is mixed"), seed)
    deliver(options, question_sheet(question), () => key_sheet(question, notation))
  }
}

fn deliver(options: Options, questions: Str, make_key: fn() -> Text) {
  out = options.out?.path()

  // The key goes first, so that a failure never leaves a new question without its key.
  if options.key?.path() is some(key_path) {
    check_apart(out, key_path)
    io.save_or_print(key_path, add => add(make_key()))

    // Two names for a new file can only be told to be the same once it exists.
    check_apart(out, key_path) catch SameFile(e) {
      // If --key is a link, the key was saved where it leads, and the link is the user's.
      io.remove(file_details.resolve_link(key_path))
      fail e
    }
  }

  io.save_or_print(out, add => add(questions))
}

// A printed question has a file too, since standard output may be redirected.
fn check_apart(out: Path?, key_path: Path) {
  if io.is_same_file(out else "/dev/stdout", key_path) { fail SameFile {} }
}

fn main() -> u8 {
  options = cli.read<Options>("wheel") catch e { return cli.report(e) }
  run(options) catch e {
    return match e {
      SameFile(_) => {
        output: LogLine = if options.out is none { "standard output" } else { "--out" }
        cli.report(cli.invalid("wheel", "{output} and --key name the same file"))
      }
      BadLine(bad) => io.report(1, "wheel: line {bad.number}: {bad.problem.message}")
      io.Error(error) => io.report(1, "wheel: {error}")
    }
  }

  0
}
