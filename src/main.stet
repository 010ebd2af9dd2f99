import cli
import io
import ./levels { Level }
import ./question { Question }
import ./sheet { question_sheet }

// Makes a mechanical reasoning question about gears, belts and a bucket, as an SVG picture.
data Options {
  level: Level = :medium,  // how large and tricky the machine is
  seed: u64?,              // the question's number, which is random if you leave it out
  out: cli.File?,          // save the question here, and don't print it
}

Options is cli.Cli {
  level as "-l --level", seed as "-s --seed N", out as "-o --out FILE"
}

// A random number has at most six digits, so that it's easy to copy from the sheet.
const random_seeds = 1_000_000

fn run(options: Options) {
  question = Question(options.level, options.seed else u64(Random.below(random_seeds)))
  io.save_or_print(options.out?.path(), add => add(question_sheet(question)))
}

fn main() -> u8 {
  options = cli.read<Options>("wheel") catch e { return cli.report(e) }
  run(options) catch e { return io.report(1, "wheel: {e}") }

  0
}
