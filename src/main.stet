// The command line of xword.
import cli
import io
import system
import ./attention
import ./files
import ./grid_text
import ./puzzle { Puzzle }
import ./puzzle_text
import ./report

// Builds, prints and revises crosswords in Across Lite's .puz format.
data Options {
  ignore_checksums: Bool,  // read a .puz file even if its checksums are wrong
  command: Command,
}

type Command =
  | build(text: cli.File, Build)    // make a .puz file from a puzzle typed as text
  | print(puzzle: cli.File, Print)  // print a puzzle, as the text that build reads
  | check(puzzle: cli.File)         // list the clues that need attention

data Build {
  out: cli.File,  // the .puz file to write
  replace: Bool,  // overwrite it if it exists
}

data Print {
  grid: Bool,  // print only the grid
}

Options is cli.Cli { command as "COMMAND" }
Build is cli.Cli { out as "-o --out FILE" }

const unfinished: u8 = 1
const refused: u8 = 2
const output_lost: u8 = 3

data Outcome { output: Text, exit_code: u8 = 0 }

// Every command that saves a puzzle ends with this, so none can call an unfinished one done.
fn verdict(puzzle: Puzzle) -> Outcome {
  concerns = attention.concerns(puzzle)
  Outcome {
    output: report.of_concerns(concerns),
    exit_code: if concerns.is_empty() { 0 } else { unfinished },
  }
}

fn run(options: Options) -> Outcome {
  match options.command {
    :build(text, build) => {
      puzzle = files.load_typed_puzzle(text)
      files.save_puzzle(puzzle, build.out, [text], build.replace)
      verdict(puzzle)
    }
    :print(file, print) => {
      puzzle = files.load_puzzle(file, options.ignore_checksums)
      Outcome {
        output: if print.grid { grid_text.format(puzzle.grid) } else { puzzle_text.format(puzzle) },
      }
    }
    :check(file) => verdict(files.load_puzzle(file, options.ignore_checksums))
  }
}

fn main() -> u8 {
  options = cli.read<Options>("xword") catch e { return cli.report(e) }
  outcome = run(options) catch e {
    return io.report(refused, "xword: {system.unquoted_line(e.message)}")
  }

  io.with_stdout(add => add(outcome.output)) catch e {
    return io.report(output_lost, "xword: the output is incomplete: {e}")
  }

  outcome.exit_code
}
