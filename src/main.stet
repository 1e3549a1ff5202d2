// The command line of xword.
import cli
import io
import system
import ./files
import ./grid_text
import ./puzzle_text

// Builds, prints and revises crosswords in Across Lite's .puz format.
data Options {
  ignore_checksums: Bool,  // read a .puz file even if its checksums are wrong
  command: Command,
}

type Command =
  | build(text: cli.File, Build)    // make a .puz file from a puzzle typed as text
  | print(puzzle: cli.File, Print)  // print a puzzle, as the text that build reads

data Build {
  out: cli.File,  // the .puz file to write
  replace: Bool,  // overwrite it if it exists
}

data Print {
  grid: Bool,  // print only the grid
}

Options is cli.Cli { command as "COMMAND" }
Build is cli.Cli { out as "-o --out FILE" }

const refused: u8 = 2
const output_lost: u8 = 3

fn run(options: Options) -> Text {
  match options.command {
    :build(text, build) => {
      puzzle = files.load_typed_puzzle(text)
      files.save_puzzle(puzzle, build.out, [text], build.replace)
      ""
    }
    :print(file, print) => {
      puzzle = files.load_puzzle(file, options.ignore_checksums)
      if print.grid { grid_text.format(puzzle.grid) } else { puzzle_text.format(puzzle) }
    }
  }
}

fn main() -> u8 {
  options = cli.read<Options>("xword") catch e { return cli.report(e) }
  output = run(options) catch e {
    return io.report(refused, "xword: {system.unquoted_line(e.message)}")
  }

  io.with_stdout(add => add(output)) catch e {
    return io.report(output_lost, "xword: the output is incomplete: {e}")
  }

  0
}
