// The command line of xword.
import cli
import io
import system
import ./attention
import ./drawing
import ./escapes
import ./files { Refusal }
import ./grid_text
import ./in_place
import ./puz
import ./puz_file
import ./puzzle { Puzzle }
import ./puzzle_text
import ./report
import ./revision

// Builds, prints and revises crosswords in Across Lite's .puz format.
data Options {
  ignore_checksums: Bool,  // read a .puz file even if its checksums are wrong
  command: Command,
}

type Command =
  | build(text: cli.File, Build)      // make a .puz file from a puzzle typed as text
  | print(puzzle: cli.File, Print)    // print a puzzle, as the text that build reads
  | revise(puzzle: cli.File, Revise)  // change the grid, keeping each clue with its answer
  // rewrite one clue, such as 12A, or the title or the notes
  | clue(puzzle: cli.File, place: Text, text: cli.AnyText)
  // bring back clues from earlier drafts, which are named oldest first
  | recall(puzzle: cli.File, drafts: Drafts, Recall)
  | lengths(puzzle: cli.File)  // put each answer's length after its clue
  | check(puzzle: cli.File)    // list the clues that need attention

data Build {
  out: cli.File,  // the .puz file to write
  replace: Bool,  // overwrite it if it exists
}

data Print {
  grid: Bool,   // print only the grid
  boxes: Bool,  // draw the grid in boxes, with its numbers
}

data Revise {
  grid: cli.File?,  // a text file with the new grid, as print --grid writes it
  set: List<Text>,  // change one square, as in r3c4=# or r3c5=E
  out: cli.File,    // the .puz file to write
  replace: Bool,    // overwrite it if it exists
} where grid is not none or set.size > 0, "revise needs --grid or --set"

type Drafts = List<cli.File> where it.size > 0, "recall needs at least one draft"

data Recall {
  // use a draft's text for this clue, or the title or the notes, whatever is there
  taken: List<Text>,
}

Options is cli.Cli { command as "COMMAND" }
Build is cli.Cli { out as "-o --out FILE" }
Recall is cli.Cli { taken as "--take PLACE" }

Revise is cli.Cli {
  grid as "--grid FILE", set as "--set CHANGE", out as "-o --out FILE"
}

const unfinished: u8 = 1
const refused: u8 = 2
const output_lost: u8 = 3

data Outcome { output: Text, exit_code: u8 = 0 }

// Every command that saves a puzzle ends with this, so none can call an unfinished one done.
fn verdict(puzzle: Puzzle, preface: Str = "") -> Outcome {
  claim (result.exit_code == 0) == attention.concerns(puzzle).is_empty()
  claim result.output == preface + report.of_concerns(attention.concerns(puzzle))

  concerns = attention.concerns(puzzle)
  Outcome {
    output: preface + report.of_concerns(concerns),
    exit_code: if concerns.is_empty() { 0 } else { unfinished },
  }
}

fn run(options: Options) -> Outcome {
  // Only build and revise write a new puzzle. Any other change is made in place, by one function.
  claim never uses files except [files.read, files.save_puzzle, files.update_texts]
  claim if options.command is not :build(_, _) | :revise(_, _) { files.save_puzzle never called }

  // No command overlooks a wrong checksum unasked, or carries on with a file that it couldn't read.
  claim before puz_file.decode(_, ignores_checksums) {
    ignores_checksums == options.ignore_checksums
  }

  claim if succeeds { puz_file.decode never failed and puz.to_puzzle never failed }
  claim before puz_file.encode(_) { puz_file.decode never failed and puz.to_puzzle never failed }

  // The puzzle that's judged is the one that was saved, and the verdict is what the user gets.
  claim before verdict(judged, _) {
    (every files.save_puzzle(saved, _, _, _) returned _ { saved == judged })
      and every files.update_texts(_, _, _, _) returned change { change.after == judged }
  }

  claim if succeeds and options.command is not :print(_, _) {
    last verdict returned outcome and result == outcome
  }

  claim if succeeds {
    every revise(_, _, _) returned outcome { result == outcome }
  }

  // A recall replaces no written text without showing it.
  claim if succeeds {
    every in_place.recall_texts(_, _, _, _) returned change {
      report.shows_replaced(result.output, change.before.texts(), change.after.texts())
    }
  }

  match options.command {
    :build(text, build) => {
      puzzle = files.load_typed_puzzle(text)
      files.save_puzzle(puzzle, build.out, [text], build.replace)
      verdict(puzzle)
    }
    :print(file, print) => {
      puzzle = files.load_puzzle(file, options.ignore_checksums)
      Outcome { output: printed(puzzle, print) }
    }
    :revise(file, changes) => revise(file, changes, options.ignore_checksums)
    :clue(file, place, text) => {
      typed = system.raw_name_bytes(text.text()).into_text()
        else fail Refusal { message: "the new text isn't valid UTF-8" }

      change = in_place.rewrite(file, place, escapes.unescape(typed), options.ignore_checksums)
      verdict(change.after, preface: change.report)
    }
    :recall(file, drafts, recall) => {
      change = in_place.recall_texts(file, drafts, recall.taken, options.ignore_checksums)
      verdict(change.after, preface: change.report)
    }
    :lengths(file) => {
      change = in_place.add_lengths(file, options.ignore_checksums)
      verdict(change.after, preface: change.report)
    }
    :check(file) => verdict(files.load_puzzle(file, options.ignore_checksums))
  }
}

fn printed(puzzle: Puzzle, options: Print) -> Text {
  match (options.grid, options.boxes) {
    (false, false) => puzzle_text.format(puzzle)
    (false, true) => puzzle_text.format_with_boxes(puzzle)
    (true, false) => grid_text.format(puzzle.grid)
    (true, true) => drawing.draw(puzzle.grid)
  }
}

fn revise(file: cli.File, options: Revise, ignores_checksums: Bool) -> Outcome {
  // The original is only read, and is among the files that the save mustn't replace.
  claim never uses files except [files.read, files.save_puzzle]
  claim before files.save_puzzle(_, _, inputs, may_replace) {
    inputs.has(file) and may_replace == options.replace
  }

  // What's saved is the revision of the puzzle that was read.
  claim before files.save_puzzle(saved, _, _, _) {
    any revision.revise(original, _) returned revised {
      saved == revised.puzzle and files.load_puzzle returned original
    }
  }

  // No written clue is left out of it without being shown.
  claim if succeeds {
    every revision.revise(original, _) returned revised {
      every from in 0..original.clues.size {
        if report.is_set_aside(original, revised, from) {
          result.output.contains(report.set_aside_line(original, revised, from))
        }
      }
    }
  }

  before = files.load_puzzle(file, ignores_checksums)
  var grid = before.grid, inputs: List<cli.File> = [file]
  if options.grid is some(grid_file) {
    grid = files.load_typed_grid(grid_file)
    inputs.push(grid_file)
  }

  grid = grid_text.with_changes(grid, options.set) catch e { fail Refusal { message: "--set {e}" } }
  revised = revision.revise(before, grid)
  files.save_puzzle(revised.puzzle, options.out, inputs, options.replace)
  verdict(revised.puzzle, preface: report.of_revision(before, revised))
}

fn main() -> u8 {
  // A command that did its work has its whole output printed, or else says that it wasn't.
  claim every run(_) returned outcome {
    result == output_lost or (result == outcome.exit_code and io.printed() == outcome.output)
  }

  options = cli.read<Options>("xword") catch e { return cli.report(e) }
  outcome = run(options) catch e {
    return io.report(refused, "xword: {system.unquoted_line(e.message)}")
  }

  io.with_stdout(add => add(outcome.output)) catch e {
    return io.report(output_lost, "xword: the output is incomplete: {e}")
  }

  outcome.exit_code
}
