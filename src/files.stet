// All of the program's reading and saving.
import cli
import io
import ./grid { Grid }
import ./grid_text
import ./puz
import ./puz_file
import ./puzzle { Puzzle }
import ./puzzle_text

// Why a command did nothing, in words for the user.
pub data Refusal { message: Text }

pub fn load_puzzle(file: cli.File, ignores_checksums: Bool) -> Puzzle {
  bytes = io.read(file.path()) catch e { fail Refusal { message: e.unquoted() } }
  puz.to_puzzle(puz_file.decode(bytes, ignores_checksums)) catch e { fail refusal(file, "{e}") }
}

pub fn load_typed_puzzle(file: cli.File) -> Puzzle {
  text = read_text(file)
  puzzle_text.parse(text) catch e { fail refusal(file, "{e}") }
}

pub fn load_typed_grid(file: cli.File) -> Grid {
  text = read_text(file)
  grid_text.parse(grid_text.lines_of(text)) catch e { fail refusal(file, "{e}") }
}

fn read_text(file: cli.File) -> Text {
  io.read_text(file.path()) catch e { fail Refusal { message: e.unquoted() } }
}

// Saves a puzzle that was made from `inputs`, none of which it ever replaces.
pub fn save_puzzle(puzzle: Puzzle, out: cli.File, inputs: [cli.File], may_replace: Bool) {
  bytes = puz_file.encode(puz.from_puzzle(puzzle)) catch e { fail refusal(out, "{e}") }
  {
    for input in inputs {
      if io.is_same_file(input.path(), out.path()) {
        fail refusal(out, "this is an input, so choose another name for the output")
      }
    }

    if may_replace {
      io.update(out.path(), _ => copy bytes)
    } else {
      io.save_new(out.path(), bytes)
    }
  } catch io.Error(e) {
    if e.reason is :exists {
      fail refusal(out, "it already exists (--replace overwrites it)")
    }

    fail Refusal { message: e.unquoted() }
  }
}

fn refusal(file: cli.File, reason: Str) -> Refusal {
  Refusal { message: "{file.text()}: {reason}" }
}
