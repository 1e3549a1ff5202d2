// All of the program's reading and saving.
import cli
import io
import ./grid { Grid }
import ./grid_text
import ./offers { Draft }
import ./puz
import ./puz_file
import ./puzzle { Puzzle }
import ./puzzle_text

// Why a command did nothing, in words for the user.
pub data Refusal { message: Text }

pub fn load_puzzle(file: cli.File, ignores_checksums: Bool) -> Puzzle {
  bytes = io.read(file.path()) catch e { fail io_refusal(e) }
  puz.to_puzzle(puz_file.decode(bytes, ignores_checksums)) catch e { fail refusal(file, "{e}") }
}

// Skips the puzzle's own file, under any name.
pub fn load_drafts(
  files: [cli.File],
  puzzle_file: cli.File,
  ignores_checksums: Bool,
) -> List<Draft> {
  claim if succeeds { puz_file.decode never failed and puz.to_puzzle never failed }

  var drafts = List<Draft>()
  for file in files {
    is_puzzle = io.is_same_file(file.path(), puzzle_file.path()) catch e { fail io_refusal(e) }

    if not is_puzzle {
      drafts.push(Draft { name: file.text(), puzzle: load_puzzle(file, ignores_checksums) })
    }
  }

  drafts
}

pub fn load_typed_puzzle(file: cli.File) -> Puzzle {
  text = read_text(file)
  puzzle_text.parse(text) catch e { fail refusal(file, "{e}") }
}

pub fn load_typed_grid(file: cli.File) -> Grid {
  text = read_text(file)
  grid_text.parse(grid_text.lines_of(text)) catch e { fail refusal(file, "{e}") }
}

fn read_text(file: cli.File) -> Text {
  io.read_text(file.path()) catch e { fail io_refusal(e) }
}

// Saves a puzzle that was made from `inputs`, none of which it ever replaces.
pub fn save_puzzle(puzzle: Puzzle, out: cli.File, inputs: [cli.File], may_replace: Bool) {
  claim never uses files except [io.is_same_file, io.save_new, io.update]

  // `save_new` can't overwrite anything. `update` can, so it has to be asked for, and its file must
  // have been told apart from every input.
  claim before io.update(path, _, _, _) {
    may_replace and every input in inputs {
      any io.is_same_file(first, second) returned is_same {
        first == input.path() and second == path and not is_same
      }
    }
  }

  claim before puz_file.encode(saved) { puz.has_texts_of(saved, puzzle) }

  bytes = puz_file.encode(puz.from_puzzle(puzzle)) catch e { fail refusal(out, "{e}") }
  {
    for input in inputs {
      if io.is_same_file(input.path(), out.path()) {
        fail refusal(out, "this is an input, so choose another name for the output")
      }
    }

    if may_replace {
      io.update(out.path(), _ => copy bytes)
    } else {
      io.save_new(out.path(), bytes)
    }
  } catch io.Error(e) {
    if e.reason is :exists {
      fail refusal(out, "it already exists (--replace overwrites it)")
    }

    fail io_refusal(e)
  }
}

// A change that was made in place, and the report that tells the user about it.
pub data Change { before: Puzzle, after: Puzzle, report: Text }

// Saves the title, notes and clues of the puzzle that `change` returns beside its report. The grid
// stays the same, so the file keeps a solver's progress and all of its sections. If no text changes
// it keeps every byte, unless `always_saves` is set.
pub fn update_texts(
  file: cli.File,
  ignores_checksums: Bool,
  always_saves: Bool,
  change: fn(Puzzle) -> (Puzzle, Text) fails Refusal,
) -> Change {
  // The update's function has to return the file's bytes, so the change is passed out here.
  var done: Change? = none
  io.update(file.path(), contents => {
    // Nothing that came before the puzzle is lost, such as the rest of an archive.
    claim if succeeds {
      contents is some(had) and (result == had or puz_file.starts_with_header(had))
    }

    bytes = contents else fail io.error(file.path(), :missing)
    stored = puz_file.decode(bytes, ignores_checksums)
    before = puz.to_puzzle(stored)
    (after, report) = change(before)
    saved = if always_saves or after != before {
      if puz_file.header_start(bytes) > 0 {
        fail refusal(
          file,
          "it has other data before the puzzle's header, which saving would destroy",
        )
      }

      puz_file.encode(puz_file.File {
        ..stored,
        title: after.about.title,
        clues: after.clues,
        notes: after.about.notes,
      })
    } else {
      copy bytes
    }

    done = Change { before, after, report }
    saved
  }) catch e {
    fail match e {
      Refusal(refused) => refused
      io.Error(failure) => io_refusal(failure)
      else => refusal(file, "{e}")
    }
  }

  done else panic("an update that succeeds has called its function")
}

pub fn refusal(file: cli.File, reason: Str) -> Refusal {
  Refusal { message: "{file.text()}: {reason}" }
}

// The failure already names its file.
fn io_refusal(failure: io.Error) -> Refusal { Refusal { message: failure.unquoted() } }
