// All of the program's reading and saving.
import cli
import io
import ./grid { Grid }
import ./grid_text
import ./lengths
import ./offers { Draft, Offers }
import ./puz
import ./puz_file
import ./puzzle { Place, Puzzle }
import ./puzzle_text
import ./recall

// Why a command did nothing, in words for the user.
pub data Refusal { message: Text }

pub fn load_puzzle(file: cli.File, ignores_checksums: Bool) -> Puzzle {
  bytes = io.read(file.path()) catch e { fail io_refusal(e) }
  puz.to_puzzle(puz_file.decode(bytes, ignores_checksums)) catch e { fail refusal(file, "{e}") }
}

pub fn load_typed_puzzle(file: cli.File) -> Puzzle {
  text = read_text(file)
  puzzle_text.parse(text) catch e { fail refusal(file, "{e}") }
}

pub fn load_typed_grid(file: cli.File) -> Grid {
  text = read_text(file)
  grid_text.parse(grid_text.lines_of(text)) catch e { fail refusal(file, "{e}") }
}

fn read_text(file: cli.File) -> Text {
  io.read_text(file.path()) catch e { fail io_refusal(e) }
}

// Saves a puzzle that was made from `inputs`, none of which it ever replaces.
pub fn save_puzzle(puzzle: Puzzle, out: cli.File, inputs: [cli.File], may_replace: Bool) {
  claim never uses files except [io.is_same_file, io.save_new, io.update]

  // `save_new` can't overwrite anything. `update` can, so it has to be asked for, and its file must
  // have been told apart from every input.
  claim before io.update(path, _, _, _) {
    may_replace and every input in inputs {
      any io.is_same_file(first, second) returned is_same {
        first == input.path() and second == path and not is_same
      }
    }
  }

  claim before puz_file.encode(saved) { puz.has_texts_of(saved, puzzle) }

  bytes = puz_file.encode(puz.from_puzzle(puzzle)) catch e { fail refusal(out, "{e}") }
  {
    for input in inputs {
      if io.is_same_file(input.path(), out.path()) {
        fail refusal(out, "this is an input, so choose another name for the output")
      }
    }

    if may_replace {
      io.update(out.path(), _ => copy bytes)
    } else {
      io.save_new(out.path(), bytes)
    }
  } catch io.Error(e) {
    if e.reason is :exists {
      fail refusal(out, "it already exists (--replace overwrites it)")
    }

    fail io_refusal(e)
  }
}

pub data Rewrite { puzzle: Puzzle, place: Place, replaced: Text }

// Changes one text in place.
pub fn rewrite(file: cli.File, place_name: Str, text: Str, ignores_checksums: Bool) -> Rewrite {
  claim if succeeds {
    last puz_file.encode(saved) returned _ and puz.has_texts_of(saved, result.puzzle)
  }

  var done: Rewrite? = none
  update_texts(file, ignores_checksums, before => {
    place = find_place(file, before, place_name)
    var puzzle = before
    replaced = puzzle.rewrite(place, text)
    done = Rewrite { puzzle, place, replaced }
    puzzle
  })

  done else panic("an update that succeeds has called its function")
}

pub data Recall { before: Puzzle, after: Puzzle, offers: Offers }

// Fills in a puzzle's texts from its drafts, in place.
pub fn recall_texts(
  file: cli.File,
  draft_files: [cli.File],
  taken_names: [Text],
  ignores_checksums: Bool,
) -> Recall {
  // The puzzle's is the only file that's written.
  claim never uses files except [files.read, io.update]
  claim before io.update(path, _, _, _) { path == file.path() }

  // What's saved is the puzzle that was read, with the offers of the drafts that were read.
  claim before offers.choose(drafts, _) { last load_drafts returned loaded and drafts == loaded }
  claim before recall.apply(original, offered, _) {
    puz.to_puzzle returned original and any offers.choose(_, target) returned chosen {
      target == original.grid and identical(chosen, offered)
    }
  }

  claim before puz_file.encode(saved) {
    last recall.apply returned recalled and puz.has_texts_of(saved, recalled)
  }

  claim if succeeds {
    last recall.apply(original, _, _) returned recalled
      and result.before == original
      and result.after == recalled
  }

  claim if succeeds and result.after != result.before {
    last puz_file.encode(saved) returned _ and puz.has_texts_of(saved, result.after)
  }

  var done: Recall? = none
  update_texts(file, ignores_checksums, before => {
    // The drafts are read during the update, when no other run can replace the puzzle's file and
    // make it pass for one of them.
    chosen = offers.choose(load_drafts(draft_files, file, ignores_checksums), before.grid)
    var taken = Set<Place>()
    for name in taken_names {
      place = find_place(file, before, name)
      if not chosen.has(place) {
        fail refusal(file, "no draft has anything to offer for {name}")
      }

      taken.add(place)
    }

    after = recall.apply(before, chosen, taken)
    done = Recall { before, after, offers: chosen }
    if after == before { none } else { after }
  })

  done else panic("an update that succeeds has called its function")
}

// Skips the puzzle's own file, under any name.
fn load_drafts(files: [cli.File], puzzle_file: cli.File, ignores_checksums: Bool) -> List<Draft> {
  claim if succeeds { puz_file.decode never failed and puz.to_puzzle never failed }

  var drafts = List<Draft>()
  for file in files {
    is_puzzle = io.is_same_file(file.path(), puzzle_file.path()) catch e { fail io_refusal(e) }

    if not is_puzzle {
      drafts.push(Draft { name: file.text(), puzzle: load_puzzle(file, ignores_checksums) })
    }
  }

  drafts
}

pub data Change { before: Puzzle, after: Puzzle }

// Adds the answers' lengths to a puzzle's clues, in place.
pub fn add_lengths(file: cli.File, ignores_checksums: Bool) -> Change {
  // What's saved is the puzzle that was read, with its lengths.
  claim before lengths.add(original) { puz.to_puzzle returned original }
  claim before puz_file.encode(saved) {
    last lengths.add returned added and puz.has_texts_of(saved, added)
  }

  claim if succeeds {
    last lengths.add(original) returned added
      and result.before == original
      and result.after == added
  }

  claim if succeeds and result.after != result.before {
    last puz_file.encode(saved) returned _ and puz.has_texts_of(saved, result.after)
  }

  var done: Change? = none
  update_texts(file, ignores_checksums, before => {
    after = lengths.add(before)
    done = Change { before, after }
    if after == before { none } else { after }
  })

  done else panic("an update that succeeds has called its function")
}

fn find_place(file: cli.File, puzzle: Puzzle, name: Str) -> Place {
  puzzle.place_named(name) else fail refusal(file, "it has no clue called {name}")
}

// Saves the title, notes and clues of the puzzle that `change` returns, or leaves every byte as it
// is if that's none. The grid stays the same, so the file keeps a solver's progress and all of its
// sections.
fn update_texts(
  file: cli.File,
  ignores_checksums: Bool,
  change: fn(Puzzle) -> Puzzle? fails Refusal,
) {
  io.update(file.path(), contents => {
    // Nothing that came before the puzzle is lost, such as the rest of an archive.
    claim if succeeds {
      contents is some(had) and (result == had or puz_file.starts_with_header(had))
    }

    bytes = contents else fail io.error(file.path(), :missing)
    stored = puz_file.decode(bytes, ignores_checksums)
    puzzle = change(puz.to_puzzle(stored)) else return bytes
    if puz_file.header_start(bytes) > 0 {
      fail refusal(file, "it has other data before the puzzle's header, which saving would destroy")
    }

    puz_file.encode(puz_file.File {
      ..stored,
      title: puzzle.about.title,
      clues: puzzle.clues,
      notes: puzzle.about.notes,
    })
  }) catch e {
    fail match e {
      Refusal(refused) => refused
      io.Error(failure) => io_refusal(failure)
      else => refusal(file, "{e}")
    }
  }
}

fn refusal(file: cli.File, reason: Str) -> Refusal {
  Refusal { message: "{file.text()}: {reason}" }
}

// The failure already names its file.
fn io_refusal(failure: io.Error) -> Refusal { Refusal { message: failure.unquoted() } }
