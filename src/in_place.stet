// The commands that change a puzzle's texts in its own file: clue, recall and lengths.
import cli
import io
import ./files { Change, load_drafts, refusal, update_texts }
import ./lengths
import ./offers
import ./puz
import ./puz_file
import ./puzzle { Place, Puzzle }
import ./recall
import ./report

// Changes one text, and saves the file even if that's the same as before.
pub fn rewrite(file: cli.File, place_name: Str, text: Str, ignores_checksums: Bool) -> Change {
  claim if succeeds {
    last puz_file.encode(saved) returned _ and puz.has_texts_of(saved, result.after)
  }

  update_texts(file, ignores_checksums, always_saves: true, before => {
    place = find_place(file, before, place_name)
    var after = before
    replaced = after.rewrite(place, text)
    (after, report.of_rewrite(place, replaced))
  })
}

// Fills in a puzzle's texts from its drafts.
pub fn recall_texts(
  file: cli.File,
  draft_files: [cli.File],
  taken_names: [Text],
  ignores_checksums: Bool,
) -> Change {
  // The puzzle's is the only file that's written.
  claim never uses files except [files.read, io.update]
  claim before io.update(path, _, _, _) { path == file.path() }

  // What's saved is the puzzle that was read, with the offers of the drafts that were read.
  claim before offers.choose(drafts, _) { last load_drafts returned loaded and drafts == loaded }
  claim before recall.apply(original, offered, _) {
    puz.to_puzzle returned original and any offers.choose(_, target) returned chosen {
      target == original.grid and identical(chosen, offered)
    }
  }

  claim before puz_file.encode(saved) {
    last recall.apply returned recalled and puz.has_texts_of(saved, recalled)
  }

  claim if succeeds {
    last recall.apply(original, _, _) returned recalled
      and result.before == original
      and result.after == recalled
  }

  claim if succeeds and result.after != result.before {
    last puz_file.encode(saved) returned _ and puz.has_texts_of(saved, result.after)
  }

  update_texts(file, ignores_checksums, always_saves: false, before => {
    // The drafts are read during the update, when no other run can replace the puzzle's file and
    // make it pass for one of them.
    chosen = offers.choose(load_drafts(draft_files, file, ignores_checksums), before.grid)
    var taken = Set<Place>()
    for name in taken_names {
      place = find_place(file, before, name)
      if not chosen.has(place) {
        fail refusal(file, "no draft has anything to offer for {name}")
      }

      taken.add(place)
    }

    after = recall.apply(before, chosen, taken)
    (after, report.of_recall(before, after, chosen))
  })
}

// Adds the answers' lengths to a puzzle's clues.
pub fn add_lengths(file: cli.File, ignores_checksums: Bool) -> Change {
  // What's saved is the puzzle that was read, with its lengths.
  claim before lengths.add(original) { puz.to_puzzle returned original }
  claim before puz_file.encode(saved) {
    last lengths.add returned added and puz.has_texts_of(saved, added)
  }

  claim if succeeds {
    last lengths.add(original) returned added
      and result.before == original
      and result.after == added
  }

  claim if succeeds and result.after != result.before {
    last puz_file.encode(saved) returned _ and puz.has_texts_of(saved, result.after)
  }

  update_texts(file, ignores_checksums, always_saves: false, before => {
    after = lengths.add(before)
    (after, report.of_lengths(before, after))
  })
}

fn find_place(file: cli.File, puzzle: Puzzle, name: Str) -> Place {
  puzzle.place_named(name) else fail refusal(file, "it has no clue called {name}")
}
