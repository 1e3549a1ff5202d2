// Decides which answer of a revised grid, if any, carries on from each answer of the old one.
import ./grid { Direction, Entry, Grid, start_alike }

// No other entry has the answer of the one at `at`.
pub spec fn is_only_answer(grid: Grid, at: Int) -> Bool {
  every other in 0..grid.entries.size {
    if grid.entries[other].answer == grid.entries[at].answer { other == at }
  }
}

// The answer is unchanged, and either it's the only one of its kind in both grids or it hasn't
// moved. Once a grid has changed its size, there's no saying what has moved.
pub spec fn is_match(before: Grid, from: Int, after: Grid, to: Int) -> Bool {
  0 <= from < before.entries.size
    and 0 <= to < after.entries.size
    and before.entries[from].answer == after.entries[to].answer
    and ((is_only_answer(before, from) and is_only_answer(after, to))
      or (before.width == after.width
        and before.height == after.height
        and start_alike(before.entries[from], after.entries[to])))
}

// Returns the position in `after.entries` of the match for each of `before.entries`.
pub fn successors(before: Grid, after: Grid) -> List<Size?> {
  claim result.size == before.entries.size
  claim every from, successor in result {
    if successor is some(to) { is_match(before, from, after, to) }
  }

  claim every from, successor in result {
    every to in 0..after.entries.size {
      if is_match(before, from, after, to) { successor == to }
    }
  }

  old_answers = sole_positions(before.entries.map(entry => entry.answer))
  new_answers = sole_positions(after.entries.map(entry => entry.answer))
  new_starts = sole_positions(after.entries.map(start_of))
  is_same_size = before.width == after.width and before.height == after.height

  before.entries.map(entry => {
    if old_answers.has(entry.answer) and new_answers.get(entry.answer) is some(to) { return to }
    unmoved = try new_starts.get(start_of(entry))
    if is_same_size and after.entries[unmoved].answer == entry.answer { unmoved } else { none }
  })
}

fn start_of(entry: Entry) -> (Int, Int, Direction) {
  (entry.row, entry.column, entry.label.direction)
}

// Returns the position of each key that occurs just once.
fn sole_positions<K: Key + Copy>(keys: [K]) -> Map<K, Size> {
  claim every key, at in result { at < keys.size and keys[at] == key }
  claim every at, key in keys {
    result.has(key) == every other in 0..keys.size {
      if keys[other] == key { other == at }
    }
  }

  var sole = Map<K, Size>(), seen = Set<K>()
  for at, key in keys {
    invariant every k in seen { keys[..at].has(k) }
    invariant every i in 0..at {
      seen.has(keys[i])
        and sole.has(keys[i]) == every other in 0..at {
          if keys[other] == keys[i] { other == i }
        }
    }

    if seen.has(key) { _ = sole.swap_remove(key) } else { sole[key] = at }
    seen.add(key)
  }

  sole
}
