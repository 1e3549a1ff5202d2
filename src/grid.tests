import ./samples { grid_of }

fn listed(grid: Grid) -> Text {
  grid.entries.map(entry => "{entry.label} {entry.answer}").join(", ")
}

test "answers are numbered in reading order, with Across first" {
  expect listed(grid_of("CAT A#O BOW")) == "1 Across CAT, 1 Down CAB, 2 Down TOW, 3 Across BOW"
  expect listed(grid_of("#AT ARE NE#"))
    == "1 Across AT, 1 Down ARE, 2 Down TE, 3 Across ARE, 3 Down AN, 4 Across NE"
}

test "a rebus is spelled out, but one square alone is no answer" {
  expect listed(grid_of("[HEART](S)#[ONE]")) == "1 Across HEARTS"
  expect listed(grid_of("A# #B")) == ""
}

// Finds the answers another way, by splitting each row and column at its black squares.
fn model(rows: [Text]) -> Text {
  var runs = List<(Int, Int, Text)>()
  for down in 0..2 {
    for line in 0..4 {
      var text = "", at = 0
      for step in 0..4 {
        text.add(if down == 1 { rows[step][line..line + 1] } else { rows[line][step..step + 1] })
      }

      for run in text.split('#') {
        if run.size > 1 {
          runs.push((if down == 1 { at * 4 + line } else { line * 4 + at }, down, run))
        }

        at += run.size + 1
      }
    }
  }

  runs.sort()
  var starts = runs.map(run => run.0)
  starts.dedup()
  runs
    .map(((start, down, answer)) => {
      "{starts.count(other => other <= start)} {if down == 1 { "Down" } else { "Across" }} {answer}"
    })
    .join(", ")
}

test "every 4 by 4 pattern of black squares is numbered as a model numbers it" {
  set_time_limit(120s)
  for pattern in 0..1 << 16 {
    var rows = List.filled(4, Text())
    for at in 0..16 {
      rows[at / 4].push(if ((pattern >> at) & 1) == 1 { '#' } else { u8(65 + at) })
    }

    expect listed(grid_of(rows.join(" "))) == model(rows)
  }
}
