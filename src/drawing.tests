import ./samples { grid_of }

test "a very long rebus is drawn whole, and stretches only its own line" {
  rebus = "A".repeat(200)
  drawn = draw(grid_of("[{rebus}]B CD"))
  expect drawn.lines().map(each => each.size) == [86, 86, 208, 86, 86, 86, 86]
  expect drawn.contains("| {rebus} | B |")
}
