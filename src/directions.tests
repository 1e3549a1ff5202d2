expect opposite_word("Across") == "Down" and opposite_word("DOWN") == "ACROSS"
expect opposite_word("downs") == "acrosses" and opposite_word("up") is none

test "a direction in any mix of capitals turns into the other one, spelled the same way" {
  pair = each(["across", "down"], ["acrosses", "downs"], ["ac", "dn"], ["a", "d"])
  side = each(0, 1)
  for capitals in 0..1 << pair[side].size {
    var word = ""
    for at, byte in pair[side].bytes {
      word.push(if ((capitals >> at) & 1) == 1 { byte.upper_ascii() } else { byte })
    }

    expect opposite_word(word)?.lower_ascii() == pair[1 - side]
  }
}
