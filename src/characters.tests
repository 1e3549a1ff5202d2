import ./samples { chars_with }

const unseen: List<Char> =
  ["White_Space", "Default_Ignorable_Code_Point", "Cc"].flat_map(property => chars_with(property))

test "a clue is blank exactly when it has nothing that can be seen" (text: Text) {
  expect is_blank(text) == text.char_list().all(char => unseen.has(char))
  expect is_blank(unseen.map(char => "{char}").join(""))
  expect is_blank(" \t\n\u{a0}\u{2009}\u{3000}")
  expect not is_blank(each("?", "-", " _ ", "0", "♥"))
}
