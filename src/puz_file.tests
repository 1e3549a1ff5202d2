import codec

fn sample() -> File {
  File {
    width: 3,
    height: 3,
    solution: "CATA.OHOW".bytes,
    progress: "C---.----".bytes,
    title: "Café",
    author: "Ann",
    copyright: "",
    clues: ["Pet", "Two", "Pull", "Way"],
    notes: "Hi",
    sections: [Section { name: ['L', 'T', 'I', 'M'], body: "8,1".bytes }],
  }
}

fn from_hex(hex: Str) -> List<u8> { codec.from_hex(hex) else panic("the test's hex is wrong") }

// These bytes were worked out by a separate program.
fn sample_bytes() -> List<u8> {
  from_hex("e98c4143524f535326444f574e00005249e2113f1309bc0c312e3300")
    + from_hex("000000000000000000000000000000000303040001000000")
    + from_hex("434154412e4f484f57432d2d2d2e2d2d2d2d436166e900416e6e00005065740054776f0050")
    + from_hex("756c6c00576179004869004c54494d03005500382c3100")
}

fn with_byte(at: Int, byte: u8) -> List<u8> {
  var bytes = sample_bytes()
  bytes[at] = byte
  bytes
}

test "a known file is read and written byte for byte" {
  expect decode(sample_bytes()) == sample()
  expect encode(sample()) == sample_bytes()
}

test "version 1.2 leaves the notes out of its checksums" {
  start = from_hex("18654143524f535326444f574e00005249e211db1309bc05312e3263")
  expect decode(concat([start, sample_bytes()[start.size..]])) == sample()
}

test "a preamble and a final line break are skipped" {
  expect decode(concat(["junk", sample_bytes(), "\r\n"])) == sample()
}

test "any text reads back the same, unless it has a zero byte" (title: Text, clues: List<Text>) {
  file = File { ..sample(), title, clues }
  if title.has(0) or clues.any(clue => clue.has(0)) {
    expect encode(file) fails WriteError.has_zero_byte
  } else {
    expect decode(encode(file)) == file
  }
}

test "only text that needs UTF-8 makes a version 2.0 file" {
  expect encode(File { ..sample(), notes: "“é”" })[0x18..0x1b] == "1.3".bytes
  expect encode(File { ..sample(), notes: "♥" })[0x18..0x1b] == "2.0".bytes
}

test "a changed letter is refused, unless checksums are ignored" {
  damaged = with_byte(each(0x34, 0x3d, 0x46, 0x50, sample_bytes().size - 2), 'X')
  expect decode(damaged) fails ReadError.bad_checksum
  expect decode(damaged, ignores_checksums: true) != sample()
}

test "a file that's cut short is refused" {
  bytes = sample_bytes()
  first_section = bytes.size - 12
  for size in 14..bytes.size {
    if size != first_section { expect decode(bytes[..size]) fails ReadError.cut_short }
  }
}

test "files that can't be revised are refused" {
  expect decode(each("", "CAT", "ACROSS&DOWN\u{0}")) fails ReadError.not_a_puzzle
  expect decode(with_byte(0x2c, 0)) fails ReadError.no_grid
  expect decode(with_byte(0x31, 4)) fails ReadError.diagramless
  expect decode(with_byte(0x32, 4)) fails ReadError.locked
  expect decode(with_byte(0x18, '2')) fails ReadError.bad_text
  expect decode(with_byte(sample_bytes().size - 1, 1)) fails ReadError.bad_section
}
