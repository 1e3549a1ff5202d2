// The layout of an Across Lite .puz file: a header, the solution, the solver's progress, strings
// that each end in a zero byte, and then any extra sections. Numbers are little-endian.
import cursor { Cursor }
import ./grid { Side }
import ./windows_1252

pub data File {
  width: Side,
  height: Side,
  solution: List<u8>,
  progress: List<u8>,
  title: Text,
  author: Text,
  copyright: Text,
  clues: List<Text>,
  notes: Text,
  sections: List<Section>,
} where solution.size == width * height, progress.size == width * height

pub data Section { name: [u8; 4], body: List<u8> }

pub table ReadError | message: Str {
  not_a_puzzle      | "this isn't a .puz crossword"
  cut_short         | "the file is cut short"
  bad_checksum      | "a checksum is wrong, so the file may be damaged (--ignore-checksums reads it anyway)"
  bad_section       | "an extra section is damaged"
  bad_text          | "its text isn't valid UTF-8"
  no_grid           | "the grid has no squares"
  locked            | "the solution is locked or left out, so the answers can't be read"
  diagramless       | "diagramless puzzles aren't supported"
}

pub table WriteError | message: Str {
  has_zero_byte      | "a .puz file can't hold text with a zero byte in it"
  too_many_clues     | "a .puz file holds at most 65,535 clues"
  section_too_long   | "an extra section of a .puz file holds at most 65,535 bytes"
}

pub ReadError is Shown {
  fn text(self) -> Text { @message }
}

pub WriteError is Shown {
  fn text(self) -> Text { @message }
}

const magic = "ACROSS&DOWN\u{0}"
const header_size = 0x34
const ordinary_kind = 0x0001
const diagramless_flag = 0x0400

// A header is two bytes of checksum and then the magic string.
pub spec fn starts_with_header(bytes: [u8]) -> Bool {
  bytes.size >= 2 + magic.size and bytes[2..2 + magic.size] == magic.bytes
}

// Some files have other bytes before the header, which `decode` passes over.
pub fn header_start(bytes: [u8]) -> Size {
  claim if succeeds { result <= bytes.size and starts_with_header(bytes[result..]) }

  found = bytes.find_bytes(magic) else fail ReadError.not_a_puzzle
  if found < 2 { fail ReadError.not_a_puzzle }
  found - 2
}

pub fn decode(bytes: [u8], ignores_checksums: Bool = false) -> File {
  var input = cursor.new(bytes[header_start(bytes)..])
  read_file(edit input, ignores_checksums) catch cursor.Error(_) { fail ReadError.cut_short }
}

fn read_file(edit input: Cursor, ignores_checksums: Bool) -> File {
  header = input.bytes(header_size)
  version = header[0x18..0x1b]
  dimensions = header[0x2c..]

  var fields = cursor.new(dimensions)
  width = Side.of(fields.u8()) else fail ReadError.no_grid
  height = Side.of(fields.u8()) else fail ReadError.no_grid
  clue_count = Int(fields.le16())
  if (fields.le16() & diagramless_flag) != 0 { fail ReadError.diagramless }
  if fields.le16() != 0 { fail ReadError.locked }

  solution = input.bytes(width * height)
  progress = input.bytes(width * height)
  var strings = List<List<u8>>()
  for _ in 0..clue_count + 4 { strings.push(input.bytes_until(0)) }

  expected = make_header(version, dimensions, solution, progress, strings)
  is_intact = header[..0x18] == expected[..0x18]
  if not is_intact and not ignores_checksums { fail ReadError.bad_checksum }

  var texts = List<Text>()
  for string in strings { texts.push(decode_text(string, version)) }

  File {
    width,
    height,
    solution,
    progress,
    title: texts[0],
    author: texts[1],
    copyright: texts[2],
    clues: texts[3..3 + clue_count],
    notes: texts[3 + clue_count],
    sections: read_sections(edit input, ignores_checksums),
  }
}

fn decode_text(string: [u8], version: [u8]) -> Text {
  if version < "2".bytes { return windows_1252.decode(string) }
  string.utf8() else fail ReadError.bad_text
}

fn read_sections(edit input: Cursor, ignores_checksums: Bool) -> List<Section> {
  var sections = List<Section>()

  // Downloaded files often end in a line break or in padding.
  while not input.rest.all(byte => byte == 0 or byte.is_space()) {
    name = [input.u8(), input.u8(), input.u8(), input.u8()]

    // No checksum covers the name, and nine zeros would pass for a whole section.
    if not name.all(byte => byte is '!'..='~') { fail ReadError.bad_section }

    size = input.le16()
    sum = input.le16()
    body = input.bytes(size)
    if input.u8() != 0 { fail ReadError.bad_section }
    if checksum(body) != sum and not ignores_checksums { fail ReadError.bad_checksum }
    sections.push(Section { name, body })
  }

  sections
}

pub fn encode(file: File) -> List<u8> {
  texts = [file.title, file.author, file.copyright] + file.clues + [file.notes]
  if texts.any(text => text.has(0)) { fail WriteError.has_zero_byte }

  // More apps can open version 1.3, so 2.0 and its UTF-8 are only for text that needs them.
  narrow = texts.filter_map(text => windows_1252.encode(text))
  (version, strings) = if narrow.size == texts.size {
    ("1.3", narrow)
  } else {
    ("2.0", texts.map(text => copy text.bytes))
  }

  var dimensions: List<u8> = [u8(file.width), u8(file.height)]
  dimensions.put_le16(u16.of(file.clues.size) else fail WriteError.too_many_clues)
  dimensions.put_le16(ordinary_kind)
  dimensions.put_le16(0)  // The solution isn't locked.

  var output = make_header(version, dimensions, file.solution, file.progress, strings)
  output.extend(file.solution)
  output.extend(file.progress)
  for string in strings {
    output.extend(string)
    output.push(0)
  }

  for section in file.sections {
    output.extend(section.name)
    output.put_le16(u16.of(section.body.size) else fail WriteError.section_too_long)
    output.put_le16(checksum(section.body))
    output.extend(section.body)
    output.push(0)
  }

  output
}

// `dimensions` is the header's last eight bytes: the size, the number of clues and two flag words.
fn make_header(
  version: [u8],
  dimensions: [u8],
  solution: [u8],
  progress: [u8],
  strings: [List<u8>],
) -> List<u8> {
  text = summed_text(strings, version)
  sums = [checksum(dimensions), checksum(solution), checksum(progress), checksum(text)]

  var header = List<u8>()
  header.put_le16(checksum(concat([dimensions, solution, progress, text])))
  header.extend(magic)
  header.put_le16(sums[0])

  // The low bytes of the four sums, and then their high bytes, are masked with these letters.
  for at, mask in "ICHEATED".bytes { header.push(mask ^ sums[at % 4].le_bytes()[at / 4]) }

  header.extend(version)
  header.grow_to(header_size - dimensions.size, 0)
  header.extend(dimensions)
  header
}

// The checksums take in the clues without their zero bytes, and the other strings with theirs
// unless they're empty. The notes count only from version 1.3.
fn summed_text(strings: [List<u8>], version: [u8]) -> List<u8> {
  var text = List<u8>()
  for at, string in strings {
    is_notes = at == strings.size - 1
    if is_notes and version < "1.3".bytes { break }
    text.extend(string)
    if (at < 3 or is_notes) and not string.is_empty() { text.push(0) }
  }

  text
}

fn checksum(bytes: [u8]) -> u16 {
  var sum: u16 = 0
  for byte in bytes { sum = ((sum >> 1) | (sum <<% 15)) +% u16(byte) }
  sum
}
