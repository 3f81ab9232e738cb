import ./notebooks { Descent, Layout, Notebook, Shot }

const sample = "\u{feff}; Easter trip\r\n*cave  badger ; top entrance\r\n\r\n"
  + "  A1\tA2  012.50 045 -5 ; muddy\r\nA2 Höhle.3 .5 N45E;tight\r\n; the end"

fn ends(text: [u8]) -> List<Text> {
  parse(text).legs.map(leg => "{leg.line}: {leg.from} {leg.to}")
}

test "notes are cut at their names" {
  notes = parse(sample)
  expect notes.cave == "badger"
  expect ends(sample) == ["4: A1 A2", "5: A2 Höhle.3"]
  expect notes.legs[0].readings == "  012.50 045 -5 ; muddy".bytes
  expect "{notes.legs[0].length}" == "12.50"
  expect notes.written() == sample.bytes
}

test "any kind of line break ends a leg or a comment" {
  text = "*cave c\n; note\na b 1 0\nb c 2 0\n".replace("\n", each("\n", "\r\n", "\r"))
  expect ends(text) == ["3: a b", "4: b c"]
}

test "a comment needn't be UTF-8" {
  text = concat(["*cave c\na b 1 0 ; 45", [0xb0], "\n"])
  expect parse(text).written() == text
}

expect parse("*cave c").legs.is_empty()
expect parse("") fails Unreadable { line: 1, mistake: :no_cave }
expect parse("\na b 1 0") fails Unreadable { line: 2, mistake: :no_cave }
expect parse("*cave\nc") fails Unreadable { line: 1, mistake: :no_cave }
expect parse("*cave c\n*equate a b") fails Unreadable { line: 2, mistake: :bad_name }
expect parse("*cave c\na - 1 0") fails Unreadable { line: 2, mistake: :bad_name }
expect parse("*cave c\na\u{a0}b 12 045 5") fails Unreadable { line: 2, mistake: :bad_name }
expect parse("*cave c\na\u{9b} b 1 0") fails Unreadable { line: 2, mistake: :bad_name }
expect parse("*cave c\na b\n1 0") fails Unreadable { line: 2, mistake: :bad_distance }
expect parse("*cave c\na b 1 ; 0") fails Unreadable { line: 2, mistake: :no_bearing }
expect parse("*cave big hole\n") fails Unreadable { line: 1, .. }
expect parse("*cave c a b 1 0\n") fails Unreadable { line: 1, mistake: :no_cave }
expect cave_of("*cave c\nnonsense") == "c"

test "a *cave line is found among any others, but not in a comment or later in a line" {
  text = "*cave a\r\nnonsense *cave b\r; *cave c\n\t*cave d;e\n*caves f\n*cave g h\n*cave\ni"
  expect headings(text).map(heading => "{heading.line}: {heading.cave.utf8_lossy()}")
    == ["1: a", "4: d", "6: g", "7: "]
}

test "damaged notes are refused, or else read without loss" (position: u8, new_byte: u8?) {
  var text = copy sample.bytes
  at = Int(position) % text.size
  if new_byte is some(byte) { text[at] = byte } else { text.truncate(at) }
  notes = parse(text) catch _ { return }
  expect notes.written() == text
}

test "however notes are laid out, their names and distances are found" (notebook: Notebook) {
  notes = parse(notebook.text())
  expect notes.cave == notebook.cave.name and notes.legs.size == notebook.shots.size
  for at, shot in notebook.shots {
    leg = notes.legs[at]
    expect leg.from == shot.from.text and leg.to == shot.to.text
    expect leg.length == Length.read(shot.distance.text)
  }
}

test "no reading of a leg that goes down is taken for a name, whichever word is left out" (
  notebook: Notebook,
  shot: Shot,
  descent: Descent,
  left_out: u8,
) {
  var words: List<Str> = [shot.from.text, shot.to.text, shot.distance.text, "045", descent.text]
  _ = words.remove(Int(left_out) % 4)

  above = "{notebook.text()}\n"
  line = above.replace("\r\n", "\n").replace("\r", "\n").count("\n") + 1
  text = above + Layout { ..shot.layout, line_above: none }.text(words)
  expect parse(text) fails Unreadable(e) and e.line == line
}
