// Notes for the generated tests, written in all the ways that README.md allows.

// So few names that they clash, with each other, with a reading and with the prefixed and numbered
// ones that a record may give.
pub table Label | text: Str {
  a             | "a"
  b             | "b"
  c             | "c"
  a_2           | "a_2"
  badger_a      | "badger_a"
  badger_a_2    | "badger_a_2"
  number        | "12"
  accented      | "Ö.1'"
}

pub table Blank | text: Str {
  space         | " "
  tab           | "\t"
  mixed         | " \t "
}

pub table LineBreak | text: Str {
  lf                | "\n"
  cr_lf             | "\r\n"
  cr                | "\r"
}

pub table Distance | text: Str {
  padded           | "012.50"
  whole            | "12"
  fraction         | ".125"
  point            | "7."
  zero             | "0.0"
}

pub table Bearing | text: Str {
  number          | "12"
  quadrant        | "N45E"
  name            | "a"
  more            | "090 -5 a b"
  plumbed         | "- -90"
  dashes          | "--5"
  dash_and_word   | "-V"
}

// The inclination of a leg that goes down.
pub table Descent | text: Str {
  whole           | "-5"
  padded          | "-07.5"
  fraction        | "-.5"
  steep           | "-90"
  with_unit       | "-12°"
}

// What may follow the last word of a line, or be a line by itself.
pub table Remark | text: Str {
  nothing        | ""
  blanks         | " \t"
  tight          | ";a"
  leg            | " ; a b 12 045"
  cave           | "\t;*cave otter; badger"
}

pub data Layout {
  line_above: Remark?,
  indent: Blank?,
  gap: Blank,
  remark: Remark,
  line_break: LineBreak,
}

// Starts on a new line, and doesn't end it.
pub fn Layout.text(self, words: [Str]) -> Text {
  above = if @line_above is some(remark) { "{remark.text}{@line_break.text}" } else { "" }
  "{above}{@indent?.text else ""}{words.join(@gap.text)}{@remark.text}"
}

pub data Shot { from: Label, to: Label, distance: Distance, bearing: Bearing, layout: Layout }

pub type Cave = badger | otter | mole
pub type Few<T> = List<T> where it.size <= 3

pub data Notebook {
  cave: Cave,
  shots: Few<Shot>,
  has_byte_order_mark: Bool,
  heading: Layout,
  last_line: Remark?,
}

pub fn Notebook.text(self) -> Text { @text_in(@cave.name) }

fn Notebook.text_in(self, cave: Str) -> Text {
  var text: Text = if @has_byte_order_mark { "\u{feff}" } else { "" }
  text.add(@heading.text(["*cave", cave]))
  for shot in @shots {
    words = [shot.from.text, shot.to.text, shot.distance.text, shot.bearing.text]
    text.add("{shot.layout.line_break.text}{shot.layout.text(words)}")
  }

  if @last_line is some(remark) { text.add("{@heading.line_break.text}{remark.text}") }
  text
}

pub type Spelling = lower | capitalized | upper | longer

fn Spelling.of(self, word: Str) -> Text {
  match self {
    :lower => word
    :capitalized => word[..1].upper_ascii() + word[1..]
    :upper => word.upper_ascii()
    :longer => "{word}s"
  }
}

// A document that may be a trip, or only nearly one, with other notes pasted on at its end.
pub data Scrapbook {
  extension: Spelling?,
  first: (Spelling, Notebook),
  pasted: Few<(LineBreak, Spelling, Notebook)>,
}

pub fn Scrapbook.name(self) -> Text { "scraps.{(@extension else Spelling.lower).of("trip")}" }

pub fn Scrapbook.start(self) -> Text { @first.1.text_in(@first.0.of(@first.1.cave.name)) }

pub fn Scrapbook.text(self) -> Text {
  var text = @start()
  for (line_break, spelling, notebook) in @pasted {
    text.add(line_break.text + notebook.text_in(spelling.of(notebook.cave.name)))
  }

  text
}
