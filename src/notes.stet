// A trip's notes, which name their cave and then have a line for each measurement:
//
//     *cave badger
//     A1 A2 12.50 045 -5  ; a comment
//
// The notes are cut at the names, and the bytes between the names are kept as they were written.
// So renaming can't touch a reading, and comments may be in any encoding.
import ./layout { ends_word, is_blank, is_gap, is_line_break, is_word, place_after }
import ./length { Length }

pub type Name = Text
  where is_name(it),
    "a name is letters and digits, and after the first character it may have any of _ - . + '"

// A no-break space isn't part of a name. If it were, "A1 A2 12 045 5" could read as a leg to a
// station called 12, and its distance would be renamed.
pub fn is_name(word: Str) -> Bool {
  first = word.bytes.first() else return false
  is_alphanumeric(first)
    and word.bytes.all(byte => is_alphanumeric(byte) or byte is '_' | '-' | '.' | '+' | '\'')
    and word.chars.all(char => not char.is_space() and not char.is_unsafe_to_print())
}

fn is_alphanumeric(byte: u8) -> Bool { byte.is_letter() or byte.is_digit() or byte >= 128 }

// One measurement between two stations.
pub data Leg {
  line: Int,
  lead: List<u8>,  // all that comes between the previous leg, or the cave's name, and `from`
  from: Name,
  gap: List<u8>,
  to: Name,
  readings: List<u8>,  // the rest of the line: the distance, the bearing and whatever follows
  length: Length,
}

pub data Notes { preamble: List<u8>, cave: Name, legs: List<Leg>, ending: List<u8> }

pub table Mistake  | message: Str {
  no_cave          | "the notes have to begin with *cave NAME"
  bad_name         | "expected FROM TO DISTANCE BEARING, but FROM or TO isn't a station's name"
  bad_distance     | "expected FROM TO DISTANCE BEARING, but DISTANCE isn't a number such as 12.50"
  no_bearing       | "expected FROM TO DISTANCE BEARING, but there's no BEARING"
  negative_bearing | "expected FROM TO DISTANCE BEARING, but BEARING is negative, so a station may have been left out"
}

pub data Unreadable { line: Int, mistake: Mistake }

// Whether the names are the first two words of a line, and the readings are the rest of that line.
pub spec fn Leg.is_cut_at_names(self) -> Bool {
  layout.leads_to_next_line(@lead)
    and is_word(@from.bytes)
    and is_gap(@gap)
    and is_word(@to.bytes)
    and @readings.size > 0
    and is_blank(@readings[0])
    and layout.is_on_one_line(@readings)
}

// Whether the cave is the word after `*cave`, and each later line that has any words is a leg.
pub spec fn Notes.is_cut_at_names(self) -> Bool {
  layout.is_heading(@preamble)
    and is_word(@cave.bytes)
    and every leg in @legs { leg.is_cut_at_names() }
    and layout.has_no_words(@ending)
}

// ## Writing

spec fn Leg.bytes(self) -> [u8] { @lead + @from.bytes + @gap + @to.bytes + @readings }

pub spec fn Notes.bytes(self) -> [u8] {
  @preamble + @cave.bytes + @legs.flat_map(leg => leg.bytes()) + @ending
}

fn Leg.written(self) -> List<u8> { @lead + @from.bytes + @gap + @to.bytes + @readings }

pub fn Notes.written(self) -> List<u8> {
  claim result == @bytes()

  @preamble + @cave.bytes + @legs.flat_map(leg => leg.written()) + @ending
}

// ## Reading

const blanks = ascii_set(" \t")
const line_breaks = ascii_set("\r\n")
const word_ends = ascii_set(" \t\r\n;")
const byte_order_mark = "\u{feff}"

data Span { start: Size, end: Size } where start <= end

fn Span.is_empty(self) -> Bool { @start == @end }

type Reader { text: [u8], at: Size, line: Int } where at <= text.size

fn Reader.new(text: [u8]) -> Reader {
  Reader { text, at: if text.starts_with(byte_order_mark) { 3 } else { 0 }, line: 1 }
}

fn Reader.skip_to(edit self, stops: AsciiSet) {
  claim @at >= old @at and every at in old @at..@at { not stops.has(@text[at]) }
  claim @at == @text.size or stops.has(@text[@at])

  @at += @text[@at..].find_in(stops) else (@text.size - @at)
}

// Whether nothing but blanks and a comment is left on this line.
spec fn Reader.is_after_last_word(self) -> Bool {
  next = @text.skip(@at, blanks)
  next == @text.size or ends_word(@text[next])
}

// Moves to the next word, past blank lines and comments. Returns false at the end of the text.
fn Reader.find_word(edit self) -> Bool {
  claim @at >= old @at
  claim if result {
    @at < @text.size
      and not ends_word(@text[@at])
      and place_after(@text[old @at..@at]) == :between_words
  } else {
    @at == @text.size and layout.has_no_words(@text[old @at..@at])
  }

  claim if result and (old self).is_after_last_word() {
    not layout.is_on_one_line(@text[old @at..@at])
  }

  spec start = @at
  while @text.get(@at) is some(byte) {
    invariant place_after(@text[start..@at]) == :between_words
      or (place_after(@text[start..@at]) == :in_comment
        and (@at == @text.size or is_line_break(@text[@at])))
    invariant (every at in start..@at { is_blank(@text[at]) })
      or (any at in start..@at { is_line_break(@text[at]) })
      or place_after(@text[start..@at]) == :in_comment

    if not word_ends.has(byte) { return true }
    if byte == ';' {
      @skip_to(line_breaks)
      continue
    }

    if byte == '\n' or (byte == '\r' and @text.get(@at + 1) != '\n') { @line += 1 }
    @at += 1
  }

  false
}

// Reads the line's next word, which is empty if only a comment is left.
fn Reader.word(edit self) -> Span {
  claim old @at <= result.start and result.end == @at
  claim result.start == @text.skip(old @at, blanks)
  claim every at in old @at..result.start { is_blank(@text[at]) }
  claim result.start == @text.size or not is_blank(@text[result.start])
  claim every at in result.start..result.end { not ends_word(@text[at]) }
  claim @at == @text.size or ends_word(@text[@at])

  start = @text.skip(@at, blanks)
  @at = start
  @skip_to(word_ends)
  Span { start, end: @at }
}

fn Reader.bytes_of(self, span: Span) -> [u8] { @text[span.start..span.end] }

fn Reader.name_at(self, span: Span) -> Name? { Name.of(try @bytes_of(span).utf8()) }

fn Reader.unreadable(self, mistake: Mistake) -> Unreadable { Unreadable { line: @line, mistake } }

// Reads the line `*cave NAME`, and returns the name and where it is.
fn Reader.cave(edit self) -> (Span, Name) {
  proved require @at == if "\u{feff}".bytes.is_prefix_of(@text) { 3 } else { 0 }
  claim if succeeds {
    result.0.end == @at and result.1.bytes == @bytes_of(result.0)
  }

  claim if succeeds {
    layout.is_heading(@text[..result.0.start]) and is_word(result.1.bytes) and @is_after_last_word()
  }

  _ = @find_word()
  keyword = @word()
  span = @word()
  extra = @word()
  if @bytes_of(keyword) != "*cave".bytes or not extra.is_empty() { fail @unreadable(:no_cave) }

  @at = span.end
  (span, @name_at(span) else fail @unreadable(:no_cave))
}

// No bearing is negative, but an inclination may be. It takes the bearing's place if a station is
// left out, and the distance would then be renamed.
fn is_negative(word: [u8]) -> Bool { word is ['-', '0'..='9' | '.', ..] }

// Reads a leg to the end of its line. Its lead is all that has been skipped since `lead_start`.
fn Reader.leg(edit self, lead_start: Size) -> Leg {
  require lead_start <= @at
  proved require @at < @text.size and not ends_word(@text[@at])
  proved require layout.leads_to_next_line(@text[lead_start..@at])
  claim if succeeds { result.is_cut_at_names() and @is_after_last_word() }
  claim if succeeds {
    lead_start <= @at and result.bytes() == @text[lead_start..@at]
  }

  from = @word()
  to = @word()
  distance = @word()
  bearing = @word()
  @skip_to(line_breaks)

  leg = Leg {
    line: @line,
    lead: @text[lead_start..from.start],
    from: @name_at(from) else fail @unreadable(:bad_name),
    gap: @text[from.end..to.start],
    to: @name_at(to) else fail @unreadable(:bad_name),
    readings: @text[to.end..@at],
    length: Length.read(@bytes_of(distance)) else fail @unreadable(:bad_distance),
  }

  if bearing.is_empty() { fail @unreadable(:no_bearing) }
  if is_negative(@bytes_of(bearing)) { fail @unreadable(:negative_bearing) }

  leg
}

// Reads just the cave's name, so that a mistake in another cave's notes can't hold up a join.
pub fn cave_of(text: [u8]) -> Name {
  claim if succeeds { layout.names_cave(text, result.bytes) }

  var reader = Reader(text)
  reader.cave().1
}

// A line that begins with `*cave`, and the word after that.
pub data Heading { line: Int, cave: List<u8> }

// Finds every such line, whatever the others hold.
pub fn headings(text: [u8]) -> List<Heading> {
  var reader = Reader(text), found = List<Heading>()
  while reader.find_word() {
    // Notes that were pasted on from another file may have brought their mark along.
    if text[reader.at..].starts_with(byte_order_mark) {
      reader.at += byte_order_mark.size
      continue
    }

    keyword = reader.word()
    cave = reader.word()
    if reader.bytes_of(keyword) == "*cave".bytes {
      found.push(Heading { line: reader.line, cave: reader.bytes_of(cave) })
    }

    reader.skip_to(line_breaks)
  }

  found
}

pub fn parse(text: [u8]) -> Notes {
  // Reading loses nothing: the notes are written back byte for byte.
  claim if succeeds { result.bytes() == text }

  claim if succeeds { result.is_cut_at_names() and result.cave == cave_of(text) }

  var reader = Reader(text), legs = List<Leg>()
  (span, cave) = reader.cave()
  var done = span.end
  while reader.find_word() {
    // The legs so far are all that lies between the cave's name and `done`.
    invariant legs.flat_map(leg => leg.bytes()) == text[span.end..done]
    invariant every leg in legs { leg.is_cut_at_names() }
    invariant done == reader.at and reader.is_after_last_word()

    legs.push(reader.leg(done))
    done = reader.at
  }

  Notes { preamble: text[..span.start], cave, legs, ending: text[done..] }
}
