// SPEC.md's rules, in a slow and plain form that uses none of the program's code.
import json

pub type Shelf = Map<Text, Text>

// A leg, with each end written as "cave name" after any alias has been followed.
data Measured { from: Text, to: Text, has_two_names: Bool }

// The words of each line that has any. The first such line is `*cave NAME`.
fn lines_of(text: Str) -> List<List<Text>> {
  var lines = List<List<Text>>()
  for line in text.trim_prefix("\u{feff}").replace("\r", "\n").lines() {
    words = line.cut(';').0.words().map(word => "{word}")
    if not words.is_empty() { lines.push(words) }
  }

  lines
}

fn cave_in(text: Str) -> Text { lines_of(text)[0][1] }

// The notes with a # for each of the first two words of a line, which is all that may change.
fn without_names(text: Str) -> Text {
  var kept = "", words = 0, is_in_word = false, is_in_comment = false
  for char in text.chars {
    if char is '\r' | '\n' {
      words = 0
      is_in_comment = false
    }

    if char == ';' { is_in_comment = true }
    was_in_word = is_in_word
    is_in_word = not is_in_comment and char is not ' ' | '\t' | '\r' | '\n' | '\u{feff}'
    if is_in_word and not was_in_word { words += 1 }
    if not is_in_word or words > 2 {
      kept.push_char(char)
    } else if not was_in_word {
      kept.add("#")
    }
  }

  kept
}

fn aliases_on(shelf: Shelf) -> Map<Text, Text> {
  var aliases = Map<Text, Text>()
  text = shelf.get("badger.join") else return aliases
  {
    record = json.parse(text)
    for alias in record.at("aliases").items() {
      old_name = "{alias.at("cave").text()} {alias.at("name").text()}"
      aliases[old_name] = "{record.at("into").text()} {alias.at("new_name").text()}"
    }
  } catch _ {
    panic("the record is readable")
  }

  aliases
}

fn legs_on(shelf: Shelf) -> List<Measured> {
  aliases = aliases_on(shelf)
  var legs = List<Measured>()
  for document in shelf.keys().sorted() {
    if not document.ends_with(".trip") { continue }
    cave = cave_in(shelf[document])
    for words in lines_of(shelf[document])[1..] {
      (from, to) = ("{cave} {words[0]}", "{cave} {words[1]}")
      legs.push(Measured {
        from: aliases.get(from) else from,
        to: aliases.get(to) else to,
        has_two_names: from != to,
      })
    }
  }

  legs
}

// Which station each end of each leg is at. The matches count only until the join has begun, since
// from then on it's the archive that has to keep them.
fn stations_on(shelf: Shelf, matches: Str) -> List<Text> {
  var stations = List<Text>()
  for leg in legs_on(shelf) { stations += [leg.from, leg.to] }
  if shelf.has("badger.join") { return stations }

  written = copy stations
  for word in matches.words() {
    (from, into) = word.cut('=')
    a = copy stations[written.find("badger {from}") else continue]
    b = copy stations[written.find("otter {into else ""}") else continue]
    stations = stations.map(station => if station == a { copy b } else { copy station })
  }

  stations
}

pub fn joins_both_ends(shelf: Shelf, matches: Str) -> Bool {
  stations = stations_on(shelf, matches)
  for at, leg in legs_on(shelf) {
    if leg.has_two_names and stations[2 * at] == stations[2 * at + 1] { return true }
  }

  false
}

pub fn has_station(shelf: Shelf, station: Str) -> Bool { stations_on(shelf, "").has(station) }

// Checks one write of a join of badger into otter.
pub fn expect_rules_kept(before: Shelf, after: Shelf, matches: Str) {
  for name, text in after {
    if name == "badger.join" or before.get(name) == text { continue }
    expect before.get(name) is some(was) and without_names(text) == without_names(was)
  }

  expect not joins_both_ends(before, matches)

  was = stations_on(before, matches)
  now = stations_on(after, "")
  for a in 0..was.size {
    for b in 0..a { expect (now[a] == now[b]) == (was[a] == was[b]) }
  }
}

pub fn expect_one_cave(shelf: Shelf) {
  expect shelf.has("badger.join") and aliases_on(shelf).is_empty()
  expect not shelf.any((name, text) => name.ends_with(".trip") and cave_in(text) == "badger")
}
