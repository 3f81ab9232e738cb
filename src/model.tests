// SPEC.md's rules, in a slow and plain form that uses none of the program's code.
import json

pub type Shelf = Map<Text, Text>

// A leg, with each end written as "cave name" after any alias has been followed.
data Measured { from: Text, to: Text, has_two_names: Bool }

// The words of each line that has any. The first such line is `*cave NAME`.
fn lines_of(text: Str) -> List<List<Text>> {
  var lines = List<List<Text>>()
  for line in text.trim_prefix("\u{feff}").replace("\r", "\n").lines() {
    words = line.cut(';').0.words().map(word => "{word}")
    if not words.is_empty() { lines.push(words) }
  }

  lines
}

pub fn cave_in(text: Str) -> Text { lines_of(text)[0][1] }

pub fn is_trip_of_either_cave(name: Str, text: Text?) -> Bool {
  name.ends_with(".trip") and text is some(notes) and cave_in(notes) is "badger" | "otter"
}

// The number of each `*cave` line that a member would take to be for badger or otter.
pub fn lines_naming_either_cave(text: Str) -> List<Int> {
  var numbers = List<Int>()
  for at, line in text.replace("\r\n", "\n").replace("\r", "\n").lines() {
    for words in lines_of(line) {
      if words[0] == "*cave" and words[1].lower_ascii() is "badger" | "otter" {
        numbers.push(at + 1)
      }
    }
  }

  numbers
}

// The notes with a # for each of the first two words of a line, which is all that may change.
fn without_names(text: Str) -> Text {
  var kept = "", words = 0, is_in_word = false, is_in_comment = false
  for char in text.chars {
    if char is '\r' | '\n' {
      words = 0
      is_in_comment = false
    }

    if char == ';' { is_in_comment = true }
    was_in_word = is_in_word
    is_in_word = not is_in_comment and char is not ' ' | '\t' | '\r' | '\n' | '\u{feff}'
    if is_in_word and not was_in_word { words += 1 }
    if not is_in_word or words > 2 {
      kept.push_char(char)
    } else if not was_in_word {
      kept.add("#")
    }
  }

  kept
}

fn aliases_on(shelf: Shelf) -> Map<Text, Text> {
  var aliases = Map<Text, Text>()
  text = shelf.get("badger.join") else return aliases
  {
    record = json.parse(text)
    for alias in record.at("aliases").items() {
      old_name = "{alias.at("cave").text()} {alias.at("name").text()}"
      aliases[old_name] = "{record.at("into").text()} {alias.at("new_name").text()}"
    }
  } catch _ {
    panic("the record is readable")
  }

  aliases
}

// Whether this is one of the record's prefixed new names, and not one of its old names too.
fn is_saved_new_name(aliases: Map<Text, Text>, written: Str) -> Bool {
  written.starts_with("badger badger_")
    and not aliases.has(written)
    and aliases.values().has("otter {written.trim_prefix("badger ")}")
}

fn meant_by(aliases: Map<Text, Text>, written: Str) -> Text {
  if is_saved_new_name(aliases, written) { return "otter {written.trim_prefix("badger ")}" }
  aliases.get(written) else written
}

fn legs_on(shelf: Shelf) -> List<Measured> {
  aliases = aliases_on(shelf)
  var legs = List<Measured>()
  for document in shelf.keys().sorted() {
    if not is_trip_of_either_cave(document, shelf[document]) { continue }
    cave = cave_in(shelf[document])
    for words in lines_of(shelf[document])[1..] {
      (from, to) = ("{cave} {words[0]}", "{cave} {words[1]}")
      legs.push(Measured {
        from: meant_by(aliases, from),
        to: meant_by(aliases, to),
        has_two_names: from != to,
      })
    }
  }

  legs
}

// Which station each end of each leg is at. The matches count only until the join has begun, since
// from then on it's the archive that has to keep them.
fn stations_on(shelf: Shelf, matches: Str) -> List<Text> {
  var stations = List<Text>()
  for leg in legs_on(shelf) { stations += [leg.from, leg.to] }
  if shelf.has("badger.join") { return stations }

  written = copy stations
  for word in matches.words() {
    (from, into) = word.cut('=')
    a = copy stations[written.find("badger {from}") else continue]
    b = copy stations[written.find("otter {into else ""}") else continue]
    stations = stations.map(station => if station == a { copy b } else { copy station })
  }

  stations
}

// Whether a station of badger that has no new name yet needs one that's in use.
pub fn needs_taken_name(shelf: Shelf, matches: Str) -> Bool {
  var in_use = List<Text>()
  for leg in legs_on(shelf) { in_use += [leg.from, leg.to] }
  for old_name, new_name in aliases_on(shelf) { in_use += [old_name, new_name] }

  stations_on(shelf, matches).any(station => {
    station.strip_prefix("badger ") is some(name) and in_use.has("otter badger_{name}")
  })
}

pub fn is_refused(shelf: Shelf, matches: Str) -> Bool {
  joins_both_ends(shelf, matches) or needs_taken_name(shelf, matches)
}

pub fn joins_both_ends(shelf: Shelf, matches: Str) -> Bool {
  stations = stations_on(shelf, matches)
  for at, leg in legs_on(shelf) {
    if leg.has_two_names and stations[2 * at] == stations[2 * at + 1] { return true }
  }

  false
}

pub fn has_stations(shelf: Shelf, matches: Str) -> Bool {
  stations = stations_on(shelf, "")
  matches.words().all(word => {
    (from, into) = word.cut('=')
    stations.has("badger {from}") and stations.has("otter {into else ""}")
  })
}

// Checks one write of a join of badger into otter.
pub fn expect_rules_kept(before: Shelf, after: Shelf, matches: Str) {
  expect_only_names_changed(before, after)
  expect not is_refused(before, matches)
  expect_same_stations(before, after, matches)
}

fn expect_only_names_changed(before: Shelf, after: Shelf) {
  for name, text in after {
    if name == "badger.join" or before.get(name) == text { continue }
    expect is_trip_of_either_cave(name, before.get(name))
    expect without_names(text) == without_names(before[name])
  }
}

// Checks that no two ends of legs have been parted, or brought together other than by a match.
pub fn expect_same_stations(before: Shelf, after: Shelf, matches: Str) {
  was = stations_on(before, matches)
  now = stations_on(after, "")
  for a in 0..was.size {
    for b in 0..a { expect (now[a] == now[b]) == (was[a] == was[b]) }
  }
}

pub fn is_finished(shelf: Shelf) -> Bool {
  shelf.has("badger.join") and aliases_on(shelf).is_empty()
}

pub fn expect_one_cave(shelf: Shelf) {
  expect is_finished(shelf)
  expect not shelf.any((name, text) => name.ends_with(".trip") and cave_in(text) == "badger")
}

// ## Undoing

// Checks one write of an undo of badger's join into otter.
pub fn expect_undo_rules_kept(before: Shelf, after: Shelf, matches: Str) {
  expect_only_names_changed(before, after)
  if not is_finished(after) { return expect_same_stations(before, after, "") }

  (was, now) = (stations_on(before, ""), stations_on(after, ""))
  matched = matches.words().map(word => "otter {word.cut('=').1 else ""}")
  for a in 0..was.size {
    for b in 0..a {
      is_cut = matched.has(was[a]) and now[a].cut(' ').0 != now[b].cut(' ').0
      expect (now[a] == now[b]) == (was[a] == was[b] and not is_cut)
    }
  }
}

// The words of each trip of the two caves.
pub type Words = Map<Text, List<List<Text>>>

pub fn words_on(shelf: Shelf) -> Words {
  trips = shelf.keys().filter(name => is_trip_of_either_cave(name, shelf[name]))
  Map.of(trips, name => (name, lines_of(shelf[name])))
}

fn names_in(lines: [List<Text>]) -> List<Text> {
  lines[1..].flat_map(words => [copy words[0], copy words[1]])
}

// The name that a new station goes back with, given all the new ones that do.
fn name_back(name: Str, new_names: [Text], needed: [Text]) -> Text {
  short = name.strip_prefix("badger_") else return name
  is_name = not short.is_empty() and not "_-.+'".has(short[0])
  is_taken =
    needed.has(short) or (new_names.has(short) and name_back(short, new_names, needed) == short)
  if is_name and not is_taken { short } else { name }
}

// What an undo leaves, or none if it's refused. `start` is the archive before the join, and `shelf`
// is what it has become, through the join and any later edits.
pub fn after_undo(start: Shelf, shelf: Shelf, matches: Str) -> Words? {
  (first, trips) = (words_on(start), words_on(shelf))
  var old_names = Map<Text, Text>()
  for word in matches.words() {
    (from, into) = word.cut('=')
    if old_names.get(into else "") == from { continue }  // It's one match, typed twice.
    if old_names.has(into else "") or old_names.values().has(from) { return none }
    old_names[into else ""] = from
  }

  matched = old_names.keys()
  for _, lines in first {
    if lines[0][1] != "badger" { continue }
    for name in names_in(lines) {
      if not old_names.values().has(name) { old_names["badger_{name}"] = name }
    }
  }

  old_cave = trips.keys().filter(name => trips[name][0][1] == "badger")
  has_late_trip = is_finished(shelf) and not old_cave.is_empty()
  if has_late_trip or is_refused(shelf, matches) { return none }

  // Trips go back until there's none left that has a reason to.
  var back = List<Text>(), leaving = old_names.keys()
  for _ in 0..=trips.size {
    for name, lines in trips {
      if old_cave.has(name) or back.has(name) { continue }
      was_moved = first.has(name) and first[name][0][1] == "badger"
      if was_moved or names_in(lines).any(used => leaving.has(used) and not matched.has(used)) {
        if first.has(name) and not was_moved { return none }
        back.push(name)
        leaving += names_in(lines)
      }
    }
  }

  takes_later_trip = back.any(name => not first.has(name))
  if takes_later_trip and back.size + old_cave.size == trips.size { return none }

  needed = old_names.values() + old_cave.flat_map(name => names_in(trips[name]))
  unlisted = needed.filter(name => not old_names.values().has(name))
  unknown = unlisted.filter(name => not (name.starts_with("badger_") and old_names.has(name)))
  new_names = leaving.filter(name => not old_names.has(name))
  for name in new_names {
    old_names[name] = name_back(name, new_names, needed)
    if needed.has(old_names[name]) or unlisted.has(name) { return none }
    if name.strip_prefix("badger_") is some(short) and unknown.has(short) { return none }
  }

  var left = copy trips
  for name in back + old_cave {
    edit lines = left[name]
    lines[0][1] = "badger"
    for edit words in lines[1..] {
      for edit word in words[..2] {
        is_new =
          back.has(name) or (word.starts_with("badger_") and not old_names.values().has(word))
        if is_new and old_names.get(word) is some(old_name) { word = old_name }
      }
    }
  }

  left
}

// ## The report

// The name changes that one write has made to a trip, worded as in the report.
pub fn renames(shelf: Shelf, document: Str, after: Str) -> List<Text> {
  before = shelf[document]
  (was, now) = (lines_of(before), lines_of(after))
  var changes = List<Text>()
  for line in 1..was.size {
    for word in 0..2 {
      if is_saved_new_name(aliases_on(shelf), "{cave_in(before)} {was[line][word]}") { continue }
      if cave_in(before) != cave_in(after) or was[line][word] != now[line][word] {
        changes.push("  {cave_in(before)} {was[line][word]} -> {now[line][word]}")
      }
    }
  }

  changes
}

// The aliases that are in force, worded as in the report.
pub fn promised_renames(shelf: Shelf) -> List<Text> {
  aliases_on(shelf).map((old_name, new_name) => "  {old_name} -> {new_name.trim_prefix("otter ")}")
}

// Adds in millimetres, so no distance may have more than three places.
pub fn length_line(shelf: Shelf, cave: Str = "otter") -> Text {
  var millimetres = 0, places = 0, legs = 0, trips = 0
  for name, text in shelf {
    if not name.ends_with(".trip") or cave_in(text) != cave { continue }
    trips += 1
    for words in lines_of(text)[1..] {
      (whole, after_point) = words[2].cut('.')
      fraction = after_point else ""
      millimetres += "{whole}{fraction.pad_end(3, '0')}".to_int() else panic("it's a distance")
      places = max(places, fraction.size)
      legs += 1
    }
  }

  decimals = (millimetres % 1000).zero_pad(3)
  metres = "{millimetres / 1000}.{decimals[..places]}"
  totals = "{counted(legs, "measurement")} in {counted(trips, "trip")}"
  "Combined length: {metres.trim_suffix(".")} m ({totals})"
}

fn counted(count: Int, noun: Str) -> Text {
  if count == 1 { "1 {noun}" } else { "{count} {noun}s" }
}
