// SPEC.md's rules, in a slow and plain form that uses none of the program's code. It reads only the
// tidy notes that the tests write: a `*cave` line, and then legs with one space between words.
import json

pub type Shelf = Map<Text, Text>

// A leg, with each end written as "cave name" after any alias has been followed.
data Measured { document: Text, from: Text, to: Text, readings: Text, has_two_names: Bool }

fn aliases_on(shelf: Shelf) -> Map<Text, Text> {
  var aliases = Map<Text, Text>()
  text = shelf.get("badger.join") else return aliases
  {
    record = json.parse(text)
    for alias in record.at("aliases").items() {
      old_name = "{alias.at("cave").text()} {alias.at("name").text()}"
      aliases[old_name] = "{record.at("into").text()} {alias.at("new_name").text()}"
    }
  } catch _ {
    panic("the record is readable")
  }

  aliases
}

fn legs_on(shelf: Shelf) -> List<Measured> {
  aliases = aliases_on(shelf)
  var legs = List<Measured>()
  for document in shelf.keys().sorted() {
    if not document.ends_with(".trip") { continue }
    lines = shelf[document].lines()
    cave = lines[0].words().list()[1]
    for line in lines[1..] {
      words = line.split(' ').list()
      (from, to) = ("{cave} {words[0]}", "{cave} {words[1]}")
      legs.push(Measured {
        document,
        from: aliases.get(from) else from,
        to: aliases.get(to) else to,
        readings: words[2..].join(" "),
        has_two_names: from != to,
      })
    }
  }

  legs
}

// Which station each end of each leg is at. The matches count only until the join has begun, since
// from then on it's the archive that has to keep them.
fn stations_on(shelf: Shelf, matches: Str) -> List<Text> {
  var stations = List<Text>()
  for leg in legs_on(shelf) { stations += [leg.from, leg.to] }
  if shelf.has("badger.join") { return stations }

  written = copy stations
  for word in matches.words() {
    (from, into) = word.cut('=')
    a = copy stations[written.find("badger {from}") else continue]
    b = copy stations[written.find("otter {into else ""}") else continue]
    stations = stations.map(station => if station == a { copy b } else { copy station })
  }

  stations
}

pub fn joins_both_ends(shelf: Shelf, matches: Str) -> Bool {
  stations = stations_on(shelf, matches)
  for at, leg in legs_on(shelf) {
    if leg.has_two_names and stations[2 * at] == stations[2 * at + 1] { return true }
  }

  false
}

pub fn has_station(shelf: Shelf, station: Str) -> Bool { stations_on(shelf, "").has(station) }

// Checks one write of a join of badger into otter.
pub fn expect_rules_kept(before: Shelf, after: Shelf, matches: Str) {
  expect legs_on(after).map(leg => (leg.document, leg.readings))
    == legs_on(before).map(leg => (leg.document, leg.readings))
  expect not joins_both_ends(before, matches)

  was = stations_on(before, matches)
  now = stations_on(after, "")
  for a in 0..was.size {
    for b in 0..a { expect (now[a] == now[b]) == (was[a] == was[b]) }
  }
}

pub fn expect_one_cave(shelf: Shelf) {
  expect shelf.has("badger.join") and aliases_on(shelf).is_empty()
  expect not shelf.any((_, text) => text.starts_with("*cave badger"))
}
