import ./helpers { badger, remaining_writes, request_for, trip }
import ./new_stations { HalfBack, NameNeeded }

// Plans the undo of A4=A2, with one more trip in the archive for each of these notes.
fn undo_with(later: [Str]) -> Undo {
  request = request_for("A4=A2")
  var aliases = Aliases.of_matches(request)
  aliases.name_all([badger("A1"), badger("A3")])
  var trips: List<Trip> = [
    trip("b", "*cave otter\nbadger_A1 badger_A3 1 0\nbadger_A3 A2 2 0"),
    trip("o", "*cave otter\nA1 A2 3 0\nA2 O3 4 0"),
  ]
  for at, notes in later { trips.push(trip("n{at}", notes)) }

  names = Reversal.of("badger", aliases) else panic("nothing is merged")
  history = History { moved: ["b"], existing: ["o"] }
  Undo.begin(Survey { trips, aliases }, names, history, Set.of(history.existing), request)
}

fn writes_with(later: [Str]) -> List<Text> {
  var undo = undo_with(later)
  remaining_writes(() => undo.next_write())
}

const restored = "*cave badger\nA1 A3 1 0\nA3 A4 2 0"

test "an undo publishes aliases, rewrites the trips that go back, and retires the aliases" {
  expect writes_with([]) == ["publish 3", restored, "retire 3"]
}

test "a later trip goes back if it's tied to the old cave, other than at a match" {
  later: [Str] = [
    "*cave otter\nX1 A2 1 0",
    "*cave otter\nbadger_A1 X1 1 0",
    "*cave otter\nA2 Y1 1 0",
  ]
  expect writes_with(later)
    == ["publish 4", restored, "*cave badger\nX1 A4 1 0", "*cave badger\nA1 X1 1 0", "retire 4"]
  expect undo_with(later).history.later == ["n0", "n1"]
}

test "a trip of the old cave is only rewritten if it uses a new name" {
  later: [Str] = ["*cave badger\nA1 O3 1 0", "*cave badger\nbadger_A1 A7 1 0"]
  expect writes_with(later) == ["publish 3", restored, "*cave badger\nA1 A7 1 0", "retire 3"]
  expect undo_with(later).history.later.is_empty()
}

test "an undo that stops after any write goes on from there" {
  later: [Str] = ["*cave otter\nbadger_A1 X1 1 0", "*cave otter\nX1 X2 1 0"]
  count = each(1..5)
  var undo = undo_with(later)
  for _ in 0..count { _ = undo.next_write() }
  var resumed = Undo.begin(undo.survey, undo.planned, undo.history, Set(), request_for("A4=A2"))
  expect remaining_writes(() => resumed.next_write()) == writes_with(later)[count..]
  expect resumed.history.later == ["n0", "n1"]
}

test "a trip that has to stay is reported with the trip that would really pull it back" {
  expect undo_with(["*cave otter\nO3 Y1 1 0", "*cave otter\nbadger_A1 O3 1 0"]) fails Pulled {
    document: "o",
    station: "O3",
    by: some("n1"),
  }
}

test "a new station can't take the name of an old one, whether or not that has an alias" {
  name = each("A3", "A4", "A7")
  expect undo_with([
    "*cave otter\nbadger_A1 {name} 1 0",
    "*cave badger\nA1 A7 1 0",
  ]) fails NameNeeded { document: "n0", .. }
}

test "a measurement from a station's old name to its new one is refused" {
  expect undo_with(["*cave badger\nA1 badger_A1 1 0"]) fails Collapse { document: "n0", .. }
}

// The names that these new stations go back with, if a trip of the old cave has `own`.
fn names_back(stations: Str, own: Str) -> Text {
  legs = stations.words().map(name => "\nbadger_A1 {name} 1 0").join("")
  undo = undo_with(["*cave otter{legs}", "*cave badger\nA3 {own} 1 0"])
  stations.words().map(name => "{undo.planned.old_name(helpers.otter(name))}").join(" ")
}

test "a prefix only comes off if the name that's left will be free" {
  expect names_back("badger_A7 badger_O3", own: "A8") == "A7 O3"
  expect names_back("badger_A7 badger_A4", own: each("A4", "A8")) == "A7 badger_A4"
  expect names_back("badger_A7 badger_badger_A7", own: "A8") == "A7 badger_A7"
  expect names_back("badger_badger_A7 badger_A7", own: "A8") == "badger_A7 A7"
  expect names_back("badger_badger_A7 badger_A7 A7", own: "A8") == "badger_badger_A7 badger_A7 A7"
  expect names_back("badger_badger_A1", own: "A8") == "badger_A1"
  expect names_back("badger_badger_A1", own: "badger_A1") == "badger_badger_A1"
}

test "a new station is refused if the old cave has its shorter name, and no alias explains that" {
  expect names_back(each("badger_A7 badger_A4", "A7 badger_A7"), own: "A7") fails HalfBack {
    document: "n0",
    name: "badger_A7",
    other: "n1",
    short: "A7",
  }

  // A2 is a new name too, but only a prefixed one means its station in the old cave.
  expect names_back("badger_A2", own: "A2") fails HalfBack { name: "badger_A2", .. }
}

test "a new station isn't merged with one that has the same prefixed name in the old cave" {
  expect names_back("badger_A7", own: "badger_A7") fails NameNeeded { name: "badger_A7", .. }
}
