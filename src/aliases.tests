import ./helpers { badger, otter, request_for }

test "a matched station takes its partner's name" {
  aliases = Aliases.of_matches(request_for("B7=A2"))
  expect aliases.resolve(badger("B7")) == otter("A2")
  expect aliases.resolve(otter("A2")) == otter("A2")
  expect aliases.resolve(badger("A2")) == badger("A2")
  expect aliases.resolve(otter("B7")) == otter("B7")
}

test "a chain of matches makes one station, even of two in the same cave" {
  aliases = Aliases.of_matches(request_for("B1=A1 B1=A2 B2=A2 B2=A3 B3=A1"))
  for station in [badger("B1"), badger("B2"), badger("B3"), otter("A1"), otter("A2")] {
    expect aliases.resolve(station) == otter("A3")
  }
}

test "the order of the matches and repeats among them make no difference" {
  expect request_for("B2=A1 B1=A2 B1=A1 B2=A1") == request_for("B1=A1 B1=A2 B2=A1")
}

fn new_names(matches: Str, stations: [Station]) -> List<Text> {
  var aliases = Aliases.of_matches(request_for(matches))
  aliases.name_all(stations)
  stations.map(station => "{aliases.resolve(station).name}")
}

test "incoming stations get their cave as a prefix, and the others keep their names" {
  expect new_names("B7=A2", [badger("A1"), badger("B7"), badger("A1"), otter("A1"), otter("A2")])
    == ["badger_A1", "A2", "badger_A1", "A1", "A2"]
}

test "a name that's taken is refused" {
  expect new_names("", [badger("A_2"), badger("A"), otter("badger_A")]) fails NameTaken {
    name: "badger_A",
    ..,
  }
}

test "the names in an alias are taken, even if no trip uses them any more" {
  expect new_names("B=badger_X B=badger_Y", [badger(each("X", "Y"))]) fails NameTaken { .. }
}
