import ./helpers { badger, otter, request_for }

test "a matched station takes its partner's name" {
  aliases = Aliases.of_matches(request_for("B7=A2"))
  expect aliases.resolve(badger("B7")) == otter("A2")
  expect aliases.resolve(otter("A2")) == otter("A2")
  expect aliases.resolve(badger("A2")) == badger("A2")
  expect aliases.resolve(otter("B7")) == otter("B7")
}

test "a chain of matches makes one station, even of two in the same cave" {
  aliases = Aliases.of_matches(request_for("B1=A1 B1=A2 B2=A2 B2=A3 B3=A1"))
  for station in [badger("B1"), badger("B2"), badger("B3"), otter("A1"), otter("A2")] {
    expect aliases.resolve(station) == otter("A3")
  }
}

test "the order of the matches and repeats among them make no difference" {
  expect request_for("B2=A1 B1=A2 B1=A1 B2=A1") == request_for("B1=A1 B1=A2 B2=A1")
}
