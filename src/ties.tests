import ./helpers
import ./notebooks { Few, Label }

fn names(text: Str) -> List<Name> { text.words().map(word => helpers.name(word)) }

test "a trip is pulled along by the nearest station that ties it" {
  ties = [names("c d"), names("b c"), names("a b"), names("x y"), names("p q"), names("")]
  pulled = pull(ties, [2], names("q"))
  expect pulled.map((at, station) => "{at} {station else "-"}") == ["2 -", "4 q", "1 b", "0 c"]
}

type Trips = List<Few<Label>> where it.size <= 6

test "just the trips that a chain of stations leads to are pulled" (
  trips: Trips,
  starts: Few<u8>,
  stations: Few<Label>,
) {
  ties = trips.map(labels => labels.map(label => helpers.name(label.text)))
  firsts = starts.map(start => Size(start % 8)).filter(at => at < ties.size)

  var expected = Set.of(firsts), reached = Set.of(stations)
  for _ in 0..=trips.size {
    for at, labels in trips {
      if labels.any(label => reached.has(label)) { expected.add(at) }
      if expected.has(at) { reached.extend(labels) }
    }
  }

  pulled = pull(ties, firsts, stations.map(label => helpers.name(label.text)))
  expect Set.of(pulled.keys()) == expected
}
