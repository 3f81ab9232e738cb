import ./helpers { request_for, trip }

fn aliases_for(matches: Str, trips: [Trip]) -> Aliases {
  var aliases = Aliases.of_matches(request_for(matches))
  aliases.name_all(stations_in(trips))
  aliases
}

test "converting a trip changes its names and nothing else" {
  before = trip("b.trip", "; A1 is the cairn\r\n*cave badger\r\n A1\t12  012.50 12 -5 ; A1 to 12")
  aliases = aliases_for("12=X", [before])
  after = before.converted(aliases)
  expect after.notes.written()
    == "; A1 is the cairn\r\n*cave otter\r\n badger_A1\tX  012.50 12 -5 ; A1 to 12".bytes
  expect after.is_converted(aliases) and not before.is_converted(aliases)
}

test "a trip of the remaining cave needs converting only if it has a station that was merged" {
  aliases = aliases_for("B=A1 B=A3", [])
  expect not trip("o.trip", "*cave otter\nA1 A2 1 0").is_converted(aliases)
  expect trip("o.trip", "*cave otter\nA2 A3 1 0").is_converted(aliases)
}

test "a trip with no legs is moved too" {
  expect not trip("b.trip", "*cave badger").is_converted(aliases_for("B=A", []))
}

test "a leg collapses if its ends were different and are now the same" {
  notes = trip("b.trip", "*cave badger\nB1 B2 1 0\nB2 B3 1 0\nB1 B1 0 0")
  aliases = aliases_for("B1=A B2=A", [notes])
  expect notes.notes.legs.map(leg => notes.collapses(leg, aliases)) == [true, false, false]
}

test "the total length counts every leg of every trip" {
  trips = [trip("b", "*cave badger\nA B 1.25 0\nA B 1.3 0"), trip("o", "*cave otter\nA B 10 0")]
  expect "{total_length(trips)}" == "12.55"
}
