import ./helpers { badger, otter, remaining_writes, request_for, trip }

fn two_caves() -> Survey {
  trips = [
    trip("b1", "*cave badger\nA1 A2 1 0"),
    trip("b2", "*cave badger\nA2 A3 2 0"),
    trip("o1", "*cave otter\nA1 A2 3 0\nA2 A3 4 0"),
  ]
  Survey { trips, aliases: Aliases.empty("otter") }
}

fn writes_for(survey: Survey, matches: Str) -> List<Text> {
  var join = Join.begin(survey, none, request_for(matches))
  remaining_writes(() => join.next_write())
}

test "a join publishes aliases, rewrites the trips that need it, and retires the aliases" {
  expect writes_for(two_caves(), "A3=A1") == [
    "publish 3",
    "*cave otter\nbadger_A1 badger_A2 1 0",
    "*cave otter\nbadger_A2 A1 2 0",
    "retire 3",
  ]
}

test "a join that stops after any write goes on from there" {
  count = each(0..4)
  var join = Join.begin(two_caves(), none, request_for("A3=A1"))
  for _ in 0..count { _ = join.next_write() }
  expect writes_for(join.survey, "A3=A1") == writes_for(two_caves(), "A3=A1")[count..]
}

test "a station that's added midway gets an alias before its trip is rewritten" {
  var join = Join.begin(two_caves(), none, request_for("A3=A1"))
  for _ in 0..3 { _ = join.next_write() }
  var survey = copy join.survey
  survey.trips.push(trip("b3", "*cave badger\nA2 A4 5 0"))
  expect writes_for(survey, "A3=A1")
    == ["publish 4", "*cave otter\nbadger_A2 badger_A4 5 0", "retire 4"]
}

test "matches that would join both ends of a leg are refused, in either cave" {
  expect writes_for(two_caves(), "A2=A1 A3=A1") fails Collapse { document: "b2", .. }
  expect writes_for(two_caves(), "A3=A1 A3=A2") fails Collapse { document: "o1", .. }
  expect writes_for(two_caves(), "A1=A1 A3=A1 A3=A3 A2=A3") fails Collapse { document: "b1", .. }
}

test "matches may close a loop, or tie in a leg that both caves have measured" {
  expect writes_for(two_caves(), "A1=A1 A3=A1").has("*cave otter\nA1 badger_A2 1 0")
  expect writes_for(two_caves(), "A1=A1 A2=A2").has("*cave otter\nA1 A2 1 0")
}
