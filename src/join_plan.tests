import ./helpers { Field, record_without, request_for }
import ./survey { Write }

pub fn two_caves() -> Documents {
  Map.of_pairs([
    ("b.trip", copy "*cave badger\nA1 A2 1 0\nA2 A3 2 0\n".bytes),
    ("o.trip", copy "*cave otter\nA1 A2 3 0\n".bytes),
  ])
}

pub fn adding(take documents: Documents, name: Str, text: Str) -> Documents {
  documents[name] = text.bytes
  documents
}

// The documents after `count` writes of the join that matches A3=A1.
pub fn after_writes(count: Int) -> Documents {
  var documents = two_caves()
  for _ in 0..count { documents = after_next_write(documents) }

  documents
}

pub fn after_next_write(take documents: Documents) -> Documents {
  request = request_for("A3=A1")
  :to_join(planned) = plan_join(documents, request) else panic("there's a write left")
  var join = planned
  write = join.next_write() else panic("there's a write left")
  document = document_for(write, request, join.history)
  documents[document.name] = document.content
  documents
}

fn refusal(documents: Documents, matches: Str = "A3=A1") -> Text? {
  _ = plan_join(documents, request_for(matches)) catch e { return e.reason }
  none
}

test "the documents alone say how far a join has got" {
  documents = after_writes(3)
  expect documents["b.trip"] == "*cave otter\nbadger_A1 badger_A2 1 0\nbadger_A2 A1 2 0\n".bytes
  expect plan_join(documents, request_for("A3=A1")) is :joined(_, _)
}

test "a match has to name stations that exist" {
  expect refusal(two_caves(), "A4=A1") == "can't match A4=A1: badger has no station A4"
  expect refusal(two_caves(), "A1=A3") == "can't match A1=A3: otter has no station A3"
  expect refusal(Map()) == "the archive has no trips in a cave called badger"
}

test "a refusal names the matches and the measurement" {
  expect refusal(two_caves(), "A1=A2 A2=A1 A3=A1")
    == "matching A2=A1 and A3=A1 would join both ends of the measurement from A2 to A3 in b.trip, line 3"
}

test "a mistake in a trip stops the join, unless the trip is in another cave" {
  expect refusal(adding(two_caves(), "x.trip", "*cave otter\nA1 A2 3"))
    == "x.trip, line 2: expected FROM TO DISTANCE BEARING, but there's no BEARING"
  expect refusal(adding(two_caves(), "x.trip", "A1 A2 3 0"))
    == "x.trip, line 1: the notes have to begin with *cave NAME"
  expect refusal(adding(two_caves(), "x.trip", "*cave mole\nA1 A2 3")) is none
}

test "the matches can't change once a join has begun" {
  expect refusal(after_writes(each(1..=3)), "A3=A2")
    == "badger.join shows that this cave has a different join: badger otter A3=A1"
}

fn other_join(from: Str, into: Str, is_finished: Bool = false) -> Documents {
  aliases = if is_finished { "" } else { `{"cave":"x","name":"a","new_name":"b"}` }
  record = `{"from":"FROM","into":"INTO","matches":["a=b"],"renamed":[],`
    .replace("FROM", from)
    .replace("INTO", into)
  adding(two_caves(), "{from}.join", "{record}\"aliases\":[{aliases}]\}")
}

test "a cave takes part in one join at a time" {
  (from, into) = each(("mole", "otter"), ("mole", "badger"), ("otter", "mole"), ("otter", "badger"))
  expect refusal(other_join(from, into))
    == "{from}.join shows a join that has to be finished first: {from} {into} a=b"
  after_it = refusal(other_join(from, into, is_finished: true))
  if from == "otter" {
    expect after_it == "otter has been joined into {into}, so no cave can be joined into it"
  } else {
    expect after_it is none
  }

  expect refusal(other_join("mole", "vole")) is none
}

test "a copy of the record isn't taken for another join" {
  documents = after_writes(1)
  expect refusal(adding(documents, "backup.join", documents["badger.join"].utf8_lossy()))
    == "backup.join has aliases that belong in badger.join. If it's a copy, give it a name that "
      + "doesn't end in .join"
}

test "a copy of a record under another cave's name doesn't show where that cave went" {
  documents = adding(after_writes(3), "otter.join", after_writes(3)["badger.join"].utf8_lossy())
  expect successor(documents, "badger") == "otter" and successor(documents, "otter") is none
}

test "a join that was begun without a checksum is carried on" {
  documents = after_writes(each(1..=3))
  fields: List<Field> = each([:checksum], [:history, :checksum])
  expect refusal(adding(documents, "badger.join", record_without(fields, documents["badger.join"])))
    is none
}

test "another join's record that's been edited stops the join, if it's about either cave" {
  into = each("badger", "otter", "vole")
  request = Request("mole", helpers.name(into), request_for("a=b").matches)
  var record = Record.under_way(request, Aliases.of_matches(request))
  record.aliases.clear()
  reason = refusal(adding(two_caves(), "mole.join", record.written().utf8_lossy()))
  if into == "vole" {
    expect reason is none
  } else {
    expect reason == "mole.join has been edited since it was saved. Put it back as it was"
  }
}

test "a damaged record stops the join, even if it has no checksum" {
  record = record_without([:checksum], after_writes(1)["badger.join"])
  expect refusal(adding(two_caves(), "badger.join", record.replace("badger_A2", "badger_A1")))
    == "badger.join is damaged: its aliases don't agree with its matches"
  expect refusal(adding(two_caves(), "badger.join", record[..40])) is some(reason)
    and reason.starts_with("badger.join is damaged: ")
}

test "whichever document stops a join, the refusal names it" {
  content = each(
    "",
    "*cave badger\nA1 A9 1 0",
    "*cave otter\nA1",
    "*cave badger\nA3 A4 1 0\n*cave otter",
    after_writes(1)["badger.join"].utf8_lossy(),
    after_writes(1)["badger.join"].utf8_lossy().replace("badger_A1", "A9"),
    after_writes(3)["badger.join"].utf8_lossy(),
    other_join("mole", "otter")["mole.join"].utf8_lossy(),
    other_join("otter", "mole")["otter.join"].utf8_lossy(),
  )
  name = each("new.trip", "new.join", "mole.join", "otter.join")
  reason = refusal(adding(after_writes(each(0..=3)), name, content)) else return
  expect reason.contains(name)
}

test "a trip that turns up under the old cave's name after the join isn't guessed at" {
  expect refusal(adding(after_writes(3), "late.trip", "*cave badger\nA1 A9 1 0"))
    == "badger has already been joined into otter, but it's still named in late.trip. "
      + "See badger.join for its stations' new names"
}

fn history_in(documents: Documents) -> History? { Record.read(documents["badger.join"]).history }

test "the record says which trips the join moves, and which were there before" {
  documents = after_writes(each(1..=3))
  expect history_in(documents)?.moved == ["b.trip"]
    and history_in(documents)?.existing == ["o.trip"]
}

test "a trip that's added midway is listed before it's moved, even if it needs no new alias" {
  var documents = adding(after_writes(2), "empty.trip", "*cave badger\n")
  documents = after_next_write(adding(documents, "later.trip", "*cave otter\n"))
  expect documents["empty.trip"] == "*cave badger\n".bytes
  expect history_in(documents)?.moved == ["b.trip", "empty.trip"]
  expect history_in(documents)?.existing == ["o.trip"]
}

test "a trip that leaves the cave before it's moved isn't listed in the end" {
  documents = after_next_write(adding(after_writes(1), "b.trip", "*cave mole\n"))
  expect Record.read(documents["badger.join"]).is_finished()
  expect history_in(documents)?.moved == []
}

test "a history that no checksum vouches for isn't saved again" {
  documents = after_writes(2)
  unchecked =
    adding(documents, "badger.join", record_without([:checksum], documents["badger.join"]))
  expect history_in(after_next_write(unchecked)) is none
}

// The record of a cave's join into another, once an undo of it has begun.
fn with_undo(from: Str, into: Str, is_finished: Bool) -> Documents {
  request = Request(helpers.name(from), helpers.name(into), request_for("A3=A1").matches)
  aliases = Aliases.of_matches(request)
  history = History { moved: [], existing: [], is_undo: true }
  write: Write = if is_finished { :retire(aliases) } else { :publish(aliases) }
  document = document_for(write, request, history)
  adding(two_caves(), document.name, document.content.utf8_lossy())
}

test "neither cave of an undo can be in a join until it's finished, and then both can" {
  (from, into) = each(
    ("badger", "otter"),
    ("otter", "badger"),
    ("mole", "otter"),
    ("mole", "badger"),
    ("otter", "mole"),
  )
  expect refusal(with_undo(from, into, is_finished: false))
    == "{from}.join shows an undo that has to be finished first: --undo {from} {into} A3=A1"
  expect plan_join(with_undo(from, into, is_finished: true), request_for(each("A3=A1", "A1=A2")))
    is :to_join(_)
}

test "a record can't be passed off as undone, with its checksum or without" {
  var record = Record.read(after_writes(3)["badger.join"])
  if edit record.history is some(history) { history.is_undo = true }
  if each(false, true) { record.checksum = none }
  documents = adding(after_writes(3), "badger.join", record.written().utf8_lossy())
  expect refusal(documents)
    == "badger.join has been edited since it was saved. Put it back as it was"
  expect successor(documents, "badger") == "otter"
}
