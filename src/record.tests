import ./helpers { badger, request_for }

fn sample_aliases() -> Aliases {
  var aliases = Aliases.of_matches(request_for("B1=A1 B1=A2"))
  aliases.name_all([badger("B2"), badger("B3")])
  aliases
}

fn sample() -> Record {
  Record.under_way(request_for("B1=A1 B1=A2"), sample_aliases())
}

test "a record gives back the request and the aliases" {
  record = json.decode<Record>(sample().written())
  expect record.request() == request_for("B1=A1 B1=A2")
  expect record.checked_aliases() == sample_aliases()
  expect not record.is_finished()
}

test "a finished record has no aliases, but remembers the name changes" {
  record = Record.finished(request_for("B1=A1 B1=A2"), sample_aliases())
  expect record.is_finished() and record.aliases.is_empty()
  expect record.renamed == sample().aliases
}

test "the checksum stays the same from one release to the next" {
  expect sample().checksum == "4c37f150be360183e1fc3686857106df7fed67775ecd23c00f2b605af7c888cd"
}

test "putting a record's lists in another order isn't an edit" {
  var record = sample()
  record.matches.reverse()
  record.aliases.reverse()
  expect not record.is_edited()
}

test "an alias that was added by hand is refused if it could confuse two stations" {
  var record = sample()
  record.aliases.push(
    each(
      NameChange { cave: "badger", name: "B4", new_name: "badger_B2" },  // another station's name
      NameChange { cave: "badger", name: "B4", new_name: "A2" },  // a matched station's name
      NameChange { cave: "badger", name: "B4", new_name: "A1" },  // a name that's being dropped
      NameChange { cave: "badger", name: "B2", new_name: "other" },  // a second name
      NameChange { cave: "badger", name: "B4", new_name: "A9" },  // perhaps a station of otter's
      NameChange { cave: "badger", name: "B4", new_name: "badger_B41" },  // and so may this be
      NameChange { cave: "otter", name: "A9", new_name: "other" },  // nothing to do with a match
    )
  )
  expect record.checked_aliases() is none
}

test "two aliases can't give one name, even if either of them could have it alone" {
  var record = sample()
  record.aliases.push(NameChange { cave: "badger", name: "B4", new_name: "badger_B4_2" })
  expect record.checked_aliases() is not none
  record.aliases.push(NameChange { cave: "badger", name: "B4_2", new_name: "badger_B4_2" })
  expect record.checked_aliases() is none
}

test "a record that has lost a match's alias is refused" {
  var record = sample()
  _ = record.aliases.remove(0)
  expect record.checked_aliases() is none
}

fn sample_history() -> History {
  History { moved: ["b1.trip", "b2.trip"], existing: ["o.trip"] }
}

test "the checksum covers the history, but not its order" {
  record = Record.finished(request_for("B1=A1"), sample_aliases(), sample_history())
  reordered = History { ..sample_history(), moved: ["b2.trip", "b1.trip"] }
  expect not Record { ..record, history: reordered }.is_edited()

  history: History? = each(
    none,
    History { ..sample_history(), round: 1 },
    History { ..sample_history(), is_undo: true },
    History { ..sample_history(), later: ["n.trip"] },
    History { ..sample_history(), unprefixed: ["badger_B2"] },
    History { ..sample_history(), earlier_joins: [sample().fingerprint()] },
    History { ..sample_history(), moved: ["b1.trip"] },
    History { ..sample_history(), moved: ["b1.trip\nmoved b2.trip"] },
    History { ..sample_history(), moved: ["b1.trip", "o.trip"], existing: ["b2.trip"] },
  )
  expect Record { ..record, history }.is_edited()
}

test "a record's fingerprint doesn't depend on its order, even if it has no checksum" {
  var record = Record { ..sample(), checksum: none }
  record.matches.reverse()
  record.aliases.reverse()
  expect record.fingerprint() == sample().fingerprint()
}
