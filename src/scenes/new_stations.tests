// The names that an undo gives the stations which are new since the join.
import server/scenarios { Peers }
import ../caves { b2, expect_as_they_were, o1, undo, with_three_caves, with_wrong_join, wrong_join }
import ../commands { refusal_of, report_of, run_all, run_overtaken, stop_after }
import ../fake_archive { FakeArchive }
import ../model
import ../record { Record }
import ../wording { names_back, took_back, undo_summary }

with scenarios
with Peers = FakeArchive {}

// The name changes that an undo of the wrong join lists after the join's own.
fn further_changes(report: Str) -> List<Text> {
  rest = report.cut_text(names_back).1 else panic("the join's own come first")
  rest.cut_text("Later trips").0.lines().map(line => "{line.trim_prefix("  otter ")}")
}

// Has the model check each write of the undo.
fn with_later_trip(notes: Str, scene: fn()) {
  with_wrong_join(() => {
    Peers.save("n1.trip", notes)
    Peers.check_writes_as_undo("A4=A2")
    scene()
  })
}

fn with_bolt(scene: fn()) {
  with_later_trip("*cave otter\nbadger_A1 badger_A5 3 0 ; badger_A5 is the bolt\n", () => {
    Peers.save("n2.trip", "*cave otter\nbadger_A5 X1 4 0\nX1 A2 6 0\n")
    scene()
  })
}

const bolt_summary = """
  Later trips moved: n1.trip, n2.trip
  Length of badger: 35 m (6 measurements in 4 trips)
  Length of otter: 3 m (2 measurements in 1 trip)
  Collisions: none

  """

// ## Losing a prefix

test "a series that was carried on loses its prefix, and the right join puts it back" {
  notes = "*cave otter\nbadger_A1 badger_A5 3 0\nbadger_A5 badger_A6 2.5 90\n"
  with_later_trip(notes, () => {
    report = names_back + """
        otter badger_A5 -> A5
        otter badger_A6 -> A6
      Later trips moved: n1.trip
      Length of badger: 27.5 m (5 measurements in 3 trips)
      Length of otter: 3 m (2 measurements in 1 trip)
      Collisions: none

      """
    expect report_of("--dry-run {undo}")
      == "Would take badger back out of otter. Nothing was changed.\n{report}"
    expect report_of(undo) == took_back + report
    expect Peers.documents["n1.trip"] == "*cave badger\nA1 A5 3 0\nA5 A6 2.5 90\n"

    Peers.start_afresh()
    _ = report_of("badger otter A4=A3")
    expect Peers.documents["n1.trip"] == notes
  })
}

test "a station loses its prefix in every trip, but not in a comment, wherever the undo stops" {
  with_bolt(() => {
    joined = copy Peers.documents
    if each(none, 1, 2, 3, 4, 5) is some(writes) { stop_after(writes, undo) }
    model.expect_same_stations(joined, Peers.documents, "")

    expect report_of(undo) == "{took_back}{names_back}  otter badger_A5 -> A5\n{bolt_summary}"
    expect Peers.documents["n1.trip"] == "*cave badger\nA1 A5 3 0 ; badger_A5 is the bolt\n"
    expect Peers.documents["n2.trip"] == "*cave badger\nA5 X1 4 0\nX1 A4 6 0\n"
  })
}

test "a station that was added to a trip that the join moved loses its prefix" {
  with_wrong_join(() => {
    Peers.save("b2.trip", "{Peers.documents["b2.trip"]}badger_A3 badger_A7 1 0\n")
    expect report_of(undo).contains("  otter badger_A7 -> A7\nLater trips moved: none\n")
    expect Peers.documents["b2.trip"] == "{b2}A3 A7 1 0\n"
  })
}

test "only one prefix comes off, only the old cave's, and only if it leaves a name" {
  notes = "*cave otter\nbadger_A1 badger_ 1 0\nbadger_-1 badger_A1 1 0\nbadger_A1 Badger_A5 1 0\n"
    + "badger_A1 otter_A6 1 0\nbadger_A1 badger_badger_A7 1 0\n"
  with_later_trip(notes, () => {
    expect further_changes(report_of(undo)) == ["badger_badger_A7 -> badger_A7"]
    expect Peers.documents["n1.trip"]
      == "*cave badger\nA1 badger_ 1 0\nbadger_-1 A1 1 0\nA1 Badger_A5 1 0\nA1 otter_A6 1 0\n"
        + "A1 badger_A7 1 0\n"
  })
}

test "a prefix doesn't take a trip back" {
  with_later_trip("*cave otter\nA2 badger_A8 8 0\n", () => {
    expect report_of(undo)
      == took_back
        + undo_summary.replace("3 m (2 measurements in 1 trip)", "11 m (3 measurements in 2 trips)")
    expect not Peers.writes.has("n1.trip")
  })
}

test "a station that had a prefix before the join keeps it" {
  with_three_caves(() => {
    notes = "*cave badger\nA1 badger_B1 2 0\n"
    Peers.save("b3.trip", notes)
    run_all([wrong_join, undo])
    expect_as_they_were()
    expect Peers.documents["b3.trip"] == notes
  })
}

test "a station keeps its prefix if another would have the same name" {
  (legs, restored) = each(
    ("badger_A1 badger_A4 1 0", "A1 badger_A4 1 0"),
    ("badger_A1 badger_A5 1 0\nbadger_A5 A5 1 0", "A1 badger_A5 1 0\nbadger_A5 A5 1 0"),
    ("badger_A1 A5 1 0\nbadger_A2 badger_A5 1 0", "A1 A5 1 0\nA2 badger_A5 1 0"),
  )
  with_later_trip("*cave otter\n{legs}\n", () => {
    expect further_changes(report_of(undo)).is_empty()
    expect Peers.documents["n1.trip"] == "*cave badger\n{restored}\n"
  })
}

test "a new station may have the prefixed name that an old one is going back to" {
  with_three_caves(() => {
    notes = "*cave badger\nA1 badger_B1 2 0\n"
    Peers.save("b3.trip", notes)
    if each(false, true) { stop_after(2, wrong_join) } else { _ = report_of(wrong_join) }
    Peers.save("n1.trip", "*cave otter\nbadger_badger_B1 badger_B1 1 0\n")
    Peers.check_writes_as_undo("A4=A2")
    _ = report_of(undo)
    expect Peers.documents["b3.trip"] == notes
    expect Peers.documents["n1.trip"] == "*cave badger\nbadger_B1 B1 1 0\n"
  })
}

// ## Edits midway

test "a station that's added midway can't have the name that another has been given" {
  with_bolt(() => {
    stop_after(each(1..=5), undo)
    Peers.save("n3.trip", "*cave otter\nbadger_A2 A5 1 0\n")
    expect refusal_of(undo).starts_with("A5 in n3.trip would go back to badger")
  })
}

test "a new station's alias doesn't take back a trip that's no longer tied to the old cave" {
  with_bolt(() => {
    stop_after(each(1..=4), undo)
    Peers.remove("n1.trip")
    if each(false, true) { Peers.save("o1.trip", "{o1}A3 badger_A5 1 0\n") }
    for command in ["--dry-run {undo}", "{undo}"] {
      expect report_of(command).contains("{names_back}Later trips moved: none\n")
    }

    expect not Peers.writes.has("n2.trip")
  })
}

test "a member may use either of a new station's names midway in the old cave" {
  with_bolt(() => {
    Peers.schedule(each(5..=9), "b3.trip", "*cave badger\nA5 A8 1 0\nbadger_A5 badger_A9 1 0\n")
    expect further_changes(report_of(undo)) == ["badger_A5 -> A5"]
    expect Peers.documents["b3.trip"] == "*cave badger\nA5 A8 1 0\nA5 badger_A9 1 0\n"
  })
}

// ## The report

test "new stations are listed as the trips first use them, and then any that were added midway" {
  with_later_trip("*cave otter\nbadger_A10 badger_A9 1 0\nbadger_A9 badger_A5 1 0\n", () => {
    Peers.save("b2.trip", "{Peers.documents["b2.trip"]}badger_A3 badger_A9 1 0\n")
    Peers.schedule(each(5..=8), "a.trip", "*cave otter\nbadger_A0 badger_A5 1 0\n")
    expect further_changes(report_of(undo))
      == ["badger_A9 -> A9", "badger_A10 -> A10", "badger_A5 -> A5", "badger_A0 -> A0"]
  })
}

test "new stations are listed after the join's own, even if the record has been reordered" {
  with_bolt(() => {
    stop_after(1, undo)
    var record = Record.read(Peers.documents["badger.join"])
    record.aliases.sort_by(alias => alias.name != "A5")
    Peers.save("badger.join", record.written().utf8_lossy())
    expect further_changes(report_of(undo)) == ["badger_A5 -> A5"]
  })
}

test "a run that finds its undo finished by another still lists the new stations" {
  with_bolt(() => {
    run = run_overtaken(undo, each(0..6), () => { _ = report_of(undo) })
    expect run.exit_code == 0 and further_changes(run.stdout) == ["badger_A5 -> A5"]
  })
}

// ## An undo whose record lacks `unprefixed`

// What a release that had no `unprefixed` saved with the undo's first write, apart from the layout.
const older_undo_record = `{"from": "badger", "into": "otter", "matches": ["A4=A2"], "aliases": [`
  + `{"cave": "badger", "name": "A4", "new_name": "A2"}, `
  + `{"cave": "badger", "name": "A1", "new_name": "badger_A1"}, `
  + `{"cave": "badger", "name": "A2", "new_name": "badger_A2"}, `
  + `{"cave": "badger", "name": "A3", "new_name": "badger_A3"}, `
  + `{"cave": "badger", "name": "badger_A5", "new_name": "badger_A5"}, `
  + `{"cave": "badger", "name": "X1", "new_name": "X1"}], "renamed": [], `
  + `"history": {"moved": ["b1.trip", "b2.trip"], "existing": ["o1.trip"], "is_undo": true, `
  + `"later": ["n1.trip", "n2.trip"], "round": 0}, `
  + `"checksum": "398f70e1a9d72e9457c1a3794d03c174260aa6766e1abe78029452082bc8612e"}`

test "an undo finishes with the names that an older record's aliases give" {
  with_bolt(() => {
    Peers.save("badger.join", older_undo_record)
    expect report_of(undo) == took_back + names_back + bolt_summary
    expect Peers.documents["n1.trip"] == "*cave badger\nA1 badger_A5 3 0 ; badger_A5 is the bolt\n"
    expect Peers.documents["n2.trip"] == "*cave badger\nbadger_A5 X1 4 0\nX1 A4 6 0\n"
  })
}

test "a station that an older record's undo has no alias for loses its prefix" {
  with_bolt(() => {
    Peers.save("badger.join", older_undo_record)
    Peers.save("n3.trip", "*cave otter\nbadger_A5 badger_A6 1 0\n")
    expect further_changes(report_of(undo)) == ["badger_A6 -> A6"]
    expect Peers.documents["n3.trip"] == "*cave badger\nbadger_A5 A6 1 0\n"
  })
}
