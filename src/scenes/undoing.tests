// Which trips an undo takes back, and when it's refused.
import server/scenarios { Peers, run_command }
import ../caves {
  b1, expect_as_they_were, n1, o1, right_join, undo, with_three_caves, with_wrong_join, wrong_join,
}
import ../clubs { Club, Entries, Entry, Turn, make_join, run_undo, with_small_join }
import ../commands { expect_unchanged, failing_after, refusal_of, report_of, run_all, stop_after }
import ../fake_archive { FakeArchive }
import ../main { with_archive }
import ../model
import ../wording {
  already_taken_back, connected, expect_true_lengths, names_back, took_back, undo_summary,
}

with scenarios
with Peers = FakeArchive {}

test "a wrong match is corrected by undoing its join, and joining again" {
  with_wrong_join(() => {
    expect report_of("--dry-run {undo}")
      == "Would take badger back out of otter. Nothing was changed.\n{undo_summary}"
    expect Peers.writes.size == 4
    expect report_of(undo) == took_back + undo_summary
    expect_as_they_were()
    expect report_of(undo) == already_taken_back
    expect report_of("--dry-run {undo}") == already_taken_back
    expect Peers.writes[4..] == ["badger.join", "b1.trip", "b2.trip", "badger.join"]

    _ = report_of("badger otter A4=A3")
    expect Peers.documents["b2.trip"] == "*cave otter\nbadger_A3 A3 7 45\n"
    expect refusal_of(undo)
      == "badger.join shows that this cave has a different join: badger otter A4=A3"
  })
}

const n2 = "*cave otter\nX1 X2 4.5 0\nX2 A2 6 0\n"

test "later edits are kept, and later trips go back with the passages that they extend" {
  with_wrong_join(() => {
    Peers.save("b1.trip", Peers.documents["b1.trip"].replace(" 10 ", " 10.20 "))
    Peers.save("n2.trip", n2)
    Peers.save("n1.trip", n1)
    Peers.save("n3.trip", "*cave otter\nA2 Y1 8 0\n")
    if each(none, 1, 2, 3, 4, 5) is some(writes) { stop_after(writes, undo) }

    expect report_of(undo) == took_back + names_back + """
      Later trips moved: n1.trip, n2.trip
      Length of badger: 35.70 m (6 measurements in 4 trips)
      Length of otter: 11 m (3 measurements in 2 trips)
      Collisions: none

      """
    expect Peers.documents["b1.trip"] == b1.replace(" 10 ", " 10.20 ")
    expect Peers.documents["n1.trip"] == "*cave badger\nA1 X1 3 0\n"
    expect Peers.documents["n2.trip"] == "*cave badger\nX1 X2 4.5 0\nX2 A4 6 0\n"
    expect not Peers.writes.has("n3.trip")
  })
}

test "trips that read alike, or are empty, each go back to their own cave" {
  with_three_caves(() => {
    Peers.save("b3.trip", "*cave badger\nA1 A4 9 10\n")
    Peers.save("b4.trip", "*cave badger")
    Peers.save("o2.trip", "*cave otter\nA1 A3 9 10\n")
    before = copy Peers.documents
    _ = report_of("badger otter A1=A1 A4=A3")
    expect Peers.documents["b3.trip"] == Peers.documents["o2.trip"]
    expect report_of("--undo badger otter A4=A3 A1=A1").contains("\n  otter A1 -> A1\n")
    expect_unchanged(before)
  })
}

test "an unfinished join is undone, with a new name that was written in the old cave" {
  with_three_caves(() => {
    stop_after(2, wrong_join)
    Peers.save("b3.trip", "*cave badger\nbadger_A1 A7 3 0\n")
    expect report_of(undo)
      == took_back + undo_summary.replace("22 m (3 measurements in 2", "25 m (4 measurements in 3")
    expect_as_they_were()
    expect not Peers.writes.has("b2.trip")
    expect Peers.documents["b3.trip"] == "*cave badger\nA1 A7 3 0\n"
  })
}

test "a trip that's been put in a third cave is left there" {
  with_wrong_join(() => {
    Peers.save("b2.trip", "*cave mole\nbadger_A3 A2 7 45\n")
    report = report_of(undo)
    expect Peers.writes[4..] == ["badger.join", "b1.trip", "badger.join"]
    expect report.contains("  otter A2 -> A4\n")
    expect report.contains("Length of badger: 15 m (2 measurements in 1 trip)\n")
  })
}

test "a finished undo is repeated whatever else is unreadable, but only for its own matches" {
  with_wrong_join(() => {
    _ = report_of(undo)
    Peers.save("x.trip", "*cave badger\nA1\n")
    Peers.save("mole.join", "")
    expect report_of(undo) == already_taken_back and Peers.writes.size == 8

    for name in ["x.trip", "mole.join"] { Peers.remove(name) }
    expect refusal_of("--undo {right_join}") == "badger has no join to undo"
  })
}

// ## Refusals

test "there has to be a join to undo, whose stations were in one match each" {
  with_three_caves(() => {
    expect run_command("--undo badger otter").exit_code == 2
    expect refusal_of(undo) == "badger has no join to undo"

    (matches, station) = each(("A1=A2 A4=A2", "otter's A2"), ("A4=A1 A4=A3", "badger's A4"))
    _ = report_of("badger otter {matches}")
    expect refusal_of("--undo badger otter {matches}")
      == "this join can't be undone: {station} is in two matches, so the notes no longer say which "
        + "station was which"
  })
}

test "a document that would stop the join stops its undo" {
  with_wrong_join(() => {
    (name, text) = each(
      ("b3.trip", "*cave badger\nA1 A7 3 0\n"),
      ("b3.trip", "*cave Badger\n"),
      ("n1.trip", "*cave otter\nA1\n"),
      ("mole.join", ""),
      ("badger.join", Peers.documents["badger.join"].replace("b1.trip", "o1.trip")),
    )
    Peers.save(name, text)
    expect refusal_of(undo) == refusal_of(wrong_join) and refusal_of(undo).contains(name)
  })
}

test "an undo is refused if more than the matches connect the caves, or a name is needed" {
  with_wrong_join(() => {
    Peers.save("n1.trip", "*cave otter\nbadger_A1 A1 3 0\n")
    expect refusal_of(undo)
      == "o1.trip was in otter when the join began, but it shares A1 with n1.trip, {connected}"

    Peers.save("n1.trip", "*cave otter\nbadger_A1 A4 3 0\n")
    expect refusal_of(undo)
      == "A4 in n1.trip would go back to badger, whose own A4 needs that name. Rename the new "
        + "station by hand"

    Peers.remove("n1.trip")
    Peers.remove("b1.trip")
    Peers.save("o1.trip", "{o1}A3 badger_A1 1 0\n")
    expect refusal_of(undo)
      == "o1.trip was in otter when the join began, but it uses badger_A1, {connected}"
  })
}

test "a measurement from an old name to its new one stops the undo, and one to itself doesn't" {
  with_wrong_join(() => {
    stop_after(1, undo)
    Peers.save("b3.trip", "*cave badger\nA1 badger_A1 3 0\n")
    expect refusal_of(undo)
      == "both ends of the measurement from A1 to badger_A1 in b3.trip, line 2 are one station, as "
        + "badger.join shows"

    Peers.save("b3.trip", "*cave badger\nbadger_A1 badger_A1 3 0\n")
    _ = report_of(undo)
    expect Peers.documents["b3.trip"] == "*cave badger\nA1 A1 3 0\n"
  })
}

// ## Leaving the joined cave empty

// Otter's only trip has been renamed since the join.
fn with_renamed_otter(scene: fn()) {
  with_three_caves(() => {
    Peers.save("o1.trip", "*cave otter\nO1 A2 1 0\nA2 O3 2 0\n")
    _ = report_of(wrong_join)
    Peers.rename("o1.trip", "o9.trip")
    scene()
  })
}

test "an undo doesn't begin if it would take a later trip back and leave the joined cave empty" {
  with_renamed_otter(() => {
    Peers.save("n1.trip", "*cave otter\nbadger_A1 O1 3 0\n")
    expect refusal_of(undo)
      == "otter would be left with no trips, since these later ones would go back to badger: "
        + "n1.trip, o9.trip. If one is otter's own under a new name, correct the trip that ties it "
        + "to badger"

    Peers.save("n1.trip", n1)
    _ = report_of(undo)
    expect Peers.documents["n1.trip"] == "*cave badger\nA1 X1 3 0\n"
    expect not Peers.writes.has("o9.trip")
  })
}

test "an undo that has begun finishes, even if that leaves the joined cave empty" {
  with_renamed_otter(() => {
    stop_after(each(1..4), undo)
    Peers.save("n1.trip", "*cave otter\nbadger_A1 O1 3 0\n")
    expect report_of(undo).contains("Later trips moved: n1.trip, o9.trip\n")
  })
}

test "an undo may leave the joined cave empty if no later trip goes back" {
  with_wrong_join(() => {
    Peers.remove("o1.trip")
    expect report_of(undo).contains("Length of otter: 0 m (0 measurements in 0 trips)\n")
  })
}

// ## Generated undos

test "a join and its undo give every trip back byte for byte, either way round" (
  club: Club,
  stop: Turn?,
) {
  with_archive(() => {
    matches = club.stock()
    start = copy Peers.documents
    if not make_join(matches, stop) { return }
    if model.after_undo(start, Peers.documents, matches) is none {
      expect run_undo(matches).stderr.contains(" is in two matches")
      return
    }

    expect run_undo(matches).exit_code == 0
    expect_unchanged(start)

    Peers.start_afresh()
    run_all(["otter badger b=a", "--undo otter badger b=a"])
    expect_unchanged(start)
  })
}

// What becomes of the trip that otter had.
type Fate = kept | renamed | removed

test "an undo is refused or carried out just as the model says, wherever it stops" (
  join_stop: Turn?,
  entries: Entries,
  fate: Fate,
  undo_stop: Turn,
) {
  with_small_join(join_stop, start => {
    is_finished = model.is_finished(Peers.documents)
    for entry in entries {
      // Most late trips would only be refused.
      is_in_old_cave = entry.is_in_old_cave and (entry.page == :n1 or not is_finished)
      Peers.save(entry.name(), Entry { ..entry, is_in_old_cave }.text())
    }

    match fate {
      :kept => {}
      :renamed => Peers.rename("o.trip", "renamed.trip")
      :removed => Peers.remove("o.trip")
    }

    (before, count) = (copy Peers.documents, Peers.writes.size)
    expected = model.after_undo(start, before, "b=a") else {
      _ = refusal_of("--undo badger otter b=a")
      return
    }

    preview = run_undo("--dry-run b=a")
    var run = failing_after(Int(undo_stop), () => run_undo("b=a"))
    if run.exit_code == 3 { run = run_undo("b=a") }

    expect run.exit_code == 0 and run.stdout.lines()[1..] == preview.stdout.lines()[1..]
    expect model.words_on(Peers.documents) == expected and model.is_finished(Peers.documents)
    expect_true_lengths(run.stdout)

    changed = expected.keys().filter(name => Peers.documents[name] != before[name]).sorted()
    expect Peers.writes[count..].filter(name => name != "badger.join") == changed
    later = changed.filter(name => not start.has(name) and model.cave_in(before[name]) == "otter")
    listed = if later.is_empty() { "none" } else { later.join(", ") }
    expect run.stdout.contains("\nLater trips moved: {listed}\n")

    var renames: List<Text> = ["  otter a -> b", "  otter badger_a -> a", "  otter badger_c -> c"]
    for name in changed {
      for line in model.renames(before, name, Peers.documents[name]) {
        words = line.words().list()
        if words[0] == "otter" and words[1] != words[3] { renames.push_unique(line) }
      }
    }

    expect run.stdout.contains("\nName changes:\n{renames.join("\n")}\nLater trips")
  })
}
