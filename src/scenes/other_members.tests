// Other members edit trips, or run the command themselves, while a run is under way.
import tasks
import server/scenarios { CommandResult, Peers, run_command, set_peer, wait }
import ../caves {
  expect_as_they_were, expect_joined, join, n1, summary, undo, with_odd_readings, with_three_caves,
  with_wrong_join, wrong_join,
}
import ../clubs { Club, Entry, Slot, Turn, run_join, run_undo, with_small_join }
import ../commands { report_of, run_all, run_overtaken, stop_after }
import ../fake_archive { FakeArchive }
import ../main { with_archive }
import ../model
import ../notebooks { Few, Notebook }
import ../record { Record }
import ../wording {
  collided, collision_lines, expect_true_lengths, expect_true_report, took_back, undo_summary,
}

with scenarios
with Peers = FakeArchive {}

// ## Edits during a join

test "an edit to the trip that's being rewritten is kept, converted and reported" {
  with_odd_readings(() => {
    Peers.schedule(2, "b2.trip", "*cave badger\nA2 A3 3.15 N45E\nA1 A4 1 000\n")
    run = run_command(join)
    expect run.exit_code == 0 and run.stdout.ends_with(collided("b2.trip", "b2.trip"))
    expect run.stdout.contains("  badger A4 -> badger_A4\nCombined length: 40.90 m")
    expect Peers.documents["b2.trip"]
      == "*cave otter\nbadger_A2 A1 3.15 N45E\nbadger_A1 badger_A4 1 000\n"
  })
}

test "the aliases stay until a trip that's added or put back at the last moment is converted" {
  with_odd_readings(() => {
    name = each("b1.trip", "b3.trip")
    Peers.schedule(3, name, "*cave badger\nA1 A2 12.55 045\n")
    expect run_command(join).stdout.ends_with(collided(name, "badger.join"))
    expect Peers.documents[name] == "*cave otter\nbadger_A1 badger_A2 12.55 045\n"
  })
}

test "a trip that another member removes stays removed" {
  with_odd_readings(() => {
    Peers.schedule(1, "b1.trip", none)
    expect run_command(join).stdout.ends_with(collided("b1.trip", "b1.trip"))
    expect not Peers.documents.has("b1.trip")
  })
}

test "an edit to another cave isn't a collision" {
  with_odd_readings(() => {
    Peers.schedule(each(0..4), "m1.trip", "*cave mole\n")
    expect run_command(join) == CommandResult { stdout: "Joined badger into otter.\n{summary}" }
    expect_joined()
  })
}

test "a new measurement between two matched stations stops the join until it's corrected" {
  with_odd_readings(() => {
    Peers.check_writes_as_join("A1=A1 A3=A1")
    Peers.schedule(2, "b3.trip", "*cave badger\nA1 A3 9 000\n")
    run = run_command("badger otter A1=A1 A3=A1")
    expect run.exit_code == 1 and run.stdout == collided("b3.trip", "b2.trip")
    expect run.stderr.contains("in b3.trip, line 2\nThe join may be partly done")

    Peers.save("b3.trip", "*cave badger\nA1 A4 9 000\n")
    expect run_command("badger otter A3=A1 A1=A1").exit_code == 0
  })
}

test "it gives up on an archive that never holds still, and can be run again" {
  with_odd_readings(() => {
    for count in 0..12 { Peers.schedule(2, "m1.trip", "*cave mole ; {count}") }
    run = run_command(join)
    expect run.exit_code == 3 and run.stderr.contains("other members keep changing the archive")
    expect run_command(join).exit_code == 0
    expect_joined()
  })
}

test "it gives up on a member who keeps putting a trip back" {
  with_odd_readings(() => {
    for count in 2..40 {
      Peers.schedule(count, "b1.trip", "*cave badger\nA1 A2 1 0\n")
    }

    expect run_command(join).exit_code == 3
  })
}

test "every write keeps the rules while other members save and remove trips" (
  club: Club,
  edits: Few<(Turn, Slot, Notebook?)>,
) {
  with_archive(() => {
    matches = club.stock()
    for (turn, slot, notebook) in edits {
      Peers.schedule(Int(turn), "{slot.name}.trip", notebook?.text())
    }

    run = run_join(matches)
    if run.exit_code == 0 {
      model.expect_one_cave(Peers.documents)
      return expect_true_report(run.stdout)
    }

    // An edit may have removed a matched station before the join began, measured between two, or
    // taken a name.
    expect run.exit_code == 1
    expect run.stdout == if Peers.collisions.is_empty() { "" } else { collision_lines() }
    expect if run.stderr.contains("has no station") or run.stderr.contains("has no trips") {
      Peers.writes.is_empty() and not model.has_stations(Peers.documents, matches)
    } else if run.stderr.contains("needs the name") {
      model.needs_taken_name(Peers.documents, matches)
    } else {
      model.joins_both_ends(Peers.documents, matches)
    }
  })
}

// ## Edits during an undo

test "a trip that's saved just before any of an undo's writes goes back too, and is reported" {
  with_wrong_join(() => {
    (writes, writing) = each((4, "badger.join"), (5, "b1.trip"), (7, "badger.join"))
    Peers.schedule(writes, "n1.trip", n1)
    report = report_of(undo)
    expect report.contains("Later trips moved: n1.trip\n")
    expect report.ends_with(collided("n1.trip", writing))
    expect Peers.documents["n1.trip"] == "*cave badger\nA1 X1 3 0\n"
  })
}

test "an undo that's refused midway leaves the aliases in force until the trip is corrected" {
  with_wrong_join(() => {
    (name, notes) = each(
      ("n1.trip", "*cave otter\nbadger_A1 A1 3 0\n"),
      ("n1.trip", "*cave otter\nbadger_A1 A4 3 0\n"),
      ("n1.trip", "*cave badger\nbadger_A1 A1 3 0\n"),
      ("n1.trip", "*cave Otter\n"),
    )
    joined = copy Peers.documents
    Peers.schedule(each(5..=7), name, "{notes}")
    run = run_command(undo)
    expect run.exit_code == 1 and run.stderr.contains(name)
    expect run.stderr.ends_with("\nThe undo may be partly done. Run it again to finish it.\n")

    Peers.remove(name)
    model.expect_same_stations(joined, Peers.documents, "")
    expect report_of(undo) == took_back + undo_summary
  })
}

test "every write of an undo keeps the rules while other members save and remove trips" (
  join_stop: Turn?,
  entries: Few<Entry>,
  edits: Few<(Turn, Entry)>,
) {
  with_small_join(join_stop, _ => {
    for entry in entries {
      Peers.save(entry.name(), Entry { ..entry, is_in_old_cave: false }.text())
    }

    count = Peers.writes.size
    for (turn, entry) in edits {
      text: Text? = if entry.legs.is_empty() { none } else { entry.text() }
      Peers.schedule(count + Int(turn), entry.name(), text)
    }

    run = run_undo("b=a")
    if run.exit_code == 0 {
      expect model.is_finished(Peers.documents) and run.stdout.ends_with(collision_lines())
      return expect_true_lengths(run.stdout)
    }

    expect run.exit_code == 1
    expect run.stdout == if Peers.collisions.is_empty() { "" } else { collision_lines() }
    expect Peers.writes.size == count or not model.is_finished(Peers.documents)
  })
}

// ## Runs at the same time

test "two members can run the same join at once, on a poor connection" {
  with_odd_readings(() => {
    set_peer("archive", :flaky(30))
    _ = simulate(only: [], () => tasks.map_index(2, _ => run_command(join)))

    set_peer("archive", :ok)
    expect run_command(join).stdout.ends_with(summary)
    wait(1m)
    expect_joined()
  })
}

test "of two joins that disagree, just one goes ahead" {
  with_odd_readings(() => {
    Peers.turn_model_off()
    commands = [join, each("badger otter A1=A3", "otter badger A1=A3")]
    runs = simulate(only: [], () => tasks.map(commands, command => run_command(command)))
    expect runs.map(run => run.exit_code).sorted() == [0, 1]
    expect Peers.writes.count(name => name.ends_with(".join")) == 2
  })
}

test "two members can undo a join at once, while a third is still making it" {
  with_three_caves(() => {
    stop_after(1, wrong_join)
    commands = [undo, undo, wrong_join]
    runs = simulate(only: [], () => tasks.map(commands, command => run_command(command)))
    expect runs.all(run => run.exit_code <= 1 and not run.stderr.contains("spoiled"))

    // The join may have started so late that it came after the undo.
    if Record.read(Peers.documents["badger.join"]).round() == 0 {
      expect runs[0].exit_code == 0 and runs[1].exit_code == 0
      expect_as_they_were()
    }

    _ = report_of(undo)
    expect_as_they_were()
  })
}

test "a run of the join stops once an undo has begun, however far that has got" {
  with_three_caves(() => {
    if each(false, true) { run_all([wrong_join, undo]) }

    sequel = each("unfinished", "finished", wrong_join, "badger otter A4=A3")
    writes = each(0..4)
    run = run_overtaken(wrong_join, writes, () => {
      if writes == 0 { stop_after(1, wrong_join) }
      if sequel == "unfinished" { return stop_after(1, undo) }
      _ = report_of(undo)
      if sequel != "finished" { _ = report_of(sequel) }
    })

    expect run.exit_code == 1
    expect run.stderr == "cavejoin: another member has run --undo on badger's join meanwhile\n"
  })
}

test "a run of the undo that another has finished doesn't undo the next join" {
  with_wrong_join(() => {
    next_join = each(none, wrong_join, "badger otter A4=A3")
    run = run_overtaken(undo, each(0..4), () => {
      _ = report_of(undo)
      if next_join is some(command) { _ = report_of(command) }
    })

    if next_join is none {
      expect run.exit_code == 0 and run.stdout.contains(undo_summary.cut_text("Collisions").0)
    } else {
      expect run.exit_code == 1
      expect run.stderr
        == "cavejoin: another member has finished this undo meanwhile, and joined badger again\n"
    }
  })
}
