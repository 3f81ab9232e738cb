// The record is removed, edited or replaced by an older copy.
import server/scenarios { CommandResult, Peers, run_command }
import ../caves {
  expect_joined, join, right_join, summary, undo, with_odd_readings, with_three_caves,
  with_twin_caves, with_wrong_join, wrong_join,
}
import ../clubs { Club, Spot, Turn, is_stopped, run_join, run_undo, with_small_join }
import ../commands { expect_unchanged, failing_after, refusal_of, report_of, stop_after }
import ../fake_archive { FakeArchive, Slip }
import ../main { with_archive }
import ../model
import ../notebooks { Few, Notebook }
import ../wording {
  collided, collision_lines, expect_true_report, name_in_use, took_back, undo_summary,
}

with scenarios
with Peers = FakeArchive {}

// ## Lost during a run

const lost_aliases = "cavejoin: badger.join was removed or spoiled during the join, so passages "
  + "may have come apart. Don't run the command again until you've put it back as it was:\n"

test "a record that's removed midway stops the join, and is printed so that it can be put back" {
  with_odd_readings(() => {
    Peers.schedule_slip(2, :removed)
    run = run_command(join)
    expect run.exit_code == 1 and run.stdout == collided("badger.join", "b2.trip")

    Peers.restore(run.stderr.strip_prefix(lost_aliases) else panic("the record is printed"))
    expect run_command(join) == CommandResult { stdout: "Joined badger into otter.\n{summary}" }
    expect_joined()
  })
}

test "no write is made once a member's slip has cost the record an alias" (
  club: Club,
  added: Notebook?,
  turn: Turn,
  slip: Slip,
) {
  with_archive(() => {
    matches = club.stock()
    Peers.schedule(1, "added.trip", added?.text())  // This may add to the aliases.
    Peers.schedule_slip(1 + Int(turn), slip)
    var run = run_join(matches)
    if Peers.has_lost_aliases {
      record = Peers.saved_record else panic("the join has begun")
      expect run
        == CommandResult { exit_code: 1, stdout: collision_lines(), stderr: lost_aliases + record }

      Peers.restore(record)
      run = run_join(matches)
    }

    if model.is_refused(Peers.documents, matches) {
      expect run.exit_code == 1
      return
    }

    expect run.exit_code == 0
    model.expect_one_cave(Peers.documents)
    expect_true_report(run.stdout)
  })
}

test "a record that's removed or put back to the join's during an undo is printed" {
  with_wrong_join(() => {
    Peers.schedule(6, "badger.join", each(none, copy Peers.documents["badger.join"]))
    run = run_command(undo)
    expect run.exit_code == 1

    message = lost_aliases.replace("during the join", "during the undo")
    Peers.restore(run.stderr.strip_prefix(message) else panic("the record is printed"))
    expect report_of(undo) == took_back + undo_summary
  })
}

// Gives b2.trip this name. The record is removed during the join, and again during its undo, and is
// put back each time just as it was printed.
fn expect_printed_record_works(name: Str) {
  with_three_caves(() => {
    Peers.rename("b2.trip", name)
    start = copy Peers.documents
    for command in [wrong_join, undo] {
      Peers.schedule_slip(Peers.writes.size + 2, :removed)
      run = run_command(command)
      printed = run.stderr.cut('\n').1 else panic("the record is printed")
      expect run.exit_code == 1
      expect printed.chars.all(char => char == '\n' or not char.is_unsafe_to_print())

      Peers.restore(printed)
      _ = report_of(command)
    }

    expect_unchanged(start)
  })
}

test "a printed record can be put back, though a trip's name has a mark that can't be printed" {
  mark = each("\u{200e}", "\u{200f}", "\u{202e}", "\u{2028}", "\u{85}", "\u{7f}")
  expect_printed_record_works("b2{mark}.trip")
}

// ## Edited between two runs

test "an alias that's edited between two runs to name another station is refused" {
  with_odd_readings(() => {
    stop_after(1, join)

    // Otter has an A2 of its own.
    Peers.save("badger.join", Peers.documents["badger.join"].replace("badger_A2", "A2"))
    expect run_command(join).exit_code == 1 and Peers.writes == ["badger.join"]
  })
}

test "an alias that's given a suffix between two runs doesn't part its passage" {
  with_odd_readings(() => {
    stop_after(2, join)

    // b1.trip says badger_A2 by now, and b2.trip still says A2.
    new_name = each("badger_A2_sump", "badger_A2_2")
    Peers.save("badger.join", Peers.documents["badger.join"].replace("badger_A2", new_name))
    expect run_command(join).exit_code == 1 and Peers.writes == ["badger.join", "b1.trip"]
  })
}

test "a record that's changed between two runs is refused, until it's put back" (
  club: Club,
  stop: Turn,
  slip: Slip,
) {
  with_archive(() => {
    matches = club.stock()
    if not is_stopped(stop, matches) { return }

    // With no record, it looks like a join that hasn't begun. The next test is about that.
    record = copy Peers.documents["badger.join"]
    Peers.save("badger.join", slip.applied_to(record) else return)
    if slip != :respaced {
      writes = copy Peers.writes
      run = run_join(matches)
      expect run.exit_code == 1 and Peers.writes == writes
      expect run.stderr.starts_with("cavejoin: badger.join ")
      Peers.restore(record)
    }

    run = run_join(matches)
    expect run.exit_code == 0
    model.expect_one_cave(Peers.documents)
    expect_true_report(run.stdout)
  })
}

// ## Lost between two runs of a join

test "a record that's removed between two runs doesn't part a passage, and a match mends it" {
  with_twin_caves(() => {
    stop_after(2, right_join)
    Peers.remove("badger.join")
    expect refusal_of(right_join) == name_in_use("A3", "b1.trip")

    Peers.check_writes_as_join("A4=A3 A3=badger_A3")
    expect run_command("{right_join} A3=badger_A3").exit_code == 0
    expect Peers.documents["b2.trip"] == "*cave otter\nbadger_A3 A3 7 45\n"
  })
}

test "an older copy of the record doesn't part a passage, and the newer one finishes the join" {
  with_twin_caves(() => {
    stop_after(2, right_join)
    older = copy Peers.documents["badger.join"]
    Peers.save("b3.trip", "*cave badger\nA4 A7 3 0\n")
    Peers.save("b4.trip", "*cave badger\nA7 A8 2 0\n")
    stop_after(3, right_join)
    newer = copy Peers.documents["badger.join"]

    Peers.restore(older)
    expect refusal_of(right_join) == name_in_use("A7", "b3.trip")

    Peers.restore(newer)
    expect run_command(right_join).exit_code == 0
    expect Peers.documents["b4.trip"] == "*cave otter\nbadger_A7 badger_A8 2 0\n"
  })
}

// What can become of the record between two runs, without leaving a sign of an edit.
type Loss = removed | older_copy(added: Few<Notebook>, later_stop: Turn)

test "a join whose record is lost is refused, or ends with the stations that it would have" (
  club: Club,
  stop: Turn,
  loss: Loss,
) {
  with_archive(() => {
    matches = club.stock()
    Peers.save("c.trip", "*cave badger\na c 1 0\n")  // The passage in b.trip goes on here.
    if not is_stopped(stop, matches) { return }
    older = copy Peers.documents["badger.join"]
    if loss is :older_copy(added, later_stop) {
      for at, notebook in added { Peers.save("added{at}.trip", notebook.text()) }
      if not is_stopped(later_stop, matches) { return }
    }

    (intact, writes) = (copy Peers.documents, copy Peers.writes)
    if loss == :removed { Peers.remove("badger.join") } else { Peers.restore(older) }

    run = run_join(matches)
    if run.exit_code != 0 {
      expect run.exit_code == 1 and Peers.writes == writes
      Peers.restore(intact["badger.join"])
      expect run_join(matches).exit_code == 0
    }

    model.expect_one_cave(Peers.documents)
    model.expect_same_stations(intact, Peers.documents, matches)
  })
}

// ## Lost between two runs of an undo

test "an older copy of the undo's record doesn't part a new station, and the newer one finishes" {
  with_wrong_join(() => {
    stop_after(1, undo)
    older = copy Peers.documents["badger.join"]

    // By the older record, a badger_A3 in badger would be its A3.
    short = each("A5", "badger_A3")
    Peers.save("n1.trip", "*cave otter\nbadger_A1 badger_{short} 3 0\n")
    Peers.save("n2.trip", "*cave otter\nbadger_{short} badger_A2 4 0\n")
    stop_after(4, undo)
    newer = copy Peers.documents["badger.join"]

    Peers.restore(older)
    expect refusal_of(undo)
      == "badger_{short} in n2.trip would go back to badger, where {short} in n1.trip may be the "
        + "same station. If badger.join is an older copy, put the record back. Otherwise rename "
        + "the station by hand"

    Peers.restore(newer)
    _ = report_of(undo)
    expect Peers.documents["n1.trip"] == "*cave badger\nA1 {short} 3 0\n"
    expect Peers.documents["n2.trip"] == "*cave badger\n{short} A2 4 0\n"
  })
}

// Saves two trips that meet at this station, and go back whatever the record says of it.
fn save_two_legs_to(spot: Spot, name: Str) {
  for end in ["a", "c"] {
    Peers.save("{name}{end}.trip", "*cave otter\nbadger_{end} {spot.name} 1 0\n")
  }
}

test "an undo whose record is an older copy is refused, or parts no station that goes back" (
  first: Few<Spot>,
  added: Few<Spot>,
) {
  with_small_join(none, _ => {
    for at, spot in first { save_two_legs_to(spot, "first{at}") }
    if failing_after(1, () => run_undo("b=a")).exit_code != 3 { return }
    older = copy Peers.documents["badger.join"]

    for at, spot in added { save_two_legs_to(spot, "added{at}") }
    loop {
      if failing_after(1, () => run_undo("b=a")).exit_code != 3 { return }

      (intact, writes) = (copy Peers.documents, copy Peers.writes)
      Peers.restore(older)
      exit_code = run_undo("b=a").exit_code
      if exit_code == 0 {
        words = model.words_on(Peers.documents)
        for at in 0..added.size {
          expect words["added{at}a.trip"][1][1] == words["added{at}c.trip"][1][1]
        }
      } else {
        expect exit_code == 1 and Peers.writes == writes
      }

      Peers.replace_all(intact)
    }
  })
}
