// The names that a join gives, and what they mean if a member uses them too.
import server/scenarios { Peers, run_command }
import ../caves { join, right_join, with_odd_readings, with_twin_caves }
import ../clubs { Club, Turn, is_stopped, run_join }
import ../commands { refusal_of, stop_after }
import ../fake_archive { FakeArchive }
import ../main { with_archive }
import ../model
import ../notebooks { Few, Label }
import ../wording { collided, expect_true_report, name_in_use }

with scenarios
with Peers = FakeArchive {}

// ## Names that are in use

test "a prefixed name that's in use by chance is refused, but only if a station needs it" {
  with_twin_caves(() => {
    Peers.save("o2.trip", "*cave otter\nA4 badger_A1 1 0\n")
    expect refusal_of(right_join) == name_in_use("A1", "o2.trip")

    Peers.save("o2.trip", "*cave otter\nA4 badger_A9 1 0\n")
    expect run_command(right_join).exit_code == 0
  })
}

test "a name that another member takes first isn't used" {
  with_odd_readings(() => {
    Peers.schedule(0, "o2.trip", "*cave otter\nA3 badger_A1 1 000\n")
    run = run_command(join)
    expect run.exit_code == 1 and Peers.writes.is_empty()
    expect run.stderr.contains(name_in_use("A1", "o2.trip"))
    expect run.stdout == collided("o2.trip", "badger.join")
  })
}

// ## Names that are written midway in the old cave

test "a saved new name in a trip of the old cave means its station, and isn't a name change" {
  with_twin_caves(() => {
    stop_after(2, right_join)
    Peers.save("b3.trip", "*cave badger\nbadger_A1 A7 3 0\n")
    run = run_command(right_join)
    expect Peers.documents["b3.trip"] == "*cave otter\nbadger_A1 badger_A7 3 0\n"
    expect run.exit_code == 0
    expect run.stdout == """
      Joined badger into otter.
      Name changes:
        badger A4 -> A3
        badger A1 -> badger_A1
        badger A2 -> badger_A2
        badger A3 -> badger_A3
        badger A7 -> badger_A7
      Combined length: 31 m (7 measurements in 4 trips)
      Collisions: none

      """
  })
}

test "a prefixed name that the old cave had before the join is a station of its own" {
  with_twin_caves(() => {
    Peers.save("b3.trip", "*cave badger\nbadger_A1 A7 3 0\n")
    if each(false, true) { stop_after(2, right_join) }
    expect run_command(right_join).exit_code == 0
    expect Peers.documents["b3.trip"] == "*cave otter\nbadger_badger_A1 badger_A7 3 0\n"
  })
}

test "a new name that the record doesn't list yet is a station of its own" {
  with_twin_caves(() => {
    stop_after(2, right_join)
    Peers.save("b3.trip", "*cave badger\nA7 badger_A7 3 0\n")
    if each(false, true) { stop_after(1, right_join) }
    expect run_command(right_join).exit_code == 0
    expect Peers.documents["b3.trip"] == "*cave otter\nbadger_A7 badger_badger_A7 3 0\n"
  })
}

test "a name that a match gives only means its station if it has the old cave's prefix" {
  with_twin_caves(() => {
    (name, converted) =
      each(("badger_X", "badger_X"), ("X", "badger_X"), ("mole_X", "badger_mole_X"))
    Peers.save("o2.trip", "*cave otter\nA4 {name} 1 0\n")
    Peers.check_writes_as_join("A4={name}")
    stop_after(2, "badger otter A4={name}")
    Peers.save("b3.trip", "*cave badger\n{name} A7 3 0\n")
    expect run_command("badger otter A4={name}").exit_code == 0
    expect Peers.documents["b3.trip"] == "*cave otter\n{converted} badger_A7 3 0\n"
  })
}

test "a measurement from a station's old name to its new one stops the join until it's corrected" {
  with_twin_caves(() => {
    stop_after(2, right_join)
    Peers.save("b3.trip", "*cave badger\nA1 badger_A1 3 0\n")
    expect refusal_of(right_join)
      == "both ends of the measurement from A1 to badger_A1 in b3.trip, line 2 are one station, as "
        + "badger.join shows"

    Peers.save("b3.trip", "*cave badger\nA2 badger_A1 3 0\n")
    expect run_command(right_join).exit_code == 0
  })
}

test "whichever names a member uses midway in the old cave, each keeps its meaning" (
  club: Club,
  stop: Turn,
  legs: Few<(Label, Label)>,
) {
  with_archive(() => {
    matches = club.stock()
    if not is_stopped(stop, matches) { return }

    lines = legs.map(((from, to)) => "{from.text} {to.text} 1 0\n")
    Peers.save("added.trip", "*cave badger\n{lines.join("")}")
    (before, writes) = (copy Peers.documents, copy Peers.writes)
    run = run_join(matches)
    if model.is_refused(before, matches) {
      expect run.exit_code == 1 and Peers.writes == writes
      return
    }

    expect run.exit_code == 0
    model.expect_one_cave(Peers.documents)
    model.expect_same_stations(before, Peers.documents, matches)
    expect_true_report(run.stdout)
  })
}
