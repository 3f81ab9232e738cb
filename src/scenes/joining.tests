// A join with nothing in its way, and the matches and notes that it refuses.
import server/scenarios { CommandResult, Peers, run_command }
import ../caves { expect_joined, join, right_join, summary, with_odd_readings, with_twin_caves }
import ../clubs { Club, run_join }
import ../commands { refusal_of }
import ../fake_archive { FakeArchive }
import ../main { with_archive }
import ../model
import ../wording { expect_true_report }

with scenarios
with Peers = FakeArchive {}

test "it joins two caves, and a second run only repeats the report" {
  with_odd_readings(() => {
    expect run_command(join) == CommandResult { stdout: "Joined badger into otter.\n{summary}" }
    expect run_command(join)
      == CommandResult { stdout: "badger was already joined into otter.\n{summary}" }
    expect_joined()
  })
}

test "a dry run reports or refuses as a real one would, and writes nothing" {
  with_odd_readings(() => {
    expect run_command("--dry-run {join}")
      == CommandResult { stdout: "Would join badger into otter. Nothing was changed.\n{summary}" }
    expect run_command("--dry-run {join} A2=A1").exit_code == 1
    expect Peers.writes.is_empty()
  })
}

test "a match that would join both ends of a measurement is refused before any write" {
  with_odd_readings(() => {
    run = run_command("badger otter A3=A1 A3=A2")
    expect run.exit_code == 1 and Peers.writes.is_empty()
    expect run.stderr
      == "cavejoin: matching A3=A1 and A3=A2 would join both ends of the measurement from A1 to A2 "
        + "in o1.trip, line 2\nThis run changed nothing.\n"
  })
}

test "a line whose bearing is negative is refused, but odd bearings and numbers as names aren't" {
  with_twin_caves(() => {
    Peers.save("b3.trip", "*cave badger\nA1 12.5 045 -5\n")
    expect refusal_of(right_join)
      == "b3.trip, line 2: expected FROM TO DISTANCE BEARING, but BEARING is negative, so a "
        + "station may have been left out"

    Peers.save("b3.trip", "*cave badger\nA1 12.5 4 - -90\n12.5 A9 2 N45E\n")
    run = run_command(right_join)
    expect run.exit_code == 0
    expect run.stdout.contains("Combined length: 34 m (8 measurements in 4 trips)\n")
  })
}

test "a join is refused or carried out just as the model says" (club: Club) {
  with_archive(() => {
    matches = club.stock()
    is_refused = model.is_refused(Peers.documents, matches)
    preview = run_join("--dry-run {matches}")
    expect Peers.writes.is_empty()
    run = run_join(matches)
    if is_refused {
      expect run.exit_code == 1 and run.stdout == "" and Peers.writes.is_empty()
      expect preview == run
      return
    }

    expect run.exit_code == 0
    model.expect_one_cave(Peers.documents)
    expect_true_report(run.stdout)

    // With nobody else at work, each name change that's listed was made in some trip.
    expect Set.of(Peers.promised) == Peers.renames

    // Only the headline differs for a dry run, and for a run after the join has finished.
    for other in [preview, run_join(matches)] {
      expect other.exit_code == 0 and other.stdout.lines()[1..] == run.stdout.lines()[1..]
    }
  })
}
