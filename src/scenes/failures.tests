// The archive or the network fails, and the same command is run again.
import server/scenarios { Peers, run_command, wait }
import ../caves {
  expect_as_they_were, expect_joined, join, n1, summary, undo, with_odd_readings, with_three_caves,
  with_wrong_join, wrong_join,
}
import ../clubs { Club, Turn, run_join }
import ../commands { failing_after, refusal_of, report_of, stop_after }
import ../fake_archive { FakeArchive }
import ../main { with_archive }
import ../model
import ../wording { names_back, took_back, undo_summary }

with scenarios
with Peers = FakeArchive {}

// ## Joins

test "whatever fails, running it again finishes the join, and no write is made twice" {
  with_odd_readings(() => {
    run = simulate(() => run_command(join))
    if run.exit_code == 0 {
      expect run.stdout == "Joined badger into otter.\n{summary}"
      expect_joined()
    }

    expect run_command(join).stdout.ends_with(summary)
    wait(1m)  // Any write that was held up arrives in this time.
    expect_joined()
  })
}

test "whatever fails, another member's edit isn't lost" {
  with_odd_readings(() => {
    Peers.schedule(2, "b2.trip", "*cave badger\nA2 A3 3.15 N45E\n")
    _ = simulate(() => run_command(join))
    expect run_command(join).exit_code == 0
    wait(1m)
    expect Peers.documents["b2.trip"] == "*cave otter\nbadger_A2 A1 3.15 N45E\n"
  })
}

test "a stopped join saves its record again for a new trip, and a dry run shows that trip" {
  with_three_caves(() => {
    stop_after(2, wrong_join)
    Peers.save("b3.trip", "*cave badger\nA4 A7 3 0\n")
    expect report_of("--dry-run {wrong_join}") == """
      Would join badger into otter. Nothing was changed.
      Name changes:
        badger A4 -> A2
        badger A1 -> badger_A1
        badger A2 -> badger_A2
        badger A3 -> badger_A3
        badger A7 -> badger_A7
      Combined length: 28 m (6 measurements in 4 trips)
      Collisions: none

      """
    expect Peers.writes.size == 2

    _ = report_of(wrong_join)
    expect Peers.writes[2..] == ["badger.join", "b2.trip", "b3.trip", "badger.join"]
  })
}

test "a join that's stopped at any write ends as it would have, once it's run again" (
  club: Club,
  stop: Turn,
) {
  with_archive(() => {
    matches = club.stock()
    if model.is_refused(Peers.documents, matches) { return }
    preview = run_join("--dry-run {matches}")

    stopped = failing_after(Int(stop), () => run_join(matches))
    expect stopped.exit_code == if model.is_finished(Peers.documents) { 0 } else { 3 }

    run = run_join(matches)
    expect run.exit_code == 0 and run.stdout.lines()[1..] == preview.stdout.lines()[1..]
    model.expect_one_cave(Peers.documents)

    // Only the record is written twice.
    expect Set.of(Peers.writes).size == Peers.writes.size - 1
  })
}

// ## Undos

test "an undo that fails at any write keeps the join out, and is finished by running it again" {
  with_wrong_join(() => {
    joined = copy Peers.documents
    stop_after(each(1..4), undo)
    model.expect_same_stations(joined, Peers.documents, "")
    expect refusal_of(wrong_join)
      == "badger.join shows an undo that has to be finished first: {undo}"
    expect report_of(undo) == took_back + undo_summary
    expect_as_they_were()
  })
}

test "whatever fails, running it again finishes the undo, and no write is made twice" {
  with_wrong_join(() => {
    Peers.save("n1.trip", n1)
    preview = report_of("--dry-run {undo}")
    run = simulate(() => run_command(undo))
    if run.exit_code == 0 {
      expect run.stdout == took_back + (preview.cut('\n').1 else "")
    }

    _ = report_of(undo)
    wait(1m)  // Any write that was held up arrives in this time.
    expect_as_they_were()
    expect Peers.writes[4..] == ["badger.join", "b1.trip", "b2.trip", "n1.trip", "badger.join"]
  })
}

test "an undo whose last reply is lost still gives its whole report" {
  with_wrong_join(() => {
    Peers.save("n1.trip", "*cave otter\nbadger_A1 badger_A5 3 0\nbadger_A5 X1 1.5 0\n")
    Peers.lose_reply(Peers.writes.size + 5)
    expect report_of(undo) == took_back + names_back + """
        otter badger_A5 -> A5
      Later trips moved: n1.trip
      Length of badger: 26.5 m (5 measurements in 3 trips)
      Length of otter: 3 m (2 measurements in 1 trip)
      Collisions: none

      """
    expect Peers.writes[4..] == ["badger.join", "b1.trip", "b2.trip", "n1.trip", "badger.join"]
  })
}
