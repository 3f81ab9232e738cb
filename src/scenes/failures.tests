// The archive or the network fails, and the same command is run again.
import server/scenarios { Peers, run_command, wait }
import ../caves {
  expect_as_they_were, expect_joined, join, n1, summary, undo, with_odd_readings, with_wrong_join,
  wrong_join,
}
import ../clubs { Club, Turn, run_join }
import ../commands { failing_after, refusal_of, report_of, stop_after }
import ../fake_archive { FakeArchive }
import ../main { with_archive }
import ../model
import ../wording { took_back, undo_summary }

with scenarios
with Peers = FakeArchive {}

// ## Joins

test "whatever fails, running it again finishes the join, and no write is made twice" {
  with_odd_readings(() => {
    run = simulate(() => run_command(join))
    if run.exit_code == 0 {
      expect run.stdout == "Joined badger into otter.\n{summary}"
      expect_joined()
    }

    expect run_command(join).stdout.ends_with(summary)
    wait(1m)  // Any write that was held up arrives in this time.
    expect_joined()
  })
}

test "whatever fails, another member's edit isn't lost" {
  with_odd_readings(() => {
    Peers.schedule(2, "b2.trip", "*cave badger\nA2 A3 3.15 N45E\n")
    _ = simulate(() => run_command(join))
    expect run_command(join).exit_code == 0
    wait(1m)
    expect Peers.documents["b2.trip"] == "*cave otter\nbadger_A2 A1 3.15 N45E\n"
  })
}

test "a join that's stopped at any write ends as it would have, once it's run again" (
  club: Club,
  stop: Turn,
) {
  with_archive(() => {
    matches = club.stock()
    if model.is_refused(Peers.documents, matches) { return }
    preview = run_join("--dry-run {matches}")

    stopped = failing_after(Int(stop), () => run_join(matches))
    expect stopped.exit_code == if model.is_finished(Peers.documents) { 0 } else { 3 }

    run = run_join(matches)
    expect run.exit_code == 0 and run.stdout.lines()[1..] == preview.stdout.lines()[1..]
    model.expect_one_cave(Peers.documents)

    // Only the record is written twice.
    expect Set.of(Peers.writes).size == Peers.writes.size - 1
  })
}

// ## Undos

test "an undo that fails at any write keeps the join out, and is finished by running it again" {
  with_wrong_join(() => {
    joined = copy Peers.documents
    stop_after(each(1..4), undo)
    model.expect_same_stations(joined, Peers.documents, "")
    expect refusal_of(wrong_join)
      == "badger.join shows an undo that has to be finished first: {undo}"
    expect report_of(undo) == took_back + undo_summary
    expect_as_they_were()
  })
}

test "whatever fails, running it again finishes the undo, and no write is made twice" {
  with_wrong_join(() => {
    Peers.save("n1.trip", n1)
    preview = report_of("--dry-run {undo}")
    run = simulate(() => run_command(undo))
    if run.exit_code == 0 {
      expect run.stdout == took_back + (preview.cut('\n').1 else "")
    }

    _ = report_of(undo)
    wait(1m)  // Any write that was held up arrives in this time.
    expect_as_they_were()
    expect Peers.writes[4..] == ["badger.join", "b1.trip", "b2.trip", "n1.trip", "badger.join"]
  })
}
