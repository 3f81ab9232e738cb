// A join whose record has no history, and has a numbered name, which the command no longer picks.
import server/scenarios { Peers, run_command }
import ../caves { right_join, with_twin_caves }
import ../commands { refusal_of, report_of }
import ../fake_archive { FakeArchive }
import ../wording { name_in_use }

with scenarios
with Peers = FakeArchive {}

const numbered_record = `{"from": "badger", "into": "otter", "matches": ["A4=A3"], "aliases": [`
  + `{"cave": "badger", "name": "A4", "new_name": "A3"}, `
  + `{"cave": "badger", "name": "A1", "new_name": "badger_A1_2"}, `
  + `{"cave": "badger", "name": "A2", "new_name": "badger_A2"}, `
  + `{"cave": "badger", "name": "A3", "new_name": "badger_A3"}], "renamed": [], `
  + `"checksum": "9520614b2636df74c0cd41aae93d02a5dc75bfdb5e1d97b6445e9cd150d2cafb"}`

// The join was begun by a release that numbered a name if it was taken, as badger_A1 is.
fn begin_with_numbered_name() {
  Peers.save("o2.trip", "*cave otter\nA4 badger_A1 1 0\n")
  Peers.save("badger.join", numbered_record)
}

test "a join that was begun with a numbered name finishes with it" {
  with_twin_caves(() => {
    begin_with_numbered_name()
    expect run_command(right_join).exit_code == 0
    expect Peers.documents["b1.trip"]
      == "*cave otter\nbadger_A1_2 badger_A2 10 0\nbadger_A2 badger_A3 5 90\n"
  })
}

test "a name that only the record uses so far is in use too" {
  with_twin_caves(() => {
    begin_with_numbered_name()
    Peers.save("b3.trip", "*cave badger\nA1 A1_2 3 0\n")
    expect refusal_of(right_join) == name_in_use("A1_2", "badger.join")
  })
}

test "a numbered new name means its station too, and the name that it avoided doesn't" {
  with_twin_caves(() => {
    begin_with_numbered_name()
    Peers.save("b3.trip", "*cave badger\nbadger_A1_2 badger_A1 3 0\n")
    expect run_command(right_join).exit_code == 0
    expect Peers.documents["b3.trip"] == "*cave otter\nbadger_A1_2 badger_badger_A1 3 0\n"
  })
}

test "an alias that loses its suffix between two runs doesn't merge two stations" {
  with_twin_caves(() => {
    begin_with_numbered_name()
    Peers.save("badger.join", Peers.documents["badger.join"].replace("badger_A1_2", "badger_A1"))
    expect run_command(right_join).exit_code == 1 and Peers.writes.is_empty()
  })
}

test "a join whose record has no history can't be undone, even once it's been finished" {
  with_twin_caves(() => {
    begin_with_numbered_name()
    for _ in 0..2 {
      expect refusal_of("--undo {right_join}")
        == "this join can't be undone: an earlier release began it, and badger.join doesn't say "
          + "which trips it moved"
      _ = report_of(right_join)
    }
  })
}
