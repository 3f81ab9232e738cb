// An undo leaves alone the trips that another join has brought into the same cave.
import server/scenarios { Peers }
import ../caves {
  b1, b2, expect_as_they_were, n1, rename_badgers_trips, undo, with_three_caves, with_wrong_join,
  wrong_join,
}
import ../commands { refusal_of, report_of, run_all, stop_after }
import ../fake_archive { FakeArchive }
import ../wording { connected }

with scenarios
with Peers = FakeArchive {}

test "a trip that another join brought is never pulled back" {
  with_wrong_join(() => {
    _ = report_of("mole otter M1=badger_A1")
    if each(false, true) { Peers.strip_record("mole.join", [:history, :checksum]) }
    Peers.save("a.trip", n1)
    expect refusal_of(undo)
      == "m1.trip came into otter from mole, but it shares badger_A1 with b1.trip, {connected}"
  })
}

test "a join that's been undone has brought no trips" {
  with_wrong_join(() => {
    _ = report_of("mole otter M1=badger_A1")
    _ = report_of("--undo mole otter M1=badger_A1")
    Peers.save("m1.trip", n1)
    expect report_of(undo).contains("Later trips moved: m1.trip\n")
  })
}

test "a cave that was joined at one of the remaining cave's stations stays there" {
  with_wrong_join(() => {
    station = each("A1", "A2")
    stop_after(1, "mole otter M1={station}")
    expect refusal_of(undo)
      == "mole.join shows a join that has to be finished first: mole otter M1={station}"

    _ = report_of("mole otter M1={station}")
    if each(false, true) { Peers.strip_record("mole.join", [:history, :checksum]) }
    expect report_of(undo).contains("Length of otter: 7 m (3 measurements in 2 trips)\n")
    expect_as_they_were()
    expect Peers.documents["m1.trip"] == "*cave otter\n{station} mole_M2 4 0\n"
  })
}

test "a later trip isn't taken for one that an earlier join with no history brought" {
  with_three_caves(() => {
    _ = report_of("mole otter M1=A1")
    Peers.strip_record("mole.join", [:history, :checksum])
    _ = report_of("badger otter A1=A1 A4=mole_M2")
    Peers.save("n1.trip", "*cave otter\nbadger_A2 A1 1 0\nA1 mole_M2 4 0\n")
    _ = report_of("--undo badger otter A1=A1 A4=mole_M2")
    expect Peers.documents["n1.trip"] == "*cave badger\nA2 A1 1 0\nA1 A4 4 0\n"
  })
}

test "a trip that two joins have moved belongs to the later one" {
  with_wrong_join(() => {
    Peers.save("b2.trip", "*cave mole\nM1 M3 1 0\n")
    _ = report_of("mole otter M1=A2")
    _ = report_of(undo)
    expect Peers.documents["b2.trip"] == "*cave otter\nA2 mole_M3 1 0\n"

    Peers.save("b2.trip", b2)
    _ = report_of(wrong_join)
    _ = report_of(undo)
    expect_as_they_were()
  })
}

test "a trip belongs to the later of two joins, even if the earlier one's were renamed" {
  with_wrong_join(() => {
    rename_badgers_trips()
    Peers.save("b2.trip", "*cave mole\nM1 M3 1 0\n")
    run_all(["mole otter M1=A2", undo])
    expect Peers.documents["b2.trip"] == "*cave otter\nA2 mole_M3 1 0\n"
    expect Peers.documents["b8.trip"] == b1 and Peers.documents["b9.trip"] == b2
  })
}
