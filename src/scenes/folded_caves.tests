// A cave has been folded into another, so its survey is somewhere else.
import server/scenarios { CommandResult, Peers, run_command }
import ../caves {
  expect_as_they_were, join, m1, right_join, undo, with_odd_readings, with_twin_caves,
  with_wrong_join, wrong_join,
}
import ../clubs { Club, Den, run_join }
import ../commands { overlooking, refusal_of, repeated_length, report_of, run_all, stop_after }
import ../fake_archive { FakeArchive, Slip }
import ../main { with_archive }
import ../model
import ../notebooks { Few, Shot }
import ../wording { took_back, undo_summary }

with scenarios
with Peers = FakeArchive {}

const not_known = "not known, as otter has been joined into mole"

// ## Joins and undos

test "no join begins into a cave that's been folded away, even if a late trip names it" {
  with_twin_caves(() => {
    expect run_command(right_join).exit_code == 0

    Peers.turn_model_off()
    if each(true, false) { Peers.save("b3.trip", "*cave badger\nA1 A7 3 0\n") }
    expect refusal_of(each("mole badger M1=A7", "otter badger badger_A1=A1"))
      == "badger has been joined into otter, so no cave can be joined into it"
  })
}

test "a join that has begun finishes, even if its cave has been folded away" {
  with_twin_caves(() => {
    expect run_command(right_join).exit_code == 0

    Peers.turn_model_off()
    Peers.save("b3.trip", "*cave badger\nA1 A7 3 0\n")
    overlooking("badger.join", () => stop_after(1, "mole badger M1=A7"))

    expect run_command("mole badger M1=A7").exit_code == 0
    expect Peers.documents["m1.trip"] == "*cave badger\nA7 mole_M2 4 0\n"
  })
}

test "a cave that's been folded away has to be taken back out first" {
  with_wrong_join(() => {
    stop_after(2, "otter mole A1=M1")
    expect refusal_of(undo)
      == "otter.join shows a join that has to be finished first: otter mole A1=M1"
    _ = report_of("otter mole A1=M1")
    expect refusal_of(undo)
      == "otter has been joined into mole. Undo that first: --undo otter mole A1=M1"
    stop_after(2, "--undo otter mole A1=M1")
    expect refusal_of(undo)
      == "otter.join shows an undo that has to be finished first: --undo otter mole A1=M1"
    expect repeated_length(wrong_join) == not_known

    _ = report_of("--undo otter mole A1=M1")
    expect repeated_length(wrong_join) == "25 m (5 measurements in 3 trips)"
    expect report_of(undo) == took_back + undo_summary
    expect_as_they_were()
    expect Peers.documents["m1.trip"] == m1
  })
}

type Event = join(Den, Den) | late_trip(Den)
type Chronicle = List<Event> where it.size <= 6

// Each cave starts with one trip, which is named after it.
fn with_four_caves(scene: fn()) {
  for den in Den.all {
    Peers.save("{den.name}.trip", "*cave {den.name}\nhub end {den.metres} 0\n")
  }

  with_archive(scene)
}

// The cave that holds this one's first trip now.
fn Den.home(self) -> Text { model.cave_in(Peers.documents["{@name}.trip"]) }

fn Den.add_late_trip(self) {
  Peers.save("late{Peers.revision}.trip", "*cave {@name}\nhub late 16 0\n")
}

fn Den.run_join(self, into: Den) -> CommandResult { run_command("{@name} {into.name} hub=hub") }

test "whatever came before it, a join that succeeds leaves its two surveys in one cave" (
  events: Chronicle,
  late_trips: Few<Den>,
  from: Den,
  into: Den,
) {
  with_four_caves(() => {
    for event in events {
      match event {
        :join(a, b) => _ = a.run_join(b)
        :late_trip(den) => den.add_late_trip()
      }
    }

    for den in late_trips { den.add_late_trip() }

    are_both_there = from != into and from.home() == from.name and into.home() == into.name
    if from.run_join(into).exit_code == 0 {
      expect from.home() == into.home()
    } else {
      expect not are_both_there
    }
  })
}

// ## The length that a finished join repeats

test "a second run gives the length of the cave that the joined one has been folded into" {
  with_odd_readings(() => {
    Peers.turn_model_off()
    expect run_command(join).exit_code == 0 and run_command("otter mole A3=A1").exit_code == 0

    run = run_command(join)
    expect run.exit_code == 0
    expect run.stdout.contains(
      "Combined length: 46.85 m (5 measurements in 4 trips), now in mole\n"
    )
  })
}

fn with_badger_in_otter(scene: fn()) {
  with_twin_caves(() => {
    Peers.save("s.trip", "*cave stoat\nS1 S2 0.5 0\n")
    expect run_command(right_join).exit_code == 0
    Peers.turn_model_off()
    scene()
  })
}

test "a finished join follows its survey from cave to cave, and repeats the length there" {
  with_badger_in_otter(() => {
    expect run_command("otter mole A1=M1").exit_code == 0
    expect repeated_length(right_join) == "32 m (7 measurements in 4 trips), now in mole"
    expect run_command("mole stoat M2=S1").exit_code == 0
    expect repeated_length(right_join) == "32.5 m (8 measurements in 5 trips), now in stoat"
  })
}

test "the length isn't known while any of the later joins is unfinished" {
  with_badger_in_otter(() => {
    writes = each(1, 2)
    for later_join in ["otter mole A1=M1", "mole stoat M2=S1"] {
      stop_after(writes, later_join)
      expect repeated_length(right_join) == not_known
      expect run_command(later_join).exit_code == 0
    }
  })
}

test "the length isn't known if a later join only looks finished" {
  with_badger_in_otter(() => {
    expect run_command("otter mole A1=M1").exit_code == 0
    stop_after(2, "mole stoat M2=S1")
    Peers.save("mole.join", Slip.marked_finished.applied_to(Peers.documents["mole.join"]) else "")
    expect repeated_length(right_join) == not_known
  })
}

test "the length isn't known if the joins lead in a circle" {
  with_badger_in_otter(() => {
    expect run_command("otter mole A1=M1").exit_code == 0

    Peers.save("late.trip", "*cave otter\nL1 L2 1 0\n")
    overlooking("otter.join", () => run_all(["mole otter M2=L1"]))

    expect repeated_length(right_join) == not_known
    expect repeated_length("mole otter M2=L1") == not_known
  })
}

test "a trip that can't be read isn't left out of the length in silence" {
  with_badger_in_otter(() => {
    expect run_command("otter mole A1=M1").exit_code == 0
    Peers.save("m2.trip", "*cave mole\nM2 M3 5\n")
    expect refusal_of(right_join)
      == "m2.trip, line 2: expected FROM TO DISTANCE BEARING, but there's no BEARING"
  })
}

// What the club may do once the join has finished.
type Sequel = add_trip(Few<Shot>) | join_stoat_into_otter | join_otter_into_stoat | join_elsewhere

fn Sequel.happen(self) {
  // A join that's refused changes nothing, which is as good a sequel as any.
  match self {
    :add_trip(shots) => {
      legs = shots.map(shot => "{shot.from.text} {shot.to.text} {shot.distance.text} 0\n")
      Peers.save("later{Peers.revision}.trip", "*cave otter\n{legs.join("")}")
    }
    :join_stoat_into_otter => _ = run_command("stoat otter s=end")
    :join_otter_into_stoat => _ = run_command("otter stoat end=s")
    :join_elsewhere => _ = run_command("stoat weasel s=w")
  }
}

test "whatever happens after a join, it reports the length of the cave that has its trips" (
  club: Club,
  sequels: Few<Sequel>,
) {
  with_archive(() => {
    matches = club.stock()
    Peers.save("end.trip", "*cave otter\nend far 1 0\n")
    Peers.save("stoat.trip", "*cave stoat\ns t 2 0\n")
    Peers.save("weasel.trip", "*cave weasel\nw x 4 0\n")
    if run_join(matches).exit_code != 0 { return }

    Peers.turn_model_off()
    for sequel in sequels { sequel.happen() }

    run = run_join(matches)
    home = model.cave_in(Peers.documents["b.trip"])
    var expected = model.length_line(Peers.documents, home)
    if home != "otter" { expected.add(", now in {home}") }
    expect run.exit_code == 0 and run.stdout.ends_with("\n{expected}\nCollisions: none\n")
  })
}
