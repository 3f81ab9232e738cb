// Documents that look like trips of either cave, and would be left behind.
import server/scenarios { Peers, run_command }
import ../caves { right_join, with_twin_caves }
import ../commands { refusal_of }
import ../fake_archive { FakeArchive }
import ../model
import ../notebooks { Scrapbook }

with scenarios
with Peers = FakeArchive {}

test "a trip whose cave is only nearly one of the two stops the join, until it's joined too" {
  with_twin_caves(() => {
    Peers.save("b3.trip", "*cave Badger\nA1 A7 3 0\n")
    expect refusal_of(right_join)
      == "b3.trip is in a cave called Badger, which differs from badger only in letter case"

    Peers.turn_model_off()
    expect run_command("Badger badger A1=A1").exit_code == 0
    expect run_command(right_join).exit_code == 0
    expect Peers.documents["b3.trip"] == "*cave otter\nbadger_A1 badger_Badger_A7 3 0\n"
  })
}

test "a section for either cave in another cave's trip stops the join, unless it's a comment" {
  with_twin_caves(() => {
    Peers.save("x.trip", "*cave mole\nM1 M2 4 0\n*cave badger\nA1 A7 3 0\n")
    expect refusal_of(right_join)
      == "x.trip, line 3: a section for badger in a trip of mole would be left behind. Give it a "
        + "trip of its own"

    Peers.save("x.trip", "*cave mole\nM1 M2 4 0\n; *cave badger\nA1 A7 3 0\n")
    expect run_command(right_join).exit_code == 0
  })
}

test "a document whose name ends in .trip in another letter case stops the join" {
  with_twin_caves(() => {
    Peers.save("DIG.TRIP", each("*cave badger\nA1 A7 3 0\n", "*cave mole\n", ""))
    expect refusal_of(right_join)
      == "DIG.TRIP isn't read as a trip unless its name ends in .trip, in lower case. Rename it"
  })
}

test "a near miss that turns up midway leaves the aliases in force until it's corrected" {
  with_twin_caves(() => {
    (name, notes) = each(
      ("b3.trip", "*cave OTTER\n"),
      ("x.trip", "*cave mole\n*cave Otter\n"),
      ("dig.Trip", "*cave badger\n"),
    )
    Peers.schedule(each(1..=3), name, "{notes}")
    run = run_command(right_join)
    expect run.exit_code == 1 and run.stderr.starts_with("cavejoin: {name}")
    expect not model.is_finished(Peers.documents)

    Peers.remove(name)
    expect run_command(right_join).exit_code == 0
  })
}

test "what looks like a trip of either cave is joined or refused, and never left behind" (
  scraps: Scrapbook,
) {
  with_twin_caves(() => {
    (name, text) = (scraps.name(), scraps.text())
    Peers.save(name, text)
    lines = model.lines_naming_either_cave(text)

    if name.lower_ascii() != "scraps.trip" or (name == "scraps.trip" and lines.is_empty()) {
      expect run_command(right_join).exit_code == 0 and Peers.documents[name] == text
    } else if not model.is_trip_of_either_cave(name, text) {
      reason = refusal_of(right_join)
      is_later = name == "scraps.trip" and model.lines_naming_either_cave(scraps.start()).is_empty()
      expect reason.starts_with(if is_later { "{name}, line {lines[0]}: " } else { "{name} " })
    } else if not scraps.pasted.is_empty() {
      expect refusal_of(right_join).starts_with("{name}, line ")
    } else {
      exit_code = if model.is_refused(Peers.documents, "A4=A3") { 1 } else { 0 }
      expect run_command(right_join).exit_code == exit_code
      if exit_code == 0 { model.expect_one_cave(Peers.documents) }
    }
  })
}
