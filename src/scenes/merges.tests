// An undo is refused if a later join has merged one of its stations with another.
import server/scenarios { Peers, run_command }
import ../caves {
  b1, b2, expect_as_they_were, rename_badgers_trips, right_join, undo, with_three_caves, wrong_join,
}
import ../clubs { Den, join_mole_into }
import ../commands { expect_unchanged, overlooking, refusal_of, report_of, run_all, stop_after }
import ../fake_archive { FakeArchive }
import ../main { with_archive }
import ../model
import ../notebooks { Few }
import ../record { Record }
import ../wording { connected }

with scenarios
with Peers = FakeArchive {}

const double_join = "badger otter A1=A1 A4=A3"
const merging_join = "mole otter M1=A1 M1=A3"

fn merged(command: Str, dropped: Str, kept: Str) -> Text {
  "this join can't be undone: {command} has merged {dropped} with {kept}, so the notes no longer "
    + "say which station was which"
}

test "a join's record lists the joins that it found, and still does once it's resumed" {
  with_three_caves(() => {
    _ = report_of(merging_join)
    stop_after(2, right_join)
    _ = report_of(right_join)
    mole = Record.read(Peers.documents["mole.join"])
    badger = Record.read(Peers.documents["badger.join"])
    expect mole.history?.earlier_joins == []
    expect badger.history?.earlier_joins == [mole.fingerprint()]
  })
}

test "the checksum of a join that found another, and of its undo, is the same in every release" {
  with_three_caves(() => {
    run_all(["mole otter M1=A1", wrong_join])
    expect Record.read(Peers.documents["badger.join"]).checksum
      == "73ac429aa1af9660ea5a8ee65c7798ecfa32226f848be55f99e848fe7714cec3"

    Peers.save("n1.trip", "*cave otter\nbadger_A1 badger_A5 3 0\n")
    stop_after(1, undo)
    expect Record.read(Peers.documents["badger.join"]).checksum
      == "61fe856b72cf9252e5974c49f8f4324511085d7a2af4cd87c9be7bf32895364b"
  })
}

// ## Merges that stop an undo

test "a station that a later join has merged with a matched one isn't given that one's old name" {
  with_three_caves(() => {
    Peers.save("z.trip", "*cave otter\nA3 z 1 0\n")
    _ = report_of("badger otter A4=z")
    _ = report_of("mole otter M1=badger_A1 M1=z")
    expect refusal_of("--undo badger otter A4=z")
      == "this join can't be undone: mole otter M1=badger_A1 M1=z has merged badger_A1 with z, so "
        + "the notes no longer say which station was which"
  })
}

test "a later merge stops an undo, though it kept the matched station's name" {
  with_three_caves(() => {
    _ = report_of(right_join)
    if each(true, false) { Peers.save("n1.trip", "*cave otter\nbadger_A1 A1 3 0\n") }
    _ = report_of(merging_join)
    expect refusal_of("--undo {right_join}") == merged(merging_join, "A1", "A3")
  })
}

test "a later merge is named, whichever station it merged with one of the join's" {
  with_three_caves(() => {
    Peers.save("o1.trip", "*cave otter\ns1 s2 1 0\n")
    _ = report_of("badger otter A4=s2")
    Peers.save("n1.trip", "*cave otter\nbadger_A1 badger_A5 3 0\n")
    (dropped, kept) =
      each(("badger_A5", "s2"), ("badger_A1", "badger_A3"), ("badger_A2", "badger_A5"))
    command = "mole otter M1={dropped} M1={kept}"
    _ = report_of(command)
    expect refusal_of("--undo badger otter A4=s2") == merged(command, dropped, kept)
  })
}

test "a later merge is named ahead of a name that's needed" {
  with_three_caves(() => {
    _ = report_of(right_join)
    Peers.save("n1.trip", "*cave otter\nbadger_A1 A4 3 0\n")
    expect refusal_of("--undo {right_join}").starts_with("A4 in n1.trip would go back to badger")

    _ = report_of(merging_join)
    expect refusal_of("--undo {right_join}") == merged(merging_join, "A1", "A3")
  })
}

test "a later merge stops an undo, though its cave had been joined and undone before" {
  with_three_caves(() => {
    run_all(["mole otter M1=A2", double_join, "--undo mole otter M1=A2"])
    if each(false, true) { rename_badgers_trips() }
    if each(false, true) { Peers.remove("mole.join") }
    _ = report_of(merging_join)
    expect refusal_of("--undo {double_join}") == merged(merging_join, "A1", "A3")
  })
}

test "a later merge stops an undo, though the trips were renamed or its record has no history" {
  with_three_caves(() => {
    has_no_history = each(false, true)
    _ = report_of(double_join)
    if not has_no_history { rename_badgers_trips() }
    _ = report_of(merging_join)
    if has_no_history { Peers.strip_record("mole.join", [:history, :checksum]) }
    expect refusal_of("--undo {double_join}") == merged(merging_join, "A1", "A3")
  })
}

test "a later merge stops an undo, though the same command was run before the join too" {
  with_three_caves(() => {
    run_all([merging_join, right_join])
    Peers.remove("mole.join")
    Peers.save("m2.trip", "*cave mole\nM1 M3 1 0\n")
    Peers.save("n1.trip", "*cave otter\nbadger_A1 A1 3 0\n")
    _ = report_of(merging_join)
    expect refusal_of("--undo {right_join}") == merged(merging_join, "A1", "A3")
  })
}

// ## Merges that don't

test "a merge that was made before the join doesn't stop its undo" {
  with_three_caves(() => {
    _ = report_of(merging_join)
    if each(false, true) { Peers.strip_record("mole.join", [:history, :checksum]) }
    if each(false, true) { Peers.rename("m1.trip", "m9.trip") }
    before = copy Peers.documents
    run_all([right_join, "--undo {right_join}"])
    expect_unchanged(before)
  })
}

test "a name that an earlier join merged away, and that's in use again, doesn't stop an undo" {
  with_three_caves(() => {
    join_mole_into("otter")
    Peers.save("o2.trip", "*cave otter\na b 1 0\n")
    _ = report_of("badger otter A4=a")
    _ = report_of("--undo badger otter A4=a")
    expect_as_they_were()
  })
}

// Mole's join frees the name s1, and a new station that goes back has it.
fn with_reused_name(scene: fn()) {
  with_three_caves(() => {
    Peers.save("o1.trip", "*cave otter\ns1 s2 1 0\ns2 s3 2 0\n")
    run_all(["badger otter A4=s2", "mole otter M1=s1 M1=s3"])
    Peers.save("n1.trip", "*cave otter\nbadger_A1 s1 3 0\n")
    scene()
  })
}

test "an interrupted undo finishes, though a new station has a name that a later join merged away" {
  with_reused_name(() => {
    command = "--undo badger otter A4=s2"
    if each(none, 0, 1, 2, 3, 4) is some(writes) {
      stop_after(writes, command)
    } else {
      Peers.schedule(Peers.writes.size + 2, "v.trip", "*cave vole\nV1 V2 1 0\n")
    }

    expect report_of(command) == """
      Took badger back out of otter.
      Name changes:
        otter s2 -> A4
        otter badger_A1 -> A1
        otter badger_A2 -> A2
        otter badger_A3 -> A3
      Later trips moved: n1.trip
      Length of badger: 25 m (4 measurements in 3 trips)
      Length of otter: 7 m (3 measurements in 2 trips)
      Collisions: none

      """
    expect Peers.documents["n1.trip"] == "*cave badger\nA1 s1 3 0\n"
  })
}

// ## Records that lack `earlier_joins`

const order_unknown = ". An earlier release's records don't show which of the two joins came first"

test "a join that lists no earlier ones is undone if its trips show that the merge came first" {
  with_three_caves(() => {
    change = each("none", "undone before", "m1.trip", "o1.trip")
    if change == "undone before" { run_all(["mole otter M1=A2", "--undo mole otter M1=A2"]) }
    _ = report_of(merging_join)
    if change.ends_with(".trip") { Peers.rename(change, "renamed.trip") }
    before = model.words_on(Peers.documents)
    _ = report_of(right_join)
    Peers.strip_every_record([:earlier_joins])

    if each(false, true) { stop_after(2, "--undo {right_join}") }
    _ = report_of("--undo {right_join}")
    expect model.words_on(Peers.documents) == before
  })
}

test "a join that lists no earlier ones isn't undone if the merge may have come later" {
  with_three_caves(() => {
    was_undone = each(false, true)
    if was_undone { _ = report_of("mole otter M1=A2") }
    _ = report_of(double_join)
    if was_undone { _ = report_of("--undo mole otter M1=A2") }

    disguise = each("none", "record removed", "renamed back", "no history")
    rename_badgers_trips()
    if disguise == "record removed" { Peers.remove("mole.join") }
    _ = report_of(merging_join)
    if disguise == "no history" { Peers.strip_record("mole.join", [:history, :checksum]) }
    if disguise == "renamed back" {
      Peers.rename("b8.trip", "b1.trip")
      Peers.rename("b9.trip", "b2.trip")
    }

    Peers.strip_every_record([:earlier_joins])
    expect refusal_of("--undo {double_join}") == merged(merging_join, "A1", "A3") + order_unknown
  })
}

test "nothing shows that a merge with no history came before a join that lists no earlier ones" {
  with_three_caves(() => {
    run_all([merging_join, right_join])
    Peers.strip_record("mole.join", [:history, :checksum])
    Peers.strip_every_record([:earlier_joins])
    expect refusal_of("--undo {right_join}") == merged(merging_join, "A1", "A3") + order_unknown
  })
}

fn begin_undo_despite_merge(command: Str, writes: Int) {
  overlooking("mole.join", () => stop_after(writes, "--undo {command}"))
  Peers.strip_every_record([:earlier_joins])
}

test "an undo that was begun in spite of a merge finishes, if that has changed none of its trips" {
  with_three_caves(() => {
    run_all(each([right_join, merging_join], [merging_join, right_join]))
    if each(false, true) { Peers.strip_record("mole.join", [:history, :checksum]) }
    begin_undo_despite_merge(right_join, each(1..4))
    _ = report_of("--undo {right_join}")
    expect Peers.documents["b1.trip"] == b1 and Peers.documents["b2.trip"] == b2
  })
}

test "an undo that was begun in spite of a merge is refused, if it may give two stations one name" {
  with_three_caves(() => {
    command = each(double_join, right_join)
    _ = report_of(command)
    if command == right_join { Peers.save("n1.trip", "*cave otter\nbadger_A1 A1 3 0\n") }
    _ = report_of(merging_join)
    begin_undo_despite_merge(command, each(1..4))
    expect refusal_of("--undo {command}") == merged(merging_join, "A1", "A3")
  })
}

// ## Generated histories

// The stations that other caves may be joined at. Badger's join matches p and q, and gives the name
// badger_a. The rest are otter's own.
type Peg = r | badger_x | s | p | q | badger_a

type Guest = mole | stoat

// What the club may do before badger's join, or after it.
type Deed =
  | merge(Guest, Peg, Peg, is_name_reused: Bool, has_no_history: Bool)
  | join_or_undo(Guest)
  | survey(Peg, Peg)
  | rename_trips(Den)

const peg_join = "badger otter b=p c=q"
const peg_undo = "--undo badger otter b=p c=q"

fn with_pegs(scene: fn()) {
  Peers.save("badger1.trip", "*cave badger\na b 1 0\n")
  Peers.save("badger2.trip", "*cave badger\na c 2 0\n")
  Peers.save("otter.trip", "*cave otter\no p 1 0\no q 1 0\no r 1 0\no s 1 0\no badger_x 1 0\n")
  for guest in Guest.all {
    Peers.save("{guest.name}.trip", "*cave {guest.name}\ng h 4 0\n")
  }

  with_archive(scene)
}

// Returns the command, if it has merged a station that badger's join matches or renames. One that's
// refused changes nothing, which is as good a deed as any.
fn Deed.happen(self) -> Text? {
  match self {
    :merge(guest, a, b, is_name_reused, has_no_history) => {
      command = "{guest.name} otter g={a.name} g={b.name}"
      if not run_command(command).stdout.starts_with("Joined") { return none }
      if has_no_history {
        Peers.strip_record("{guest.name}.join", [:history, :checksum])
      }

      (dropped, kept) = if a.name < b.name { (a, b) } else { (b, a) }
      if is_name_reused { _ = Deed.survey(:badger_a, dropped).happen() }
      if a != b and [a, b].any(peg => peg is :p | :q | :badger_a) {
        return "{guest.name} otter g={dropped.name} g={kept.name}"
      }
    }
    :join_or_undo(guest) => {
      command = "{guest.name} otter g=o"
      if not run_command(command).stdout.starts_with("Joined") {
        _ = run_command("--undo {command}")
      }
    }
    :survey(from, to) => {
      Peers.save("later{Peers.revision}.trip", "*cave otter\n{from.name} {to.name} 8 0\n")
    }
    :rename_trips(den) => for name in Peers.documents.keys() {
      if name.starts_with(den.name) and name.ends_with(".trip") {
        Peers.rename(name, "{name}.trip")
      }
    }
  }

  none
}

test "whatever followed the join, an undo that would have finished does so after a failure" (
  deeds: Few<Deed>,
) {
  with_pegs(() => {
    _ = report_of(peg_join)
    for deed in deeds { _ = deed.happen() }

    (start, count) = (copy Peers.documents, Peers.writes.size)
    unbroken = run_command(peg_undo)
    (end, writes) = (copy Peers.documents, Peers.writes.size - count)
    for stop in 0..writes {
      Peers.replace_all(start)
      stop_after(stop, peg_undo)
      expect run_command(peg_undo) == unbroken and Peers.documents == end
    }
  })
}

test "whatever the club has done, an undo is refused just for the merges that followed its join" (
  before: Few<Deed>,
  after: Few<Deed>,
) {
  with_pegs(() => {
    own = ["badger1.trip", "badger2.trip"].map(name => copy Peers.documents[name])
    for deed in before { _ = deed.happen() }

    // The join needs the name badger_a, and stations called p and q.
    for name in Peers.documents.keys().filter(name => name.ends_with(".trip")) {
      Peers.save(name, Peers.documents[name].replace("badger_a", "o"))
    }

    Peers.save("otter2.trip", "*cave otter\no p 1 0\no q 1 0\n")
    _ = report_of(peg_join)

    merges = after.filter_map(deed => deed.happen())
    if not merges.is_empty() {
      reason = refusal_of(peg_undo)
      expect merges.any(command => reason.starts_with("this join can't be undone: {command} has"))

      // With less to go on, it may name an earlier merge, but it still mustn't go ahead.
      Peers.strip_every_record([:earlier_joins])
      expect refusal_of(peg_undo).contains(" has merged ")
      return
    }

    run = run_command(peg_undo)
    if run.exit_code == 0 {
      expect own.all(notes => Peers.documents.values().has(notes))
    } else {
      is_emptied = not Peers.documents.has("otter.trip") and run.stderr.contains("with no trips")
      expect run.exit_code == 1 and (is_emptied or run.stderr.contains(connected))
    }
  })
}
