// These tests run the real main against a fake archive, on a simulated network.
import server/scenarios { CommandResult, Peers, peer_address, run_command, set_peer }
import ./fake_archive { FakeArchive }

with scenarios
with Peers = FakeArchive {}

fn with_archive(scene: fn()) {
  settings: [Str] = ["ARCHIVE_URL={peer_address("archive")}", "ARCHIVE_TOKEN=placeholder-token"]
  scenarios.run(main, autostart: false, settings: settings, scene)
}

fn with_two_caves(scene: fn()) {
  Peers.save("b1.trip", "*cave badger\nA1 A2 12.50 045 -5 ; muddy\n")
  Peers.save("b2.trip", "*cave badger\nA2 A3 003.1 N45E\n")
  Peers.save("o1.trip", "*cave otter\nA1 A2 20 180\nA2 A3 4.25 090\n")
  Peers.save("m1.trip", "*cave mole\nA1 A2 7 000\n")
  with_archive(scene)
}

const join = "badger otter A3=A1"

const summary = """
  Name changes:
    badger A3 -> A1
    badger A1 -> badger_A1
    badger A2 -> badger_A2
  Combined length: 39.85 m (4 measurements in 3 trips)

  """

fn expect_joined() {
  expect Peers.documents["b1.trip"] == "*cave otter\nbadger_A1 badger_A2 12.50 045 -5 ; muddy\n"
  expect Peers.documents["b2.trip"] == "*cave otter\nbadger_A2 A1 003.1 N45E\n"
  expect Peers.documents["badger.join"].contains(`"aliases": []`)
  expect Peers.writes == ["badger.join", "b1.trip", "b2.trip", "badger.join"]
}

test "it joins two caves, and a second run only repeats the report" {
  with_two_caves(() => {
    expect run_command(join) == CommandResult { stdout: "Joined badger into otter.\n{summary}" }
    expect run_command(join)
      == CommandResult { stdout: "badger was already joined into otter.\n{summary}" }
    expect_joined()
  })
}

test "a match that would join both ends of a measurement is refused before any write" {
  with_two_caves(() => {
    run = run_command("badger otter A3=A1 A3=A2")
    expect run.exit_code == 1 and Peers.writes.is_empty()
    expect run.stderr.starts_with(
      "cavejoin: matching A3=A1 and A3=A2 would join both ends of the measurement from A1 to A2 "
        + "in o1.trip, line 2\n"
    )
  })
}

test "a wrong command line or setting exits with 2" {
  with_two_caves(() => {
    for arguments in [
      "",
      "badger otter",
      "badger badger A1=A2",
      "badger otter A3",
      "badger otter A3=",
      "badger otter A3=A1=A2",
      "../badger otter A3=A1",
      "ARCHIVE_URL=nonsense {join}",
    ] {
      expect run_command(arguments).exit_code == 2
    }

    expect Peers.writes.is_empty()
  })
}

test "an archive that refuses or fails exits with 3" {
  with_two_caves(() => {
    status = each(401, 404, 500)
    set_peer("archive", :status(status))
    run = run_command(join)
    expect run.exit_code == 3 and run.stderr.contains("can't list the archive")
    expect run.stderr.contains("{status}") and not run.stderr.contains("placeholder-token")
  })
}
