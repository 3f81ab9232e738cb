// A scene runs the real main against a fake archive, on a simulated network. These are about the
// command line and the settings, and scenes/ has a file for each other subject.
import server/scenarios { Peers, peer_address, run_command, set_peer }
import ./caves { join, with_odd_readings }
import ./fake_archive { FakeArchive }

with scenarios
with Peers = FakeArchive {}

pub fn with_archive(scene: fn()) {
  settings: [Str] = ["ARCHIVE_URL={peer_address("archive")}", "ARCHIVE_TOKEN=placeholder-token"]
  scenarios.run(main, autostart: false, settings: settings, scene)
}

test "a wrong command line or setting exits with 2" {
  with_odd_readings(() => {
    for arguments in [
      "",
      "badger otter",
      "badger badger A1=A2",
      "badger otter A3",
      "badger otter A3=",
      "badger otter A3=A1=A2",
      "../badger otter A3=A1",
      "ARCHIVE_URL=nonsense {join}",
    ] {
      expect run_command(arguments).exit_code == 2
    }

    expect Peers.writes.is_empty()
  })
}

test "an archive that refuses or fails exits with 3" {
  with_odd_readings(() => {
    status = each(401, 404, 500)
    set_peer("archive", :status(status))
    run = run_command(join)
    expect run.exit_code == 3 and run.stderr.contains("can't list the archive")
    expect run.stderr.contains("{status}") and not run.stderr.contains("placeholder-token")
  })
}
