// What the command prints, for the scenes of more than one subject.
import server/scenarios { Peers }
import ./fake_archive { FakeArchive }
import ./model

with scenarios
with Peers = FakeArchive {}

// ## Joins

pub fn name_in_use(station: Str, document: Str) -> Text {
  "badger's {station} needs the name badger_{station}, which {document} already uses. If "
    + "badger.join was removed or is an older copy, put the record back. If the two are one "
    + "station and no record stands, add the match {station}=badger_{station}. Otherwise rename "
    + "one of them by hand"
}

pub fn collided(edited: Str, writing: Str) -> Text {
  "Collisions (the other member's edit was kept each time):\n"
    + "  {edited} was edited just before the write to {writing}\n"
}

pub fn collision_lines() -> Text {
  if Peers.collisions.is_empty() { return "Collisions: none\n" }
  "Collisions (the other member's edit was kept each time):\n{Peers.collisions.join("\n")}\n"
}

// Checks all that a finished join prints against what the archive saw.
pub fn expect_true_report(stdout: Str) {
  lines = stdout.lines().map(line => "{line}")
  count = Peers.promised.size
  expect lines[..2] == ["Joined badger into otter.", "Name changes:"]
  expect lines[2..2 + count].sorted() == Peers.promised.sorted()
  expect Set.of(Peers.promised).has_all(Peers.renames)
  expect lines[2 + count] == model.length_line(Peers.documents)
  expect lines[3 + count..].join("\n") == collision_lines().trim_end()
}

// ## Undos

pub const took_back = "Took badger back out of otter.\n"
pub const already_taken_back = "badger was already taken back out of otter.\n"

pub const names_back = """
  Name changes:
    otter A2 -> A4
    otter badger_A1 -> A1
    otter badger_A2 -> A2
    otter badger_A3 -> A3

  """

pub const undo_summary = names_back + """
  Later trips moved: none
  Length of badger: 22 m (3 measurements in 2 trips)
  Length of otter: 3 m (2 measurements in 1 trip)
  Collisions: none

  """

pub const connected = "which goes back to badger. So more than the matches connect the caves"

pub fn expect_true_lengths(stdout: Str) {
  lines = ["badger", "otter"].map(cave => {
    model.length_line(Peers.documents, cave).replace("Combined length", "Length of {cave}")
  })

  expect stdout.contains("\n{lines.join("\n")}\nCollisions")
}
