// The archives that the scenes start from, and the commands that suit them.
import server/scenarios { Peers }
import ./commands { report_of }
import ./fake_archive { FakeArchive }
import ./main { with_archive }
import ./model

with scenarios
with Peers = FakeArchive {}

// ## Three caves, with a right match and a wrong one

pub const b1 = "*cave badger\nA1 A2 10 0\nA2 A3 5 90\n"
pub const b2 = "*cave badger\nA3 A4 7 45\n"
pub const o1 = "*cave otter\nA1 A2 1 0\nA2 A3 2 0\n"
pub const m1 = "*cave mole\nM1 M2 4 0\n"

// A later trip, which carries on from one of badger's stations.
pub const n1 = "*cave otter\nbadger_A1 X1 3 0\n"

// Either join writes badger.join, b1.trip, b2.trip and badger.join, and so does its undo.
pub const right_join = "badger otter A4=A3"
pub const wrong_join = "badger otter A4=A2"
pub const undo = "--undo badger otter A4=A2"

pub fn with_three_caves(scene: fn()) {
  for (name, notes) in [("b1.trip", b1), ("b2.trip", b2), ("o1.trip", o1), ("m1.trip", m1)] {
    Peers.save(name, notes)
  }

  with_archive(scene)
}

// Otter has an A4 too, so each of badger's stations has a namesake. The model checks the right
// join.
pub fn with_twin_caves(scene: fn()) {
  with_three_caves(() => {
    Peers.save("o1.trip", "{o1}A3 A4 3 0\n")
    Peers.check_writes_as_join("A4=A3")
    scene()
  })
}

pub fn with_wrong_join(scene: fn()) {
  with_three_caves(() => {
    _ = report_of(wrong_join)
    scene()
  })
}

pub fn rename_badgers_trips() {
  Peers.rename("b1.trip", "b8.trip")
  Peers.rename("b2.trip", "b9.trip")
}

pub fn expect_as_they_were() {
  expect Peers.documents["b1.trip"] == b1 and Peers.documents["b2.trip"] == b2
  expect Peers.documents["o1.trip"] == o1
  expect model.is_finished(Peers.documents)
}

// ## Caves whose readings are written in several ways

// The model checks `join`.
pub fn with_odd_readings(scene: fn()) {
  Peers.save("b1.trip", "*cave badger\nA1 A2 12.50 045 -5 ; muddy\n")
  Peers.save("b2.trip", "*cave badger\nA2 A3 003.1 N45E\n")
  Peers.save("o1.trip", "*cave otter\nA1 A2 20 180\nA2 A3 4.25 090\n")
  Peers.save("m1.trip", "*cave mole\nA1 A2 7 000\n")
  Peers.check_writes_as_join("A3=A1")
  with_archive(scene)
}

pub const join = "badger otter A3=A1"

pub const summary = """
  Name changes:
    badger A3 -> A1
    badger A1 -> badger_A1
    badger A2 -> badger_A2
  Combined length: 39.85 m (4 measurements in 3 trips)
  Collisions: none

  """

pub fn expect_joined() {
  expect Peers.documents["b1.trip"] == "*cave otter\nbadger_A1 badger_A2 12.50 045 -5 ; muddy\n"
  expect Peers.documents["b2.trip"] == "*cave otter\nbadger_A2 A1 003.1 N45E\n"
  expect Peers.documents["badger.join"].contains(`"aliases": []`)
  expect Peers.writes == ["badger.join", "b1.trip", "b2.trip", "badger.join"]
}
