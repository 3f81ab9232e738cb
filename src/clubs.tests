// Archives and edits for the generated scenes, which join badger into otter.
import server/scenarios { CommandResult, Peers, run_command }
import ./commands { failing_after }
import ./fake_archive { FakeArchive }
import ./main { with_archive }
import ./model
import ./notebooks { Few, Label, Notebook }

with scenarios
with Peers = FakeArchive {}

// Which of a run's writes something happens at.
pub type Turn = first | second | third | fourth

pub fn run_join(matches: Str) -> CommandResult {
  run_command("badger otter {matches.replace("'", `\'`)}")
}

pub fn run_undo(matches: Str) -> CommandResult { run_join("--undo {matches}") }

// Runs the join until the archive fails, after its first write or a later one. Returns false if it
// was refused, or had finished by then.
pub fn is_stopped(stop: Turn, matches: Str) -> Bool {
  failing_after(1 + Int(stop), () => run_join(matches)).exit_code == 3
}

// Runs the join, to its end or until the archive fails. Returns false if it's refused.
pub fn make_join(matches: Str, stop: Turn?) -> Bool {
  exit_code = failing_after(stop.map(turn => 1 + Int(turn)), () => run_join(matches)).exit_code
  Peers.check_writes_as_undo(matches)
  exit_code != 1
}

pub table Den | metres: Int {
  badger      | 1
  otter       | 2
  mole        | 4
  stoat       | 8
}

// ## A club's archive, before the join

// The name of a trip's document. The first two are the ones that every club has.
pub type Slot = b | o | x | y | z

// Where the cave called mole was folded in, if it was.
pub type Past = no_join | into_badger | into_otter

pub data Club { past: Past, books: Few<Notebook>, pairs: Few<(Label, Label)> }

// This merges the cave's own `a` into its `b`, so a later trip's `a` is a new station, whatever the
// finished record lists.
pub fn join_mole_into(cave: Str) {
  Peers.save("m.trip", "*cave mole\na b 1 0\n")
  Peers.save("early.trip", "*cave {cave}\na c 1 0\nc b 1 0\n")
  expect run_command("mole {cave} a=a a=b").exit_code == 0
  Peers.start_afresh()
}

const shrew_record = `{"from": "shrew", "into": "vole", "matches": ["a=b"], "renamed": [], `
  + `"aliases": [{"cave": "shrew", "name": "a", "new_name": "b"}]}`

// Stocks the archive, and returns matches between stations that it has.
pub fn Club.stock(self) -> Text {
  match @past {
    :no_join => {}
    :into_badger => join_mole_into("badger")
    :into_otter => join_mole_into("otter")
  }

  Peers.save("b.trip", "*cave badger\na b 1 0\n")
  Peers.save("o.trip", "*cave otter\na b 1 0\n")
  for at, notebook in @books { Peers.save("{Slot.all[2 + at].name}.trip", notebook.text()) }

  // None of these is the join's business.
  Peers.save("vole.trip", "*cave vole\nnot yet typed up\n")
  Peers.save("b.trip.bak", "*cave badger\na b 1 0\n")
  Peers.save("shrew.join", shrew_record)

  var matches = "b=a"
  for (from, into) in @pairs {
    pair = "{from.text}={into.text}"
    if model.has_stations(Peers.documents, pair) { matches.add(" {pair}") }
  }

  Peers.check_writes_as_join(matches)
  matches
}

// ## Surveying after a small join

// The names that a member may use after badger's b is joined to otter's a. Most are new.
pub type Spot =
  | x
  | y
  | z
  | w
  | badger_a
  | badger_c
  | badger_x
  | a
  | b
  | c
  | badger_y
  | badger_b
  | badger_badger_x
  | badger_badger_a

pub type Page = b | c | o | n1 | n2 | n3 | n4

// A member adds legs to a trip, or to a new one in either cave.
pub data Entry { page: Page, is_in_old_cave: Bool, legs: Few<(Spot, Spot)> }

pub type Entries = List<Entry> where it.size <= 4

pub fn Entry.name(self) -> Text { "{@page.name}.trip" }

pub fn Entry.text(self) -> Text {
  heading = if @is_in_old_cave { "*cave badger\n" } else { "*cave otter\n" }
  legs = @legs.map(((from, to)) => "{from.name} {to.name} 1.5 0\n")
  (Peers.documents.get(@name()) else heading) + legs.join("")
}

// Joins two small caves, and gives the scene the archive as it was before.
pub fn with_small_join(stop: Turn?, scene: fn(model.Shelf)) {
  Peers.save("b.trip", "*cave badger\na b 1 0\n")
  Peers.save("c.trip", "*cave badger\na c 2 0\n")
  Peers.save("o.trip", "*cave otter\na o 4 0\n")
  Peers.check_writes_as_join("b=a")
  start = copy Peers.documents
  with_archive(() => {
    expect make_join("b=a", stop)
    scene(start)
  })
}
