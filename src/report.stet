// What the command prints.
import printf
import ./history { History }
import ./new_stations { stations_of_join }
import ./notes { Name }
import ./record { NameChange }
import ./request { Request }
import ./trips { Trip, stations_in, total_length }

pub type Ending = joined | already_joined | previewed

pub type Extent =
  | trips(List<Trip>)         // the joined cave's
  | now_in(Name, List<Trip>)  // Later joins have moved them on to this cave, which has these trips.
  | moved_to(Name)            // They went on to this cave, but it isn't known where they are now.

pub data JoinReport { ending: Ending, changes: List<NameChange>, extent: Extent }

pub data UndoReport {
  is_preview: Bool,
  changes: List<NameChange>,  // as the record has them
  history: History,
  from_trips: List<Trip>,  // as the undo leaves them
  into_trips: List<Trip>,
}

pub type Outcome = join(JoinReport) | undo(UndoReport) | already_undone

// A write was turned away because another member had edited a document, which may be the same one.
pub data Collision { writing: Text, edited: Text }

fn headline(ending: Ending, request: Request) -> Text {
  match ending {
    :joined => "Joined {request.from} into {request.into}."
    :previewed => "Would join {request.from} into {request.into}. Nothing was changed."
    :already_joined => "{request.from} was already joined into {request.into}."
  }
}

fn length_of(trips: [Trip]) -> Text {
  legs = trips.sum(trip => trip.notes.legs.size).with_noun("measurement", "measurements")
  "{total_length(trips)} m ({legs} in {trips.size.with_noun("trip", "trips")})"
}

fn combined_length(extent: Extent, request: Request) -> Text {
  match extent {
    :trips(trips) => length_of(trips)
    :now_in(cave, trips) => "{length_of(trips)}, now in {cave}"
    :moved_to(cave) => "not known, as {request.into} has been joined into {cave}"
  }
}

fn join_summary(outcome: JoinReport, request: Request) -> Text {
  var text = "{headline(outcome.ending, request)}\nName changes:\n"
  for change in outcome.changes {
    text.add("  {change.cave} {change.name} -> {change.new_name}\n")
  }

  text + "Combined length: {combined_length(outcome.extent, request)}\n"
}

// The join's name changes, and then those of the new stations that lose their prefix.
fn changes_undone(outcome: UndoReport, request: Request) -> List<NameChange> {
  of_join = stations_of_join(outcome.changes, outcome.history, request)
  reversed = outcome.changes.filter(change => of_join.has(change.new_name))

  // After an edit midway, a station that has an alias may not go back after all.
  unprefixed = Set.of(outcome.history.unprefixed)
  gone_back = Set.of(stations_in(outcome.from_trips).map(station => station.name))
  shortened =
    outcome.changes.filter(change => unprefixed.has(change.new_name) and gone_back.has(change.name))
  reversed + shortened
}

fn undo_summary(outcome: UndoReport, request: Request) -> Text {
  Request { from, into, .. } = request
  var text = if outcome.is_preview {
    "Would take {from} back out of {into}. Nothing was changed.\nName changes:\n"
  } else {
    "Took {from} back out of {into}.\nName changes:\n"
  }

  for change in changes_undone(outcome, request) {
    text.add("  {into} {change.new_name} -> {change.name}\n")
  }

  moved = outcome.history.later
  later = if moved.is_empty() { "none" } else { moved.sorted().join(", ") }
  text.add("Later trips moved: {printf.replace_control_chars(later)}\n")
  text.add("Length of {from}: {length_of(outcome.from_trips)}\n")
  text + "Length of {into}: {length_of(outcome.into_trips)}\n"
}

// All that a run prints if it succeeds.
pub fn summary(outcome: Outcome, request: Request, collided: [Collision]) -> Text {
  match outcome {
    :join(joined) => join_summary(joined, request) + collisions(collided)
    :undo(undone) => undo_summary(undone, request) + collisions(collided)
    :already_undone => "{request.from} was already taken back out of {request.into}.\n"
  }
}

pub fn collisions(all: [Collision]) -> Text {
  if all.is_empty() { return "Collisions: none\n" }

  var text = "Collisions (the other member's edit was kept each time):\n"
  for collision in all {
    line = "{collision.edited} was edited just before the write to {collision.writing}"
    text.add("  {printf.replace_control_chars(line)}\n")
  }

  text
}
