// What the command prints.
import printf
import ./record { NameChange }
import ./request { Request }
import ./trips { Trip, total_length }

pub type Ending = joined | already_joined | previewed

pub data Outcome { ending: Ending, changes: List<NameChange>, trips: List<Trip> }

// A write was turned away because another member had edited a document, which may be the same one.
pub data Collision { writing: Text, edited: Text }

fn headline(ending: Ending, request: Request) -> Text {
  match ending {
    :joined => "Joined {request.from} into {request.into}."
    :previewed => "Would join {request.from} into {request.into}. Nothing was changed."
    :already_joined => "{request.from} was already joined into {request.into}."
  }
}

pub fn summary(outcome: Outcome, request: Request) -> Text {
  var text = "{headline(outcome.ending, request)}\nName changes:\n"
  for change in outcome.changes {
    text.add("  {change.cave} {change.name} -> {change.new_name}\n")
  }

  legs = outcome.trips.sum(trip => trip.notes.legs.size).with_noun("measurement", "measurements")
  trips = outcome.trips.size.with_noun("trip", "trips")
  text + "Combined length: {total_length(outcome.trips)} m ({legs} in {trips})\n"
}

pub fn collisions(all: [Collision]) -> Text {
  if all.is_empty() { return "Collisions: none\n" }

  var text = "Collisions (the other member's edit was kept each time):\n"
  for collision in all {
    line = "{collision.edited} was edited just before the write to {collision.writing}"
    text.add("  {printf.replace_control_chars(line)}\n")
  }

  text
}
