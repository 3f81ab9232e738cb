// What the command prints.
import printf
import ./notes { Name }
import ./record { NameChange }
import ./request { Request }
import ./trips { Trip, total_length }

pub type Ending = joined | already_joined | previewed

pub type Extent =
  | trips(List<Trip>)         // the joined cave's
  | now_in(Name, List<Trip>)  // Later joins have moved them on to this cave, which has these trips.
  | moved_to(Name)            // They went on to this cave, but it isn't known where they are now.

pub data Outcome { ending: Ending, changes: List<NameChange>, extent: Extent }

// A write was turned away because another member had edited a document, which may be the same one.
pub data Collision { writing: Text, edited: Text }

fn headline(ending: Ending, request: Request) -> Text {
  match ending {
    :joined => "Joined {request.from} into {request.into}."
    :previewed => "Would join {request.from} into {request.into}. Nothing was changed."
    :already_joined => "{request.from} was already joined into {request.into}."
  }
}

fn length_of(trips: [Trip]) -> Text {
  legs = trips.sum(trip => trip.notes.legs.size).with_noun("measurement", "measurements")
  "{total_length(trips)} m ({legs} in {trips.size.with_noun("trip", "trips")})"
}

fn combined_length(extent: Extent, request: Request) -> Text {
  match extent {
    :trips(trips) => length_of(trips)
    :now_in(cave, trips) => "{length_of(trips)}, now in {cave}"
    :moved_to(cave) => "not known, as {request.into} has been joined into {cave}"
  }
}

pub fn summary(outcome: Outcome, request: Request) -> Text {
  var text = "{headline(outcome.ending, request)}\nName changes:\n"
  for change in outcome.changes {
    text.add("  {change.cave} {change.name} -> {change.new_name}\n")
  }

  text + "Combined length: {combined_length(outcome.extent, request)}\n"
}

pub fn collisions(all: [Collision]) -> Text {
  if all.is_empty() { return "Collisions: none\n" }

  var text = "Collisions (the other member's edit was kept each time):\n"
  for collision in all {
    line = "{collision.edited} was edited just before the write to {collision.writing}"
    text.add("  {printf.replace_control_chars(line)}\n")
  }

  text
}
