// What a join's record says for the sake of an undo. Once the trips are in one cave, their notes
// can't show where each came from, or when a trip, a station or another join was added.
import ./notes { Name }
import ./request { Request }
import ./trips { Trip, documents_where }

// A trip is listed by its document's name.
pub data History {
  moved: List<Text>,       // Each is listed before the join rewrites it.
  existing: List<Text>,    // the trips that the joined cave had when the join began
  is_undo: Bool = false,   // whether the join's undo has begun
  later: List<Text> = [],  // the trips that the undo takes back, though the join didn't move them
  round: Size = 0,         // how many joins of this cave had been undone when this one began
  // The new stations that lose their prefix in the undo. Their aliases look just like the join's.
  unprefixed: List<Name> = [],
  // The fingerprints of the other joins into the same cave that stood when this one began. An older
  // record lacks them (see older_records.stet).
  earlier_joins: List<Text>? = none,
}

pub fn History.new(trips: [Trip], request: Request, round: Size, earlier_joins: [Text]) -> History {
  existing = documents_where(trips, trip => trip.notes.cave == request.into)
  History { moved: [], existing, round, earlier_joins }
}

// Adds the trips that are still to be moved. One that has left both caves is forgotten, since its
// name may be used again.
pub fn History.moving(self, trips: [Trip], request: Request) -> History {
  listed = Set.of(@moved)
  moved =
    documents_where(trips, trip => trip.notes.cave == request.from or listed.has(trip.document))
  History { ..self, moved }
}

// Whether the record has to be saved again before the trips that are planned can be moved.
pub fn is_behind(saved: History?, planned: History?) -> Bool {
  saved is some(was) and planned is some(now) and not Set.of(was.moved).has_all(Set.of(now.moved))
}
