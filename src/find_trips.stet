// Finds a cave's trips among the archive's documents, and refuses any that would be left behind.
import ./documents { Documents, is_misnamed_trip, is_trip }
import ./layout
import ./notes { Name }
import ./refusals { Refusal, unreadable }
import ./request { Request }
import ./trips { Trip }

// Whether each trip is in one of the two caves, and is a different document, read byte for byte.
pub spec fn are_read_from(trips: [Trip], documents: Documents, request: Request) -> Bool {
  trips.all_distinct(trip => trip.document) and every trip in trips {
    trip.document.ends_with(".trip")
      and documents.has(trip.document)
      and documents[trip.document] == trip.notes.bytes()
      and trip.notes.is_cut_at_names()
      and (trip.notes.cave == request.from or trip.notes.cave == request.into)
  }
}

// Whether each .trip document is either one of these trips, or says that it's in some other cave,
// whose name differs from theirs by more than letter case.
pub spec fn leave_none_out(trips: [Trip], documents: Documents, request: Request) -> Bool {
  every name, content in documents {
    not name.ends_with(".trip")
      or (any trip in trips { trip.document == name })
      or is_in_other_cave(content, request)
  }
}

spec fn is_in_other_cave(content: [u8], request: Request) -> Bool {
  any cave: Name {
    layout.names_cave(content, cave.bytes)
      and not cave.bytes.equals_no_case_ascii(request.from.bytes)
      and not cave.bytes.equals_no_case_ascii(request.into.bytes)
  }
}

// The one of the two caves that this word would name, if letter case didn't count.
fn resembled(request: Request, word: [u8]) -> Name? {
  if word.equals_no_case_ascii(request.from.bytes) { return request.from }
  if word.equals_no_case_ascii(request.into.bytes) { request.into } else { none }
}

// A trip is only left out of the join if no part of it seems to be meant for either cave.
fn check_unrelated(name: Str, content: [u8], cave: Name, request: Request) {
  if resembled(request, cave.bytes) is some(meant) {
    fail Refusal {
      reason: "{name} is in a cave called {cave}, which differs from {meant} only in letter case",
    }
  }

  for heading in notes.headings(content) {
    meant = resembled(request, heading.cave) else continue
    fail Refusal {
      reason: "{name}, line {heading.line}: a section for {meant} in a trip of {cave} would be "
        + "left behind. Give it a trip of its own",
    }
  }
}

// Reads the trips of the request's two caves, for a plan.
pub fn read_trips(documents: Documents, request: Request) -> List<Trip> {
  claim if succeeds { are_read_from(result, documents, request) }
  claim if succeeds { leave_none_out(result, documents, request) }

  var trips = List<Trip>()
  for name, content in documents {
    invariant every trip in trips { not _rest.has(trip.document) }
    invariant every other, text in documents {
      _rest.has(other)
        or not other.ends_with(".trip")
        or (any trip in trips { trip.document == other })
        or is_in_other_cave(text, request)
    }

    if is_misnamed_trip(name) {
      fail Refusal {
        reason: "{name} isn't read as a trip unless its name ends in .trip, in lower case. "
          + "Rename it",
      }
    }

    if not is_trip(name) { continue }
    {
      cave = notes.cave_of(content)
      if request.involves(cave) {
        trips.push(Trip { document: name, notes: notes.parse(content) })
      } else {
        check_unrelated(name, content, cave, request)
      }
    } catch notes.Unreadable(e) {
      fail unreadable(name, e)
    }
  }

  trips
}

// Reads any one cave's trips, so that its length can be given. It doesn't look for near misses.
pub fn trips_in_cave(documents: Documents, cave: Name) -> List<Trip> {
  var trips = List<Trip>()
  for name, content in documents {
    {
      if is_trip(name) and notes.cave_of(content) == cave {
        trips.push(Trip { document: name, notes: notes.parse(content) })
      }
    } catch e {
      fail unreadable(name, e)
    }
  }

  trips
}
