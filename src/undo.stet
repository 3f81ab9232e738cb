// The stages of an undo, which are a join's, with the trips going the other way:
//
// 1. Publish the join's aliases again, and one for each new station that goes back.
// 2. Rewrite the trips. An old name and a new one mean the same, so it's safe to stop anywhere.
// 3. Retire the aliases. This parts the caves.
import ./aliases { Aliases }
import ./history { History }
import ./join { Collapse, Stage, Survey, Write }
import ./notes { Name }
import ./request { Request, Station }
import ./reversal { Reversal }
import ./ties
import ./trips { Trip, documents_where, stations_in }

// A trip that has to stay would be pulled back by this station. The trip `by` has it too, unless
// it's a new name that no trip which goes back still uses.
pub data Pulled { document: Text, station: Name, by: Text? }

// A new station in this trip would go back under a name that a station of the old cave needs.
pub data NameNeeded { document: Text, name: Name }

// `survey` is what the archive holds once the writes so far have been made. The trips before
// `next_trip` need no more writes.
pub type Undo {
  pub readonly survey: Survey,
  pub readonly planned: Reversal,
  pub readonly history: History,  // to be saved with the planned aliases
  going_back: Set<Text>,          // documents, including those that are in the old cave already
  stage: Stage,
  next_trip: Size,
}
  claim @next_trip <= @survey.trips.size

// The stations that tie this trip to others, by their names in the joined cave. A matched station
// ties nothing, since that's where the caves are to part.
fn ties_of(trip: Trip, names: Reversal, matched: Set<Name>) -> List<Name> {
  var found = List<Name>()
  for leg in trip.notes.legs {
    for written in [leg.from, leg.to] {
      meant = names.meaning(trip.station(written))
      if meant.cave != names.from and not matched.has(meant.name) { found.push(meant.name) }
    }
  }

  found
}

// Returns the documents of the trips that belong in the old cave.
fn choose_trips(
  trips: [Trip],
  names: Reversal,
  moved: Set<Text>,
  staying: Set<Text>,
  request: Request,
) -> Set<Text> {
  matched = Set.of(request.matches.map(pair => pair.into))
  shared = trips.map(trip => ties_of(trip, names, matched))

  var starts = List<Size>()
  for at, trip in trips {
    was_moved = moved.has(trip.document) and not staying.has(trip.document)
    if was_moved or trip.notes.cave == request.from { starts.push(at) }
  }

  // A station whose alias gives its own name is new since the join, so it may be either cave's.
  new_names = names.old_names.filter_map((name, old_name) => {
    if name == old_name { none } else { copy name }
  })

  pulled = ties.pull(shared, starts, new_names)
  var chosen = Set<Text>()
  for at, reason in pulled {
    document = trips[at].document
    if reason is some(station) and staying.has(document) {
      puller = pulled.keys().find_where(other => other != at and shared[other].has(station))
      by = puller.map(place => copy trips[pulled.keys()[place]].document)
      fail Pulled { document, station, by }
    }

    chosen.add(document)
  }

  chosen
}

// Gives an alias to each station that's new since the join, and goes back under its own name.
fn name_new_stations(edit names: Reversal, trips: [Trip], going_back: Set<Text>) {
  written = Set.of(stations_in(trips))
  for trip in trips {
    if trip.notes.cave == names.from or not going_back.has(trip.document) { continue }
    for leg in trip.notes.legs {
      for name in [leg.from, leg.to] {
        if names.old_names.has(name) { continue }
        namesake = Station { cave: names.from, name }
        if names.aliases.names.has(namesake) or written.has(namesake) {
          fail NameNeeded { document: trip.document, name }
        }

        names.keep(name)
      }
    }
  }
}

// A member may have measured from a station's old name to its new one.
fn check_ends_apart(trips: [Trip], names: Reversal) {
  for trip in trips {
    for leg in trip.notes.legs {
      station = names.meaning(trip.station(leg.from))
      if leg.from != leg.to and station == names.meaning(trip.station(leg.to)) {
        fail Collapse { document: trip.document, leg, station }
      }
    }
  }
}

// Plans the undo, from the aliases and the history that the record has. If it's already under way,
// those aliases stand, and new stations are added to them.
pub fn Undo.begin(
  take survey: Survey,
  take names: Reversal,
  saved: History,
  staying: Set<Text>,
  request: Request,
) -> Undo fails Pulled | NameNeeded | Collapse {
  require names.from == request.from and names.aliases.cave == request.into

  moved = Set.of(saved.moved)
  going_back = choose_trips(survey.trips, names, moved, staying, request)
  name_new_stations(edit names, survey.trips, going_back)
  check_ends_apart(survey.trips, names)

  listed = Set.of(saved.later)
  later = documents_where(survey.trips, trip => {
    if trip.notes.cave == request.from { return listed.has(trip.document) }
    going_back.has(trip.document) and not moved.has(trip.document)
  })

  history = History { ..saved, is_undo: true, later: later.sorted() }
  is_published = history == saved and names.aliases == survey.aliases
  stage: Stage = if is_published { :rewriting } else { :publishing }
  Undo { survey, planned: names, history, going_back, stage, next_trip: 0 }
}

fn Undo.needs_write(self, trip: Trip) -> Bool {
  @going_back.has(trip.document) and not @planned.has_restored(trip)
}

// Returns the next write, and counts it as made. Returns none once the undo is finished.
pub fn Undo.next_write(edit self) -> Write? {
  if @stage == :finished { return none }
  if @stage == :publishing {
    @stage = :rewriting
    @survey.aliases = @planned.aliases
    return :publish(@planned.aliases)
  }

  if @survey.trips[@next_trip..].find_where(trip => @needs_write(trip)) is some(skip) {
    at = @next_trip + skip
    trip = @planned.restore(@survey.trips[at])
    @survey.trips[at] = trip
    @next_trip = at + 1
    return :rewrite(trip)
  }

  @next_trip = @survey.trips.size
  @stage = :finished
  @survey.aliases = Aliases.empty(@planned.aliases.cave)
  :retire(@planned.aliases)
}

// The trips that go back, and those that stay.
pub fn Undo.parted(self) -> (List<Trip>, List<Trip>) {
  back = @survey.trips.filter(trip => @going_back.has(trip.document))
  (back, @survey.trips.filter(trip => not @going_back.has(trip.document)))
}
