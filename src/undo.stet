// The stages of an undo, which are a join's, with the trips going the other way:
//
// 1. Publish the join's aliases again, and one for each new station that goes back.
// 2. Rewrite the trips. An old name and a new one mean the same, so it's safe to stop anywhere.
// 3. Retire the aliases. This parts the caves.
import ./aliases { Aliases }
import ./history { History }
import ./new_stations { HalfBack, NameNeeded, losing_prefix, name_new_stations, stations_of_join }
import ./notes { Name }
import ./record { name_changes }
import ./request { Request, Station }
import ./reversal { Reversal }
import ./survey { Collapse, End, Stage, Survey, Write }
import ./ties
import ./trips { Trip, differ_only_in_names, documents_where }

// A trip that has to stay would be pulled back by this station. The trip `by` has it too, unless
// it's a new name that no trip which goes back still uses.
pub data Pulled { document: Text, station: Name, by: Text? }

// These later trips would go back, and the joined cave would have no trips left.
pub data Emptied { later: List<Text> }

// ## Terms for the claims

pub spec fn are_in_two_caves(trips: [Trip], names: Reversal) -> Bool {
  every trip in trips {
    trip.notes.cave == names.from or trip.notes.cave == names.aliases.cave
  }
}

pub spec fn is_covered(trip: Trip, names: Reversal) -> Bool {
  every leg in trip.notes.legs {
    names.covers(trip.station(leg.from)) and names.covers(trip.station(leg.to))
  }
}

// Whether this end is in the old cave once the undo is finished.
pub spec fn Undo.takes_back(self, end: End) -> Bool {
  @survey.written_at(end) is not none and @going_back.has(@survey.trips[end.trip].document)
}

pub spec fn Undo.station_at(self, end: End) -> Station? {
  @survey.station_at(end, @planned.aliases)
}

// Whether two ends meet once the undo is finished: they're at one station, and in one cave.
pub spec fn Undo.will_meet(self, a: End, b: End) -> Bool {
  @station_at(a) == @station_at(b) and @takes_back(a) == @takes_back(b)
}

// ## The undo

// `survey` is what the archive holds once the writes so far have been made. The trips before
// `next_trip` need no more writes.
pub type Undo {
  pub readonly survey: Survey,
  pub readonly planned: Reversal,
  pub readonly history: History,  // to be saved with the planned aliases
  going_back: Set<Text>,          // documents, including those that are in the old cave already
  stage: Stage,
  next_trip: Size,
}
  claim @next_trip <= @survey.trips.size
  claim every trip in @survey.trips {
    if @going_back.has(trip.document) {
      is_covered(trip, @planned)
    } else {
      trip.notes.cave == @planned.aliases.cave
    }
  }
  claim every at in 0..@next_trip {
    not @going_back.has(@survey.trips[at].document) or @planned.is_restored(@survey.trips[at])
  }
  claim @stage != :publishing
    or every end: End { @survey.station_at(end, @survey.aliases) == @station_at(end) }
  claim @stage != :rewriting or @survey.aliases == @planned.aliases
  claim @stage != :finished
    or (@next_trip == @survey.trips.size and @survey.aliases.names.is_empty())

// The stations that tie this trip to others, by their names in the joined cave. A matched station
// ties nothing, since that's where the caves are to part.
fn ties_of(trip: Trip, names: Reversal, matched: Set<Name>) -> List<Name> {
  claim every written: Station {
    meant = names.aliases.meaning(written)
    if trip.has_station(written) and meant.cave != names.from and not matched.has(meant.name) {
      result.has(meant.name)
    }
  }

  trip.stations().filter_map(written => {
    meant = names.meaning(written)
    if meant.cave == names.from or matched.has(meant.name) { none } else { copy meant.name }
  })
}

spec fn share_only_matches(a: Trip, b: Trip, names: Reversal, request: Request) -> Bool {
  every x: Station, y: Station {
    meant = names.aliases.meaning(x)
    if a.has_station(x) and b.has_station(y) and names.aliases.meaning(y) == meant {
      meant.cave == names.from or any pair in request.matches { pair.into == meant.name }
    }
  }
}

// Returns the documents of the trips that belong in the old cave. The join matched or renamed
// the stations in `of_join`.
fn choose_trips(
  trips: [Trip],
  names: Reversal,
  of_join: [Name],
  moved: Set<Text>,
  staying: Set<Text>,
  request: Request,
) -> Set<Text> {
  proved require trips.all_distinct(trip => trip.document)
  claim if succeeds {
    every trip in trips {
      if trip.notes.cave == request.from {
        result.has(trip.document)
      } else if staying.has(trip.document) {
        not result.has(trip.document)
      } else if moved.has(trip.document) {
        result.has(trip.document)
      }
    }
  }

  claim if succeeds {
    every back in trips {
      every other in trips {
        if result.has(back.document) and not result.has(other.document) {
          share_only_matches(back, other, names, request)
        }
      }
    }
  }

  matched = Set.of(request.matches.map(pair => pair.into))
  shared = trips.map(trip => ties_of(trip, names, matched))

  var starts = List<Size>()
  for at, trip in trips {
    invariant every start in starts { start < at }
    invariant every done, other in trips[..at] {
      starts.has(done)
        == (other.notes.cave == request.from
          or (moved.has(other.document) and not staying.has(other.document)))
    }

    was_moved = moved.has(trip.document) and not staying.has(trip.document)
    if was_moved or trip.notes.cave == request.from { starts.push(at) }
  }

  pulled = ties.pull(shared, starts, of_join)
  prove every name in matched {
    any pair in request.matches { pair.into == name }
  }

  prove every back, _ in pulled {
    every at, other in trips {
      pulled.has(at) or share_only_matches(trips[back], other, names, request)
    }
  }

  var chosen = Set<Text>()
  for at, reason in pulled {
    invariant every place, trip in trips {
      chosen.has(trip.document) == (pulled.has(place) and not _rest.has(place))
    }

    invariant every place, why in pulled {
      _rest.has(place) or why is none or not staying.has(trips[place].document)
    }

    document = trips[at].document
    if reason is some(station) and staying.has(document) {
      puller = pulled.keys().find_where(other => other != at and shared[other].has(station))
      by = puller.map(place => copy trips[pulled.keys()[place]].document)
      fail Pulled { document, station, by }
    }

    chosen.add(document)
  }

  chosen
}

// A member may have measured from a station's old name to its new one.
fn check_ends_apart(trips: [Trip], names: Reversal) {
  for trip in trips {
    for leg in trip.notes.legs {
      station = names.meaning(trip.station(leg.from))
      if leg.from != leg.to and station == names.meaning(trip.station(leg.to)) {
        fail Collapse { document: trip.document, leg, station }
      }
    }
  }
}

// Plans the undo, from the aliases and the history that the record has. If it's already under way,
// those aliases stand, and new stations are added to them.
pub fn Undo.begin(
  take survey: Survey,
  take names: Reversal,
  saved: History,
  staying: Set<Text>,
  request: Request,
) -> Undo fails Pulled | Emptied | HalfBack | NameNeeded | Collapse {
  require names.from == request.from and names.aliases.cave == request.into
  proved require are_in_two_caves(survey.trips, names)
  proved require survey.trips.all_distinct(trip => trip.document)

  // A finished join's aliases aren't in force, but then no trip is in the old cave.
  proved require identical(survey.aliases, names.aliases)
    or (survey.aliases == Aliases.empty(request.into)
      and every trip in survey.trips { trip.notes.cave == request.into })

  spec start = old survey
  claim if succeeds {
    result.survey == start and result.planned.from == request.from
  }

  // The record's aliases stand, and any other station loses one prefix at most.
  claim if succeeds { result.planned.extends(old names) }

  // The trips that the join moved go back, and none that has to stay does.
  claim if succeeds {
    every end: End {
      if start.written_at(end) is some(station) and station.cave == request.into {
        document = start.trips[end.trip].document
        if staying.has(document) {
          not result.takes_back(end)
        } else if saved.moved.has(document) {
          result.takes_back(end)
        }
      }
    }
  }

  // It only begins if a trip stays in the joined cave, or the join moved all that are there.
  claim if succeeds and not saved.is_undo {
    (any trip in start.trips { not result.going_back.has(trip.document) })
      or every trip in start.trips {
        trip.notes.cave == request.from or saved.moved.has(trip.document)
      }
  }

  // Two ends will only share a name if they're at one station now.
  claim if succeeds {
    every a: End, b: End {
      if result.will_meet(a, b) { start.meet(a, b) }
    }
  }

  // Two that meet now will only be parted at a matched station, with one in each cave.
  claim if succeeds {
    every a: End, b: End {
      if start.meet(a, b) and not result.will_meet(a, b) {
        result.takes_back(a) != result.takes_back(b) and any pair in request.matches {
          start.station_at(a, start.aliases) == request.existing(pair)
        }
      }
    }
  }

  // Only the join's stations pull a trip back. A new one may be either cave's, even with an alias.
  of_join = stations_of_join(name_changes(names.aliases), saved, request)
  moved = Set.of(saved.moved)
  going_back = choose_trips(survey.trips, names, of_join.keys(), moved, staying, request)
  listed = Set.of(saved.later)
  later = documents_where(survey.trips, trip => {
    if trip.notes.cave == request.from { return listed.has(trip.document) }
    going_back.has(trip.document) and not moved.has(trip.document)
  })

  // One of the joined cave's own trips looks like a later one, once it's been renamed.
  takes_all = survey.trips.all(trip => going_back.has(trip.document))
  if takes_all and not later.is_empty() and not saved.is_undo { fail Emptied { later } }

  name_new_stations(edit names, survey.trips, going_back, has_begun: saved.is_undo)
  check_ends_apart(survey.trips, names)

  unprefixed = losing_prefix(names, of_join)
  history = History { ..saved, is_undo: true, later: later.sorted(), unprefixed }
  is_published = history == saved and names.aliases == survey.aliases
  stage: Stage = if is_published { :rewriting } else { :publishing }
  Undo { survey, planned: names, history, going_back, stage, next_trip: 0 }
}

// Takes one trip back, which leaves each end at the same station.
fn restore_at(edit survey: Survey, at: Size, names: Reversal) -> Trip {
  require at < survey.trips.size
  proved require is_covered(survey.trips[at], names)
  spec start = old survey
  claim identical(survey.aliases, start.aliases)
    and survey.trips == start.trips.with_item_at(at, result)
  claim differ_only_in_names(start.trips[at], result) and names.is_restored(result)
  claim every end: End {
    survey.station_at(end, names.aliases) == start.station_at(end, names.aliases)
  }

  trip = names.restore(survey.trips[at])
  survey.trips[at] = trip
  trip
}

proof fn parts_as_planned(undo: Undo, a: End, b: End) {
  require undo.stage == :finished
  claim undo.survey.meet(a, b) == undo.will_meet(a, b)

  // The old cave has only old names by now, and each stands for one station.
  if undo.survey.written_at(a) is some(x) and undo.survey.written_at(b) is some(y) {
    reversal.old_names_are_distinct(undo.planned, x, y)
  }
}

fn Undo.needs_write(self, trip: Trip) -> Bool {
  @going_back.has(trip.document) and not @planned.has_restored(trip)
}

// Returns the next write, and counts it as made. Returns none once the undo is finished.
pub fn Undo.next_write(edit self) -> Write? {
  claim if result is some(write) { (old @survey).becomes(write, @survey) }
  claim identical(@planned, old @planned)
  claim if result is some(:publish(aliases) | :retire(aliases)) {
    identical(aliases, @planned.aliases)
  }

  // No write but the last parts two ends, or brings them together.
  claim if result is some(:publish(_) | :rewrite(_)) {
    every a: End, b: End { @survey.meet(a, b) == (old @survey).meet(a, b) }
  }

  // After the last, the ends that meet are just those that were planned to.
  claim every a: End, b: End { @will_meet(a, b) == (old self).will_meet(a, b) }
  claim if result is some(:retire(_)) {
    every a: End, b: End { @survey.meet(a, b) == (old self).will_meet(a, b) }
  }

  claim (@stage == :finished) == (result is none | some(:retire(_)))
  claim if old @stage == :finished { result is none }
  claim if result is none { @survey.aliases.names.is_empty() }

  if @stage == :finished { return none }
  if @stage == :publishing {
    @stage = :rewriting
    @survey.aliases = @planned.aliases
    return :publish(@planned.aliases)
  }

  if @survey.trips[@next_trip..].find_where(trip => @needs_write(trip)) is some(skip) {
    at = @next_trip + skip
    trip = restore_at(edit @survey, at, @planned)
    @next_trip = at + 1
    prove every end: End {
      @survey.station_at(end, @survey.aliases)
        == (old @survey).station_at(end, (old @survey).aliases)
    }

    return :rewrite(trip)
  }

  @next_trip = @survey.trips.size
  @stage = :finished
  @survey.aliases = Aliases.empty(@planned.aliases.cave)
  prove every a: End, b: End { @survey.meet(a, b) == @will_meet(a, b) } by {
    parts_as_planned(self, a, b)
  }

  :retire(@planned.aliases)
}

// The trips that go back and those that stay, as they'll be once the undo is finished.
pub fn Undo.parted(self) -> (List<Trip>, List<Trip>) {
  back = @survey.trips.filter_map(trip => {
    if @going_back.has(trip.document) { @planned.restore(trip) } else { none }
  })

  (back, @survey.trips.filter(trip => not @going_back.has(trip.document)))
}
