// The stages of a join, as a series of writes that each change one document:
//
// 1. Publish an alias for every station that's to be renamed. This connects the caves.
// 2. Rewrite the trips. An old name and a new one mean the same, so it's safe to stop anywhere.
// 3. Retire the aliases, now that no trip needs them.
import ./aliases { Aliases, is_prefixed_name }
import ./history { History, is_behind }
import ./notes { Name }
import ./request { Request, Station }
import ./survey { Collapse, End, Stage, Survey, Write }
import ./trips { Trip, differ_only_in_names, stations_in }

// `station` needs this name, but a trip of the joined cave uses it, or else only an alias does.
pub data Clash { station: Station, name: Name, document: Text? }

// Converts one trip by the aliases that are in force, which leaves each end at the same station.
fn convert_at(edit survey: Survey, at: Size) -> Trip {
  require at < survey.trips.size
  proved require every end: End {
    if survey.station_at(end, survey.aliases) is some(station) {
      station.cave == survey.aliases.cave
    }
  }

  spec start = old survey
  claim identical(survey.aliases, start.aliases)
    and survey.trips == start.trips.with_item_at(at, result)
  claim differ_only_in_names(start.trips[at], result) and result.is_converted(survey.aliases)
  claim every end: End {
    survey.station_at(end, survey.aliases) == start.station_at(end, survey.aliases)
  }

  prove every index, leg in survey.trips[at].notes.legs {
    survey.station_at(End { trip: at, leg: index, is_far: false }, survey.aliases)
        == survey.aliases.meaning(survey.trips[at].station(leg.from))
      and survey.station_at(End { trip: at, leg: index, is_far: true }, survey.aliases)
        == survey.aliases.meaning(survey.trips[at].station(leg.to))
  }

  trip = survey.trips[at].converted(survey.aliases)
  survey.trips[at] = trip
  trip
}

// `survey` is what the archive holds once the writes so far have been made. The trips before
// `next_trip` need no more writes.
pub type Join {
  pub readonly survey: Survey,
  pub readonly planned: Aliases,
  pub readonly history: History?,  // to be saved with the planned aliases
  stage: Stage,
  next_trip: Size,
}
  claim @next_trip <= @survey.trips.size
  claim every at in 0..@next_trip { @survey.trips[at].is_converted(@planned) }
  claim every end: End {
    if @survey.station_at(end, @planned) is some(station) { station.cave == @planned.cave }
  }
  claim every a: End, b: End {
    if @survey.meet(a, b) { @will_meet(a, b) }
  }
  claim @stage != :rewriting or @survey.aliases == @planned
  claim @stage != :finished
    or (@next_trip == @survey.trips.size and @survey.aliases.names.is_empty())

pub spec fn Join.will_meet(self, a: End, b: End) -> Bool {
  @survey.station_at(a, @planned) == @survey.station_at(b, @planned)
}

proof fn ends_stay_apart(survey: Survey, aliases: Aliases, near: End) {
  require every trip in survey.trips {
    every leg in trip.notes.legs { not trip.collapses(leg, aliases) }
  }

  spec far = End { ..near, is_far: true }
  claim if survey.station_at(near, aliases) == survey.station_at(far, aliases) {
    survey.written_at(near) == survey.written_at(far)
  }
}

// Returns the aliases that the join needs: those that are in force, or else the matches', and one
// for each other station of the old cave. Its `prove` steps are for the claims on `Join.begin`.
pub fn pick_aliases(survey: Survey, request: Request) -> Aliases fails Collapse | Clash {
  var planned = copy survey.aliases
  if planned.names.is_empty() { planned = Aliases.of_matches(request) }

  // Only a name that's been saved can have been meant. Any other is a station of the old cave.
  stations = survey.aliases.without_new_names(stations_in(survey.trips))
  planned.name_all(stations) catch e {
    holder = Station { cave: request.into, name: e.name }
    user: read Trip? = survey.trips.first_where(trip => trip.has_station(holder))
    fail Clash { station: e.station, name: e.name, document: user?.document }
  }

  prove if not survey.aliases.names.is_empty() {
    every end: End {
      if survey.written_at(end) is some(written) {
        if survey.aliases.is_new_name(written) {
          planned.is_new_name(written)
        } else {
          stations.has(written) and planned.meaning(written) == planned.resolve(written)
        }
      }
    }
  }

  for trip in survey.trips {
    for leg in trip.notes.legs {
      if trip.collapses(leg, planned) {
        station = Station { cave: request.into, name: planned.resolve(trip.station(leg.from)).name }
        fail Collapse { document: trip.document, leg, station }
      }
    }
  }

  prove every near: End {
    far = End { ..near, is_far: true }
    if survey.station_at(near, planned) == survey.station_at(far, planned) {
      survey.written_at(near) == survey.written_at(far)
    }
  } by {
    ends_stay_apart(survey, planned, near)
  }

  planned
}

// Plans the join, from the history that the record has, or that a new one starts with. If it's
// already under way, its aliases stand, and new stations are added to them.
pub fn Join.begin(take survey: Survey, saved: History?, request: Request) -> Join
    fails Collapse | Clash {
  require survey.aliases.cave == request.into
  spec start = old survey
  spec is_new = start.aliases.names.is_empty()
  claim if succeeds { result.survey == start }

  // Two ends will share a name only if the matches say that they're at the same station.
  claim if succeeds and is_new {
    every a: End, b: End {
      if start.written_at(a) is some(x) and start.written_at(b) is some(y) {
        result.will_meet(a, b) == request.says_same(x, y)
      }
    }
  }

  claim if succeeds and not is_new {
    every a: End, b: End { result.will_meet(a, b) == start.meet(a, b) }
  }

  // No measurement will have both ends at one station, unless it was written that way.
  claim if succeeds {
    every near: End {
      far = End { ..near, is_far: true }
      if result.will_meet(near, far) { start.written_at(near) == start.written_at(far) }
    }
  }

  // The aliases that are in force stand, and the planned ones will pass a later run's check.
  claim if succeeds {
    every station, name in start.aliases.names { result.planned.names.get(station) == name }
  }

  // Any name that neither they nor the matches give is the station's prefixed name.
  claim if succeeds and Aliases.of_matches(request) returns matched {
    every station, name in result.planned.names {
      start.aliases.names.has(station)
        or matched.names.get(station) == name
        or is_prefixed_name(name, station)
    }
  }

  // A new name gets no alias, so it stays as written and isn't among the name changes.
  claim if succeeds {
    every station, _ in result.planned.names { not start.aliases.is_new_name(station) }
  }

  spec has_two_caves = every trip in start.trips {
    trip.notes.cave == request.from or trip.notes.cave == request.into
  }

  claim if succeeds and has_two_caves and Aliases.of_matches(request) returns matched {
    if is_new or start.aliases.extends(matched, request.from) {
      result.planned.extends(matched, request.from)
    }
  }

  // A new join is only refused for such a measurement, or because a name that it needs is in use.
  claim if fails Collapse(_) and is_new {
    any trip in start.trips {
      any leg in trip.notes.legs {
        leg.from != leg.to and request.says_same(trip.station(leg.from), trip.station(leg.to))
      }
    }
  }

  claim if fails Clash(clash)
      and is_new
      and has_two_caves
      and Aliases.of_matches(request) returns matched {
    holder = Station { cave: request.into, name: clash.name }
    is_prefixed_name(clash.name, clash.station)
      and matched.resolve(clash.station).cave == request.from
      and (any trip in start.trips { trip.has_station(clash.station) })
      and (matched.mention(clash.name) or any trip in start.trips { trip.has_station(holder) })
  }

  planned = pick_aliases(survey, request)
  history = saved.map(known => known.moving(survey.trips, request))
  is_published = planned == survey.aliases and not is_behind(saved, history)
  stage: Stage = if is_published { :rewriting } else { :publishing }
  Join { survey, planned, history, stage, next_trip: 0 }
}

// Returns the next write, and counts it as made. Returns none once the join is finished.
pub fn Join.next_write(edit self) -> Write? {
  claim if result is some(write) { (old @survey).becomes(write, @survey) }
  claim identical(@planned, old @planned)
  claim if result is some(:publish(aliases) | :retire(aliases)) { identical(aliases, @planned) }

  // Connected passages stay connected after every write.
  claim every a: End, b: End {
    if (old @survey).meet(a, b) { @survey.meet(a, b) }
  }

  // After every write, the ends that meet are just those that were planned to.
  claim every a: End, b: End { @survey.meet(a, b) == (old self).will_meet(a, b) }
  claim every a: End, b: End { @will_meet(a, b) == (old self).will_meet(a, b) }

  // At the end there's one cave, and it has no aliases.
  claim if result is none {
    @survey.aliases.names.is_empty()
      and every trip in @survey.trips { trip.notes.cave == @planned.cave }
  }

  if @stage == :finished { return none }
  if @stage == :publishing {
    @stage = :rewriting
    @survey.aliases = @planned
    return :publish(@planned)
  }

  if @survey.trips[@next_trip..].find_where(trip => not trip.is_converted(@planned)) is some(skip) {
    at = @next_trip + skip
    trip = convert_at(edit @survey, at)
    @next_trip = at + 1
    return :rewrite(trip)
  }

  @next_trip = @survey.trips.size
  @stage = :finished
  @survey.aliases = Aliases.empty(@planned.cave)
  :retire(@planned)
}
