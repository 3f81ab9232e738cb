// Decides from the archive's documents whether a join can be undone, and what's left to do.
import ./aliases { Aliases }
import ./documents { Documents, record_name }
import ./find_records { join_of, joins_beside, read_record, record_of }
import ./find_trips { are_read_from, leave_none_out, read_trips }
import ./history { History }
import ./join { Collapse, Survey }
import ./join_plan { check_could_run_again }
import ./notes { Name }
import ./plan { Plan }
import ./record { Record, lists }
import ./refusals {
  Refusal, disagreeing_record, explain_collapse, explain_emptying, explain_half_back, explain_need,
  explain_pull, in_the_way,
}
import ./request { Request, Station }
import ./reversal { Reversal }
import ./trips { Trip, documents_where, stations_in }
import ./undo { Emptied, HalfBack, NameNeeded, Pulled, Undo }

fn check_no_station_is_matched_twice(request: Request) {
  var matched = Set<Station>()
  for pair in request.matches {
    for station in [request.incoming(pair), request.existing(pair)] {
      if matched.has(station) {
        fail Refusal {
          reason: "this join can't be undone: {station.cave}'s {station.name} is in two matches, "
            + "so the notes no longer say which station was which",
        }
      }

      matched.add(station)
    }
  }
}

// The trips that are to go back would be in another cave by now, or on their way there.
fn check_still_there(documents: Documents, cave: Name) {
  next = join_of(documents, cave) else return
  if not next.is_finished() { fail in_the_way(record_name(cave), next) }
  fail Refusal {
    reason: "{cave} has been joined into {next.into}. Undo that first: --undo {next.command()}",
  }
}

// An earlier release listed no trips, so they have to be known by the names that it gave. `own` has
// the stations of the trips that were there before the join that's being undone.
fn brought_by(other: Record, trips: [Trip], own: Set<Name>) -> List<Text> {
  if other.checked_history() is some(history) { return history.moved }
  given = Set.of(other.changes().map(change => change.new_name))
  documents_where(trips, trip => trip.notes.legs.any(leg => {
    given.has(leg.from) and given.has(leg.to) and not (own.has(leg.from) and own.has(leg.to))
  }))
}

// The trips that mustn't go back, each with the words for how it came to be in the joined cave.
fn staying_trips(trips: [Trip], history: History, others: [Record], into: Name) -> Map<Text, Text> {
  moved = Set.of(history.moved)
  var staying = Map<Text, Text>()
  for name in history.existing {
    if not moved.has(name) { staying[name] = "was in {into} when the join began" }
  }

  existing = trips.filter(trip => staying.has(trip.document))
  own = Set.of(stations_in(existing).map(station => station.name))
  for other in others {
    // A member may have put a trip in another cave by hand, so it's the latest join that counts.
    is_later = other.follows(history)
    for name in brought_by(other, trips, own) {
      if is_later or not moved.has(name) { staying[name] = "came into {into} from {other.from}" }
    }
  }

  staying
}

// The stations that the join matched or renamed, by their names in the joined cave. Once its undo
// has begun, the record has aliases for new stations too.
fn joined_stations(names: Reversal, history: History, request: Request) -> Set<Name> {
  Set.of(names.changing_except(history.unprefixed) + request.matches.map(pair => pair.into))
}

// The stations of the trips that no join has listed, by their names in the joined cave.
fn resurveyed_stations(trips: [Trip], names: Reversal, listed: Set<Text>) -> Set<Name> {
  later = trips.filter(trip => not listed.has(trip.document))
  Set.of(stations_in(later).map(written => names.meaning(written).name))
}

// A later join's matches may have merged one of the join's stations with another, under either
// name. A join that may have come later counts too, since a wrong guess would give two stations one
// name.
fn check_not_merged_since(
  trips: [Trip],
  names: Reversal,
  history: History,
  others: [Record],
  staying: [Text],
  request: Request,
) {
  suspects = others.filter(other => not other.precedes(history, trips))
  if suspects.is_empty() { return }

  stations = joined_stations(names, history, request)
  var kept = copy stations

  // An earlier release may have begun the undo in spite of a merge, and to refuse it now would
  // leave it stuck. If the station kept its name, only a later trip is taken to have meant the
  // other one.
  if history.is_undo {
    kept = kept.intersection(resurveyed_stations(trips, names, Set.of(history.moved + staying)))
  }

  for other in suspects {
    merge = other.changes().first_where(change => {
      change.cave == other.into and (stations.has(change.name) or kept.has(change.new_name))
    }) else continue

    var reason = "this join can't be undone: {other.command()} has merged {merge.name} with "
      + "{merge.new_name}, so the notes no longer say which station was which"
    if history.earlier_joins is none and not other.follows(history) {
      reason.add(". An earlier release's records don't show which of the two joins came first")
    }

    fail Refusal { reason }
  }
}

pub fn plan_undo(documents: Documents, request: Request) -> Plan {
  // It's only this join that's undone, and only if a checksum vouches for its record.
  spec content = documents.get(record_name(request.from))
  claim if succeeds {
    content is some(saved)
      and Record.read(saved).request() == request
      and Record.read(saved).checksum is not none
      and not Record.read(saved).is_edited()
      and if Record.read(saved).is_undone() { result is :undone(_) } else { result is :to_undo(_) }
  }

  // The plan takes in every trip of the two caves, just as it's written, and nothing else.
  claim if succeeds and result is :to_undo(undo) {
    are_read_from(undo.survey.trips, documents, request)
      and leave_none_out(undo.survey.trips, documents, request)
  }

  // It starts from the aliases that the record lists, unless every trip is in the joined cave.
  claim if succeeds and result is :to_undo(undo) and content is some(saved) {
    lists(Record.read(saved).changes(), undo.survey.aliases)
      or every trip in undo.survey.trips { trip.notes.cave == request.into }
  }

  name = record_name(request.from)
  if record_of(documents, request.from) is some(own)
      and own.is_undone()
      and own.request() == request {
    return :undone(own)
  }

  record = read_record(documents, request)
    else fail Refusal { reason: "{request.from} has no join to undo" }

  history = record.checked_history() else fail Refusal {
    reason: "this join can't be undone: an earlier release began it, and {name} doesn't say which "
      + "trips it moved",
  }

  check_no_station_is_matched_twice(request)
  check_still_there(documents, request.into)
  names = record.reversal() else fail disagreeing_record(request)

  in_force = if record.is_finished() { Aliases.empty(request.into) } else { copy names.aliases }
  survey = Survey { trips: read_trips(documents, request), aliases: in_force }
  if not record.is_undo() { check_could_run_again(survey, record, request) }

  others = joins_beside(documents, request)
  staying = staying_trips(survey.trips, history, others, request.into)
  check_not_merged_since(survey.trips, names, history, others, staying.keys(), request)
  undo = Undo.begin(survey, names, history, Set.of(staying.keys()), request) catch e {
    fail match e {
      Pulled(pulled) => explain_pull(pulled, staying[pulled.document], request)
      Emptied(emptied) => explain_emptying(emptied, request)
      HalfBack(station) => explain_half_back(station, request)
      NameNeeded(need) => explain_need(need, request)
      Collapse(collapse) => explain_collapse(collapse, request)
    }
  }

  :to_undo(undo)
}
