// Decides from the archive's documents whether a join can be undone, and what's left to do.
import ./aliases { Aliases }
import ./documents { Documents, record_name }
import ./find_records { join_of, read_record, record_of }
import ./find_trips { are_read_from, leave_none_out, read_trips }
import ./join_plan { check_could_run_again }
import ./new_stations { HalfBack, NameNeeded }
import ./notes { Name }
import ./other_joins
import ./plan { Plan }
import ./record { Record, lists }
import ./refusals {
  Refusal, disagreeing_record, explain_collapse, explain_emptying, explain_half_back, explain_need,
  explain_pull, in_the_way,
}
import ./request { Request, Station }
import ./survey { Collapse, Survey }
import ./undo { Emptied, Pulled, Undo }

fn check_no_station_is_matched_twice(request: Request) {
  var matched = Set<Station>()
  for pair in request.matches {
    for station in [request.incoming(pair), request.existing(pair)] {
      if matched.has(station) {
        fail Refusal {
          reason: "this join can't be undone: {station.cave}'s {station.name} is in two matches, "
            + "so the notes no longer say which station was which",
        }
      }

      matched.add(station)
    }
  }
}

// The trips that are to go back would be in another cave by now, or on their way there.
fn check_still_there(documents: Documents, cave: Name) {
  next = join_of(documents, cave) else return
  if not next.is_finished() { fail in_the_way(record_name(cave), next) }
  fail Refusal {
    reason: "{cave} has been joined into {next.into}. Undo that first: --undo {next.command()}",
  }
}

pub fn plan_undo(documents: Documents, request: Request) -> Plan {
  // It's only this join that's undone, and only if a checksum vouches for its record.
  spec content = documents.get(record_name(request.from))
  claim if succeeds {
    content is some(saved)
      and Record.read(saved).request() == request
      and Record.read(saved).checksum is not none
      and not Record.read(saved).is_edited()
      and if Record.read(saved).is_undone() { result is :undone(_) } else { result is :to_undo(_) }
  }

  // The plan takes in every trip of the two caves, just as it's written, and nothing else.
  claim if succeeds and result is :to_undo(undo) {
    are_read_from(undo.survey.trips, documents, request)
      and leave_none_out(undo.survey.trips, documents, request)
  }

  // It starts from the aliases that the record lists, unless every trip is in the joined cave.
  claim if succeeds and result is :to_undo(undo) and content is some(saved) {
    lists(Record.read(saved).changes(), undo.survey.aliases)
      or every trip in undo.survey.trips { trip.notes.cave == request.into }
  }

  name = record_name(request.from)
  if record_of(documents, request.from) is some(own)
      and own.is_undone()
      and own.request() == request {
    return :undone(own)
  }

  record = read_record(documents, request)
    else fail Refusal { reason: "{request.from} has no join to undo" }

  history = record.checked_history() else fail Refusal {
    reason: "this join can't be undone: an earlier release began it, and {name} doesn't say which "
      + "trips it moved",
  }

  check_no_station_is_matched_twice(request)
  check_still_there(documents, request.into)
  names = record.reversal() else fail disagreeing_record(request)

  in_force = if record.is_finished() { Aliases.empty(request.into) } else { copy names.aliases }
  survey = Survey { trips: read_trips(documents, request), aliases: in_force }
  if not record.is_undo() { check_could_run_again(survey, record, request) }

  others = other_joins.find(documents, request, history, survey.trips)
  staying = other_joins.staying_trips(survey.trips, history, others, request.into)
  other_joins.check_not_merged_since(survey.trips, names, history, others, staying.keys(), request)
  undo = Undo.begin(survey, names, history, Set.of(staying.keys()), request) catch e {
    fail match e {
      Pulled(pulled) => explain_pull(pulled, staying[pulled.document], request)
      Emptied(emptied) => explain_emptying(emptied, request)
      HalfBack(station) => explain_half_back(station, request)
      NameNeeded(need) => explain_need(need, request)
      Collapse(collapse) => explain_collapse(collapse, request)
    }
  }

  :to_undo(undo)
}
