// Decides from the archive's documents whether a join can go ahead, and what's left to do.
import ./aliases { Aliases }
import ./documents { Documents, document_for, record_name }
import ./find_records { read_record, record_of, successor }
import ./find_trips { are_read_from, leave_none_out, read_trips }
import ./history { History }
import ./join { Clash, Join, pick_aliases }
import ./notes { Name }
import ./other_joins
import ./plan { Plan }
import ./record { Record, lists, one_list_has_one_meaning }
import ./refusals { Refusal, disagreeing_record, explain_clash, explain_collapse, in_the_way }
import ./request { Request }
import ./survey { Collapse, Survey }
import ./trips { Trip, stations_in }

// A late trip may still name a cave that's been folded away, but the rest of its survey has gone.
fn check_not_folded_away(documents: Documents, cave: Name) {
  next = successor(documents, cave) else return
  fail Refusal { reason: "{cave} has been joined into {next}, so no cave can be joined into it" }
}

// A misspelled name would otherwise leave the caves apart.
fn check_names(trips: [Trip], request: Request) {
  for cave in [request.from, request.into] {
    if not trips.any(trip => trip.notes.cave == cave) {
      fail Refusal { reason: "the archive has no trips in a cave called {cave}" }
    }
  }

  stations = Set.of(stations_in(trips))
  for pair in request.matches {
    for station in [request.incoming(pair), request.existing(pair)] {
      if not stations.has(station) {
        fail Refusal { reason: "can't match {pair}: {station.cave} has no station {station.name}" }
      }
    }
  }
}

fn check_no_late_trips(trips: [Trip], request: Request) {
  claim if succeeds {
    every trip in trips { trip.notes.cave != request.from }
  }

  late = trips.filter(trip => trip.notes.cave == request.from).map(trip => trip.document)
  if late.is_empty() { return }
  fail Refusal {
    reason: "{request.from} has already been joined into {request.into}, but it's still named in "
      + "{late.join(", ")}. See {record_name(request.from)} for its stations' new names",
  }
}

fn begin_join(take survey: Survey, saved: History?, request: Request) -> Join {
  Join.begin(survey, saved, request) catch e {
    fail match e {
      Collapse(collapse) => explain_collapse(collapse, request)
      Clash(clash) => explain_clash(clash, request)
    }
  }
}

// Refuses whatever would stop a join that has begun, if it were run again.
pub fn check_could_run_again(survey: Survey, record: Record, request: Request) {
  claim if succeeds and record.is_finished() {
    every trip in survey.trips { trip.notes.cave != request.from }
  }

  if record.is_finished() { return check_no_late_trips(survey.trips, request) }
  if record.checked_aliases() is none { fail disagreeing_record(request) }
  _ = pick_aliases(survey, request) catch e {
    fail match e {
      Collapse(collapse) => explain_collapse(collapse, request)
      Clash(clash) => explain_clash(clash, request)
    }
  }
}

pub fn plan_join(documents: Documents, request: Request) -> Plan {
  // The plan takes in every trip of the two caves, just as it's written, and nothing else.
  claim if succeeds { are_read_from(result.trips(), documents, request) }
  claim if succeeds { leave_none_out(result.trips(), documents, request) }

  // It starts from just the aliases that the record lists, and from none if there's no record, or
  // its join has been undone.
  spec content = documents.get(record_name(request.from))
  claim if succeeds
      and (content is none or (content is some(saved) and Record.read(saved).is_undone())) {
    result is :to_join(join) and join.survey.aliases.names.is_empty()
  }

  // No join is carried on or reported as made once its undo has begun.
  claim if succeeds and content is some(saved) and not Record.read(saved).is_undone() {
    record = Record.read(saved)
    not record.is_undo() and match result {
      :to_join(join) => not record.is_finished() and lists(record.aliases, join.survey.aliases)
      :joined(finished, _) => record.is_finished() and finished == record
      :to_undo(_) | :undone(_) => false
    }
  }

  claim if succeeds { result is :to_join(_) | :joined(_, _) }
  claim if succeeds and result is :joined(_, trips) {
    every trip in trips { trip.notes.cave == request.into }
  }

  // It never relies on a record whose checksum shows an edit.
  claim if succeeds and content is some(saved) { not Record.read(saved).is_edited() }

  claim if succeeds and result is :to_join(join) and Aliases.of_matches(request) returns matched {
    join.planned.extends(matched, request.from)
  }

  trips = read_trips(documents, request)
  record = read_record(documents, request) else {
    check_not_folded_away(documents, request.into)
    check_names(trips, request)
    round = record_of(documents, request.from)?.undos() else 0
    earlier_joins = other_joins.fingerprints(documents, request)
    history = History(trips, request, round, earlier_joins)
    survey = Survey { trips, aliases: Aliases.empty(request.into) }
    return :to_join(begin_join(survey, history, request))
  }

  if record.is_undo() { fail in_the_way(record_name(request.from), record) }
  if record.is_finished() {
    check_no_late_trips(trips, request)
    return :joined(record, trips)
  }

  aliases = record.checked_aliases() else fail disagreeing_record(request)

  // The record's matches are the request's, so its aliases have been checked against those.
  prove if Aliases.of_matches(request) returns matched { aliases.extends(matched, request.from) }
  :to_join(begin_join(Survey { trips, aliases }, record.checked_history(), request))
}

// If a later run makes a plan, that starts from the aliases that were saved, whatever else has
// changed in the archive.
pub proof fn saved_aliases_are_resumed(
  aliases: Aliases,
  request: Request,
  history: History?,
  documents: Documents,
) {
  require not aliases.names.is_empty()

  claim if document_for(:publish(aliases), request, history) returns saved
      and documents.get(saved.name) == saved.content
      and Record.read(saved.content) returns _
      and plan_join(documents, request) returns plan {
    plan is :to_join(join) and join.survey.aliases.names == aliases.names
  }

  if document_for(:publish(aliases), request, history) returns saved
      and documents.get(saved.name) == saved.content
      and Record.read(saved.content) returns record
      and plan_join(documents, request) returns plan {
    prove lists(record.aliases, aliases) and not record.is_finished()
    prove plan is :to_join(join) and lists(record.aliases, join.survey.aliases)
    if plan is :to_join(join) {
      one_list_has_one_meaning(record.aliases, aliases, join.survey.aliases)
    }
  }
}
