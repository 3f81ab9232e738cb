// Decides from the archive's documents what's left to do, and turns each write into a document.
part undo_plan

import ./aliases { Aliases }
import ./documents { Documents, document_for, is_misnamed_trip, is_record, is_trip, record_name }
import ./find_records { join_of, joins_beside, read_record, record_of, successor }
import ./find_trips { are_read_from, leave_none_out, read_trips }
import ./history { History }
import ./join { Clash, Collapse, Join, Survey, Write }
import ./notes { Name }
import ./record { Record, lists, one_list_has_one_meaning }
import ./refusals {
  Refusal, explain_clash, explain_collapse, explain_emptying, explain_half_back, explain_need,
  explain_pull, in_the_way, unreadable,
}
import ./request { Action, Request, Station }
import ./reversal { Reversal }
import ./trips { Trip, documents_where, stations_in }
import ./undo { Emptied, HalfBack, NameNeeded, Pulled, Undo }

pub type Plan = to_do(Join) | done(Record, List<Trip>) | to_undo(Undo) | undone(Record)

// A late trip may still name a cave that's been folded away, but the rest of its survey has gone.
fn check_not_folded_away(documents: Documents, cave: Name) {
  next = successor(documents, cave) else return
  fail Refusal { reason: "{cave} has been joined into {next}, so no cave can be joined into it" }
}

// A misspelled name would otherwise leave the caves apart.
fn check_names(trips: [Trip], request: Request) {
  for cave in [request.from, request.into] {
    if not trips.any(trip => trip.notes.cave == cave) {
      fail Refusal { reason: "the archive has no trips in a cave called {cave}" }
    }
  }

  stations = Set.of(stations_in(trips))
  for pair in request.matches {
    for station in [request.incoming(pair), request.existing(pair)] {
      if not stations.has(station) {
        fail Refusal { reason: "can't match {pair}: {station.cave} has no station {station.name}" }
      }
    }
  }
}

fn check_no_late_trips(trips: [Trip], request: Request) {
  claim if succeeds {
    every trip in trips { trip.notes.cave != request.from }
  }

  late = trips.filter(trip => trip.notes.cave == request.from).map(trip => trip.document)
  if late.is_empty() { return }
  fail Refusal {
    reason: "{request.from} has already been joined into {request.into}, but it's still named in "
      + "{late.join(", ")}. See {record_name(request.from)} for its stations' new names",
  }
}

fn begin(take survey: Survey, request: Request) -> Join {
  Join.begin(survey, request) catch e {
    reason = match e {
      Collapse(collapse) => explain_collapse(collapse, request)
      Clash(clash) => explain_clash(clash, request)
    }

    fail Refusal { reason }
  }
}

pub spec fn Plan.trips(self) -> [Trip] {
  match self {
    :to_do(join) => join.survey.trips
    :done(_, trips) => trips
    :to_undo(undo) => undo.survey.trips
    :undone(_) => []
  }
}

// Returns the next write, and counts it as made. Returns none if there's nothing left to do.
pub fn Plan.next_write(edit self) -> Write? {
  // It takes one step of its own join or undo, and passes that write on.
  claim Join.next_write.calls.size + Undo.next_write.calls.size <= 1
  claim before Join.next_write(join) { old self is :to_do(own) and identical(own, join) }
  claim before Undo.next_write(undo) { old self is :to_undo(own) and identical(own, undo) }
  claim match old self {
    :to_do(_) => last Join.next_write returned result
    :to_undo(_) => last Undo.next_write returned result
    :done(_, _) | :undone(_) => result is none
  }

  claim every Join.next_write(join) returned _ { self is :to_do(own) and identical(own, join) }
  claim every Undo.next_write(undo) returned _ { self is :to_undo(own) and identical(own, undo) }

  claim if result is some(write) and old self is :to_do(was) {
    self is :to_do(join)
      and identical(join.planned, was.planned)
      and if write is :publish(aliases) { identical(aliases, was.planned) }
  }

  match edit self {
    :to_do(join) => join.next_write()
    :to_undo(undo) => undo.next_write()
    :done(_, _) | :undone(_) => none
  }
}

// What's to be saved with the aliases.
pub fn Plan.history(self) -> History? {
  match self {
    :to_do(join) => join.history
    :to_undo(undo) => undo.history
    :done(record, _) | :undone(record) => record.history
  }
}

pub fn make(documents: Documents, request: Request) -> Plan {
  // The plan takes in every trip of the two caves, just as it's written, and nothing else.
  claim if succeeds { are_read_from(result.trips(), documents, request) }
  claim if succeeds { leave_none_out(result.trips(), documents, request) }

  // It starts from just the aliases that the record lists, and from none if there's no record, or
  // its join has been undone.
  spec content = documents.get(record_name(request.from))
  claim if succeeds
      and (content is none or (content is some(saved) and Record.read(saved).is_undone())) {
    result is :to_do(join) and join.survey.aliases.names.is_empty()
  }

  // No join is carried on or reported as made once its undo has begun.
  claim if succeeds and content is some(saved) and not Record.read(saved).is_undone() {
    record = Record.read(saved)
    not record.is_undo() and match result {
      :to_do(join) => not record.is_finished() and lists(record.aliases, join.survey.aliases)
      :done(finished, _) => record.is_finished() and finished == record
      :to_undo(_) | :undone(_) => false
    }
  }

  claim if succeeds { result is :to_do(_) | :done(_, _) }
  claim if succeeds and result is :done(_, trips) {
    every trip in trips { trip.notes.cave == request.into }
  }

  // It never relies on a record whose checksum shows an edit.
  claim if succeeds and content is some(saved) { not Record.read(saved).is_edited() }

  claim if succeeds and result is :to_do(join) and Aliases.of_matches(request) returns matched {
    join.planned.extends(matched, request.from)
  }

  trips = read_trips(documents, request)
  record = read_record(documents, request) else {
    check_not_folded_away(documents, request.into)
    check_names(trips, request)
    round = record_of(documents, request.from)?.undos() else 0
    earlier_joins = joins_beside(documents, request).map(other => other.fingerprint())
    history = History(trips, request, round, earlier_joins)
    return :to_do(begin(Survey { trips, aliases: Aliases.empty(request.into), history }, request))
  }

  if record.is_undo() { fail in_the_way(record_name(request.from), record) }
  if record.is_finished() {
    check_no_late_trips(trips, request)
    return :done(record, trips)
  }

  aliases = record.checked_aliases() else fail Refusal {
    reason: "{record_name(request.from)} is damaged: its aliases don't agree with its matches",
  }

  // The record's matches are the request's, so its aliases have been checked against those.
  prove if Aliases.of_matches(request) returns matched { aliases.extends(matched, request.from) }
  :to_do(begin(Survey { trips, aliases, history: record.checked_history() }, request))
}

pub fn make_for(documents: Documents, request: Request, action: Action) -> Plan {
  claim before make(read, asked) { identical(read, documents) and asked == request }
  claim before make_undo(read, asked) { identical(read, documents) and asked == request }
  claim if succeeds and action == :join { last make returned plan and identical(plan, result) }
  claim if succeeds and action == :undo { last make_undo returned plan and identical(plan, result) }

  match action {
    :join => make(documents, request)
    :undo => make_undo(documents, request)
  }
}

// If a later run makes a plan, that starts from the aliases that were saved, whatever else has
// changed in the archive.
pub proof fn saved_aliases_are_resumed(
  aliases: Aliases,
  request: Request,
  history: History?,
  documents: Documents,
) {
  require not aliases.names.is_empty()

  claim if document_for(:publish(aliases), request, history) returns saved
      and documents.get(saved.name) == saved.content
      and Record.read(saved.content) returns _
      and make(documents, request) returns plan {
    plan is :to_do(join) and join.survey.aliases.names == aliases.names
  }

  if document_for(:publish(aliases), request, history) returns saved
      and documents.get(saved.name) == saved.content
      and Record.read(saved.content) returns record
      and make(documents, request) returns plan {
    prove lists(record.aliases, aliases) and not record.is_finished()
    prove plan is :to_do(join) and lists(record.aliases, join.survey.aliases)
    if plan is :to_do(join) {
      one_list_has_one_meaning(record.aliases, aliases, join.survey.aliases)
    }
  }
}
