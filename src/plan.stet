// Decides from the archive's documents what's left to do, and turns each write into a document.
part undo_plan

import ./aliases { Aliases }
import ./documents { Documents, document_for, is_misnamed_trip, is_record, is_trip, record_name }
import ./history { History }
import ./join { Clash, Collapse, Join, Survey, Write }
import ./layout
import ./notes { Name }
import ./record { Record, lists, one_list_has_one_meaning }
import ./refusals {
  Refusal, explain_clash, explain_collapse, explain_emptying, explain_half_back, explain_need,
  explain_pull, in_the_way, unreadable,
}
import ./request { Action, Request, Station }
import ./reversal { Reversal }
import ./trips { Trip, documents_where, stations_in }
import ./undo { Emptied, HalfBack, NameNeeded, Pulled, Undo }

pub type Plan = to_do(Join) | done(Record, List<Trip>) | to_undo(Undo) | undone(Record)

// A member has removed or spoiled the document `name`, which held this record.
pub data LostAliases { name: Text, record: Record }

// Another member's run has gone the other way, so running this one again would reverse their work.
pub data Overtaken { reason: Text }

fn involves(request: Request, cave: Name) -> Bool { cave == request.from or cave == request.into }

fn concerns(request: Request, name: Str, content: [u8]) -> Bool {
  if not is_trip(name) { return name == record_name(request.from) }
  involves(request, notes.cave_of(content) catch _ { return true })  // It may be one of theirs.
}

// Lists the two caves' documents that were changed, added or removed.
pub fn edited(before: Documents, after: Documents, request: Request) -> List<Text> {
  var names = Set<Text>()
  for name, content in before {
    if after.get(name) != content and concerns(request, name, content) { names.add(name) }
  }

  for name, content in after {
    if before.get(name) != content and concerns(request, name, content) { names.add(name) }
  }

  names.keys()
}

fn record_of(documents: Documents, cave: Name) -> Record? {
  Record.read(try documents.get(record_name(cave))) catch _ { none }
}

// The record of this cave's join into another, if that has begun and hasn't been undone.
fn join_of(documents: Documents, cave: Name) -> Record? {
  record = try record_of(documents, cave)
  if record.from == cave and not record.is_undone() { record } else { none }
}

// The records of the other joins into the same cave, unless they've been undone.
fn joins_beside(documents: Documents, request: Request) -> List<Record> {
  documents.filter_map((name, _) => {
    cave = try Name.of(try name.strip_suffix(".join"))
    if cave == request.from { return none }
    other = try join_of(documents, cave)
    if other.into == request.into { other } else { none }
  })
}

// The cave that this one has been folded into, if any.
pub fn successor(documents: Documents, cave: Name) -> Name? { join_of(documents, cave)?.into }

// The cave that holds this one's survey now. Returns none if the joins that lead there can't all be
// trusted to have finished, or go in a circle.
pub fn home_of(documents: Documents, cave: Name) -> Name? {
  var home = copy cave, visited = Set<Name>()
  while join_of(documents, home) is some(record) {
    if visited.has(home) or not record.is_finished() or record.is_edited() { return none }
    visited.add(home)
    home = record.into
  }

  home
}

// A run may be held up for so long that the join is undone, or even made again. It mustn't take
// that for work that's still to be done, or for a record that's been spoiled.
pub fn check_not_overtaken(before: Documents, after: Documents, request: Request, action: Action) {
  if before.get(record_name(request.from)) == after.get(record_name(request.from)) { return }
  earlier = record_of(before, request.from)
  later = record_of(after, request.from) else return
  if later.is_edited() { return }
  match action {
    :join => if later.undos() > (earlier?.undos() else 0) {
      fail Overtaken { reason: "another member has run --undo on {request.from}'s join meanwhile" }
    }
    :undo => if later.round() > (earlier?.round() else 0) {
      fail Overtaken {
        reason: "another member has finished this undo meanwhile, and joined {request.from} again",
      }
    }
  }
}

// Only the aliases tie the trips that have been rewritten to those that haven't. A later run can't
// always tell that one has been lost, but this one can, and still has the record.
pub fn check_aliases_kept(before: Documents, after: Documents, request: Request) {
  earlier = join_of(before, request.from) else return
  if record_of(after, request.from) is some(later) and later.carries_on(earlier) { return }
  fail LostAliases { name: record_name(request.from), record: earlier }
}

// Whether each trip is in one of the two caves, and is a different document, read byte for byte.
pub spec fn are_read_from(trips: [Trip], documents: Documents, request: Request) -> Bool {
  trips.all_distinct(trip => trip.document) and every trip in trips {
    trip.document.ends_with(".trip")
      and documents.has(trip.document)
      and documents[trip.document] == trip.notes.bytes()
      and trip.notes.is_cut_at_names()
      and (trip.notes.cave == request.from or trip.notes.cave == request.into)
  }
}

// Whether each .trip document is either one of these trips, or says that it's in some other cave,
// whose name differs from theirs by more than letter case.
pub spec fn leave_none_out(trips: [Trip], documents: Documents, request: Request) -> Bool {
  every name, content in documents {
    not name.ends_with(".trip")
      or (any trip in trips { trip.document == name })
      or is_in_other_cave(content, request)
  }
}

spec fn is_in_other_cave(content: [u8], request: Request) -> Bool {
  any cave: Name {
    layout.names_cave(content, cave.bytes)
      and not cave.bytes.equals_no_case_ascii(request.from.bytes)
      and not cave.bytes.equals_no_case_ascii(request.into.bytes)
  }
}

// The one of the two caves that this word would name, if letter case didn't count.
fn resembled(request: Request, word: [u8]) -> Name? {
  if word.equals_no_case_ascii(request.from.bytes) { return request.from }
  if word.equals_no_case_ascii(request.into.bytes) { request.into } else { none }
}

// A trip is only left out of the join if no part of it seems to be meant for either cave.
fn check_unrelated(name: Str, content: [u8], cave: Name, request: Request) {
  if resembled(request, cave.bytes) is some(meant) {
    fail Refusal {
      reason: "{name} is in a cave called {cave}, which differs from {meant} only in letter case",
    }
  }

  for heading in notes.headings(content) {
    meant = resembled(request, heading.cave) else continue
    fail Refusal {
      reason: "{name}, line {heading.line}: a section for {meant} in a trip of {cave} would be "
        + "left behind. Give it a trip of its own",
    }
  }
}

fn read_trips(documents: Documents, request: Request) -> List<Trip> {
  claim if succeeds { are_read_from(result, documents, request) }
  claim if succeeds { leave_none_out(result, documents, request) }

  var trips = List<Trip>()
  for name, content in documents {
    invariant every trip in trips { not _rest.has(trip.document) }
    invariant every other, text in documents {
      _rest.has(other)
        or not other.ends_with(".trip")
        or (any trip in trips { trip.document == other })
        or is_in_other_cave(text, request)
    }

    if is_misnamed_trip(name) {
      fail Refusal {
        reason: "{name} isn't read as a trip unless its name ends in .trip, in lower case. "
          + "Rename it",
      }
    }

    if not is_trip(name) { continue }
    {
      cave = notes.cave_of(content)
      if involves(request, cave) {
        trips.push(Trip { document: name, notes: notes.parse(content) })
      } else {
        check_unrelated(name, content, cave, request)
      }
    } catch notes.Unreadable(e) {
      fail unreadable(name, e)
    }
  }

  trips
}

// Reads the trips of a cave that's no part of this join, so that its length can be given.
pub fn trips_of(documents: Documents, cave: Name) -> List<Trip> {
  var trips = List<Trip>()
  for name, content in documents {
    {
      if is_trip(name) and notes.cave_of(content) == cave {
        trips.push(Trip { document: name, notes: notes.parse(content) })
      }
    } catch e {
      fail unreadable(name, e)
    }
  }

  trips
}

// Whether `name` is the record of a join that's taking the survey on, now that this one has
// finished.
fn is_next_join(documents: Documents, name: Str, request: Request) -> Bool {
  name == record_name(request.into)
    and join_of(documents, request.into) is not none
    and join_of(documents, request.from) is some(own)
    and own.is_finished()
}

// Returns this join's record, if it has begun and hasn't been undone. No other join or undo may be
// renaming either cave, except the next one.
fn read_record(documents: Documents, request: Request) -> Record? {
  spec content = documents.get(record_name(request.from))
  claim if succeeds and content is none { result is none }
  claim if succeeds and content is some(saved) {
    record = Record.read(saved)
    if record.is_undone() {
      result is none
    } else {
      result == record and record.request() == request
    }
  }

  claim if succeeds and result is some(record) { not record.is_edited() }

  own_name = record_name(request.from)
  var own: Record? = none
  for name, text in documents {
    invariant if own is some(record) {
      documents.has(own_name)
        and Record.read(documents[own_name]) == record
        and record.request() == request
        and not record.is_edited()
        and not record.is_undone()
    } else {
      not documents.has(own_name)
        or _rest.has(own_name)
        or Record.read(documents[own_name]).is_undone()
    }

    if not is_record(name) { continue }
    record = Record.read(text) catch e { fail Refusal { reason: "{name} is damaged: {e}" } }
    is_relevant =
      name == own_name or involves(request, record.from) or involves(request, record.into)
    if not is_relevant { continue }
    if record.is_edited() {
      fail Refusal { reason: "{name} has been edited since it was saved. Put it back as it was" }
    }

    if record.is_undone() { continue }
    if name == own_name {
      if record.request() != request {
        command = record.command()
        fail Refusal { reason: "{name} shows that this cave has a different join: {command}" }
      }

      own = record
    } else if not record.is_finished() and not is_next_join(documents, name, request) {
      fail in_the_way(name, record)
    }
  }

  own
}

// A late trip may still name a cave that's been folded away, but the rest of its survey has gone.
fn check_not_folded_away(documents: Documents, cave: Name) {
  next = successor(documents, cave) else return
  fail Refusal { reason: "{cave} has been joined into {next}, so no cave can be joined into it" }
}

// A misspelled name would otherwise leave the caves apart.
fn check_names(trips: [Trip], request: Request) {
  for cave in [request.from, request.into] {
    if not trips.any(trip => trip.notes.cave == cave) {
      fail Refusal { reason: "the archive has no trips in a cave called {cave}" }
    }
  }

  stations = Set.of(stations_in(trips))
  for pair in request.matches {
    for station in [request.incoming(pair), request.existing(pair)] {
      if not stations.has(station) {
        fail Refusal { reason: "can't match {pair}: {station.cave} has no station {station.name}" }
      }
    }
  }
}

fn check_no_late_trips(trips: [Trip], request: Request) {
  claim if succeeds {
    every trip in trips { trip.notes.cave != request.from }
  }

  late = trips.filter(trip => trip.notes.cave == request.from).map(trip => trip.document)
  if late.is_empty() { return }
  fail Refusal {
    reason: "{request.from} has already been joined into {request.into}, but it's still named in "
      + "{late.join(", ")}. See {record_name(request.from)} for its stations' new names",
  }
}

fn begin(take survey: Survey, request: Request) -> Join {
  Join.begin(survey, request) catch e {
    reason = match e {
      Collapse(collapse) => explain_collapse(collapse, request)
      Clash(clash) => explain_clash(clash, request)
    }

    fail Refusal { reason }
  }
}

pub spec fn Plan.trips(self) -> [Trip] {
  match self {
    :to_do(join) => join.survey.trips
    :done(_, trips) => trips
    :to_undo(undo) => undo.survey.trips
    :undone(_) => []
  }
}

// Returns the next write, and counts it as made. Returns none if there's nothing left to do.
pub fn Plan.next_write(edit self) -> Write? {
  // It takes one step of its own join or undo, and passes that write on.
  claim Join.next_write.calls.size + Undo.next_write.calls.size <= 1
  claim before Join.next_write(join) { old self is :to_do(own) and identical(own, join) }
  claim before Undo.next_write(undo) { old self is :to_undo(own) and identical(own, undo) }
  claim match old self {
    :to_do(_) => last Join.next_write returned result
    :to_undo(_) => last Undo.next_write returned result
    :done(_, _) | :undone(_) => result is none
  }

  claim every Join.next_write(join) returned _ { self is :to_do(own) and identical(own, join) }
  claim every Undo.next_write(undo) returned _ { self is :to_undo(own) and identical(own, undo) }

  claim if result is some(write) and old self is :to_do(was) {
    self is :to_do(join)
      and identical(join.planned, was.planned)
      and if write is :publish(aliases) { identical(aliases, was.planned) }
  }

  match edit self {
    :to_do(join) => join.next_write()
    :to_undo(undo) => undo.next_write()
    :done(_, _) | :undone(_) => none
  }
}

// What's to be saved with the aliases.
pub fn Plan.history(self) -> History? {
  match self {
    :to_do(join) => join.history
    :to_undo(undo) => undo.history
    :done(record, _) | :undone(record) => record.history
  }
}

pub fn make(documents: Documents, request: Request) -> Plan {
  // The plan takes in every trip of the two caves, just as it's written, and nothing else.
  claim if succeeds { are_read_from(result.trips(), documents, request) }
  claim if succeeds { leave_none_out(result.trips(), documents, request) }

  // It starts from just the aliases that the record lists, and from none if there's no record, or
  // its join has been undone.
  spec content = documents.get(record_name(request.from))
  claim if succeeds
      and (content is none or (content is some(saved) and Record.read(saved).is_undone())) {
    result is :to_do(join) and join.survey.aliases.names.is_empty()
  }

  // No join is carried on or reported as made once its undo has begun.
  claim if succeeds and content is some(saved) and not Record.read(saved).is_undone() {
    record = Record.read(saved)
    not record.is_undo() and match result {
      :to_do(join) => not record.is_finished() and lists(record.aliases, join.survey.aliases)
      :done(finished, _) => record.is_finished() and finished == record
      :to_undo(_) | :undone(_) => false
    }
  }

  claim if succeeds { result is :to_do(_) | :done(_, _) }
  claim if succeeds and result is :done(_, trips) {
    every trip in trips { trip.notes.cave == request.into }
  }

  // It never relies on a record whose checksum shows an edit.
  claim if succeeds and content is some(saved) { not Record.read(saved).is_edited() }

  claim if succeeds and result is :to_do(join) and Aliases.of_matches(request) returns matched {
    join.planned.extends(matched, request.from)
  }

  trips = read_trips(documents, request)
  record = read_record(documents, request) else {
    check_not_folded_away(documents, request.into)
    check_names(trips, request)
    round = record_of(documents, request.from)?.undos() else 0
    earlier_joins = joins_beside(documents, request).map(other => other.fingerprint())
    history = History(trips, request, round, earlier_joins)
    return :to_do(begin(Survey { trips, aliases: Aliases.empty(request.into), history }, request))
  }

  if record.is_undo() { fail in_the_way(record_name(request.from), record) }
  if record.is_finished() {
    check_no_late_trips(trips, request)
    return :done(record, trips)
  }

  aliases = record.checked_aliases() else fail Refusal {
    reason: "{record_name(request.from)} is damaged: its aliases don't agree with its matches",
  }

  // The record's matches are the request's, so its aliases have been checked against those.
  prove if Aliases.of_matches(request) returns matched { aliases.extends(matched, request.from) }
  :to_do(begin(Survey { trips, aliases, history: record.checked_history() }, request))
}

pub fn make_for(documents: Documents, request: Request, action: Action) -> Plan {
  claim before make(read, asked) { identical(read, documents) and asked == request }
  claim before make_undo(read, asked) { identical(read, documents) and asked == request }
  claim if succeeds and action == :join { last make returned plan and identical(plan, result) }
  claim if succeeds and action == :undo { last make_undo returned plan and identical(plan, result) }

  match action {
    :join => make(documents, request)
    :undo => make_undo(documents, request)
  }
}

// If a later run makes a plan, that starts from the aliases that were saved, whatever else has
// changed in the archive.
pub proof fn saved_aliases_are_resumed(
  aliases: Aliases,
  request: Request,
  history: History?,
  documents: Documents,
) {
  require not aliases.names.is_empty()

  claim if document_for(:publish(aliases), request, history) returns saved
      and documents.get(saved.name) == saved.content
      and Record.read(saved.content) returns _
      and make(documents, request) returns plan {
    plan is :to_do(join) and join.survey.aliases.names == aliases.names
  }

  if document_for(:publish(aliases), request, history) returns saved
      and documents.get(saved.name) == saved.content
      and Record.read(saved.content) returns record
      and make(documents, request) returns plan {
    prove lists(record.aliases, aliases) and not record.is_finished()
    prove plan is :to_do(join) and lists(record.aliases, join.survey.aliases)
    if plan is :to_do(join) {
      one_list_has_one_meaning(record.aliases, aliases, join.survey.aliases)
    }
  }
}
