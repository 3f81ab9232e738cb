// Finds the records among the archive's documents, and says how each cave's join stands.
import ./documents { Documents, is_record, record_name }
import ./notes { Name }
import ./record { Record }
import ./refusals { Refusal, in_the_way }
import ./request { Request }

pub fn record_of(documents: Documents, cave: Name) -> Record? {
  Record.read(try documents.get(record_name(cave))) catch _ { none }
}

// The record of this cave's join into another, if that has begun and hasn't been undone.
pub fn join_of(documents: Documents, cave: Name) -> Record? {
  record = try record_of(documents, cave)
  if record.from == cave and not record.is_undone() { record } else { none }
}

// The cave that this one has been folded into, or is being folded into, if any.
pub fn successor(documents: Documents, cave: Name) -> Name? { join_of(documents, cave)?.into }

// The cave that holds this one's survey now. Returns none if the joins that lead there can't all be
// trusted to have finished, or go in a circle.
pub fn home_of(documents: Documents, cave: Name) -> Name? {
  var home = copy cave, visited = Set<Name>()
  while join_of(documents, home) is some(record) {
    if visited.has(home) or not record.is_finished() or record.is_edited() { return none }
    visited.add(home)
    home = record.into
  }

  home
}

// Whether `name` is the record of a join that's taking the survey on, now that this one has
// finished.
fn is_next_join(documents: Documents, name: Str, request: Request) -> Bool {
  name == record_name(request.into)
    and join_of(documents, request.into) is not none
    and join_of(documents, request.from) is some(own)
    and own.is_finished()
}

// Returns this join's record, if it has begun and hasn't been undone. No other join or undo may be
// renaming either cave, except the next one.
pub fn read_record(documents: Documents, request: Request) -> Record? {
  spec content = documents.get(record_name(request.from))
  claim if succeeds and content is none { result is none }
  claim if succeeds and content is some(saved) {
    record = Record.read(saved)
    if record.is_undone() {
      result is none
    } else {
      result == record and record.request() == request
    }
  }

  claim if succeeds and result is some(record) { not record.is_edited() }

  own_name = record_name(request.from)
  var own: Record? = none
  for name, text in documents {
    invariant if own is some(record) {
      documents.has(own_name)
        and Record.read(documents[own_name]) == record
        and record.request() == request
        and not record.is_edited()
        and not record.is_undone()
    } else {
      not documents.has(own_name)
        or _rest.has(own_name)
        or Record.read(documents[own_name]).is_undone()
    }

    if not is_record(name) { continue }
    record = Record.read(text) catch e { fail Refusal { reason: "{name} is damaged: {e}" } }
    is_relevant = name == own_name or request.involves(record.from) or request.involves(record.into)
    if not is_relevant { continue }
    if record.is_edited() {
      fail Refusal { reason: "{name} has been edited since it was saved. Put it back as it was" }
    }

    if record.is_undone() { continue }
    if name == own_name {
      if record.request() != request {
        command = record.command()
        fail Refusal { reason: "{name} shows that this cave has a different join: {command}" }
      }

      own = record
    } else if not record.is_finished() and not is_next_join(documents, name, request) {
      fail in_the_way(name, record)
    }
  }

  own
}
