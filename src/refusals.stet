// Puts into words what stops a join or an undo.
import ./aliases { Aliases }
import ./documents { record_name }
import ./join { Clash }
import ./new_stations { HalfBack, NameNeeded }
import ./notes
import ./other_joins { OtherJoin }
import ./record { NameChange, Record }
import ./request { Request }
import ./survey { Collapse }
import ./undo { Emptied, Pulled }

// Why the run can't go ahead until someone corrects the command or a document.
pub data Refusal { reason: Text }

pub fn unreadable(name: Str, problem: notes.Unreadable) -> Refusal {
  Refusal { reason: "{name}, line {problem.line}: {problem.mistake.message}" }
}

pub fn disagreeing_record(request: Request) -> Refusal {
  Refusal {
    reason: "{record_name(request.from)} is damaged: its aliases don't agree with its matches",
  }
}

// Explains why a record's aliases stop this run. No run could finish one that's misnamed.
pub fn in_the_way(name: Str, record: Record) -> Refusal {
  home = record_name(record.from)
  if name == home {
    work = if record.is_undo() { "an undo" } else { "a join" }
    return Refusal {
      reason: "{name} shows {work} that has to be finished first: {record.command()}",
    }
  }

  Refusal {
    reason: "{name} has aliases that belong in {home}. If it's a copy, give it a name that doesn't "
      + "end in .join",
  }
}

pub fn explain_collapse(collapse: Collapse, request: Request) -> Refusal {
  Collapse { document, leg, station } = collapse
  matched = Aliases.of_matches(request)
  culprits = request.matches.filter(pair => matched.resolve(request.existing(pair)) == station)
  ends = "both ends of the measurement from {leg.from} to {leg.to} in {document}, line {leg.line}"
  if culprits.is_empty() {
    return Refusal { reason: "{ends} are one station, as {record_name(request.from)} shows" }
  }

  Refusal { reason: "matching {culprits.map(pair => "{pair}").join(" and ")} would join {ends}" }
}

pub fn explain_clash(clash: Clash, request: Request) -> Refusal {
  Clash { station, name, document } = clash
  record = record_name(request.from)
  Refusal {
    reason: "{station.cave}'s {station.name} needs the name {name}, which {document else record} "
      + "already uses. If {record} was removed or is an older copy, put the record back. If the "
      + "two are one station and no record stands, add the match {station.name}={name}. Otherwise "
      + "rename one of them by hand",
  }
}

pub fn explain_merge(merge: NameChange, other: OtherJoin) -> Refusal {
  var reason = "this join can't be undone: {other.record.command()} has merged {merge.name} with "
    + "{merge.new_name}, so the notes no longer say which station was which"
  if other.order == :unknown {
    reason.add(". An earlier release's records don't show which of the two joins came first")
  }

  Refusal { reason }
}

pub fn explain_pull(pulled: Pulled, origin: Str, request: Request) -> Refusal {
  Pulled { document, station, by } = pulled
  tie = if by is some(other) { "shares {station} with {other}" } else { "uses {station}" }
  Refusal {
    reason: "{document} {origin}, but it {tie}, which goes back to {request.from}. So more than "
      + "the matches connect the caves",
  }
}

pub fn explain_emptying(emptied: Emptied, request: Request) -> Refusal {
  Request { from, into, .. } = request
  Refusal {
    reason: "{into} would be left with no trips, since these later ones would go back to {from}: "
      + "{emptied.later.join(", ")}. If one is {into}'s own under a new name, correct the trip "
      + "that ties it to {from}",
  }
}

pub fn explain_half_back(station: HalfBack, request: Request) -> Refusal {
  HalfBack { document, name, other, short } = station
  Refusal {
    reason: "{name} in {document} would go back to {request.from}, where {short} in {other} may be "
      + "the same station. If {record_name(request.from)} is an older copy, put the record back. "
      + "Otherwise rename the station by hand",
  }
}

pub fn explain_need(need: NameNeeded, request: Request) -> Refusal {
  Refusal {
    reason: "{need.name} in {need.document} would go back to {request.from}, whose own {need.name} "
      + "needs that name. Rename the new station by hand",
  }
}
