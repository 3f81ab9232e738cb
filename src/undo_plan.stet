// Decides from the archive's documents whether a join can be undone, and what's left to do.
part of plan

fn check_no_station_is_matched_twice(request: Request) {
  var matched = Set<Station>()
  for pair in request.matches {
    for station in [request.incoming(pair), request.existing(pair)] {
      if matched.has(station) {
        fail Refusal {
          reason: "this join can't be undone: {station.cave}'s {station.name} is in two matches, "
            + "so the notes no longer say which station was which",
        }
      }

      matched.add(station)
    }
  }
}

// The trips that are to go back would be in another cave by now, or on their way there.
fn check_still_there(documents: Documents, cave: Name) {
  next = join_of(documents, cave) else return
  if not next.is_finished() { fail in_the_way(record_name(cave), next) }
  fail Refusal {
    reason: "{cave} has been joined into {next.into}. Undo that first: --undo {next.command()}",
  }
}

// Reads the two caves. Until the undo has begun, it's refused if the join would be.
fn survey_to_undo(
  documents: Documents,
  request: Request,
  record: Record,
  aliases: Aliases,
) -> Survey {
  if record.is_undo() {
    return Survey { trips: read_trips(documents, request), aliases }
  }

  match take make(documents, request) {
    :to_do(join) => Survey { trips: join.survey.trips, aliases }
    :done(_, trips) => Survey { trips, aliases: Aliases.empty(request.into) }
    :to_undo(_) | :undone(_) => panic("a join's plan is no undo")
  }
}

fn explain_pull(pulled: Pulled, request: Request) -> Text {
  Pulled { document, station, by } = pulled
  tie = if by is some(other) { "shares {station} with {other}" } else { "uses {station}" }
  "{document} was in {request.into} when the join began, but it {tie}, which goes back to "
    + "{request.from}. So more than the matches connect the caves"
}

fn explain_need(need: NameNeeded, request: Request) -> Text {
  "{need.name} in {need.document} would go back to {request.from}, whose own {need.name} needs that "
    + "name. Rename the new station by hand"
}

pub fn make_undo(documents: Documents, request: Request) -> Plan {
  name = record_name(request.from)
  if record_of(documents, request.from) is some(own)
      and own.is_undone()
      and own.request() == request {
    return :undone(own)
  }

  record = read_record(documents, request)
    else fail Refusal { reason: "{request.from} has no join to undo" }

  history = record.checked_history() else fail Refusal {
    reason: "this join can't be undone: an earlier release began it, and {name} doesn't say which "
      + "trips it moved",
  }

  check_no_station_is_matched_twice(request)
  check_still_there(documents, request.into)
  names = record.reversal()
    else fail Refusal { reason: "{name} is damaged: its aliases don't agree with its matches" }

  survey = survey_to_undo(documents, request, record, names.aliases)
  undo = Undo.begin(survey, names, history, Set.of(history.existing), request) catch e {
    reason = match e {
      Pulled(pulled) => explain_pull(pulled, request)
      NameNeeded(need) => explain_need(need, request)
      Collapse(collapse) => explain_collapse(collapse, request)
    }

    fail Refusal { reason }
  }

  :to_undo(undo)
}
