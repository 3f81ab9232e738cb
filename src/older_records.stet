// Records that older releases saved, and the guesses that stand in for what they lack. Each format
// lacks the field below, and those that are listed after it.
//
// - No `checksum`. An edit can't be seen, so the aliases are only accepted if they agree with the
//   matches, and no history is trusted.
// - No `history`. The join finishes and repeats, but can't be undone, and the trips that it brought
//   have to be guessed. An alias may give a numbered name, such as badger_A1_2.
// - No `history.unprefixed`. An undo's aliases give each new station the name that it has. They
//   stand like any others, so there's nothing to guess.
// - No `history.earlier_joins`. The order of the joins has to be guessed, and an undo may have
//   begun in spite of a merge.
import ./history { History }
import ./notes { Name }
import ./other_joins { Order, OtherJoin }
import ./record { Record }
import ./reversal { Reversal }
import ./trips { Trip, documents_where, stations_in }

// For a join whose history has no `earlier_joins`: when the other was made, as far as the names of
// the documents show. The later of two joins found the earlier one's trips in the joined cave,
// though perhaps under new names. The two caves have `trips` now.
pub fn guess_order(other: Record, ours: History, trips: [Trip]) -> Order {
  theirs = other.checked_history() else return :unknown
  (we_found, they_found) = (Set.of(ours.existing), Set.of(theirs.existing))
  we_found_theirs = we_found.has_any(Set.of(theirs.moved))
  if they_found.has_any(Set.of(ours.moved)) {
    return if we_found_theirs { :unknown } else { :later }
  }

  strangers = they_found.difference(we_found)
  if strangers.is_empty() {
    return if they_found != we_found { :earlier } else { :unknown }
  }

  // Those may be our trips under new names, unless they're gone and we found the other's trips.
  // Even that shows nothing if a join of its cave that has since been undone could have brought
  // them.
  are_gone = not trips.any(trip => strangers.has(trip.document))
  if are_gone and we_found_theirs and theirs.round == 0 { :earlier } else { :unknown }
}

// For each other join that has no `history`, by its cave: the trips that it seems to have brought.
// Such a trip measures between two names that it gave, unless the trips that our join found have
// both. A guess never takes a trip that our join moved.
pub fn guess_trips_brought(
  others: [OtherJoin],
  ours: History,
  trips: [Trip],
) -> Map<Name, List<Text>> {
  older = others.filter(other => other.record.checked_history() is none)
  if older.is_empty() { return Map() }

  (moved, existing) = (Set.of(ours.moved), Set.of(ours.existing))
  found = trips.filter(trip => existing.has(trip.document) and not moved.has(trip.document))
  own = Set.of(stations_in(found).map(station => station.name))
  Map.of(older, other => {
    given = Set.of(other.record.changes().map(change => change.new_name))
    brought = documents_where(
      trips,
      trip => not moved.has(trip.document) and trip.notes.legs.any(leg => {
        given.has(leg.from) and given.has(leg.to) and not (own.has(leg.from) and own.has(leg.to))
      }),
    )

    (other.record.from, brought)
  })
}

// Those of the join's stations that a merge may have joined to another without stopping the undo,
// so long as it kept their names. Until the undo has begun, there are none. A release that saved no
// `earlier_joins` may have begun it in spite of a merge, and to refuse it now would leave it stuck.
// So from then on, only a trip that no join has listed is taken to have meant the other station.
// That goes for any undo that has begun, whatever its record has.
pub fn excused_stations(
  stations: Set<Name>,
  trips: [Trip],
  names: Reversal,
  history: History,
  staying: [Text],
) -> Set<Name> {
  if not history.is_undo { return Set() }

  listed = Set.of(history.moved + staying)
  later = trips.filter(trip => not listed.has(trip.document))
  stations.difference(Set.of(stations_in(later).map(written => names.meaning(written).name)))
}
