// The other joins into the same cave: which came first, and what that means for an undo.
//
// A new record lists the fingerprints of the other joins that it finds. Those are the earlier ones,
// and any other is later.
import ./documents { Documents }
import ./find_records { join_of }
import ./history { History }
import ./new_stations { stations_of_join }
import ./notes { Name }
import ./older_records
import ./record { Record, name_changes }
import ./refusals { explain_merge }
import ./request { Request }
import ./reversal { Reversal }
import ./trips { Trip }

// When another join was made, compared with this one. Only an older record leaves that unknown.
pub type Order = earlier | later | unknown

pub data OtherJoin { record: Record, order: Order }

// The records of the other joins into the same cave, unless they've been undone.
fn joins_beside(documents: Documents, request: Request) -> List<Record> {
  documents.filter_map((name, _) => {
    cave = try Name.of(try name.strip_suffix(".join"))
    if cave == request.from { return none }
    other = try join_of(documents, cave)
    if other.into == request.into { other } else { none }
  })
}

// What a join that begins now has to save as its `earlier_joins`.
pub fn fingerprints(documents: Documents, request: Request) -> List<Text> {
  joins_beside(documents, request).map(other => other.fingerprint())
}

fn order_of(other: Record, history: History, trips: [Trip]) -> Order {
  earlier = history.earlier_joins else return older_records.guess_order(other, history, trips)
  if earlier.has(other.fingerprint()) { :earlier } else { :later }
}

// The other joins, as they stand to the one that has this history.
pub fn find(
  documents: Documents,
  request: Request,
  history: History,
  trips: [Trip],
) -> List<OtherJoin> {
  var others = List<OtherJoin>()
  for record in take joins_beside(documents, request) {
    order = order_of(record, history, trips)
    others.push(OtherJoin { record, order })
  }

  others
}

// The trips that mustn't go back, each with the words for how it came to be in the joined cave.
pub fn staying_trips(
  trips: [Trip],
  history: History,
  others: [OtherJoin],
  into: Name,
) -> Map<Text, Text> {
  moved = Set.of(history.moved)
  var staying = Map<Text, Text>()
  for name in history.existing {
    if not moved.has(name) { staying[name] = "was in {into} when the join began" }
  }

  guessed = older_records.guess_trips_brought(others, history, trips)
  for other in others {
    origin = "came into {into} from {other.record.from}"
    if other.record.checked_history() is some(theirs) {
      // A member may have put a trip in another cave by hand, so it's the latest join that counts.
      for name in theirs.moved {
        if other.order == :later or not moved.has(name) { staying[name] = origin }
      }
    } else {
      for name in guessed[other.record.from] { staying[name] = origin }
    }
  }

  staying
}

// A later join's matches may have merged one of the join's stations with another, under either
// name. A join that may have come later counts too, since a wrong guess would give two stations one
// name.
pub fn check_not_merged_since(
  trips: [Trip],
  names: Reversal,
  history: History,
  others: [OtherJoin],
  staying: [Text],
  request: Request,
) {
  if others.all(other => other.order == :earlier) { return }

  stations = stations_of_join(name_changes(names.aliases), history, request)
  excused = older_records.excused_stations(stations, trips, names, history, staying)
  for other in others {
    if other.order == :earlier { continue }
    merge = other.record.changes().first_where(change => {
      is_dropped = stations.has(change.name)
      is_kept = stations.has(change.new_name) and not excused.has(change.new_name)
      change.cave == request.into and (is_dropped or is_kept)
    }) else continue

    fail explain_merge(merge, other)
  }
}
