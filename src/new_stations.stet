// The stations that are new since the join, and the names that an undo takes them back with.
import ./aliases { without_prefix }
import ./history { History }
import ./notes { Name }
import ./record { NameChange }
import ./request { Request, Station }
import ./reversal { Reversal }
import ./trips { Trip, stations_in }
import ./undo { are_in_two_caves, is_covered }

// A new station in this trip would go back under a name that a station of the old cave needs.
pub data NameNeeded { document: Text, name: Name }

// A new station in this trip may have gone back already, as `short` in the trip `other`.
pub data HalfBack { document: Text, name: Name, other: Text, short: Name }

// ## Telling them from the join's

// The stations that the join matched or renamed, by their names in the joined cave. Once the undo
// has begun, `changes` has new stations too. Each of those is listed as `unprefixed`, or else keeps
// its name, which only a matched station does in a join.
pub fn stations_of_join(changes: [NameChange], history: History, request: Request) -> Set<Name> {
  listed = Set.of(history.unprefixed)
  var stations = Set<Name>()
  for change in changes {
    if change.name != change.new_name and not listed.has(change.new_name) {
      stations.add(change.new_name)
    }
  }

  for pair in request.matches { stations.add(pair.into) }
  stations
}

// The new stations that lose their prefix, which the record has to list for `stations_of_join`.
pub fn losing_prefix(names: Reversal, of_join: Set<Name>) -> List<Name> {
  names.old_names.filter_map((name, old_name) => {
    if name == old_name or of_join.has(name) { none } else { copy name }
  })
}

// ## Naming them

// Whether a name is needed in the old cave, and by what.
type Need =
  | free
  | listed    // An alias has it as its old name, whether or not a trip does.
  | unlisted  // Only a trip of the old cave has it.

// `written` has every station of the two caves, as the trips write it.
fn need_for(name: Name, names: Reversal, written: Set<Station>) -> Need {
  station = Station { cave: names.from, name }
  if names.aliases.names.has(station) { return :listed }
  if written.has(station) { :unlisted } else { :free }
}

spec fn mean_the_same(a: Reversal, b: Reversal, stations: Set<Station>) -> Bool {
  a.from == b.from
    and a.aliases.cave == b.aliases.cave
    and every station in stations { a.aliases.meaning(station) == b.aliases.meaning(station) }
}

// The new stations that go back and have no alias yet.
fn without_alias(names: Reversal, trips: [Trip], going_back: Set<Text>) -> Set<Name> {
  var found = Set<Name>()
  for trip in trips {
    if trip.notes.cave == names.from or not going_back.has(trip.document) { continue }
    for station in trip.stations() {
      if not names.old_names.has(station.name) { found.add(station.name) }
    }
  }

  found
}

fn document_with(station: Station, trips: [Trip]) -> Text {
  trips.first_where(trip => trip.has_station(station))?.document else panic("a trip has it")
}

// A new station may have lost its prefix in some of its trips, under a record that has since been
// replaced by an older copy. To keep the prefix in the rest would part it.
fn check_none_half_back(
  stations: Set<Name>,
  names: Reversal,
  written: Set<Station>,
  trips: [Trip],
  has_begun: Bool,
) {
  for name in stations {
    short = without_prefix(name, names.from) else continue
    if need_for(short, names, written) != :unlisted { continue }

    // One of the record's new names is a member's work, unless an undo could have written it.
    namesake = Station { cave: names.from, name: short }
    if not has_begun and names.meaning(namesake) != namesake { continue }
    document = document_with(Station { cave: names.aliases.cave, name }, trips)
    fail HalfBack { document, name, other: document_with(namesake, trips), short }
  }
}

// Picks each new station's name in the old cave. It loses its prefix, unless another station there
// would then have the same name.
fn pick_old_names(stations: Set<Name>, names: Reversal, written: Set<Station>) -> Map<Name, Name> {
  claim every name, old_name in result { names.may_give(name, old_name) }

  var picked = Map<Name, Name>()

  // The shortest come first, since badger_A7 is only free for badger_badger_A7 once it's become A7.
  for name in stations.keys().sorted_by(name => name.size) {
    picked[name] = name
    short = without_prefix(name, names.from) else continue
    if need_for(short, names, written) == :free and picked.get(short) != short {
      picked[name] = short
    }
  }

  picked
}

// Gives an alias to each station that's new since the join, and goes back.
pub fn name_new_stations(
  edit names: Reversal,
  trips: [Trip],
  going_back: Set<Text>,
  has_begun: Bool,
) {
  proved require are_in_two_caves(trips, names)
  claim names.from == (old names).from and names.aliases.cave == (old names).aliases.cave
  claim names.extends(old names)
  claim every trip in trips {
    every station: Station {
      if trip.has_station(station) {
        names.aliases.meaning(station) == (old names).aliases.meaning(station)
      }
    }
  }

  claim if succeeds {
    every trip in trips {
      if going_back.has(trip.document) { is_covered(trip, names) }
    }
  }

  written = Set.of(stations_in(trips))
  unnamed = without_alias(names, trips, going_back)
  check_none_half_back(unnamed, names, written, trips, has_begun)
  picked = pick_old_names(unnamed, names, written)
  for at, trip in trips {
    invariant mean_the_same(names, old names, written) and names.extends(old names)
    invariant every done in trips[..at] {
      if going_back.has(done.document) { is_covered(done, names) }
    }

    if trip.notes.cave == names.from or not going_back.has(trip.document) { continue }
    stations = trip.stations()
    for count, station in stations {
      invariant mean_the_same(names, old names, written) and names.extends(old names)
      invariant every done in trips[..at] {
        if going_back.has(done.document) { is_covered(done, names) }
      }

      invariant every done in stations[..count] { names.covers(done) }

      if names.old_names.has(station.name) { continue }
      old_name = picked[station.name]

      // Once it has an alias, its prefixed name means this station in the old cave too.
      if need_for(old_name, names, written) != :free
          or need_for(station.name, names, written) == :unlisted {
        fail NameNeeded { document: trip.document, name: station.name }
      }

      names.add(station.name, old_name)
    }
  }
}
