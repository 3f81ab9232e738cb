// A join's aliases, read backward: what each station of the joined cave is called in the old one.
import ./aliases { Aliases, has_prefix, is_prefixed_name }
import ./notes { Leg, Name, Notes }
import ./request { Station }
import ./trips { Trip, differ_only_in_names }

pub type Reversal {
  pub readonly from: Name,
  pub readonly aliases: Aliases,
  pub readonly old_names: Map<Name, Name>,
}
  claim @from != @aliases.cave
  claim every station, name in @aliases.names {
    station.cave == @from and @old_names.get(name) == station.name
  }
  claim every name, old_name in @old_names {
    @aliases.names.get(Station { cave: @from, name: old_name }) == name
  }

// Returns none if the aliases have merged two stations of one cave.
pub fn Reversal.of(from: Name, aliases: Aliases) -> Reversal? {
  require from != aliases.cave
  claim if result is some(reversal) {
    reversal.from == from and identical(reversal.aliases, aliases)
  }

  var old_names = Map<Name, Name>()
  for station, name in aliases.names {
    invariant every key, value in aliases.names {
      _rest.has(key) or (key.cave == from and old_names.get(value) == key.name)
    }

    if station.cave != from or old_names.has(name) { return none }
    old_names[name] = station.name
  }

  Reversal { from, aliases, old_names }
}

// Gives a station that's new since the join a name in the old cave. Even if that's the name it has,
// it needs an alias while some of its trips are in each cave.
pub fn Reversal.add(edit self, name: Name, old_name: Name) {
  require not @old_names.has(name)
  require not @aliases.names.has(Station { cave: @from, name: old_name })
  claim @from == old @from and @aliases.cave == old @aliases.cave
  claim every other: Name {
    @old_names.get(other) == if other == name { old_name } else { (old @old_names).get(other) }
  }

  // In the old cave, either name may now mean this station, unless it has an alias of its own.
  claim every written: Station {
    is_apart =
      (old @aliases).names.has(written) or (written.name != name and written.name != old_name)
    if written.cave == @aliases.cave or (written.cave == @from and is_apart) {
      @aliases.meaning(written) == (old @aliases).meaning(written)
    }
  }

  @aliases.add(Station { cave: @from, name: old_name }, name)
  @old_names[name] = old_name
}

// Whether a new station could go back under `old_name`, which is its name with at most one prefix
// off.
pub spec fn Reversal.may_give(self, name: Name, old_name: Name) -> Bool {
  name == old_name or is_prefixed_name(name, Station { cave: @from, name: old_name })
}

// Whether the earlier aliases all stand, and each other is one that a new station may have.
pub spec fn Reversal.extends(self, earlier: Reversal) -> Bool {
  every name, old_name in earlier.old_names { @old_names.get(name) == old_name }
    and every name, old_name in @old_names {
      earlier.old_names.has(name) or @may_give(name, old_name)
    }
}

pub fn Reversal.meaning(self, written: Station) -> Station {
  claim result == @aliases.meaning(written)

  if not @aliases.names.has(written) and @old_names.has(written.name) and has_prefix(written) {
    return Station { cave: @aliases.cave, name: written.name }
  }

  @aliases.resolve(written)
}

// Whether the station is in the old cave, or has an alias there.
pub spec fn Reversal.covers(self, written: Station) -> Bool {
  written.cave == @from or (written.cave == @aliases.cave and @old_names.has(written.name))
}

// The name that this station has once its trip has gone back.
pub fn Reversal.old_name(self, written: Station) -> Name {
  claim if @covers(written) {
    restored = Station { cave: @from, name: result }
    @aliases.meaning(restored) == @aliases.meaning(written) and not @aliases.is_new_name(restored)
  }

  // An old name is left as it is.
  claim if written.cave == @from and not @aliases.is_new_name(written) { result == written.name }

  meant = @meaning(written)
  if meant.cave == @from { meant.name } else { @old_names.get(meant.name) else meant.name }
}

// Whether the trip is in the old cave, and would mean the same without the aliases.
pub spec fn Reversal.is_restored(self, trip: Trip) -> Bool {
  trip.notes.cave == @from and every leg in trip.notes.legs {
    not @aliases.is_new_name(trip.station(leg.from))
      and not @aliases.is_new_name(trip.station(leg.to))
  }
}

pub fn Reversal.has_restored(self, trip: Trip) -> Bool {
  claim result == @is_restored(trip)

  trip.notes.cave == @from and trip.notes.legs.all(leg => {
    @old_name(trip.station(leg.from)) == leg.from and @old_name(trip.station(leg.to)) == leg.to
  })
}

// Moves the trip to the old cave, and writes each station's name as it's known there.
pub fn Reversal.restore(self, trip: Trip) -> Trip {
  claim differ_only_in_names(trip, result)
  claim result.notes.cave == @from
  claim every at, leg in trip.notes.legs {
    result.notes.legs[at].from == @old_name(trip.station(leg.from))
      and result.notes.legs[at].to == @old_name(trip.station(leg.to))
  }

  legs = trip.notes.legs.map(leg => Leg {
    ..leg,
    from: @old_name(trip.station(leg.from)),
    to: @old_name(trip.station(leg.to)),
  })

  Trip { document: trip.document, notes: Notes { ..trip.notes, cave: @from, legs } }
}

pub proof fn old_names_are_distinct(names: Reversal, a: Station, b: Station) {
  claim if a.cave == names.from
      and b.cave == names.from
      and not names.aliases.is_new_name(a)
      and not names.aliases.is_new_name(b) {
    (names.aliases.meaning(a) == names.aliases.meaning(b)) == (a == b)
  }
}

// So a trip that the join has rewritten is restored byte for byte, unless it had a new name in it.
pub proof fn conversion_is_reversed(names: Reversal, trip: Trip) {
  require trip.notes.cave == names.from
  require every leg in trip.notes.legs {
    names.aliases.names.has(trip.station(leg.from))
      and names.aliases.names.has(trip.station(leg.to))
  }

  claim names.restore(trip.converted(names.aliases)) == trip
}
