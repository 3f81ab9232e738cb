// The names that stations have in the joined cave. Two stations are one point of the survey exactly
// when they resolve to the same station.
import ./notes { Name }
import ./request { Request, Station }

// Each entry says that a station is also known by a name in `cave`.
pub type Aliases { pub readonly cave: Name, pub readonly names: Map<Station, Name> }
  // No alias leads to another, so notes that have been converted mean what they meant before.
  claim every _, name in @names { not @names.has(Station { cave: @cave, name }) }

pub fn Aliases.empty(cave: Name) -> Aliases { Aliases { cave, names: Map() } }

// Returns none if one alias leads to another.
pub fn Aliases.of(cave: Name, take names: Map<Station, Name>) -> Aliases? {
  if names.any((_, name) => names.has(Station { cave, name })) { return none }
  Aliases { cave, names }
}

pub fn Aliases.resolve(self, station: Station) -> Station {
  name = @names.get(station) else return station
  Station { cave: @cave, name }
}

// Gives `station`, and all that are already the same as it, the name that `existing` goes by.
fn Aliases.merge(edit self, station: Station, existing: Station) {
  require existing.cave == @cave
  claim @cave == old @cave
  claim every other: Station {
    was = (old self).resolve(other)
    is_merged = was == (old self).resolve(station)
    @resolve(other) == if is_merged { (old self).resolve(existing) } else { was }
  }

  dropped = @resolve(station)
  kept = @resolve(existing)
  if dropped == kept { return }

  if dropped.cave == @cave {
    for _, edit name in @names {
      if name == dropped.name { name = kept.name }
    }
  }

  @names[dropped] = kept.name
}

// Returns the aliases that make each matched pair one station.
pub fn Aliases.of_matches(request: Request) -> Aliases {
  claim result.cave == request.into

  // Stations share a name if the matches say that they're the same, and not otherwise.
  claim every a: Station, b: Station {
    (result.resolve(a) == result.resolve(b)) == request.says_same(a, b)
  }

  var aliases = Aliases.empty(request.into)
  for at, pair in request.matches {
    invariant every a: Station, b: Station {
      (aliases.resolve(a) == aliases.resolve(b)) == request.links(at, a, b)
    }

    aliases.merge(request.incoming(pair), request.existing(pair))
  }

  aliases
}

// Every incoming station gets its old cave as a prefix, even if its name is free today. If badger's
// A21 kept its name, the next party to extend otter's series from A20 would use it again.
fn unused_name(station: Station, taken: Set<Name>) -> Name {
  claim not taken.has(result)

  var name = "{station.cave}_{station.name}", number = 1
  while taken.has(name) {
    number += 1
    name = "{station.cave}_{station.name}_{number}"
  }

  Name.of(name) else panic("names that are joined by _ make a name")
}

// Whether `name` is the station's prefixed name, with or without a suffix.
pub fn is_made_from(name: Name, station: Station) -> Bool {
  suffix = name.bytes.strip_prefix("{station.cave}_{station.name}") else return false
  suffix.is_empty() or suffix[0] == '_'
}

// Returns the names in the joined cave that the aliases or these stations use.
fn Aliases.taken_names(self, stations: [Station]) -> Set<Name> {
  claim every station, name in @names {
    result.has(name) and (station.cave != @cave or result.has(station.name))
  }

  claim every station in stations { station.cave != @cave or result.has(station.name) }

  var taken = Set<Name>()
  for station, name in @names {
    taken.add(name)
    if station.cave == @cave { taken.add(station.name) }
  }

  for station in stations {
    if station.cave == @cave { taken.add(station.name) }
  }

  taken
}

// Picks a name in the joined cave for each of these stations that has none.
pub fn Aliases.name_all(edit self, stations: [Station]) {
  claim @cave == old @cave
  claim every station in stations { @resolve(station).cave == @cave }

  // A station that has a name there keeps it.
  claim every station: Station {
    if (old self).resolve(station).cave == @cave {
      @resolve(station) == (old self).resolve(station)
    }
  }

  // No two stations come to share a name, and none that shared one are parted.
  claim every a in stations {
    every b in stations {
      (@resolve(a) == @resolve(b)) == ((old self).resolve(a) == (old self).resolve(b))
    }
  }

  var taken = @taken_names(stations)
  for at, station in stations {
    invariant @cave == old @cave
    invariant every key, name in @names {
      taken.has(name) and (key.cave != @cave or taken.has(key.name))
    }

    invariant every _, name in @names { not @names.has(Station { cave: @cave, name }) }
    invariant every a in stations { a.cave != @cave or taken.has(a.name) }
    invariant every a in stations[..at] { @resolve(a).cave == @cave }
    invariant every a: Station {
      if (old self).resolve(a).cave == @cave { @resolve(a) == (old self).resolve(a) }
    }

    invariant every a in stations {
      every b in stations {
        (@resolve(a) == @resolve(b)) == ((old self).resolve(a) == (old self).resolve(b))
      }
    }

    if @resolve(station).cave == @cave { continue }
    name = unused_name(station, taken)
    taken.add(name)
    @names[station] = name
  }
}
