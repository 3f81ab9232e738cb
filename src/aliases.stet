// The names that stations have in the joined cave. Two stations are one point of the survey exactly
// when they have the same meaning.
import ./notes { Name }
import ./request { Request, Station }

// Each entry says that a station is also known by a name in `cave`.
pub type Aliases { pub readonly cave: Name, pub readonly names: Map<Station, Name> }
  // No alias leads to another, so notes that have been converted mean what they meant before.
  claim every _, name in @names { not @names.has(Station { cave: @cave, name }) }

// The station needs this name in the joined cave, but something there already has it.
pub data NameTaken { station: Station, name: Name }

pub fn Aliases.empty(cave: Name) -> Aliases { Aliases { cave, names: Map() } }

// Returns none if one alias leads to another.
pub fn Aliases.of(cave: Name, take names: Map<Station, Name>) -> Aliases? {
  claim if result is some(aliases) { aliases.cave == cave and identical(aliases.names, old names) }
  claim (result is none) == any _, name in old names { (old names).has(Station { cave, name }) }

  if names.any((_, name) => names.has(Station { cave, name })) { return none }
  Aliases { cave, names }
}

// Gives a station of another cave this name in the joined one.
pub fn Aliases.add(edit self, station: Station, name: Name) {
  require station.cave != @cave and not @names.has(Station { cave: @cave, name })

  @names[station] = name
}

pub fn Aliases.resolve(self, station: Station) -> Station {
  name = @names.get(station) else return station
  Station { cave: @cave, name }
}

spec fn begins_with_cave(station: Station) -> Bool {
  opaque

  (station.cave.bytes + "_".bytes).is_prefix_of(station.name.bytes)
}

pub fn has_prefix(station: Station) -> Bool {
  claim result == begins_with_cave(station)

  station.name.bytes.starts_with("{station.cave}_")
}

// Whether this name has its cave's prefix and is one that an alias gives. If it has an alias of its
// own, it's an old name that only looks like a new one.
pub spec fn Aliases.is_new_name(self, station: Station) -> Bool {
  begins_with_cave(station)
    and not @names.has(station)
    and any _, name in @names { name == station.name }
}

// The station that a member means by this name, while these aliases are in force.
pub spec fn Aliases.meaning(self, written: Station) -> Station {
  if @is_new_name(written) {
    Station { cave: @cave, name: written.name }
  } else {
    @resolve(written)
  }
}

// Leaves out the stations that are already written by a new name, which stays as it is.
pub fn Aliases.without_new_names(self, take stations: List<Station>) -> List<Station> {
  claim every station: Station {
    result.has(station) == ((old stations).has(station) and not @is_new_name(station))
  }

  given = Set.of(@names.values())
  stations.retain(station => {
    not (given.has(station.name) and has_prefix(station) and not @names.has(station))
  })

  stations
}

// Gives `station`, and all that are already the same as it, the name that `existing` goes by.
fn Aliases.merge(edit self, station: Station, existing: Station) {
  require existing.cave == @cave
  claim @cave == old @cave
  claim every other: Station {
    was = (old self).resolve(other)
    is_merged = was == (old self).resolve(station)
    @resolve(other) == if is_merged { (old self).resolve(existing) } else { was }
  }

  dropped = @resolve(station)
  kept = @resolve(existing)
  if dropped == kept { return }

  if dropped.cave == @cave {
    for _, edit name in @names {
      if name == dropped.name { name = kept.name }
    }
  }

  @names[dropped] = kept.name
}

// Returns the aliases that make each matched pair one station.
pub fn Aliases.of_matches(request: Request) -> Aliases {
  claim result.cave == request.into

  // Stations share a name if the matches say that they're the same, and not otherwise.
  claim every a: Station, b: Station {
    (result.resolve(a) == result.resolve(b)) == request.says_same(a, b)
  }

  // So a join that's under way always has an alias, and can't be taken for a finished one.
  claim if request.is_valid() { not result.names.is_empty() } by {
    pair = request.matches[request.matches.size - 1]
    prove result.resolve(request.incoming(pair)) == result.resolve(request.existing(pair))
  }

  var aliases = Aliases.empty(request.into)
  for at, pair in request.matches {
    invariant every a: Station, b: Station {
      (aliases.resolve(a) == aliases.resolve(b)) == request.links(at, a, b)
    }

    aliases.merge(request.incoming(pair), request.existing(pair))
  }

  aliases
}

pub spec fn is_prefixed_name(name: Name, station: Station) -> Bool {
  name.bytes == station.cave.bytes + "_".bytes + station.name.bytes
}

// Whether `name` is the station's prefixed name, or that with a suffix. An older record may have a
// numbered name (see older_records.stet).
pub spec fn is_made_from(name: Name, station: Station) -> Bool {
  opaque

  prefixed = station.cave.bytes + "_".bytes + station.name.bytes
  prefixed.is_prefix_of(name.bytes) and (name.size == prefixed.size or name[prefixed.size] == '_')
}

// Whether a record may give the station this name. The command itself only picks the prefixed one.
fn is_accepted_name(name: Name, station: Station) -> Bool {
  claim result == is_made_from(name, station)

  suffix = name.bytes.strip_prefix("{station.cave}_{station.name}") else return false
  suffix.is_empty() or suffix[0] == '_'
}

// Every incoming station gets its old cave as a prefix, even if its name is free today. If badger's
// A21 kept its name, the next party to extend otter's series from A20 would use it again.
fn prefixed_name(station: Station) -> Name {
  claim is_prefixed_name(result, station) and is_made_from(result, station)

  Name.of("{station.cave}_{station.name}") else panic("names that are joined by _ make a name")
}

// Takes one of this cave's prefixes off. Returns none if there's none, or what's left isn't a name.
pub fn without_prefix(name: Name, cave: Name) -> Name? {
  claim every short: Name {
    (result == short) == is_prefixed_name(name, Station { cave, name: short })
  }

  Name.of(try name.strip_prefix("{cave}_"))
}

// Whether an alias gives this name in the joined cave, or takes it away.
pub spec fn Aliases.mention(self, name: Name) -> Bool {
  @names.has(Station { cave: @cave, name }) or any _, given in @names { given == name }
}

// Returns the names in the joined cave that the aliases or these stations use.
fn Aliases.taken_names(self, stations: [Station]) -> Set<Name> {
  claim every station, name in @names {
    result.has(name) and (station.cave != @cave or result.has(station.name))
  }

  claim every station in stations { station.cave != @cave or result.has(station.name) }
  claim every name in result {
    @mention(name) or stations.has(Station { cave: @cave, name })
  }

  var taken = Set<Name>()
  for station, name in @names {
    taken.add(name)
    if station.cave == @cave { taken.add(station.name) }
  }

  for station in stations {
    if station.cave == @cave { taken.add(station.name) }
  }

  taken
}

// Whether no other station has an alias to this one's new name, and that's made from its old one.
pub spec fn Aliases.has_own_name(self, station: Station) -> Bool {
  name = @names.get(station) else return false
  is_made_from(name, station) and every other, used in @names { other == station or used != name }
}

// Gives its prefixed name to each of these stations that has no name in the joined cave. If that's
// taken, it may be by the same station, in a trip that was rewritten under a record that's now
// lost. Any other name would then part the passage, so it fails.
pub fn Aliases.name_all(edit self, stations: [Station]) {
  claim @cave == old @cave
  claim if succeeds {
    every station in stations { @resolve(station).cave == @cave }
  }

  claim if fails NameTaken(e) {
    stations.has(e.station)
      and @resolve(e.station).cave != @cave
      and is_prefixed_name(e.name, e.station)
      and (@mention(e.name) or stations.has(Station { cave: @cave, name: e.name }))
  }

  // A station that has a name there keeps it.
  claim every station: Station {
    if (old self).resolve(station).cave == @cave {
      @resolve(station) == (old self).resolve(station)
    }
  }

  // No two stations come to share a name, and none that shared one are parted.
  claim every a in stations {
    every b in stations {
      (@resolve(a) == @resolve(b)) == ((old self).resolve(a) == (old self).resolve(b))
    }
  }

  // It only adds aliases, and each gives one of these stations a name of its own.
  claim every station, name in old @names { @names.get(station) == name }
  claim every station: Station {
    if (old self).has_own_name(station) { @has_own_name(station) }
  }

  claim every station, _ in @names {
    (old @names).has(station)
      or (stations.has(station) and station.cave != @cave and @has_own_name(station))
  }

  // The name depends on the station alone, so a run that has lost the record can't pick another.
  claim every station, name in @names {
    (old @names).has(station) or is_prefixed_name(name, station)
  }

  var taken = @taken_names(stations)
  for at, station in stations {
    invariant @cave == old @cave
    invariant every key, name in @names {
      taken.has(name) and (key.cave != @cave or taken.has(key.name))
    }

    invariant every _, name in @names { not @names.has(Station { cave: @cave, name }) }
    invariant every a in stations { a.cave != @cave or taken.has(a.name) }
    invariant every a in stations[..at] { @resolve(a).cave == @cave }
    invariant every a: Station {
      if (old self).resolve(a).cave == @cave { @resolve(a) == (old self).resolve(a) }
    }

    invariant every a in stations {
      every b in stations {
        (@resolve(a) == @resolve(b)) == ((old self).resolve(a) == (old self).resolve(b))
      }
    }

    invariant every key, name in old @names { @names.get(key) == name }
    invariant every a: Station {
      if (old self).has_own_name(a) { @has_own_name(a) }
    }

    invariant every key, _ in @names {
      (old @names).has(key) or (stations.has(key) and key.cave != @cave and @has_own_name(key))
    }

    invariant every key, name in @names { (old @names).has(key) or is_prefixed_name(name, key) }
    invariant every name in taken {
      @mention(name) or stations.has(Station { cave: @cave, name })
    }

    if @resolve(station).cave == @cave { continue }
    name = prefixed_name(station)
    if taken.has(name) { fail NameTaken { station, name } }

    taken.add(name)
    @names[station] = name
  }
}

// Whether these are the matches' aliases, plus names of their own for other stations of `from`.
pub spec fn Aliases.extends(self, matched: Aliases, from: Name) -> Bool {
  @cave == matched.cave
    and every station, name in matched.names { @names.get(station) == name }
    and every station, _ in @names {
      matched.names.has(station) or (station.cave == from and @has_own_name(station))
    }
}

// Whether a record with these aliases agrees with its matches, whose own aliases are `matched`.
pub fn Aliases.agrees_with(self, matched: Aliases, from: Name) -> Bool {
  claim result == @extends(matched, from)

  if @cave != matched.cave { return false }

  var used = Set<Name>()
  for station, name in matched.names {
    if @names.get(station) != name { return false }
    used.add(name)
  }

  for station, name in @names {
    invariant every key, value in @names {
      if matched.names.has(key) or not _rest.has(key) { used.has(value) }
    }

    invariant every value in used {
      any key, _ in @names {
        @names[key] == value and (matched.names.has(key) or not _rest.has(key))
      }
    }

    invariant every key, value in @names {
      if not matched.names.has(key) and not _rest.has(key) {
        key.cave == from and is_made_from(value, key) and every other, taken in @names {
          if other != key and (matched.names.has(other) or not _rest.has(other)) { taken != value }
        }
      }
    }

    if matched.names.has(station) { continue }
    if station.cave != from or not is_accepted_name(name, station) or used.has(name) {
      return false
    }

    used.add(name)
  }

  true
}

pub proof fn equal_aliases_extend_alike(a: Aliases, b: Aliases, matched: Aliases, from: Name) {
  claim if a == b and a.extends(matched, from) { b.extends(matched, from) }
}
