// The names that stations have in the joined cave. Two stations are one point of the survey exactly
// when they resolve to the same station.
import ./notes { Name }
import ./request { Request, Station }

// Each entry says that a station is also known by a name in `cave`.
pub type Aliases { pub readonly cave: Name, pub readonly names: Map<Station, Name> }
  // No alias leads to another, so notes that have been converted mean what they meant before.
  claim every _, name in @names { not @names.has(Station { cave: @cave, name }) }

pub fn Aliases.empty(cave: Name) -> Aliases { Aliases { cave, names: Map() } }

pub fn Aliases.resolve(self, station: Station) -> Station {
  name = @names.get(station) else return station
  Station { cave: @cave, name }
}

// Gives `station`, and all that are already the same as it, the name that `existing` goes by.
fn Aliases.merge(edit self, station: Station, existing: Station) {
  require existing.cave == @cave
  claim @cave == old @cave
  claim every other: Station {
    was = (old self).resolve(other)
    is_merged = was == (old self).resolve(station)
    @resolve(other) == if is_merged { (old self).resolve(existing) } else { was }
  }

  dropped = @resolve(station)
  kept = @resolve(existing)
  if dropped == kept { return }

  if dropped.cave == @cave {
    for _, edit name in @names {
      if name == dropped.name { name = kept.name }
    }
  }

  @names[dropped] = kept.name
}

// Returns the aliases that make each matched pair one station.
pub fn Aliases.of_matches(request: Request) -> Aliases {
  claim result.cave == request.into

  // Stations share a name if the matches say that they're the same, and not otherwise.
  claim every a: Station, b: Station {
    (result.resolve(a) == result.resolve(b)) == request.says_same(a, b)
  }

  var aliases = Aliases.empty(request.into)
  for at, pair in request.matches {
    invariant aliases.cave == request.into
    invariant every a: Station, b: Station {
      (aliases.resolve(a) == aliases.resolve(b)) == request.links(at, a, b)
    }

    aliases.merge(request.incoming(pair), request.existing(pair))
  }

  aliases
}
