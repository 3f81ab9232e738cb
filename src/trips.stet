// The trips of the two caves, and what aliases do to them.
import ./aliases { Aliases }
import ./length { Length }
import ./notes { Leg, Name, Notes }
import ./request { Station }

pub data Trip { document: Text, notes: Notes }

pub fn Trip.station(self, name: Name) -> Station { Station { cave: @notes.cave, name } }

pub fn Trip.has_station(self, station: Station) -> Bool {
  @notes.legs.any(leg => @station(leg.from) == station or @station(leg.to) == station)
}

pub fn Trip.stations(self) -> List<Station> {
  claim every station: Station { result.has(station) == @has_station(station) }

  @notes.legs.flat_map(leg => [@station(leg.from), @station(leg.to)])
}

// Lists the station at each end of each leg, as it's written.
pub fn stations_in(trips: [Trip]) -> List<Station> {
  claim every trip in trips {
    every leg in trip.notes.legs {
      result.has(trip.station(leg.from)) and result.has(trip.station(leg.to))
    }
  }

  claim every station in result {
    any trip in trips { trip.has_station(station) }
  }

  var stations = List<Station>()
  for trip in trips {
    for leg in trip.notes.legs {
      stations.push(trip.station(leg.from))
      stations.push(trip.station(leg.to))
    }
  }

  stations
}

pub fn documents_where(trips: [Trip], is_wanted: fn(Trip) -> Bool) -> List<Text> {
  trips.filter_map(trip => if is_wanted(trip) { copy trip.document } else { none })
}

pub fn total_length(trips: [Trip]) -> Length {
  var total = Length.zero()
  for trip in trips {
    for leg in trip.notes.legs { total = total.plus(leg.length) }
  }

  total
}

// Whether converting a leg would give its two ends one name. A leg that was written with the same
// name at both ends isn't the aliases' doing.
pub fn Trip.collapses(self, leg: Leg, aliases: Aliases) -> Bool {
  leg.from != leg.to
    and aliases.resolve(@station(leg.from)).name == aliases.resolve(@station(leg.to)).name
}

// Whether the trip is in the joined cave, and would mean the same without the aliases.
pub fn Trip.is_converted(self, aliases: Aliases) -> Bool {
  @notes.cave == aliases.cave and @notes.legs.all(leg => {
    not aliases.names.has(@station(leg.from)) and not aliases.names.has(@station(leg.to))
  })
}

// Whether every byte of two trips is the same, apart from the names of the cave and the stations.
pub spec fn differ_only_in_names(a: Trip, b: Trip) -> Bool {
  a.document == b.document
    and a.notes.preamble == b.notes.preamble
    and a.notes.ending == b.notes.ending
    and a.notes.legs.size == b.notes.legs.size
    and every at, leg in a.notes.legs {
      other = b.notes.legs[at]
      leg.readings == other.readings and leg.lead == other.lead and leg.gap == other.gap
    }
}

// Moves the trip to the joined cave, and writes each station's name as it's known there.
pub fn Trip.converted(self, aliases: Aliases) -> Trip {
  claim differ_only_in_names(self, result)
  claim result.notes.cave == aliases.cave
  claim every at, leg in @notes.legs {
    result.notes.legs[at].from == aliases.resolve(@station(leg.from)).name
      and result.notes.legs[at].to == aliases.resolve(@station(leg.to)).name
  }

  legs = @notes.legs.map(leg => Leg {
    ..leg,
    from: aliases.resolve(@station(leg.from)).name,
    to: aliases.resolve(@station(leg.to)).name,
  })

  Trip { document: @document, notes: Notes { ..@notes, cave: aliases.cave, legs } }
}
