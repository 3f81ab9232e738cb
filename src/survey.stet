// What a join and its undo have in common: the two caves, the writes that change them, and the
// terms in which their claims are stated.
import ./aliases { Aliases }
import ./notes { Leg }
import ./request { Station }
import ./trips { Trip, differ_only_in_names }

// What the archive holds of the two caves: their trips, and the aliases that are in force.
pub data Survey { trips: List<Trip>, aliases: Aliases }

pub type Write = publish(Aliases) | rewrite(Trip) | retire(Aliases)

// How far a join or an undo has got. It starts at `rewriting` if the record is already up to date.
pub type Stage = publishing | rewriting | finished

// Both ends of this leg would be at `station`.
pub data Collapse { document: Text, leg: Leg, station: Station }

// ## Terms for the claims

// One end of one leg, by its position. Passages are connected where two ends meet at one station.
pub data End { trip: Size, leg: Size, is_far: Bool }

// The station that's written at this end, or none if there's no such leg.
pub spec fn Survey.written_at(self, end: End) -> Station? {
  trip = @trips.get(end.trip) else return none
  leg = trip.notes.legs.get(end.leg) else return none
  Station { cave: trip.notes.cave, name: if end.is_far { leg.to } else { leg.from } }
}

// The station that someone finds at this end, if they read the trips with these aliases.
pub spec fn Survey.station_at(self, end: End, aliases: Aliases) -> Station? {
  written = @written_at(end) else return none
  aliases.meaning(written)
}

pub spec fn Survey.meet(self, a: End, b: End) -> Bool {
  @station_at(a, @aliases) == @station_at(b, @aliases)
}

// Whether `after` is what the archive holds once it has carried out this write.
pub spec fn Survey.becomes(self, write: Write, after: Survey) -> Bool {
  match write {
    :publish(aliases) => after.trips == @trips and after.aliases == aliases
    :retire(_) => after.trips == @trips and after.aliases.names.is_empty()
    :rewrite(trip) => {
      after.aliases == @aliases and any at, was in @trips {
        differ_only_in_names(was, trip) and after.trips == @trips.with_item_at(at, trip)
      }
    }
  }
}
