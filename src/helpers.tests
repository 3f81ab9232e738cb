// The tests join a cave called badger into one called otter.
import ./notes { Name }
import ./request { Match, Request, Station }
import ./trips { Trip }

pub fn name(text: Str) -> Name { Name.of(text) else panic("{text} isn't a name") }

pub fn badger(station: Str) -> Station { Station { cave: "badger", name: name(station) } }

pub fn otter(station: Str) -> Station { Station { cave: "otter", name: name(station) } }

// Takes matches as the command line has them, such as "B7=A2 B9=A3".
pub fn request_for(matches: Str) -> Request {
  pairs = matches.words().map(word => Match.read(word) else panic("{word} isn't a match"))
  Request("badger", "otter", pairs)
}

pub fn trip(document: Str, text: Str) -> Trip {
  Trip { document, notes: notes.parse(text) catch _ { panic("{document} can't be read") } }
}
