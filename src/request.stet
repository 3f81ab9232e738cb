// What the user asks for: which cave to fold into which, and which of their stations are the same.
import ./notes { Name }

// A name only means something inside its cave, so A1 in one isn't A1 in another.
pub data Station { cave: Name, name: Name }

// A station's name in the cave that's being folded in, and its name in the cave that remains.
pub data Match { from: Name, into: Name }

pub Match is Shown {
  fn text(self) -> Text { "{@from}={@into}" }
}

pub Match is FromText {
  misfit = "must be two stations' names, as in B7=A12"

  fn read(text: Str) -> Match? {
    (from, into) = text.cut('=')
    Match { from: try Name.of(from), into: try Name.of(try into) }
  }
}

pub data Request { from: Name, into: Name, matches: List<Match> }

// The matches are sorted, so that the order in which they were typed makes no difference.
pub fn Request.new(from: Name, into: Name, matches: [Match]) -> Request {
  var sorted = matches.sorted_by(pair => (pair.from[..], pair.into[..]))
  sorted.dedup()
  Request { from, into, matches: sorted }
}

pub fn Request.incoming(self, pair: Match) -> Station { Station { cave: @from, name: pair.from } }

pub fn Request.existing(self, pair: Match) -> Station { Station { cave: @into, name: pair.into } }

// Whether a and b are really one station: they're equal, or a chain of the first `count` matches
// leads from one to the other.
pub spec fn Request.links(self, count: Int, a: Station, b: Station) -> Bool {
  if not 0 < count <= @matches.size { return a == b }
  incoming = Station { cave: @from, name: @matches[count - 1].from }
  existing = Station { cave: @into, name: @matches[count - 1].into }
  @links(count - 1, a, b)
    or (@links(count - 1, a, incoming) and @links(count - 1, existing, b))
    or (@links(count - 1, a, existing) and @links(count - 1, incoming, b))
}

pub spec fn Request.says_same(self, a: Station, b: Station) -> Bool { @links(@matches.size, a, b) }
