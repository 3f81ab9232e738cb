// What the user asks for: which cave to fold into which, and which of their stations are the same.
import ./notes { Name }

// A name only means something inside its cave, so A1 in one isn't A1 in another.
pub data Station { cave: Name, name: Name }

// A station's name in the cave that's being folded in, and its name in the cave that remains.
pub data Match { from: Name, into: Name }

pub Match is Shown {
  fn text(self) -> Text {
    claim result.bytes == @from.bytes + "=".bytes + @into.bytes

    "{@from}={@into}"
  }
}

pub Match is FromText {
  misfit = "must be two stations' names, as in B7=A12"

  // A record keeps its matches as text, so the proof that it reads back rests on these claims.
  spec fn printed(self) -> List<u8> {
    claim is_utf8(result)

    @from.bytes + "=".bytes + @into.bytes
  }

  fn read(text: Str) -> Match? {
    claim every pair: Match { (result == pair) == (text.bytes == pair.printed()) }

    (from, into) = text.cut('=')
    Match { from: try Name.of(from), into: try Name.of(try into) }
  }
}

// Whether the join is to be made, or taken back.
pub type Action = join | undo

pub data Request { from: Name, into: Name, matches: List<Match> }

pub spec fn is_in_order(matches: [Match]) -> Bool {
  every at in 1..matches.size {
    (matches[at - 1].from[..], matches[at - 1].into[..])
      < (matches[at].from[..], matches[at].into[..])
  }
}

proof fn dedup_keeps_order(matches: [Match]) {
  claim if is_in_order(matches) { matches.deduped() == matches }

  if matches.size > 0 { dedup_keeps_order(matches[..matches.size - 1]) }
}

// The matches are sorted, so that the order in which they were typed makes no difference.
pub fn Request.new(from: Name, into: Name, matches: [Match]) -> Request {
  claim result.from == from and result.into == into
  claim every pair: Match { result.matches.has(pair) == matches.has(pair) }

  // So a request that's made again from its saved matches is the same one.
  claim is_in_order(result.matches)
  claim if is_in_order(matches) { result.matches == matches }

  var sorted = matches.sorted_by(pair => (pair.from[..], pair.into[..]))
  proof dedup_keeps_order(matches)
  sorted.dedup()
  Request { from, into, matches: sorted }
}

// What's true of every request that comes from a command line.
pub spec fn Request.is_valid(self) -> Bool {
  @from != @into and not @matches.is_empty() and is_in_order(@matches)
}

pub fn Request.involves(self, cave: Name) -> Bool { cave == @from or cave == @into }

pub fn Request.incoming(self, pair: Match) -> Station { Station { cave: @from, name: pair.from } }

pub fn Request.existing(self, pair: Match) -> Station { Station { cave: @into, name: pair.into } }

// Whether a and b are really one station: they're equal, or a chain of the first `count` matches
// leads from one to the other.
pub spec fn Request.links(self, count: Int, a: Station, b: Station) -> Bool {
  if not 0 < count <= @matches.size { return a == b }
  incoming = Station { cave: @from, name: @matches[count - 1].from }
  existing = Station { cave: @into, name: @matches[count - 1].into }
  @links(count - 1, a, b)
    or (@links(count - 1, a, incoming) and @links(count - 1, existing, b))
    or (@links(count - 1, a, existing) and @links(count - 1, incoming, b))
}

pub spec fn Request.says_same(self, a: Station, b: Station) -> Bool { @links(@matches.size, a, b) }
