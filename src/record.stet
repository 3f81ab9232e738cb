// The document in which a join keeps its aliases. It's all that a later run needs to carry on, on
// any member's machine, and afterward it's the record of which names changed.
import json { Json }
import ./aliases { Aliases, is_made_from }
import ./notes { Name }
import ./request { Match, Request, Station }

pub data NameChange { cave: Name, name: Name, new_name: Name }

// `aliases` are in force. When the join finishes they move to `renamed`, which is only history.
pub data Record {
  from: Name,
  into: Name,
  matches: List<Match>,
  aliases: List<NameChange>,
  renamed: List<NameChange>,
}

pub Record is Json { is_saved = true }

pub fn name_changes(aliases: Aliases) -> List<NameChange> {
  aliases.names.map((station, new_name) => {
    NameChange { cave: station.cave, name: station.name, new_name }
  })
}

pub fn Record.under_way(request: Request, aliases: Aliases) -> Record {
  Request { from, into, matches } = request
  Record { from, into, matches, aliases: name_changes(aliases), renamed: [] }
}

pub fn Record.finished(request: Request, aliases: Aliases) -> Record {
  Request { from, into, matches } = request
  Record { from, into, matches, aliases: [], renamed: name_changes(aliases) }
}

pub fn Record.is_finished(self) -> Bool { @aliases.is_empty() }

// The join's name changes, whether or not it has finished.
pub fn Record.changes(self) -> [NameChange] {
  if @is_finished() { @renamed } else { @aliases }
}

// A join only ever adds to its name changes, whichever member's run carries it on.
pub fn Record.carries_on(self, earlier: Record) -> Bool {
  @request() == earlier.request() and Set.of(@changes()).has_all(Set.of(earlier.changes()))
}

pub fn Record.request(self) -> Request { Request(@from, @into, @matches) }

// Whether any reader of JSON finds this record in these bytes.
pub spec fn Record.is_in(self, content: [u8]) -> Bool {
  is_utf8(json.unmarked(content)) and json.means(json.unmarked(content), self)
}

pub fn Record.written(self) -> List<u8> {
  claim @is_in(result)

  text = "{json.pretty(json.encode(self))}\n"
  prove json.means(text, self)
  prove json.unmarked(text) == text.bytes
  text.into_bytes()
}

pub fn Record.read(content: [u8]) -> Record {
  claim if succeeds { result.is_in(content) }
  claim every record: Record {
    if record.is_in(content) { succeeds and result == record }
  }

  prove json.is_lossless<Record>()
  json.decode<Record>(content)
}

pub proof fn reads_back(record: Record) { claim Record.read(record.written()) == record }

// Returns the aliases that are in force, or none if they aren't ones that this command could have
// picked. Any member can edit the record, and two stations that were given one name by a slip
// couldn't be told apart again.
pub fn Record.checked_aliases(self) -> Aliases? {
  var names = Map<Station, Name>(), uses = Map<Name, Int>()
  for alias in @aliases {
    names[Station { cave: alias.cave, name: alias.name }] = alias.new_name
    uses.increment(alias.new_name)
  }

  if names.size != @aliases.size { return none }

  matched = Aliases.of_matches(@request()).names
  if matched.any((station, name) => names.get(station) != name) { return none }
  for station, name in names {
    if matched.has(station) { continue }
    if station.cave != @from or not is_made_from(name, station) or uses[name] > 1 { return none }
  }

  Aliases.of(@into, names)
}
