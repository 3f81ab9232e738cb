// The document in which a join or its undo keeps its aliases. It's all that a later run needs to
// carry on, on any member's machine, and afterward it's the record of which names changed.
import codec
import json { Json }
import sha256
import ./aliases { Aliases, equal_aliases_extend_alike }
import ./history { History }
import ./notes { Name }
import ./request { Match, Request, Station }
import ./reversal { Reversal }

pub data NameChange { cave: Name, name: Name, new_name: Name }

// `aliases` are in force. When the join finishes they move to `renamed`, where they no longer
// affect what a name means, and where an undo finds the old names. An undo goes through the same
// two states, and its `history` says that it's an undo.
pub data Record {
  from: Name,
  into: Name,
  matches: List<Match>,
  aliases: List<NameChange>,
  renamed: List<NameChange>,
  // Only an older record lacks these (see older_records.stet).
  history: History? = none,
  checksum: Text? = none,
}

pub Record is Json { is_saved = true }

fn NameChange.station(self) -> Station { Station { cave: @cave, name: @name } }

// Whether the list has each of these aliases once, and nothing else.
pub spec fn lists(changes: [NameChange], aliases: Aliases) -> Bool {
  changes.all_distinct(change => change.station())
    and every change in changes { aliases.names.get(change.station()) == change.new_name }
    and every station, _ in aliases.names {
      any change in changes { change.station() == station }
    }
}

pub fn name_changes(aliases: Aliases) -> List<NameChange> {
  claim lists(result, aliases)

  aliases.names.map((station, new_name) => {
    NameChange { cave: station.cave, name: station.name, new_name }
  })
}

pub spec fn Record.is_of(self, request: Request) -> Bool {
  @from == request.from and @into == request.into and @matches == request.matches
}

// It covers what the record says, and not its layout or the order of its lists. Records that have
// been saved depend on every byte of this.
fn checksum_of(
  request: Request,
  aliases: [NameChange],
  renamed: [NameChange],
  history: History?,
) -> Text {
  var lines: List<Text> = ["join {request.from} {request.into}"]
  lines += request.matches.map(pair => "match {pair}")
  lines += aliases.map(change => "alias {change.cave} {change.name} {change.new_name}")
  lines += renamed.map(change => "renamed {change.cave} {change.name} {change.new_name}")
  if history is some(known) { lines += history_lines(known) }
  lines.sort()
  codec.hex(sha256.sha256(lines.join("\n")))
}

// A document's name may have a line break in it, so it's quoted. An empty list adds no line, so a
// release that doesn't know of that list still accepts the record.
fn history_lines(history: History) -> List<Text> {
  var lines: List<Text> = ["round {history.round}"]
  lines += history.moved.map(document => "moved {json.quote(document)}")
  lines += history.existing.map(document => "existing {json.quote(document)}")
  lines += history.later.map(document => "later {json.quote(document)}")
  lines += history.unprefixed.map(name => "unprefixed {name}")
  if history.earlier_joins is some(joins) { lines += joins.map(join => "after {json.quote(join)}") }
  if history.is_undo { lines.push("undo") }
  lines
}

pub fn Record.new(
  request: Request,
  aliases: [NameChange],
  renamed: [NameChange],
  history: History?,
) -> Record {
  Request { from, into, matches } = request
  checksum = checksum_of(request, aliases, renamed, history)
  Record { from, into, matches, aliases, renamed, history, checksum }
}

pub fn Record.under_way(request: Request, aliases: Aliases, history: History? = none) -> Record {
  Record(request, aliases: name_changes(aliases), renamed: [], history: history)
}

pub fn Record.finished(request: Request, aliases: Aliases, history: History? = none) -> Record {
  Record(request, aliases: [], renamed: name_changes(aliases), history: history)
}

// The trips can't show this, since a name that has been edited may look like any other station's.
pub fn Record.is_edited(self) -> Bool {
  request = Request { from: @from, into: @into, matches: @matches }
  saved = @checksum else return @is_undo()  // No release saves an undo without one.
  saved != checksum_of(request, @aliases, @renamed, @history)
}

// Tells a finished join from any other, even a later one that has the same caves and matches.
pub fn Record.fingerprint(self) -> Text {
  @checksum else checksum_of(@request(), @aliases, @renamed, none)
}

// Aliases can be checked against the matches, but only the checksum vouches for the history.
pub fn Record.checked_history(self) -> History? {
  if @checksum is none { none } else { @history }
}

pub fn Record.is_finished(self) -> Bool { @aliases.is_empty() }

pub fn Record.is_undo(self) -> Bool { @history is some(history) and history.is_undo }

// The archive can't remove a document, so the record stays until the cave is joined again.
pub fn Record.is_undone(self) -> Bool { @is_undo() and @is_finished() and not @is_edited() }

pub fn Record.round(self) -> Size { @checked_history()?.round else 0 }

// How many undos of this cave's joins have ever begun.
pub fn Record.undos(self) -> Size {
  if @is_undo() { @round() + 1 } else { @round() }
}

// The name changes, whether or not they're in force. An undo's include its new stations'.
pub fn Record.changes(self) -> [NameChange] {
  if @is_finished() { @renamed } else { @aliases }
}

// A join and its undo only ever add to the name changes, whichever member's run carries them on.
pub fn Record.carries_on(self, earlier: Record) -> Bool {
  not @is_edited()
    and @request() == earlier.request()
    and @undos() >= earlier.undos()
    and Set.of(@changes()).has_all(Set.of(earlier.changes()))
}

pub fn Record.request(self) -> Request { Request(@from, @into, @matches) }

// The arguments that carry this join on, or its undo.
pub fn Record.command(self) -> Text {
  option = if @is_undo() { "--undo " } else { "" }
  "{option}{@from} {@into} {@matches.map(pair => "{pair}").join(" ")}"
}

// Whether these bytes are JSON that stands for this record.
pub spec fn Record.is_in(self, content: [u8]) -> Bool {
  is_utf8(json.unmarked(content)) and json.means(json.unmarked(content), self)
}

pub fn Record.written(self) -> List<u8> {
  claim @is_in(result)

  "{json.pretty(json.encode(self))}\n".into_bytes()
}

// The same JSON, for standard error, whose own escapes for what's unsafe to print aren't JSON's.
// Apart from the line breaks, those characters can only be inside strings.
pub fn Record.printable(self) -> Text {
  var text = ""
  for char in @written().utf8_lossy().chars {
    if char == '\n' or not char.is_unsafe_to_print() {
      text.push_char(char)
    } else {
      for unit in "{char}".to_utf16() { text.add("\\u{unit.hex(4)}") }
    }
  }

  text
}

pub fn Record.read(content: [u8]) -> Record {
  claim if succeeds { result.is_in(content) }
  claim every record: Record {
    if record.is_in(content) { succeeds and result == record }
  }

  json.decode<Record>(content)
}

pub proof fn reads_back(record: Record) { claim Record.read(record.written()) == record }

// Returns none if a station is listed twice, or one alias leads to another.
fn aliases_from(changes: [NameChange], cave: Name) -> Aliases? {
  claim if result is some(aliases) { lists(changes, aliases) and aliases.cave == cave }
  claim every aliases: Aliases {
    if lists(changes, aliases) and aliases.cave == cave { result == aliases }
  }

  var names = Map<Station, Name>()
  for at, alias in changes {
    invariant every change in changes[..at] { names.get(change.station()) == change.new_name }
    invariant every station, _ in names {
      any change in changes[..at] { change.station() == station }
    }

    invariant changes[..at].all_distinct(change => change.station())

    if names.has(alias.station()) { return none }
    names[alias.station()] = alias.new_name
  }

  Aliases.of(cave, names)
}

// Returns the name changes for an undo to take back, or none if they've merged two stations.
pub fn Record.reversal(self) -> Reversal? {
  require @from != @into
  claim if result is some(names) {
    names.from == @from and names.aliases.cave == @into and lists(@changes(), names.aliases)
  }

  Reversal.of(@from, try aliases_from(@changes(), @into))
}

// Returns the aliases that are in force, or none if they aren't the matches' aliases plus a
// prefixed or numbered name of its own for each other station.
pub fn Record.checked_aliases(self) -> Aliases? {
  spec matched = Aliases.of_matches(@request())
  claim if result is some(aliases) { lists(@aliases, aliases) and aliases.extends(matched, @from) }
  claim every aliases: Aliases {
    if lists(@aliases, aliases) and aliases.extends(matched, @from) { result == aliases }
  }

  base = Aliases.of_matches(@request())
  aliases = try aliases_from(@aliases, @into)
  prove every other: Aliases {
    if other == aliases and other.extends(base, @from) { aliases.extends(base, @from) }
  } by {
    equal_aliases_extend_alike(other, aliases, base, @from)
  }

  if aliases.agrees_with(base, @from) { aliases } else { none }
}

// A later run takes a record that this command saved for its own, and finds nothing wrong with it.
pub proof fn is_accepted(record: Record, request: Request, aliases: Aliases) {
  require request.is_valid() and record.is_of(request) and lists(record.aliases, aliases)
  claim record.request() == request
  claim if aliases.extends(Aliases.of_matches(request), request.from) {
    not record.is_finished() and record.checked_aliases() == aliases
  }
}

pub proof fn one_list_has_one_meaning(changes: [NameChange], a: Aliases, b: Aliases) {
  claim if lists(changes, a) and lists(changes, b) { a.names == b.names }
}
