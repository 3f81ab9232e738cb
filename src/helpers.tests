// The tests join a cave called badger into one called otter.
import ./notes { Name }
import ./record { Record }
import ./request { Match, Request, Station }
import ./survey { Write }
import ./trips { Trip }

pub fn name(text: Str) -> Name { Name.of(text) else panic("{text} isn't a name") }

pub fn badger(station: Str) -> Station { Station { cave: "badger", name: name(station) } }

pub fn otter(station: Str) -> Station { Station { cave: "otter", name: name(station) } }

// Takes matches as the command line has them, such as "B7=A2 B9=A3".
pub fn request_for(matches: Str) -> Request {
  pairs = matches.words().map(word => Match.read(word) else panic("{word} isn't a match"))
  Request("badger", "otter", pairs)
}

pub fn trip(document: Str, text: Str) -> Trip {
  Trip { document, notes: notes.parse(text) catch _ { panic("{document} can't be read") } }
}

// Takes a join or an undo to its end, and describes each write.
pub fn remaining_writes(next_write: fn() -> Write?) -> List<Text> {
  var writes = List<Text>()
  while next_write() is some(write) {
    writes.push(match write {
      :publish(aliases) => "publish {aliases.names.size}"
      :rewrite(rewritten) => rewritten.notes.written().utf8_lossy()
      :retire(aliases) => "retire {aliases.names.size}"
    })
  }

  writes
}

// The fields that an older record may lack. No release saved a history without a checksum, so only
// a member's edit leaves that.
pub type Field = checksum | history | earlier_joins

// If the record still has a checksum, it's the right one for what's left.
pub fn record_without(fields: [Field], content: [u8]) -> Text {
  var record = Record.read(content)
  if fields.has(:history) { record.history = none }
  if fields.has(:earlier_joins) and edit record.history is some(history) {
    history.earlier_joins = none
  }

  if fields.has(:checksum) {
    record.checksum = none
  } else if record.checksum is not none {
    record = Record(record.request(), record.aliases, record.renamed, record.history)
  }

  record.written().utf8_lossy()
}
