// The archive's documents: which are trips and records, and what each write saves.
import ./history { History }
import ./notes { Name }
import ./record { Record, lists }
import ./request { Request }
import ./survey { Write }
import ./trips { Trip }

pub type Documents = Map<Text, List<u8>>

pub data Document { name: Text, content: List<u8> }

pub fn is_trip(name: Str) -> Bool { name.ends_with(".trip") }

pub fn is_misnamed_trip(name: Str) -> Bool { not is_trip(name) and is_trip(name.lower_ascii()) }

pub fn is_record(name: Str) -> Bool { name.ends_with(".join") }

// The archive may hold other things, such as photographs.
pub fn is_survey_document(name: Str) -> Bool {
  is_trip(name) or is_misnamed_trip(name) or is_record(name)
}

pub fn record_name(from: Name) -> Text {
  claim is_record(result)

  "{from}.join"
}

// The rules are proved of notes that have been read, so the bytes have to read back as those.
fn trip_document(trip: Trip) -> Document {
  content = trip.notes.written()
  reread = notes.parse(content) catch _ { panic("converted notes can be read") }
  if reread != trip.notes { panic("converted notes read back the same") }
  Document { name: trip.document, content }
}

pub fn document_for(write: Write, request: Request, history: History?) -> Document {
  claim if write is :rewrite(trip) {
    result.name == trip.document and result.content == trip.notes.written()
  }

  // The record lists just these aliases, under the name where a later run looks for it.
  claim if write is :publish(aliases) {
    saved = Record.read(result.content)
    result.name == record_name(request.from)
      and saved.is_of(request)
      and lists(saved.aliases, aliases)
  }

  claim if write is :retire(aliases) {
    saved = Record.read(result.content)
    result.name == record_name(request.from)
      and saved.is_of(request)
      and saved.aliases.is_empty()
      and lists(saved.renamed, aliases)
  }

  // It has a checksum, and a later run won't take it for a record that's been edited.
  claim if write is :publish(_) | :retire(_) {
    saved = Record.read(result.content)
    saved.checksum is not none and not saved.is_edited() and saved.history == history
  }

  record = match write {
    :rewrite(trip) => return trip_document(trip)
    :publish(aliases) => Record.under_way(request, aliases, history)
    :retire(aliases) => Record.finished(request, aliases, history)
  }

  Document { name: record_name(request.from), content: record.written() }
}
