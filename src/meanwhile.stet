// Compares two reads of the archive, to notice what other members have done during a run.
import ./documents { Documents, is_trip, record_name }
import ./find_records { join_of, record_of }
import ./notes
import ./record { Record }
import ./request { Action, Request }

// A member has removed or spoiled the document `name`, which held this record.
pub data LostAliases { name: Text, record: Record }

// Another member's run has gone the other way, so running this one again would reverse their work.
pub data Overtaken { reason: Text }

fn concerns(request: Request, name: Str, content: [u8]) -> Bool {
  if not is_trip(name) { return name == record_name(request.from) }
  request.involves(notes.cave_of(content) catch _ { return true })  // It may be one of theirs.
}

// Lists the two caves' documents that were changed, added or removed.
pub fn edited(before: Documents, after: Documents, request: Request) -> List<Text> {
  var names = Set<Text>()
  for name, content in before {
    if after.get(name) != content and concerns(request, name, content) { names.add(name) }
  }

  for name, content in after {
    if before.get(name) != content and concerns(request, name, content) { names.add(name) }
  }

  names.keys()
}

// A run may be held up for so long that the join is undone, or even made again. It mustn't take
// that for work that's still to be done, or for a record that's been spoiled.
pub fn check_not_overtaken(before: Documents, after: Documents, request: Request, action: Action) {
  if before.get(record_name(request.from)) == after.get(record_name(request.from)) { return }
  earlier = record_of(before, request.from)
  later = record_of(after, request.from) else return
  if later.is_edited() { return }
  match action {
    :join => if later.undos() > (earlier?.undos() else 0) {
      fail Overtaken { reason: "another member has run --undo on {request.from}'s join meanwhile" }
    }
    :undo => if later.round() > (earlier?.round() else 0) {
      fail Overtaken {
        reason: "another member has finished this undo meanwhile, and joined {request.from} again",
      }
    }
  }
}

// Only the aliases tie the trips that have been rewritten to those that haven't. A later run can't
// always tell that one has been lost, but this one can, and still has the record.
pub fn check_aliases_kept(before: Documents, after: Documents, request: Request) {
  earlier = join_of(before, request.from) else return
  if record_of(after, request.from) is some(later) and later.carries_on(earlier) { return }
  fail LostAliases { name: record_name(request.from), record: earlier }
}
