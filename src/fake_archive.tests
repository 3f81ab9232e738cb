// An archive for the tests, which can check each of the command's writes against the model.
import codec
import json
import sha256
import server/scenarios { FakeResponse, PeerRequest, Peers }
import ./helpers { Field, record_without }
import ./model
import ./notebooks { Label }
import ./record { NameChange, Record }

// Another member saves or removes a document, just ahead of the command's next write once it has
// made `after_writes` of them.
pub data Edit { after_writes: Int, name: Text, change: Change }

// Other members' runs bring the archive to this state, just ahead of the command's next write.
pub data Overtaking { after_writes: Int, documents: Map<Text, Text> }

pub type Change = replace(Text?) | slip(Slip)

// What a member might do to a join's record. Only the first leaves what it says as it was.
pub type Slip =
  | respaced
  | removed
  | cut_short
  | emptied
  | marked_finished
  | alias_added(Label)
  | alias_dropped(u8)
  | alias_renamed(u8, Respelling)
  | rematched

pub type Respelling = numbered | described | plainly_prefixed | unprefixed

// Returns a name that the alias doesn't give now.
fn Respelling.applied_to(self, alias: NameChange) -> Text {
  name = match self {
    :numbered => "{alias.new_name}_9"
    :described => "{alias.new_name}_sump"
    :plainly_prefixed => "{alias.cave}_{alias.name}"
    :unprefixed => "{alias.name}"
  }

  if name == alias.new_name { "{name}_2" } else { name }
}

pub fn Slip.applied_to(self, text: Str) -> Text? {
  var record = json.decode<Record>(text) catch _ { panic("the command stops at the first slip") }
  match self {
    :respaced => {}
    :removed => return none
    :cut_short => return text[..20]
    :emptied => record.aliases.clear()
    :marked_finished => swap(edit record.aliases, edit record.renamed)
    :alias_added(label) => {
      (name, new_name) = (helpers.name(label.text), helpers.name("badger_{label.text}"))
      record.aliases.push(NameChange { cave: "badger", name, new_name })
    }
    :alias_dropped(at) => _ = record.aliases.remove(Int(at) % record.aliases.size)
    :alias_renamed(at, respelling) => {
      edit alias = record.aliases[Int(at) % record.aliases.size]
      alias.new_name = helpers.name(respelling.applied_to(alias))
    }
    :rematched => record.matches[0].into = "elsewhere"
  }

  json.encode(record)
}

// What the model takes each of the command's writes to be a part of, with the matches. It only
// knows of badger and otter, so a test that joins other caves has to turn it off.
pub type Check = off | join(Text) | undo(Text)

pub shared type FakeArchive {
  pub documents: Map<Text, Text> = Map(),
  pub revision: Int = 1,
  pub writes: List<Text> = [],  // the names of the documents that the command has saved
  pub checked_as: Check = :off,
  pub edits: List<Edit> = [],
  pub overtaking: Overtaking? = none,
  pub write_limit: Int? = none,  // how many of the command's writes it takes before it forbids them
  pub unanswered_write: Int? = none,  // the number of a write that lands, but whose reply is lost
  pub saved_record: Text? = none,  // the latest that the command has saved
  pub has_lost_aliases: Bool = false,
  // What the report has to list, in its words.
  pub renames: Set<Text> = Set(),  // as seen in the trips that the command has saved
  pub promised: List<Text> = [],   // the aliases that were in force at its latest write
  pub collisions: List<Text> = [],
}

// Saves a document as another member would.
pub fn FakeArchive.save(edit self, name: Str, text: Str) {
  @documents[name] = text
  @revision += 1
}

pub fn FakeArchive.remove(edit self, name: Str) {
  _ = @documents.swap_remove(name)
  @revision += 1
}

pub fn FakeArchive.rename(edit self, name: Str, new_name: Str) {
  @save(new_name, @documents[name])
  @remove(name)
}

// Leaves a record as a release that didn't have these fields would have saved it.
pub fn FakeArchive.strip_record(edit self, name: Str, fields: [Field]) fails json.Error {
  @save(name, record_without(fields, @documents[name]))
}

pub fn FakeArchive.strip_every_record(edit self, fields: [Field]) fails json.Error {
  for name in @documents.keys().filter(name => name.ends_with(".join")) {
    @strip_record(name, fields)
  }
}

pub fn FakeArchive.schedule(edit self, after_writes: Int, name: Str, text: Text?) {
  @edits.push(Edit { after_writes, name, change: :replace(text) })
}

pub fn FakeArchive.schedule_slip(edit self, after_writes: Int, slip: Slip) {
  @edits.push(Edit { after_writes, name: "badger.join", change: :slip(slip) })
}

pub fn FakeArchive.overtake(edit self, after_writes: Int, documents: Map<Text, Text>) {
  @overtaking = Overtaking { after_writes, documents }
}

pub fn FakeArchive.replace_all(edit self, documents: Map<Text, Text>) {
  @documents = documents
  @revision += 1
}

// Puts the record back, as the command's message says to.
pub fn FakeArchive.restore(edit self, record: Str) {
  @save("badger.join", record)
  @has_lost_aliases = false
  @collisions.clear()  // The next run doesn't repeat them.
}

pub fn FakeArchive.check_writes_as_join(edit self, matches: Str) { @checked_as = :join(matches) }

pub fn FakeArchive.check_writes_as_undo(edit self, matches: Str) { @checked_as = :undo(matches) }

pub fn FakeArchive.turn_model_off(edit self) { @checked_as = :off }

pub fn FakeArchive.limit_writes(edit self, limit: Int?) { @write_limit = limit }

pub fn FakeArchive.lose_reply(edit self, write: Int) { @unanswered_write = write }

// Keeps the documents, forgets how they came to be there, and turns the model off.
pub fn FakeArchive.start_afresh(edit self) {
  self = FakeArchive { documents: @documents, revision: @revision }
}

fn FakeArchive.make_next_edit(edit self, writing: Str, body: Str) {
  at = @edits.find_where(next => next.after_writes <= @writes.size) else return
  next = @edits.remove(at)

  was: Text? = @documents.get(next.name)
  now: Text? = match next.change {
    :replace(text) => text
    :slip(slip) => {
      if slip != :respaced { @has_lost_aliases = true }
      slip.applied_to(was else panic("the join has begun"))
    }
  }

  is_ours = next.name == "badger.join"
    or [was, now].any(text => model.is_trip_of_either_cave(next.name, text))
  is_same_write = next.name == writing and now == body
  if is_ours and now != was and not is_same_write {
    @collisions.push("  {next.name} was edited just before the write to {writing}")
  }

  if now is some(text) { @save(next.name, text) } else { @remove(next.name) }
}

fn listing(revision: Int, documents: Map<Text, Text>) -> Text {
  entries = documents.map((name, text) => {
    json.object().put("name", name).put("sha256", codec.hex(sha256.sha256(text))).finish()
  })

  json.object().put("revision", revision).raw_list("documents", entries).finish()
}

pub FakeArchive is Peers {
  fn respond(edit self, request: PeerRequest) -> FakeResponse {
    if request.header("authorization") != "Bearer placeholder-token" {
      return FakeResponse { status: 401 }
    }

    match request.route {
      ["GET", "documents"] => FakeResponse { body: listing(@revision, @documents) }
      ["GET", "documents", name] if @documents.has(name) => FakeResponse { body: @documents[name] }
      ["PUT", "documents", _] if @write_limit == @writes.size => FakeResponse { status: 403 }
      ["PUT", "documents", name] => {
        if @overtaking?.after_writes == @writes.size and @overtaking.take() is some(others) {
          @replace_all(others.documents)
        }

        @make_next_edit(name, request.body)
        condition = request.header("if-revision") else panic("every write has a condition")
        if condition != "{@revision}" { return FakeResponse { status: 412 } }

        // Without its aliases, a write could part a passage for good.
        expect not @has_lost_aliases

        before = copy @documents
        @save(name, request.body)
        match @checked_as {
          :off => {}
          :join(matches) => model.expect_rules_kept(before, @documents, matches)
          :undo(matches) => model.expect_undo_rules_kept(before, @documents, matches)
        }

        if name.ends_with(".trip") { @renames.extend(model.renames(before, name, request.body)) }
        @promised = model.promised_renames(before)
        if name == "badger.join" { @saved_record = request.body }
        @writes.push(name)
        if @unanswered_write == @writes.size { return FakeResponse { status: 504 } }
        FakeResponse { body: json.object().put("revision", @revision).finish() }
      }
      else => FakeResponse { status: 404 }
    }
  }
}
