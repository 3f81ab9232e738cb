// Carries out a join or its undo on the archive, and plans it again whenever a write doesn't go
// through.
import backoff { Backoff }
import ./aliases { Aliases }
import ./archive { Archive, Trouble }
import ./documents { Document, Documents, document_for }
import ./find_records { home_of, successor }
import ./find_trips { trips_in_cave }
import ./meanwhile
import ./plan { Plan }
import ./report { Collision, Ending, Extent, JoinReport, Outcome, UndoReport }
import ./request { Action, Request }
import ./trips { Trip }

// How many tries in a row may get nowhere. The waits between them add up to about 20 seconds.
const max_attempts = 10

pub type Session {
  archive: Archive,
  request: Request,
  pub readonly action: Action,
  is_dry_run: Bool,
  // What the archive last held, as far as this run knows.
  documents: Documents = Map(),
  // The latest write, if it was refused or its reply was lost.
  unconfirmed: Document? = none,
  saved: Set<Text> = Set(),
  retries: Backoff,
  pub readonly collisions: List<Collision> = [],
  pub readonly has_sent_write: Bool = false,
}
  claim @request.is_valid()

pub fn Session.new(
  archive: Archive,
  request: Request,
  action: Action,
  is_dry_run: Bool,
) -> Session {
  proved require request.is_valid()

  retries = Backoff.new(max_attempts, max_delay: 5s)
  Session { archive, request, action, is_dry_run, retries }
}

// Saving a document again isn't progress, or a program that kept undoing it could hold us forever.
fn Session.note_saved(edit self, take document: Document) {
  if not @saved.has(document.name) { @retries.reset() }
  @saved.add(document.name)
  @documents[document.name] = document.content
}

// Reads the archive, finds out what became of the latest write, and returns the revision.
fn Session.catch_up(edit self) -> Int {
  snapshot = @archive.read(@documents)
  if @unconfirmed.take() is some(write) {
    if snapshot.documents.get(write.name) == write.content {
      @note_saved(write)
    } else {
      for edited in meanwhile.edited(@documents, snapshot.documents, @request) {
        @collisions.push(Collision { writing: write.name, edited })
      }
    }

    meanwhile.check_not_overtaken(@documents, snapshot.documents, @request, @action)
  }

  meanwhile.check_aliases_kept(@documents, snapshot.documents, @request)
  @documents = snapshot.documents
  snapshot.revision
}

// Finds a finished join's survey, given the trips that still name the joined cave.
fn Session.extent_now(self, take trips: List<Trip>) -> Extent {
  next = successor(@documents, @request.into) else return :trips(trips)
  home = home_of(@documents, @request.into) else return :moved_to(next)
  :now_in(home, trips_in_cave(@documents, home))
}

// The two caves' trips, as an undo leaves them. If it was found finished, the archive has them.
fn Session.parted(self, finished: Plan) -> (List<Trip>, List<Trip>) {
  if finished is :to_undo(undo) { return undo.parted() }
  (trips_in_cave(@documents, @request.from), trips_in_cave(@documents, @request.into))
}

// What to report, once the plan's writes have been made, or left out in a dry run. A plan may find
// the work done because this run's last write landed, though its reply was lost.
fn Session.outcome(self, take finished: Plan) -> Outcome {
  if finished is :undone(_) and not @has_sent_write { return :already_undone }

  changes = finished.changes()
  match take finished {
    :to_join(join) => {
      ending: Ending = if @is_dry_run { :previewed } else { :joined }
      :join(JoinReport { ending, changes, extent: :trips(join.survey.trips) })
    }
    :joined(_, trips) => {
      ending: Ending = if @has_sent_write { :joined } else { :already_joined }
      :join(JoinReport { ending, changes, extent: @extent_now(trips) })
    }
    undo_plan => {
      history = undo_plan.history() else panic("an undo has a history")
      (from_trips, into_trips) = @parted(undo_plan)
      :undo(UndoReport { is_preview: @is_dry_run, changes, history, from_trips, into_trips })
    }
  }
}

fn Session.attempt(edit self) -> Outcome {
  // There's one read, and one plan, which is made from just the documents that were read.
  claim Archive.read.calls.size <= 1 and plan.make.calls.size <= 1
  claim before plan.make(documents, request, action) {
    request == old @request
      and action == old @action
      and last Archive.read returned snapshot
      and identical(snapshot.documents, documents)
  }

  // The writes are that plan's, in order, and each has been made before the next is asked for.
  claim before Plan.next_write(work) {
    if Plan.next_write called {
      last Plan.next_write(previous) returned _ and identical(previous, work)
    } else {
      last plan.make returned planned and identical(planned, work)
    }
  }

  claim before Plan.next_write(_) { Archive.write.calls.size == Plan.next_write.calls.size }

  // A join or an undo is only reported as made once the plan has no write left.
  claim if succeeds and not old @is_dry_run { last Plan.next_write returned none }

  // Every record that a join publishes is one that a later run accepts (see record.is_accepted).
  claim before document_for(write, request, _) {
    request == old @request
      and request.is_valid()
      and if old @action == :join
          and write is :publish(aliases)
          and Aliases.of_matches(request) returns matched {
            aliases.extends(matched, request.from)
          }
  }

  // Each document that's sent is the one for the plan's latest write.
  claim before Archive.write(_, _, document) { last document_for returned document }
  claim before document_for(write, _, _) {
    last Plan.next_write returned some(next) and next == write
  }

  // A plan is dropped as soon as one of its writes is refused or in doubt.
  claim before Archive.write(_, _, _) { Archive.write never failed }

  // The first write is conditional on the revision that was read, and each other on the one before.
  claim before Archive.write(_, condition, _) {
    if Archive.write called {
      last Archive.write returned condition
    } else {
      last Archive.read returned snapshot and snapshot.revision == condition
    }
  }

  var revision = @catch_up()
  var work = plan.make(@documents, @request, @action)
  while not @is_dry_run and work.next_write() is some(write) {
    invariant if @action == :join and Aliases.of_matches(@request) returns matched {
      work is :joined(_, _)
        or (work is :to_join(join) and join.planned.extends(matched, @request.from))
    }

    document = document_for(write, @request, work.history())
    @has_sent_write = true
    revision = @archive.write(revision, document) catch e {
      @unconfirmed = document
      fail e
    }

    @note_saved(document)
  }

  @outcome(work)
}

pub fn Session.run(edit self) -> Outcome {
  claim if old @is_dry_run { Archive.write never called }

  // No failure is passed off as a finished join or undo.
  claim if succeeds and not old @is_dry_run { last Plan.next_write returned none }

  loop {
    return @attempt() catch Trouble(trouble) {
      if trouble is :try_again(_) and @retries.wait() { continue }
      fail trouble
    }
  }
}
