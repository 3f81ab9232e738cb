// Carries out a join on the archive, and plans it again whenever a write doesn't go through.
import backoff { Backoff }
import ./aliases { Aliases }
import ./archive { Archive, Trouble }
import ./join { Join }
import ./plan { Document, Documents }
import ./record { name_changes }
import ./report { Collision, Ending, Extent, Outcome }
import ./request { Request }
import ./trips { Trip }

// How many tries in a row may get nowhere. The waits between them add up to about 20 seconds.
const max_attempts = 10

pub type Session {
  archive: Archive,
  request: Request,
  is_dry_run: Bool,
  // What the archive last held, as far as this run knows.
  documents: Documents = Map(),
  // The latest write, if it was refused or its reply was lost.
  unconfirmed: Document? = none,
  saved: Set<Text> = Set(),
  retries: Backoff,
  pub readonly collisions: List<Collision> = [],
  pub readonly has_sent_write: Bool = false,
}
  claim @request.is_valid()

pub fn Session.new(archive: Archive, request: Request, is_dry_run: Bool) -> Session {
  proved require request.is_valid()

  Session { archive, request, is_dry_run, retries: Backoff.new(max_attempts, max_delay: 5s) }
}

// Saving a document again isn't progress, or a program that kept undoing it could hold us forever.
fn Session.note_saved(edit self, take document: Document) {
  if not @saved.has(document.name) { @retries.reset() }
  @saved.add(document.name)
  @documents[document.name] = document.content
}

// Reads the archive, finds out what became of the latest write, and returns the revision.
fn Session.catch_up(edit self) -> Int {
  snapshot = @archive.read(@documents)
  if @unconfirmed.take() is some(write) {
    if snapshot.documents.get(write.name) == write.content {
      @note_saved(write)
    } else {
      for edited in plan.edited(@documents, snapshot.documents, @request) {
        @collisions.push(Collision { writing: write.name, edited })
      }
    }
  }

  plan.check_aliases_kept(@documents, snapshot.documents, @request)
  @documents = snapshot.documents
  snapshot.revision
}

// Finds a finished join's survey, given the trips that still name the joined cave.
fn Session.extent_now(self, take trips: List<Trip>) -> Extent {
  next = plan.successor(@documents, @request.into) else return :trips(trips)
  home = plan.home_of(@documents, @request.into) else return :moved_to(next)
  :now_in(home, plan.trips_of(@documents, home))
}

fn Session.attempt(edit self) -> Outcome {
  // There's one read, and one plan, which is made from just the documents that were read.
  claim Archive.read.calls.size <= 1 and plan.make.calls.size <= 1
  claim before plan.make(documents, request) {
    request == old @request
      and last Archive.read returned snapshot
      and identical(snapshot.documents, documents)
  }

  // The writes are that plan's, in order, and each has been made before the next is asked for.
  claim before Join.next_write(join) {
    if Join.next_write called {
      last Join.next_write(previous) returned _ and identical(previous, join)
    } else {
      last plan.make returned :to_do(planned) and identical(planned, join)
    }
  }

  claim before Join.next_write(_) { Archive.write.calls.size == Join.next_write.calls.size }

  // A join is only reported as made once the plan has no write left.
  claim if succeeds and not old @is_dry_run {
    last Join.next_write returned none or last plan.make returned :done(_, _)
  }

  // Every record that's published is one that a later run accepts (see record.is_accepted).
  claim before plan.document_for(write, request, _) {
    request == old @request
      and request.is_valid()
      and if write is :publish(aliases) and Aliases.of_matches(request) returns matched {
        aliases.extends(matched, request.from)
      }
  }

  // Each document that's sent is the one for the join's latest write.
  claim before Archive.write(_, _, document) { last plan.document_for returned document }
  claim before plan.document_for(write, _, _) {
    last Join.next_write returned some(next) and next == write
  }

  // A plan is dropped as soon as one of its writes is refused or in doubt.
  claim before Archive.write(_, _, _) { Archive.write never failed }

  // The first write is conditional on the revision that was read, and each other on the one before.
  claim before Archive.write(_, condition, _) {
    if Archive.write called {
      last Archive.write returned condition
    } else {
      last Archive.read returned snapshot and snapshot.revision == condition
    }
  }

  var revision = @catch_up()
  var join = match take plan.make(@documents, @request) {
    :to_do(planned) => planned
    :done(record, trips) => {
      ending: Ending = if @has_sent_write { :joined } else { :already_joined }
      return Outcome { ending, changes: record.renamed, extent: @extent_now(trips) }
    }
  }

  while not @is_dry_run and join.next_write() is some(write) {
    document = plan.document_for(write, @request, join.history)
    @has_sent_write = true
    revision = @archive.write(revision, document) catch e {
      @unconfirmed = document
      fail e
    }

    @note_saved(document)
  }

  ending: Ending = if @is_dry_run { :previewed } else { :joined }
  Outcome { ending, changes: name_changes(join.planned), extent: :trips(join.survey.trips) }
}

pub fn Session.run(edit self) -> Outcome {
  claim if old @is_dry_run { Archive.write never called }

  // No failure is passed off as a finished join.
  claim if succeeds and not old @is_dry_run {
    last Join.next_write returned none or last plan.make returned :done(_, _)
  }

  loop {
    return @attempt() catch Trouble(trouble) {
      if trouble is :try_again(_) and @retries.wait() { continue }
      fail trouble
    }
  }
}
