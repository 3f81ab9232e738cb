// Carries out a join on the archive.
import ./archive { Archive }
import ./plan
import ./record { name_changes }
import ./report { Outcome }
import ./request { Request }

pub fn run(archive: Archive, request: Request) -> Outcome {
  snapshot = archive.read(Map())
  var join = match take plan.make(snapshot.documents, request) {
    :done(record, trips) => return Outcome {
      ending: :already_joined,
      changes: record.renamed,
      trips,
    }
    :to_do(planned) => planned
  }

  var revision = snapshot.revision
  while join.next_write() is some(write) {
    revision = archive.write(revision, plan.document_for(write, request))
  }

  Outcome { ending: :joined, changes: name_changes(join.planned), trips: join.survey.trips }
}
