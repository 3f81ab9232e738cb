// What a run has left to do. join_plan.stet and undo_plan.stet work that out from the documents.
import ./documents { Documents }
import ./history { History }
import ./join { Join }
import ./join_plan { plan_join }
import ./record { NameChange, Record, name_changes }
import ./request { Action, Request }
import ./survey { Write }
import ./trips { Trip }
import ./undo { Undo }
import ./undo_plan { plan_undo }

pub type Plan =
  | to_join(Join)
  | joined(Record, List<Trip>)  // The join has finished, and these trips name the joined cave.
  | to_undo(Undo)
  | undone(Record)

pub spec fn Plan.trips(self) -> [Trip] {
  match self {
    :to_join(join) => join.survey.trips
    :joined(_, trips) => trips
    :to_undo(undo) => undo.survey.trips
    :undone(_) => []
  }
}

// Returns the next write, and counts it as made. Returns none if there's nothing left to do.
pub fn Plan.next_write(edit self) -> Write? {
  // It takes one step of its own join or undo, and passes that write on.
  claim Join.next_write.calls.size + Undo.next_write.calls.size <= 1
  claim before Join.next_write(join) { old self is :to_join(own) and identical(own, join) }
  claim before Undo.next_write(undo) { old self is :to_undo(own) and identical(own, undo) }
  claim match old self {
    :to_join(_) => last Join.next_write returned result
    :to_undo(_) => last Undo.next_write returned result
    :joined(_, _) | :undone(_) => result is none
  }

  claim every Join.next_write(join) returned _ { self is :to_join(own) and identical(own, join) }
  claim every Undo.next_write(undo) returned _ { self is :to_undo(own) and identical(own, undo) }

  claim if result is some(write) and old self is :to_join(was) {
    self is :to_join(join)
      and identical(join.planned, was.planned)
      and if write is :publish(aliases) { identical(aliases, was.planned) }
  }

  match edit self {
    :to_join(join) => join.next_write()
    :to_undo(undo) => undo.next_write()
    :joined(_, _) | :undone(_) => none
  }
}

// The name changes that the record lists once the plan's writes have been made.
pub fn Plan.changes(self) -> List<NameChange> {
  match self {
    :to_join(join) => name_changes(join.planned)
    :to_undo(undo) => name_changes(undo.planned.aliases)
    :joined(record, _) | :undone(record) => record.renamed
  }
}

// What's to be saved with the aliases.
pub fn Plan.history(self) -> History? {
  match self {
    :to_join(join) => join.history
    :to_undo(undo) => undo.history
    :joined(record, _) | :undone(record) => record.history
  }
}

pub fn make(documents: Documents, request: Request, action: Action) -> Plan {
  claim before plan_join(read, asked) { identical(read, documents) and asked == request }
  claim before plan_undo(read, asked) { identical(read, documents) and asked == request }
  claim if succeeds and action == :join { last plan_join returned plan and identical(plan, result) }
  claim if succeeds and action == :undo { last plan_undo returned plan and identical(plan, result) }

  match action {
    :join => plan_join(documents, request)
    :undo => plan_undo(documents, request)
  }
}
