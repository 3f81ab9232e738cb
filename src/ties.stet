// Finds the trips that have to move together, because they share stations. A trip is given by its
// position, and `ties` has the names of each one's stations.
import ./notes { Name }

spec fn lists(users: Map<Name, List<Size>>, name: Name, trip: Int) -> Bool {
  users.has(name) and any user in users[name] { user == trip }
}

fn users_of(ties: [List<Name>]) -> Map<Name, List<Size>> {
  claim every at, names in ties {
    every name in names { lists(result, name, at) }
  }

  claim every name: Name, at: Size {
    if lists(result, name, at) { at < ties.size }
  }

  var users = Map<Name, List<Size>>()
  for at, names in ties {
    invariant every done, used in ties[..at] {
      every name in used { lists(users, name, done) }
    }

    invariant every name: Name, user: Size {
      if lists(users, name, user) { user < ties.size }
    }

    for count, name in names {
      invariant every done, used in ties[..at] {
        every other in used { lists(users, other, done) }
      }

      invariant every other in names[..count] { lists(users, other, at) }
      invariant every other: Name, user: Size {
        if lists(users, other, user) { user < ties.size }
      }

      users.get_or_insert(name, []).push(at)
    }
  }

  users
}

// Whether the queue has all the stations of the trips that have been pulled.
spec fn is_queued(ties: [List<Name>], pulled: Map<Size, Name?>, queue: [Name]) -> Bool {
  every at, _ in pulled {
    at < ties.size and every name in ties[at] { queue.has(name) }
  }
}

// Returns the trips in `starts`, and then those that are tied to them or to `stations`, nearest
// first. Each of the latter comes with the station that pulls it along.
pub fn pull(ties: [List<Name>], starts: [Size], stations: [Name]) -> Map<Size, Name?> {
  require every at in starts { at < ties.size }
  claim every at, _ in result { at < ties.size }
  claim every at in starts { result.has(at) and result[at] is none }
  claim every at, station in result { station is not none or starts.has(at) }

  // No trip that's left has one of these stations, or shares one with a trip that's pulled.
  claim every at, names in ties {
    result.has(at) or every name in names {
      not stations.has(name) and every other, _ in result { not ties[other].has(name) }
    }
  }

  var pulled = Map<Size, Name?>(), queue = copy stations
  for count, at in starts {
    invariant every start in starts[..count] { pulled.has(start) }
    invariant every trip, reason in pulled { reason is none and starts.has(trip) }

    pulled[at] = none
    queue.extend(ties[at])
  }

  var users = users_of(ties), next = 0
  while next < queue.size {
    invariant is_queued(ties, pulled, queue) and every name in stations { queue.has(name) }
    invariant next <= queue.size and every name in queue[..next] { not users.has(name) }

    invariant every trip, names in ties {
      pulled.has(trip) or every name in names { lists(users, name, trip) }
    }

    station = copy queue[next]
    next += 1
    sharers = users.swap_remove(station) else continue
    for count, at in sharers {
      invariant is_queued(ties, pulled, queue) and every name in stations { queue.has(name) }
      invariant every trip, names in ties {
        pulled.has(trip)
          or sharers[count..].has(trip)
          or every name in names { lists(users, name, trip) }
      }

      if pulled.has(at) { continue }
      pulled[at] = station
      queue.extend(ties[at])
    }
  }

  pulled
}
