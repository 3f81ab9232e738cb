// Finds the trips that have to move together, because they share stations. A trip is given by its
// position, and `ties` has the names of each one's stations.
import ./notes { Name }

fn users_of(ties: [List<Name>]) -> Map<Name, List<Size>> {
  var users = Map<Name, List<Size>>()
  for at, names in ties {
    for name in names { users.get_or_insert(name, []).push(at) }
  }

  users
}

// Returns the trips in `starts`, and then those that are tied to them or to `stations`, nearest
// first. Each of the latter comes with the station that pulls it along.
pub fn pull(ties: [List<Name>], starts: [Size], stations: [Name]) -> Map<Size, Name?> {
  require every at in starts { at < ties.size }

  var pulled = Map<Size, Name?>(), queue = copy stations
  for at in starts {
    pulled[at] = none
    queue.extend(ties[at])
  }

  var users = users_of(ties), next = 0
  while next < queue.size {
    station = copy queue[next]
    next += 1
    sharers = users.swap_remove(station) else continue
    for at in sharers {
      if pulled.has(at) { continue }
      pulled[at] = station
      queue.extend(ties[at])
    }
  }

  pulled
}
