# Notes

## Rules that must always hold
1. Two different stations never end up with the same name.
2. Passages that were connected are still connected after every write, wherever the command stops.
   An undo parts only what the matches connected, and only with its last write. So a station that
   loses its prefix loses it in every trip that goes back.
3. Every distance and bearing stays exactly as I wrote it.
4. A match that would join both ends of one measurement is refused.
5. An edit that I save during a join or an undo is never overwritten.
6. After any failure, running the same command again finishes the join or the undo, with the same
   trips and names. If the run printed a lost record, it's enough to put that back as it was printed.
7. A join and its undo, with no edits between, give every trip back byte for byte.

## Other rules

### Names and matches
- Names are compared byte for byte, so `a1` isn't `A1`, and `*cave` has to be in lower case. A character
  outside ASCII counts as a letter, unless it's a space or a control character.
- Both of a match's stations have to be in some measurement. One refused match refuses the whole join.
- `B1=A1 B1=A2` leaves one station, which is called A1 or A2, so trips of INTO may be rewritten too.
- The order of the matches makes no difference, but they can't change once the join has begun.
- A prefixed name is in use if a trip of INTO has it, or an alias gives it or takes it away. One that
  only a trip of FROM has isn't, since that station gets a prefix too.
- A name that I write midway in a trip of FROM is FROM's own, even if it's about to become a new name,
  unless the saved aliases already say otherwise.
- A measurement that I add midway from a station's old name to its new one stops a join or an undo, with
  its aliases in force, until I correct it. One between two matched stations stops a join in the same way.
  A measurement with the same name at both ends keeps one name at both, and refuses nothing.

### Documents
- A rewritten trip keeps its document's name.
- A join is stopped by a trip of either cave that can't be read, by any `.trip` that names no cave, by
  any damaged `.join`, and by a `.join` that's a copy of an unfinished record of either cave. Other
  documents are never read, unless they're near misses.
- A near miss stops a repeat of a finished join too. A later `*cave` line makes one, whatever follows
  the cave's name.
- An edit to what a record says stops any join of either of its caves, even after it has finished. Its
  layout and order may change.

### Caves that have been folded away
- If a trip names the old cave after the join, running it again is refused, and names that trip.
  Its names may be old stations or new ones, and a wrong guess would break rule 1. Convert it by hand
  from the record, or give it a cave name of its own and join that.
- No join begins into a cave that's been folded away, even if such a late trip names it. The refusal says
  which cave it went into. A join that has already begun still finishes. Its trips then name the old
  cave like any late trip, so the length that a repeat of it gives leaves them out.
- If INTO has been folded away, the length is that of the cave that the finished joins lead to, with
  `, now in mole` added. A trip of that cave that can't be read is refused. The length is "not known"
  if one of those joins is unfinished or partly undone, even INTO's own, or if they lead in a circle,
  or if a record after INTO's has been edited.

### Which trips an undo takes back
- A trip that the join moved goes back even if it was once INTO's, but is left alone if it's now in a
  third cave. If I change a trip's cave by hand, and two joins have then moved it, the later one counts.
- Another join only counts as earlier if its record was on the archive when this one began, and still
  says the same.
- If another join's record has no `history`, a trip counts as brought by it if it measures between two
  names that it gave, unless INTO's old trips have both.
- A new station only takes a trip back while a trip that goes back has it, even once it has an alias.
- A trip that's saved in FROM once the undo has begun isn't a late trip, or a later one. It's read by
  the aliases.

### New stations in an undo
- Each new station that goes back gets an alias from the name that it will have in FROM, even if it's
  added midway. A saved alias stands.
- FROM needs every old name that the record lists, even if no trip has that station any more, and the
  name of any station in one of its trips.
- A new station keeps its prefix if the shorter name is needed, or is kept by another new station that
  goes back. So `badger_A7` and `badger_badger_A7` each lose one, but neither does if a new `A7` goes
  back too.
- A name that's FROM's own in a trip of FROM, such as a `badger_A9` that no alias gives, keeps its
  prefix. Until the record lists it, a new `badger_A9` that would go back refuses the undo, since its
  alias would make the two one station.
- Once an undo has begun, a new `badger_badger_A1` with no alias refuses it while a trip of FROM has
  `badger_A1`, though the record lists that as a new name. Under a newer record it may have been this
  station, and rules 1 and 2 come first. Before the undo has begun, it just keeps its prefix.

### The report
- A length is the exact sum of every measurement, so one that was surveyed twice counts twice.
- A repeat of a finished join gives the name changes again, but not the collisions. It adds up the
  length afresh from the trips that name INTO.
- A repeat of a finished undo prints just one line. It's only known as a repeat until FROM is joined
  again.
- An undo lists the new stations that lose their prefix and go back in the order that the trips first
  use them, with any that were added midway last.
- `Later trips moved` includes those that an earlier run of the same undo moved.
- A refused undo names a merge of one of the join's stations ahead of a tie or a needed name.
- If standard output fails, the collisions go to standard error.

### Trying again and giving up
- An edit to another cave makes a write be tried again, but isn't reported as a collision.
- The command gives up after ten tries in a row that get nowhere, or four failures of one read. Each
  call has 60 seconds. If a trip of any cave changes before it's fetched, the read starts again, and
  that counts as a try.
- A run of the join stops with 1 once an undo has overtaken it, even one that has finished. So does a
  run of the undo, if another has finished it and FROM has been joined again.
