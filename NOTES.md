# Notes

## Rules that must always hold
1. Two different stations never end up with the same name.
2. Passages that were connected are still connected after every write, wherever the command stops.
   An undo parts only what the matches connected, and only with its last write.
3. Every distance and bearing stays exactly as I wrote it.
4. A match that would join both ends of one measurement is refused.
5. An edit that I save during a join or an undo is never overwritten.
6. After any failure, running the same command again finishes the join or the undo, with the same
   trips and names.
7. A join and its undo, with no edits between, give every trip back byte for byte.
8. A station that loses its prefix in an undo loses it in every trip that goes back.
9. A record that I put back as it was printed lets the run finish.

## Other rules
- Names are compared byte for byte, so `a1` isn't `A1`. A character outside ASCII counts as a letter,
  unless it's a space or a control character.
- Names in comments aren't rewritten, and a trip's document keeps its name.
- A join needs at least one match, and both of a match's stations have to be in some measurement.
- Matches may chain. `B1=A1 B1=A2` makes A1 and A2 one station, which keeps one of those names, so
  trips of INTO may be rewritten too. The order of the matches makes no difference.
- A prefixed name is in use if a trip of INTO has it, or an alias gives it or takes it away. One that
  only a trip of FROM has isn't, since that station gets a prefix too.
- A record in which an earlier release saved a numbered name, such as `badger_A1_2`, finishes with it.
- One refused match refuses the whole join. A measurement that was written with the same name at both
  ends is left that way, and refuses nothing.
- If a member adds a measurement midway between two matched stations, or from a station's old name to
  its new one, the join stops, with its aliases in force, until that trip is corrected.
- Once a join has begun, its matches can't change, and neither cave can be in another join until
  it's finished or undone.
- Once the aliases are saved, a member who writes one of the new names in a trip of INTO means that
  station. So does one who writes it in a trip of FROM, if it begins with `FROM_` and the record
  doesn't also list it as an old name. That goes for a numbered name, and one that a match gave. It
  stays as written, and isn't reported as a name change. Any other name there is FROM's own, even if
  it's about to become a new name.
- The record isn't the place to choose names. An edit to what it says stops any join of either of its
  caves, even after it has finished. Its layout and order may change. A record with no `checksum`, as
  the first release saved it, is accepted if its aliases agree with its matches.
- Running a finished join again repeats the name changes and the length, but not the collisions. The
  length is added up afresh from the trips that name INTO.
- If INTO has been folded away, the length is that of the cave that the finished joins lead to, with
  `, now in mole` added. A trip of that cave that can't be read is refused. The length is "not known"
  if one of those joins is unfinished or partly undone, even INTO's own, or if they lead in a circle,
  or if a record after INTO's has been edited.
- If a trip names the old cave after the join, running it again is refused, and names that trip.
  Its names may be old stations or new ones, and a wrong guess would break rule 1. Convert it by hand
  from the record, or give it a cave name of its own and join that.
- No join begins into a cave that's been folded away, even if a late trip names it. The refusal says
  which cave it went into. A join that has already begun still finishes. Its trips then name the old
  cave like any late trip, so the length that a repeat of it gives leaves them out.
- A trip of either cave that can't be read stops the join, and so does any `.trip` that names no cave
  or any damaged `.join`. Other documents are never read, unless they're near misses.
- A near miss stops a repeat of a finished join too. Only ASCII letter case makes one, and `*cave`
  itself has to be in lower case. A later `*cave` line counts whatever follows the cave's name.
- The combined length is the exact sum of every measurement, so one that was surveyed twice counts
  twice.
- A copy of an unfinished record stops a join of either of its caves, if its name ends in `.join`.
- If standard output fails, the collisions go to standard error.
- An edit to another cave makes a write be tried again, but isn't reported as a collision.
- The command gives up after ten tries in a row that get nowhere, or four failures of one read. Each
  call has 60 seconds. If a trip of any cave changes before it's fetched, the read starts again, and
  that counts as a try.

## Rules for an undo
- A trip is known by its document's name. One that's saved under a new name is a later trip, and one
  that's saved over a trip that the join moved goes back. One that's now in a third cave is left alone.
- If I change a trip's cave by hand, and two joins have then moved it, it's the later one that counts.
  A trip that the join moved goes back even if it was once INTO's.
- Every old name that the record lists is needed, even if no trip has that station any more. So is
  the name of any station in a trip of FROM.
- While an undo is under way, the join's aliases are in force again, and each new station that goes
  back has one from the name that it will have in FROM. A saved alias stands, whichever release saved
  it, so its name in FROM is needed too.
- A new station that goes back loses one `FROM_`, in that letter case, unless what's left isn't a name,
  is needed, or is kept by another new station that goes back. So `badger_A7` and `badger_badger_A7`
  each lose one, but neither does if a new `A7` goes back too. The report doesn't mention one that
  keeps its prefix.
- That goes for a station that's added during an undo too, even one that an earlier release began.
- A name that's FROM's own in a trip of FROM, such as a `badger_A9` that no alias gives, keeps its
  prefix. Until the record lists it, a new `badger_A9` that would go back refuses the undo, since its
  alias would make the two one station.
- Once an undo has begun, a new `badger_badger_A1` with no alias refuses it while a trip of FROM has
  `badger_A1`, though the record lists that as a new name. Under a newer record it may have been this
  station, and rules 1 and 8 come first. Before the undo has begun, it just keeps its prefix.
- A new station is only reported as a name change if it loses its prefix and goes back. They come after
  the join's own, in the order that the trips first use them, and any that were added midway come last.
- A new station only takes a trip back while a trip that goes back has it, even once it has an alias.
- A trip that's saved in FROM once the undo has begun isn't a late trip, or a later one. It's read by
  the aliases. A measurement in it from a station's old name to its new one stops the undo.
- `Later trips moved` includes those that an earlier run of the same undo moved.
- A repeat of a finished undo prints just its one line. It's only known as a repeat until FROM is
  joined again.
- A run of the join stops with 1 even if the undo has finished by the time it notices. So does a run of
  the undo, if another has finished it and FROM has been joined again.
- Another join only counts as earlier if its record was on the archive when this one began, and still
  says the same. A merge of one of the join's stations is reported ahead of a tie or a needed name.
- A record with no `checksum` can't be trusted to say which trips moved, so its join can't be undone.
- If an earlier release joined a third cave into INTO, its record lists no trips. A trip then counts as
  brought by it if it measures between two names that it gave, unless INTO's old trips have both.
