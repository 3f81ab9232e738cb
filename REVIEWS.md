# Reviews
Each describes the program as it was then. Bugs 1 to 5 have since been fixed, and README.md has today's
limits.

## 2027-01-07, at 06d7c92
There are two bugs. In both, an undo exits with 0 after a later join has merged two stations. None was
found in dropping the prefix.

A `/` stands for a line break. "The join" is `badger otter A4=A2`, and each case starts from:

    b1.trip  *cave badger / A1 A2 10 0 / A2 A3 5 90
    b2.trip  *cave badger / A3 A4 7 45
    o1.trip  *cave otter / A1 A2 1 0 / A2 A3 2 0
    m1.trip  *cave mole / M1 M2 4 0

### Bug 1: an undo gives two of badger's stations one name, once another join has been corrected

    cavejoin mole otter M1=A2
    cavejoin badger otter A1=A1 A4=A3
    cavejoin --undo mole otter M1=A2
    cavejoin mole otter M1=A1 M1=A3
    cavejoin --undo badger otter A1=A1 A4=A3

**Right answer:** the last command exits with 1 and writes nothing, as it does if the first and third
are left out. The fourth has merged badger's A1 and A4. README.md says that such a join can never be
undone, and TICKET.md says that the refusal is wanted.

**What it did:** it exits with 0, as does a dry run, and reports `otter A1 -> A1`. But b1.trip is
`*cave badger / A4 A2 10 0 / A2 A3 5 90`. Badger's A1 is gone, and its passage has become a loop, which
breaks rule 1 in NOTES.md.

The same happens without the first and third commands, if b1.trip and b2.trip are given other document
names between the two joins.

### Bug 2: an undo takes another station for badger's, if a merge kept the matched station's name
1. Run `badger otter A4=A3`.
2. Add n1.trip, `*cave otter / badger_A1 A1 3 0`. The undo is now rightly refused, as that A1 is otter's.
3. Run `mole otter M1=A1 M1=A3`, which merges otter's A1 with the matched A3.
4. Run `--undo badger otter A4=A3`.

**Right answer:** it exits with 1 and writes nothing, by the same rule. A station of the join has been
merged with another, and the notes no longer say which of them n1.trip measured to.

**What it did:** it exits with 0, and n1.trip is `*cave badger / A1 A4 3 0`. A measurement to otter's A1
now ends at badger's A4, though the match that tied A4 to otter has been taken back.

A new station is lost in the same way. Make o1.trip `*cave otter / s1 s2 1 0`, run `badger otter A4=s2`,
add n1.trip, `*cave otter / badger_A1 badger_A5 3 0`, and run `mole otter M1=badger_A5 M1=s2`. Badger's
undo exits with 0 and writes `A1 A4 3 0`. With `A2` in place of `s2` throughout, it's refused.

### Known gaps, for the owner to decide
README.md or NOTES.md names each of these. Each was tried, and exits with 0 unless it says otherwise.
- **A renamed trip can empty otter.** Make o1.trip `*cave otter / O1 A2 1 0 / A2 O3 2 0`, join, and add
  a trip with `badger_A1 O1 3 0`. The undo is refused. Rename o1.trip, and the undo takes every trip to
  badger and reports 0 m for otter. The right join is then refused, since otter has no trips.
- **A reused document name goes back unlisted.** After the join, rename b1.trip and save
  `*cave otter / A2 O7 3 0` in its place. The undo makes that `*cave badger / A4 O7 3 0`, and doesn't
  list it under `Later trips moved`.
- **An older record parts a passage.** Put back midway through an undo, it left `A1 A5` in one trip of
  badger and `badger_A5 A2` in another. In a second try, it left `X1 X2` in otter while `A1 X1` went back.
- **The last release asks for an older record to be put back.** If its undo races with one of this
  release's that drops a prefix, it calls the record spoiled, and prints the join's to be put back. Once
  that's done, the trips are in two caves with no aliases, and both the join and the undo exit with 1.
- **A lost record leaves a trip behind.** Stop the join after b1.trip, remove the record, and finish as
  README.md says, with `A4=A2 A3=badger_A3`. The undo of that leaves b1.trip in otter. If `A4=A2` is left
  out, the join succeeds with the caves unconnected.
- **An edit to the record passes if the checksum is removed too.** Stop the join after b1.trip, delete
  the `checksum`, and change `badger_A3` to `badger_A3_2`. The join finishes with the passage parted there.
- **A name that's written midway can merge with a new station.** While `badger_A5` is going back, a member
  who saves an `A5` of their own in badger gets that same station, with no warning.
- **A taken name keeps its prefix in silence** (the open question in NOTES.md). The undo's report doesn't
  mention a new `badger_A4`, so nothing prompts a rename before the next join makes it `badger_badger_A4`.
- **A distance can be renamed.** `A1 12.5 045 5` becomes `badger_A1 badger_12.5 045 5`, and adds 45 m.
- **An absurd `Content-Length`** on the listing makes the command run out of memory, and exit with 102.

### What else was tried
All of it ran the built program against the demo's archive server.
- The ticket's eight cases, with a build of the last release for case 8.
- About 6,300 random undos of finished and unfinished joins, with clashing and doubled prefixes, members'
  edits and failed writes. In each first run, no write merged stations, parted any but the matched one, or
  changed a reading. Each resumed run reported what its dry run did.
- Eight odd replies to a first, second and last write, which had landed or not, and four runs at once.
- A cave joined inside another and both undone, a trip saved twice, `*cave` in a comment, a byte order
  mark, bare carriage returns and comments that aren't UTF-8.
- Odd document names. One with a NUL, `./` or `../` stops the run with 3, before any write.
- A million measurements took 3 s to join and 6 s to undo, in 1.3 GB, and 30,000 trips took under 5 s each
  way. Both came back byte for byte.

## 2027-01-07, second review, at b9a6dbc
There are three more bugs, numbered on from the two above, which are still open. The notation, "the
join" and the starting archive are the same.

### Bug 3: an interrupted undo can never be finished, and keeps both caves out of every join
Make o1.trip `*cave otter / s1 s2 1 0 / s2 s3 2 0`.
1. Run `badger otter A4=s2`.
2. Run `mole otter M1=s1 M1=s3`. That merges two of otter's own stations, and frees the name s1.
3. Add n1.trip, `*cave otter / badger_A1 s1 3 0`, in which s1 is a new station.
4. Run `--undo badger otter A4=s2`, and have any write but the first fail. It exits with 3.
5. Run it again.

**Right answer:** the second run finishes the undo, by rule 6 in NOTES.md. If nothing fails, step 4 exits
with 0, and n1.trip is `*cave badger / A1 s1 3 0`.

**What it did:** every later run exits with 1, and says "this join can't be undone: mole otter M1=s1 M1=s3
has merged s1 with s3". If it was the third write that failed, b1.trip is left in badger and b2.trip in
otter. A join of either cave is refused until the undo is finished. Renaming the station or removing n1.trip
doesn't help. The only way out that was found is to take mole.join off the archive.

It needs no failure. The same happens if a member saves a trip of some unrelated cave during step 4.

### Bug 4: an undo gives two stations one name, if the first release made the later merge
1. Run `badger otter A1=A1 A4=A3`.
2. With a build of the first release (c8963f0), run `mole otter M1=A1 M1=A3`. It exits with 0.
3. Run `--undo badger otter A1=A1 A4=A3`.

**Right answer:** step 3 exits with 1 and writes nothing, as it does if this release runs step 2. mole.join
lists the merge, and NOTES.md allows for an earlier release's join into INTO.

**What it did:** it exits with 0 and reports `otter A1 -> A1`, but b1.trip is
`*cave badger / A4 A2 10 0 / A2 A3 5 90`. That's bug 1's harm, with no earlier undo and no renamed trip.

It takes a member who hasn't upgraded. README.md says that releases with no `--undo` refuse any join of
these caves. That's true of 4b5f1c1, but not of the first release. Given the join while its undo was half
done, that release also joined the caves again, and left a record that can never be undone.

### Bug 5: the record that's printed to be put back can be unreadable
Rename b2.trip so that it has a left-to-right mark (U+200E) before `.trip`, as a pasted name may. Run the
join, and remove badger.join just before the third write. Save the record that's printed as badger.join, as
the message says to, and run the join again.

**Right answer:** the join finishes. README.md says that the record is printed as it was, and this may be
the only copy.

**What it did:** it prints `"b2\xe2\x80\x8e.trip"`, which isn't JSON. Once that's put back, the join, its
undo and even a join of two other caves exit with 1, as "badger.join is damaged". The passage stays parted
until someone corrects the escape by hand. U+202E, U+2028, U+0085 and DEL do the same, and so did U+200F in
the name of one of otter's trips during an undo.

### More known gaps, for the owner to decide
README.md or NOTES.md allows each of these. Each was tried, and exits with 0 with no warning.
- **A near miss outside ASCII is left behind.** With b1.trip in `Höhle` and b2.trip in `HÖHLE`, joining
  `Höhle` leaves b2.trip out. So it does if b2.trip's name for the cave looks the same, but has a combining
  accent or a zero-width space. A document called `b2.trip.txt`, or `b2.trip` and a space, is left out too.
- **A lost record lets one cave go into two.** Stop the join after b1.trip, remove the record, and run
  `badger mole A4=M1`. b1.trip is then in otter and b2.trip in mole, each with a `badger_A3`.
- **A new name that's guessed midway is cut off.** While the join is stopped, add a trip of badger with
  `A1 A5 1 0` and another with `badger_A5 A6 1 0`. They end at `badger_A5` and `badger_badger_A5`.
- **A trip that's moved by hand keeps the join's names.** After the join, change b2.trip's cave to mole. The
  undo leaves it as `badger_A3 A2`, and doesn't mention it.
- **Prose can be read as a measurement.** The line `Trip on 12 March` becomes
  `badger_Trip badger_on 12 March`, and adds 12 m.
- **A line can hide in the one before it.** After a form feed, U+0085 or U+2028, a second measurement isn't
  renamed or counted. If a trip with no last line break has mole's pasted on, as in `A1 A7 1 0*cave mole`,
  mole's stations become badger's.

Also, Ctrl-C loses the collisions that a run has seen, and the run that finishes the job says there were none.

### What else was tried
All of it ran the built program against the demo's archive server, or a variant of it.
- About 4,100 random histories of four caves, with merging matches and later trips, in which 17,000 joins and
  8,000 undos went ahead. Each was compared with its dry run and with a run that failed and was resumed, and
  the connections were checked after every write. They turned up only bug 1, once.
- Four different joins of three caves at once, and 80 runs that were killed at a random write.
- Replies that were chunked, cut short or redirected, dropped connections, `Retry-After`, and a write that
  arrived after its 60 seconds were up.
- Mistyped options, odd URLs and tokens, caves called `help`, `x.join` or `洞`, and odd distances.
- A stale copy of a trip saved after an undo, which makes the next join refuse.
- 50,000 matches took under a second each way, and 80,000 trips about 8 s. With 300 caves joined into one, the
  last join and an undo each took under a second.
