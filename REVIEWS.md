# Reviews

## 2027-01-07, at 06d7c92
There are two bugs. In both, an undo exits with 0 after a later join has merged two stations. None was
found in dropping the prefix.

A `/` stands for a line break. "The join" is `badger otter A4=A2`, and each case starts from:

    b1.trip  *cave badger / A1 A2 10 0 / A2 A3 5 90
    b2.trip  *cave badger / A3 A4 7 45
    o1.trip  *cave otter / A1 A2 1 0 / A2 A3 2 0
    m1.trip  *cave mole / M1 M2 4 0

### Bug 1: an undo gives two of badger's stations one name, once another join has been corrected

    cavejoin mole otter M1=A2
    cavejoin badger otter A1=A1 A4=A3
    cavejoin --undo mole otter M1=A2
    cavejoin mole otter M1=A1 M1=A3
    cavejoin --undo badger otter A1=A1 A4=A3

**Right answer:** the last command exits with 1 and writes nothing, as it does if the first and third
are left out. The fourth has merged badger's A1 and A4. README.md says that such a join can never be
undone, and TICKET.md says that the refusal is wanted.

**What it did:** it exits with 0, as does a dry run, and reports `otter A1 -> A1`. But b1.trip is
`*cave badger / A4 A2 10 0 / A2 A3 5 90`. Badger's A1 is gone, and its passage has become a loop, which
breaks rule 1 in NOTES.md.

The same happens without the first and third commands, if b1.trip and b2.trip are given other document
names between the two joins.

### Bug 2: an undo takes another station for badger's, if a merge kept the matched station's name
1. Run `badger otter A4=A3`.
2. Add n1.trip, `*cave otter / badger_A1 A1 3 0`. The undo is now rightly refused, as that A1 is otter's.
3. Run `mole otter M1=A1 M1=A3`, which merges otter's A1 with the matched A3.
4. Run `--undo badger otter A4=A3`.

**Right answer:** it exits with 1 and writes nothing, by the same rule. A station of the join has been
merged with another, and the notes no longer say which of them n1.trip measured to.

**What it did:** it exits with 0, and n1.trip is `*cave badger / A1 A4 3 0`. A measurement to otter's A1
now ends at badger's A4, though the match that tied A4 to otter has been taken back.

A new station is lost in the same way. Make o1.trip `*cave otter / s1 s2 1 0`, run `badger otter A4=s2`,
add n1.trip, `*cave otter / badger_A1 badger_A5 3 0`, and run `mole otter M1=badger_A5 M1=s2`. Badger's
undo exits with 0 and writes `A1 A4 3 0`. With `A2` in place of `s2` throughout, it's refused.

### Known gaps, for the owner to decide
README.md or NOTES.md names each of these. Each was tried, and exits with 0 unless it says otherwise.
- **A renamed trip can empty otter.** Make o1.trip `*cave otter / O1 A2 1 0 / A2 O3 2 0`, join, and add
  a trip with `badger_A1 O1 3 0`. The undo is refused. Rename o1.trip, and the undo takes every trip to
  badger and reports 0 m for otter. The right join is then refused, since otter has no trips.
- **A reused document name goes back unlisted.** After the join, rename b1.trip and save
  `*cave otter / A2 O7 3 0` in its place. The undo makes that `*cave badger / A4 O7 3 0`, and doesn't
  list it under `Later trips moved`.
- **An older record parts a passage.** Put back midway through an undo, it left `A1 A5` in one trip of
  badger and `badger_A5 A2` in another. In a second try, it left `X1 X2` in otter while `A1 X1` went back.
- **The last release asks for an older record to be put back.** If its undo races with one of this
  release's that drops a prefix, it calls the record spoiled, and prints the join's to be put back. Once
  that's done, the trips are in two caves with no aliases, and both the join and the undo exit with 1.
- **A lost record leaves a trip behind.** Stop the join after b1.trip, remove the record, and finish as
  README.md says, with `A4=A2 A3=badger_A3`. The undo of that leaves b1.trip in otter. If `A4=A2` is left
  out, the join succeeds with the caves unconnected.
- **An edit to the record passes if the checksum is removed too.** Stop the join after b1.trip, delete
  the `checksum`, and change `badger_A3` to `badger_A3_2`. The join finishes with the passage parted there.
- **A name that's written midway can merge with a new station.** While `badger_A5` is going back, a member
  who saves an `A5` of their own in badger gets that same station, with no warning.
- **A taken name keeps its prefix in silence** (the open question in NOTES.md). The undo's report doesn't
  mention a new `badger_A4`, so nothing prompts a rename before the next join makes it `badger_badger_A4`.
- **A distance can be renamed.** `A1 12.5 045 5` becomes `badger_A1 badger_12.5 045 5`, and adds 45 m.
- **An absurd `Content-Length`** on the listing makes the command run out of memory, and exit with 102.

### What else was tried
All of it ran the built program against the demo's archive server.
- The ticket's eight cases, with a build of the last release for case 8.
- About 6,300 random undos of finished and unfinished joins, with clashing and doubled prefixes, members'
  edits and failed writes. In each first run, no write merged stations, parted any but the matched one, or
  changed a reading. Each resumed run reported what its dry run did.
- Eight odd replies to a first, second and last write, which had landed or not, and four runs at once.
- A cave joined inside another and both undone, a trip saved twice, `*cave` in a comment, a byte order
  mark, bare carriage returns and comments that aren't UTF-8.
- Odd document names. One with a NUL, `./` or `../` stops the run with 3, before any write.
- A million measurements took 3 s to join and 6 s to undo, in 1.3 GB, and 30,000 trips took under 5 s each
  way. Both came back byte for byte.
