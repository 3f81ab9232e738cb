# cavejoin

Folds one cave's survey into another on a club's HTTP archive, once the two caves are found to
connect. You say which stations are the same, and it renames the rest so that nothing clashes.

    cavejoin [--dry-run] FROM INTO MATCH...

A match such as `A4=A3` says that A4 in the cave FROM is the same station as A3 in the cave INTO.
`ARCHIVE_URL` says where the archive is. If `ARCHIVE_TOKEN` is set, it's sent as a bearer token.

## Try it

    stet build
    python3 demo/archive.py demo/trips 8700 &
    sleep 1
    export ARCHIVE_URL=http://127.0.0.1:8700
    tmp/main badger otter A4=A3
    curl $ARCHIVE_URL/documents/badger-dig.trip

The command prints:

    Joined badger into otter.
    Name changes:
      badger A4 -> A3
      badger A3 -> badger_A3
      badger A1 -> badger_A1
      badger A2 -> badger_A2
    Combined length: 57.90 m (5 measurements in 3 trips)
    Collisions: none

| Exit code | Meaning |
|-|-|
| 0 | The caves are joined, or with `--dry-run` they could be. |
| 1 | It's refused until a match or a document is corrected. The message says which. |
| 2 | The command line or a setting is wrong. |
| 3 | The archive failed or kept changing. Run the same command again, from any machine. |

## How it works
1. It saves `FROM.join`, which has an alias for each station that will be renamed. From then on the
   caves are connected, and a station's old and new names mean the same.
2. It rewrites the trips, one at a time. A matched station takes its partner's name. Any other
   station of FROM gets a prefix, as in `badger_A1`, or `badger_A1_2` if that's taken.
3. It removes the aliases. `FROM.join` stays, as a record of the name changes.

If another member saves something meanwhile, the next write is turned away. The command then reads
their edit, plans again with it, and lists it under Collisions. If they have removed or spoiled
`FROM.join`, it stops, and prints the record as it was. Put that back before you run it again.

## The notes
Each document whose name ends in `.trip` names its cave, and then has a line for each measurement:
two stations, the distance in metres, the bearing, and anything else. A comment starts with `;`.

    *cave badger
    A1 A2 12.50 045 -30  ; from the bolt on the ash tree

A name is letters and digits, and after its first character it may have any of `_ - . + '`.

## The archive
| Call | Response |
|-|-|
| `GET /documents` | `{"revision": 7, "documents": [{"name": "dig.trip", "sha256": "HEX"}]}` |
| `GET /documents/NAME` | The document's bytes |
| `PUT /documents/NAME`, with `If-Revision: 7` | `{"revision": 8}`, or 412 if the archive isn't at revision 7 |

The revision belongs to the whole archive. It has to go up with every change, whoever makes it.

A program that draws the survey should follow the `aliases` in each `.join` document, which is JSON.
`{"cave": "badger", "name": "A1", "new_name": "badger_A1"}` means that badger's A1 is badger_A1 in
the cave that `into` names.

## What's proved
These are proved of the plan for a join, given the trips and aliases that were read:
- In a new join, two stations get the same name exactly when a chain of your matches links them.
  Carrying on with a join that has begun doesn't merge or part any stations.
- Measurements that meet at a station still meet after every write. When the writes end, every trip
  is in one cave and no alias is left.
- Rewriting a trip changes no byte but the names of its cave and stations, so every distance and
  bearing stays as written. Telling which words on a line are the names is only tested.
- No plan joins both ends of a measurement that had two different names.

It's also proved that only the plan's writes are sent, that each is conditional on the revision that
was read or that the write before it made, that a plan is dropped once a write fails, and that a
dry run writes nothing.

**Checked on every run:** a rewritten trip reads back as it was meant to, each document has the hash
that the archive lists for it, and saved aliases agree with their matches.

**Only tested:** finding the two caves' trips, saving and reading the aliases, the other refusals,
the HTTP calls, the length and the report. Tests also show that other members' edits are kept, and
that a second run finishes the job after a crash or a lost reply. Their archive checks each write
against a separate model of the rules. A join of 200,000 measurements in 2,000 trips takes about a
second against the demo archive.

All of this depends on the archive honoring `If-Revision`.
