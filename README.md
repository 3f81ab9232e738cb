# cavejoin

Folds one cave's survey into another on a club's HTTP archive, once the two caves are found to
connect. You say which stations are the same, and it renames the rest so that nothing clashes.

    cavejoin [--dry-run] FROM INTO MATCH...

A match such as `A4=A3` says that A4 in the cave FROM is the same station as A3 in the cave INTO.
`ARCHIVE_URL` says where the archive is. If `ARCHIVE_TOKEN` is set, it's sent as a bearer token.

## Try it

    stet build
    python3 demo/archive.py demo/trips 8700 &
    sleep 1
    export ARCHIVE_URL=http://127.0.0.1:8700
    tmp/main badger otter A4=A3
    curl $ARCHIVE_URL/documents/badger-dig.trip

The command prints:

    Joined badger into otter.
    Name changes:
      badger A4 -> A3
      badger A3 -> badger_A3
      badger A1 -> badger_A1
      badger A2 -> badger_A2
    Combined length: 57.90 m (5 measurements in 3 trips)
    Collisions: none

| Exit code | Meaning |
|-|-|
| 0 | The caves are joined, or with `--dry-run` they could be. |
| 1 | It's refused until a match or a document is corrected. The message says which. |
| 2 | The command line or a setting is wrong. |
| 3 | The archive failed or kept changing. Run the same command again, from any machine. |

## How it works
1. It saves `FROM.join`, which has an alias for each station that will be renamed. From then on the
   caves are connected: a station's old name in a trip of FROM means the same as its new name in a
   trip of INTO. A saved new name such as `badger_A1` means that station in a trip of FROM too.
2. It rewrites the trips, one at a time. A matched station takes its partner's name. Any other
   station of FROM gets a prefix, as in `badger_A1`. If that name is in use, the join is refused.
3. It removes the aliases. `FROM.join` stays, as a record of the name changes.

If another member saves something meanwhile, the next write is turned away. The command then reads
their edit, plans again with it, and lists it under Collisions. If they have removed or spoiled
`FROM.join`, it stops, and prints the record as it was. Put that back before you run it again.

Don't edit a `.join` document. It has a checksum, and a later run refuses one that's been changed.

## If the record is lost
If `FROM.join` is removed between two runs, or an older copy is put back, the trips that have been
rewritten can come apart from the rest. The next run then finds that a name it needs is in use, and
refuses. Put the record back if you can. If there's none, repeat the matches whose stations are still
in a trip of FROM. Add one such as `A3=badger_A3` for each station that a refusal names, once you've
checked that the two really are one.

That name is the only sign of the loss, so a run can still exit with 0 and do harm:
- If you leave out or change a match that's still needed, the passage is parted there.
- A new name that a member wrote in a trip of FROM is cut off, as `badger_badger_A1`, if only the
  lost record listed it.
- A station that an earlier release gave a numbered name is parted, if its plain prefixed name has
  since become free.
- If the matches merged two stations of INTO, and someone has reused the name that this freed, their
  station is merged too.
- The report and the new record leave out the name changes that only the lost record had.

With no record, nothing stops either cave from being put in another join while it's in two parts.

## The notes
Each document whose name ends in `.trip` names its cave, and then has a line for each measurement:
two stations, the distance in metres, the bearing, and anything else. A comment starts with `;`.

    *cave badger
    A1 A2 12.50 045 -30  ; from the bolt on the ash tree

A name is letters and digits, and after its first character it may have any of `_ - . + '`. So a number
is a name. A bearing is any word, such as `N45E` or `-`, unless it begins with `-` and then a digit or
a point.

That refuses `A1 12.5 045 -5`, which leaves out a station. The same slip still gets through if the
bearing is a number and the word after it isn't negative: `A1 12.5 045 5`, or the same with `+5`, `0`,
`-`, `down` or a dash that isn't ASCII. Then 12.5 is renamed as a station, and 45 m are added to the
length. If it's the distance that's left out of such a line, the bearing is added in its place.

A near miss would be left behind, so the join is refused if:
- a trip's cave differs from FROM or INTO only in letter case, as `Badger` does, and isn't itself one
  of the two. Correct it, or join it first with `cavejoin Badger badger MATCH...`;
- another cave's trip has a later `*cave` line for FROM or INTO, in any letter case;
- a document's name ends in `.trip` in another letter case, as `DIG.TRIP` does.

## The archive
| Call | Response |
|-|-|
| `GET /documents` | `{"revision": 7, "documents": [{"name": "dig.trip", "sha256": "HEX"}]}` |
| `GET /documents/NAME` | The document's bytes |
| `PUT /documents/NAME`, with `If-Revision: 7` | `{"revision": 8}`, or 412 if the archive isn't at revision 7 |

The revision belongs to the whole archive. It has to go up with every change, whoever makes it.

Documents have no size limit. The trips and records are held in memory, so an archive that announces
an absurd length makes the command run out of it, and exit with 102.

A program that draws the survey should follow the `aliases` in each `.join` document, which is JSON.
`{"cave": "badger", "name": "A1", "new_name": "badger_A1"}` means that badger's A1 is badger_A1 in
the cave that `into` names. In a trip of badger, a `new_name` that begins with `badger_` means that
station too, unless it has an alias of its own.

## What's proved
**Reading**
- A plan is for the caves and matches on the command line. It's made from just the trips and records
  that the archive listed at one revision.
- It takes in every trip of the two caves, once each and byte for byte. A `.trip` is only left out if
  it names another cave, which differs from both by more than ASCII letter case. Finding the other
  near misses is only tested.
- A trip's cave is the word after `*cave`. Each later line that has any words is a measurement, and
  its first two words are taken as its stations. That all well-formed notes are accepted is only tested.

**The plan**
- In a new join, two stations get the same name exactly when a chain of your matches links them.
  Carrying on with a join that has begun doesn't merge or part any stations, as its record has them.
- In a trip of FROM, a prefixed new name that the record lists is that station and gets no alias,
  unless the record lists it as an old name too.
- A name that no match or record gives is always the station's prefixed name, with no number.
- Measurements that meet at a station still meet after every write. When the writes end, every trip
  is in one cave and no alias is left.
- Rewriting a trip changes no byte but those names, so every distance and bearing stays as written.
- No plan joins both ends of a measurement that had two different names.

**The record**
- The JSON that's saved lists just the plan's aliases.
- While nobody edits it, that record passes a later run's checks of it, and any plan which that run
  makes starts from the same aliases.
- No plan is made from a record whose checksum is wrong. That an edit makes it wrong is only tested.

**Writing**
- Only the plan's writes are sent, in order and with none skipped. A plan is dropped once a write
  fails, and a run that has writes to make only exits with 0 after the last.
- Each write is a PUT of the planned bytes, with `If-Revision` set to the revision that the plan was
  made from, or that the write before it made.
- A dry run writes nothing.

**Where the proofs stop:** at the calls to Stet's HTTP client. They take it that the archive lists
all its documents, honors `If-Revision` and stores what it's sent. Given that, no write can overwrite
an edit that the plan hasn't seen. They don't show that a run ends, or never panics. Nor can they tell
what a member meant: if a line leaves out a station, as in `A1 12.5 045 5`, its distance is read as a
station's name. They judge each run by the record that it finds, so what follows the loss of one is
only tested.

**Checked on every run:** a rewritten trip reads back as it was meant to, each document has the hash
that the archive lists for it, saved aliases agree with their matches, and the record hasn't lost an
alias since the run last saw it.

**Only tested:** the documents' URLs, retries, the other refusals (such as a negative bearing, or an
INTO that's been folded away), the length, which cave holds the survey now, the report, and that
a second run finishes the job after a crash or a lost reply. The tests' archive checks each write
against a separate model of the rules. Generated joins have untidy notes, other caves, an earlier
join, and a member who saves and removes trips, or spoils or loses the record. Their reports are
compared with what the archive saw. A join of 200,000 measurements in 2,000 trips takes about a second
against the demo archive.
