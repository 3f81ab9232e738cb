# cavejoin

Folds one cave's survey into another on a club's HTTP archive, once the two caves are found to
connect. You say which stations are the same, and it renames the rest so that nothing clashes.

    cavejoin [--dry-run] FROM INTO MATCH...
    cavejoin --undo [--dry-run] FROM INTO MATCH...

A match such as `A4=A3` says that A4 in the cave FROM is the same station as A3 in the cave INTO.
`ARCHIVE_URL` says where the archive is. If `ARCHIVE_TOKEN` is set, it's sent as a bearer token.

## Try it

    stet build
    python3 demo/archive.py demo/trips 8700 &
    sleep 1
    export ARCHIVE_URL=http://127.0.0.1:8700
    tmp/main badger otter A4=A3
    curl $ARCHIVE_URL/documents/badger-dig.trip

The command prints:

    Joined badger into otter.
    Name changes:
      badger A4 -> A3
      badger A3 -> badger_A3
      badger A1 -> badger_A1
      badger A2 -> badger_A2
    Combined length: 57.90 m (5 measurements in 3 trips)
    Collisions: none

| Exit code | Meaning |
|-|-|
| 0 | The caves are joined, or the join is undone. With `--dry-run`, that could be done. |
| 1 | It's refused until a match or a document is corrected. The message says which. |
| 2 | The command line or a setting is wrong. |
| 3 | The archive failed or kept changing. Run the same command again, from any machine. |

## How it works
1. It saves `FROM.join`, which has an alias for each station that will be renamed. From then on the
   caves are connected: a station's old name in a trip of FROM means the same as its new name in a
   trip of INTO. A saved new name such as `badger_A1` means that station in a trip of FROM too.
2. It rewrites the trips, one at a time. A matched station takes its partner's name. Any other
   station of FROM gets a prefix, as in `badger_A1`. If that name is in use, the join is refused.
3. It removes the aliases. `FROM.join` stays, as a record of the name changes, the trips that were
   moved, and the trips and joins that INTO already had.

If another member saves something meanwhile, the next write is turned away. The command then reads
their edit, plans again with it, and lists it under Collisions. If they have removed or spoiled
`FROM.join`, it stops, and prints the record as it was. Put that back, just as it's printed, before you
run it again. A character that's unsafe to print, such as a direction mark, is written as a JSON escape.

Don't edit a `.join` document. It has a checksum, and a later run refuses one that's been changed.

Every member has to upgrade. The last release takes a record for an edited one if it lists an earlier
join into the same cave, and older releases do that with more of this one's records, or all of them.
They then refuse any join of those caves. Don't remove the record to get past that.

The first release is the exception. It reads no checksum, so a finished record doesn't stop it from
joining other caves, even with matches that leave your join impossible to undo. It takes an unfinished
undo for an unfinished join. So it refuses other joins of those caves, but given that one, it joins the
caves again, and leaves a record that can never be undone.

## Correcting a wrong match
If you typed `A4=A2` for `A4=A3`, undo the join with the same caves and matches, and then join again:

    cavejoin --undo badger otter A4=A2
    cavejoin badger otter A4=A3

On the demo archive, the undo prints:

    Took badger back out of otter.
    Name changes:
      otter A2 -> A4
      otter badger_A3 -> A3
      otter badger_A1 -> A1
      otter badger_A2 -> A2
    Later trips moved: none
    Length of badger: 23.65 m (3 measurements in 2 trips)
    Length of otter: 34.25 m (2 measurements in 1 trip)
    Collisions: none

The join may be finished or not. Later edits are kept, and these go back to FROM:
- each trip that the join moved, with its stations' old names;
- each later trip of INTO that uses an unmatched station's new name, or shares a station, other than a
  matched one, with a trip that goes back. A matched station takes its name in FROM. These trips are
  listed under `Later trips moved`.

A new name such as `badger_A1` that was written midway in a trip of FROM gets its old name too.

A station that's new since the join loses one `FROM_` prefix as it goes back. Say that a party carried
on badger's series with `badger_A1 badger_A5 3 0`. The undo makes that `A1 A5 3 0`, and lists the new
station after the join's own name changes:

      otter badger_A2 -> A2
      otter badger_A5 -> A5

The right join then makes it `badger_A5` again. A new station keeps the name that it has if:
- it doesn't begin with `FROM_`, in that letter case, or what's left isn't a name;
- another station in FROM would have the same name. So `badger_A4` stays as it is if the record lists
  badger's A4, and so does `badger_A5` if a new `A5` goes back too. Rename one of them before you join
  again, or you'll get `badger_badger_A4`;
- an earlier release began the undo, and saved an alias that keeps its name.

An undo has the same stages as a join, and treats other members' edits the same way. It saves the
aliases in `FROM.join` again, rewrites the trips, and removes the aliases, which parts the caves. If it
fails or is refused midway, run the same command again. Until it's finished, neither cave can be in a
join. Afterward both are free, and the next join of FROM replaces the record.

**These joins can never be undone:**
- one that has a station in two matches, as in `A1=A2 A4=A2`, since the notes no longer say which was
  which;
- one that matched or renamed a station which a later join's matches have merged with another,
  whichever name was kept, for the same reason. A merge that was made before the join doesn't count;
- one that an earlier release began, if there's such a merge and the records can't show which came
  first. Those records don't list earlier joins, so the undo goes by the names of the trips that each
  join found and moved. They show nothing if the merge was made by a release with no `--undo`, and may
  not if trips were renamed or removed between the two joins;
- one that a release with no `--undo` began, whose record doesn't say which trips it moved. It still
  finishes and repeats.

If an earlier release has begun an undo in spite of such a merge, it finishes so long as the join's
station kept its name, and no later trip has that station. Otherwise it's refused, and both caves stay
out of every join. To free them, take the other join's record off the archive, finish the undo, put the
record back, and correct the merged station by hand in the trips that went back.

**These can be undone once you've dealt with what the refusal names:**
- More than the matches connect the caves, so a trip would go back that INTO had when the join began,
  or that another join brought. Correct the trip that ties them, or undo that other join.
- The undo hasn't begun, and would take back a later trip and leave INTO with no trips. One of them may
  be INTO's own, under a new name. Correct the trip that ties it to FROM.
- A new station that would go back has a name that one of FROM's needs. Rename it.
- A new `badger_A5` with no alias would go back, while a trip of FROM has an `A5` that the record
  doesn't list. They may be one station, so put the newer record back, or rename the station.
- INTO has been folded away. Undo that join first.
- Either cave is in another unfinished join or undo. Finish it.
- A document would stop the join if it were run again, such as a late trip, a near miss or an edited
  record.

**A renamed trip counts as a later one,** since a trip is known by its document's name. So an undo can
still exit with 0 and leave it in the wrong cave:
- One of INTO's own, or one that another join brought, goes to FROM if more than the matches tie it
  there. That's only refused if INTO would have no trips left, and not even then once the undo has
  begun. Look for it under `Later trips moved` in a dry run.
- One that the join moved stays in INTO, unmentioned, if only matched stations tie it to FROM.
  Any trip that's saved in INTO under its old name goes back.

## If the record is lost
If `FROM.join` is removed between two runs, or an older copy is put back, the trips that have been
rewritten can come apart from the rest. The next run then finds that a name it needs is in use, and
refuses. Put the record back if you can. If there's none, repeat the matches whose stations are still
in a trip of FROM. Add one such as `A3=badger_A3` for each station that a refusal names, once you've
checked that the two really are one.

That name is the only sign of the loss, so a run can still exit with 0 and do harm:
- If you leave out or change a match that's still needed, the passage is parted there.
- A new name that a member wrote in a trip of FROM is cut off, as `badger_badger_A1`, if only the
  lost record listed it.
- A station that an earlier release gave a numbered name is parted, if its plain prefixed name has
  since become free.
- If the matches merged two stations of INTO, and someone has reused the name that this freed, their
  station is merged too.
- The report and the new record leave out the name changes that only the lost record had.

With no record, nothing stops either cave from being put in another join while it's in two parts.

An undo needs the record too. With none it's refused. An older copy may not list a trip that was moved
since, or a new station that has begun to go back. The undo is refused if it would take more of that
station back. But it can still exit with 0 and do harm:
- A trip is left behind in INTO, if only the newer record tied it to FROM.
- A new `badger_badger_A1` that has become `badger_A1` in all its trips is taken for badger's A1.

Keep the other joins' records too. Only they show an undo that a station has been merged.

## The notes
Each document whose name ends in `.trip` names its cave, and then has a line for each measurement:
two stations, the distance in metres, the bearing, and anything else. A comment starts with `;`.

    *cave badger
    A1 A2 12.50 045 -30  ; from the bolt on the ash tree

A name is letters and digits, and after its first character it may have any of `_ - . + '`. So a number
is a name. A bearing is any word, such as `N45E` or `-`, unless it begins with `-` and then a digit or
a point.

That refuses `A1 12.5 045 -5`, which leaves out a station. The same slip still gets through if the
bearing is a number and the word after it isn't negative: `A1 12.5 045 5`, or the same with `+5`, `0`,
`-`, `down` or a dash that isn't ASCII. Then 12.5 is renamed as a station, and 45 m are added to the
length. If it's the distance that's left out of such a line, the bearing is added in its place.

A near miss would be left behind, so the join is refused if:
- a trip's cave differs from FROM or INTO only in letter case, as `Badger` does, and isn't itself one
  of the two. Correct it, or join it first with `cavejoin Badger badger MATCH...`;
- another cave's trip has a later `*cave` line for FROM or INTO, in any letter case;
- a document's name ends in `.trip` in another letter case, as `DIG.TRIP` does.

## The archive
| Call | Response |
|-|-|
| `GET /documents` | `{"revision": 7, "documents": [{"name": "dig.trip", "sha256": "HEX"}]}` |
| `GET /documents/NAME` | The document's bytes |
| `PUT /documents/NAME`, with `If-Revision: 7` | `{"revision": 8}`, or 412 if the archive isn't at revision 7 |

The revision belongs to the whole archive. It has to go up with every change, whoever makes it.

Documents have no size limit. The trips and records are held in memory, so an archive that announces
an absurd length makes the command run out of it, and exit with 102.

A program that draws the survey should follow the `aliases` in each `.join` document, which is JSON.
`{"cave": "badger", "name": "A1", "new_name": "badger_A1"}` means that badger's A1 is badger_A1 in
the cave that `into` names. In a trip of badger, a `new_name` that begins with `badger_` means that
station too, unless it has an alias of its own. An undo's aliases have the same form and direction,
and one may give a station its own name.

## What's proved
Each run reads the archive, works out a *plan*, which is the list of writes to make, and sends them.

**Reading**
- A plan is for the caves and matches on the command line, and is an undo just if that says `--undo`.
  It's made from just the trips and records that the archive listed at one revision.
- It takes in every trip of the two caves, once each and byte for byte, unless it finds the undo
  finished. A `.trip` is only left out if it names another cave, which differs from both by more than
  ASCII letter case. Finding the other near misses is only tested.
- A trip's cave is the word after `*cave`. Each later line that has any words is a measurement, and
  its first two words are taken as its stations. That all well-formed notes are accepted is only tested.

**The plan of a join**
- In a new join, two stations get the same name exactly when a chain of your matches links them.
  A run that finishes an earlier one's join follows the record, and merges or parts no stations.
- Once the record lists a new name such as `badger_A1`, it means that station in a trip of FROM too,
  and isn't renamed again, unless the record also lists it as an old name.
- Unless a match or the record names it, a station of FROM gets just the prefix, as in `badger_A1`.
- Measurements that meet at a station still meet after every write. When the writes end, every trip
  is in one cave and no alias is left.
- Rewriting a trip changes no byte but the names of its cave and stations, so every distance and
  bearing stays as written.
- No plan joins both ends of a measurement that had two different names.
- No join is carried on, or reported as made, from a record whose undo has begun.

**The plan of an undo**
- It's only made from a record that has these caves and matches, and a checksum that's right.
- No write merges two stations. That doesn't cover two that a later join has already merged. Refusing
  such an undo is only tested, and so is telling which join came first.
- It only begins if some trip stays in INTO, or the record lists every trip there as one that the join
  moved.
- Only the last write parts a passage, and only at a matched station, between a trip that goes back
  and one that stays. It leaves no alias. So a station that loses its prefix loses it in every trip
  that goes back.
- A station that goes back gets the old name that the record lists for it. That's proved while the
  record's aliases are in force. Taking the old names from a finished join's record is only tested.
- Any other station that goes back keeps its name, or loses just one `FROM_`. Which of those it does
  is only tested.
- Rewriting a trip changes no byte but the names of its cave and stations.
- A trip whose stations all have aliases is unchanged if it's renamed by them and then renamed back.
  That a whole join and its undo give every trip back is only tested.

**The record**
- The JSON that's saved lists just the plan's aliases. That a printed copy reads the same is only
  tested, with every character that a document's name can have.
- While nobody edits it, a join's record passes a later run's checks of it, and any plan which that run
  makes starts from the same aliases. For an undo's record, passing the checks is only tested.
- No plan is made if the checksum in `FROM.join` is wrong. That an edit makes it wrong is only tested.
  A join accepts a record with no checksum, so an edit that also removes it can get through.

**Writing**
- Only the plan's writes are sent, in order and with none skipped. A plan is dropped once a write
  fails, and a run that has writes to make only exits with 0 after the last.
- Each write is a PUT of the planned bytes, with `If-Revision` set to the revision that the plan was
  made from, or that the write before it made.
- A dry run writes nothing.

**Where the proofs stop:** at the calls to Stet's HTTP client. They take it that the archive lists
all its documents, honors `If-Revision` and stores what it's sent. Given that, no write can overwrite
an edit that the plan hasn't seen. They don't show that a run ends, never panics, or goes ahead
whenever it should. Nor can they tell what a member meant: if a line leaves out a station, as in
`A1 12.5 045 5`, its distance is read as a station's name. They judge each run by the record that it
finds, so what follows the loss of one is only tested.

**Checked on every run:** a rewritten trip reads back as it was meant to, each document has the hash
that the archive lists for it, an unfinished join's aliases agree with its matches, and the record
hasn't lost an alias since the run last saw it.

**Only tested:** which trips a record lists, which later trips an undo takes back and which have to
stay, that a run stops once an undo overtakes it, the documents' URLs, retries, the other refusals
(such as a negative bearing, or an INTO that's been folded away), the length, which cave holds the
survey now, the report, and that a second run finishes the job after a crash or a lost reply.

The tests' archive checks each write against a separate model of the rules. Generated joins have untidy
notes, other caves, an earlier join, and a member who saves and removes trips, or spoils or loses the
record. Their reports are compared with what the archive saw. Generated undos follow later surveying,
stop at any of their first writes, and are compared with the model too. Others follow merges, undone
joins and renamed trips, and are stopped at every write, or have an older record put back. Against the
demo archive, a join of 200,000 measurements in 2,000 trips takes a second or two, and an undo that
takes that many back about six.
