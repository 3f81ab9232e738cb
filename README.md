# cavejoin

When cavers find that two caves connect, the two surveys have to become one. But each survey has its
own names for its *stations*, the marked points between which the cavers measure, and those names
usually clash. `cavejoin` folds one survey into the other on a club's HTTP archive. You tell it which
stations are really the same, and it gives the rest names that don't clash and rewrites the notes of
each trip. It leaves every distance and bearing as it was written, and keeps every passage connected
while it works. If you match the wrong stations, it can undo the join.

## Joining two caves
The examples on this page follow on from one another, so run them in order, in one shell, from the top
of the project. First build the command and start the demo archive, which has two small caves called
badger and otter. It keeps its changes in memory, and stops after ten minutes.

```sh
stet build -o tmp/cavejoin
export PATH="$PWD/tmp:$PATH"
python3 demo/archive.py demo/trips 8700 &
sleep 1
export ARCHIVE_URL=http://127.0.0.1:8700
```

The command takes the cave to fold in (FROM), the cave that remains (INTO), and at least one *match*.
Say that you believe badger's A4 to be the same station as otter's A2. That match is written `A4=A2`.

```sh
cavejoin badger otter A4=A2
```
```text
Joined badger into otter.
Name changes:
  badger A4 -> A2
  badger A3 -> badger_A3
  badger A1 -> badger_A1
  badger A2 -> badger_A2
Combined length: 57.90 m (5 measurements in 3 trips)
Collisions: none
```

The matched station has taken its partner's name, and each of badger's other stations has gained a
prefix. If one of those prefixed names had been in use, the join would have been refused. Badger's
trips are now in otter, as this one shows:

```sh
curl -s $ARCHIVE_URL/documents/badger-dig.trip
```
```text
; The dig that broke through.
*cave otter
badger_A3 A2 003.1 112.5 +02  ; A4 is otter's cairn
```

## Correcting a wrong match
The comment in that trip says that A4 is otter's cairn. But the cairn is otter's A3, so the match was
wrong. Undo the join, with the same caves and matches that you gave it:

```sh
cavejoin --undo badger otter A4=A2
```
```text
Took badger back out of otter.
Name changes:
  otter A2 -> A4
  otter badger_A3 -> A3
  otter badger_A1 -> A1
  otter badger_A2 -> A2
Later trips moved: none
Length of badger: 23.65 m (3 measurements in 2 trips)
Length of otter: 34.25 m (2 measurements in 1 trip)
Collisions: none
```

Then join the caves again, with the right match:

```sh
cavejoin badger otter A4=A3
```
```text
Joined badger into otter.
Name changes:
  badger A4 -> A3
  badger A3 -> badger_A3
  badger A1 -> badger_A1
  badger A2 -> badger_A2
Combined length: 57.90 m (5 measurements in 3 trips)
Collisions: none
```

## Using it in your club
The full command line is `cavejoin [--undo] [--dry-run] FROM INTO MATCH...`. With `--dry-run`, it prints
the report but changes nothing. Set `ARCHIVE_URL` to your archive's address. If you set `ARCHIVE_TOKEN`
too, that's sent as a bearer token.

| Exit code | Meaning |
|-|-|
| 0 | The caves are joined, or the join is undone. With `--dry-run`, that could be done. |
| 1 | The command is refused until you correct a match or a document. The message says which. |
| 2 | The command line or a setting is wrong. |
| 3 | The archive failed or kept changing. Run the same command again, from any machine. |

The archive takes one document at a time, so a join has three stages:
1. It saves a document called `FROM.join`, which is the join's *record*. That has an *alias* for each
   station that will be renamed, which makes the old name in a trip of FROM mean the same as the new
   name in a trip of INTO. From then on the caves are connected.
2. It rewrites the trips, one at a time.
3. It removes the aliases. The record stays, and lists the name changes, the trips that were moved, and
   the trips and joins that INTO already had.

An undo has the same stages. It saves the aliases again, rewrites the trips, and removes the aliases,
which parts the caves. If a join or an undo stops midway, run the same command again to finish it. Until
then, neither cave can be in another join. After an undo, the next join of FROM replaces the record.

Other members can go on working meanwhile. If one of them saves a trip of either cave, the command's
next write is turned away. It then reads their edit, plans again with it, and lists it under Collisions.

Don't edit or remove a record. It has a checksum, and a later run refuses one that's been changed.

### How a trip is written
A trip is a document whose name ends in `.trip`. It names its cave, and then has a line for each
measurement, with two stations, the distance in metres, the bearing, and anything else that you like.
A comment starts with `;`.

```text
*cave badger
A1 A2 12.50 045 -30  ; from the bolt on the ash tree
```

A name is made of letters and digits, and after its first character it may have any of `_ - . + '`. So
a number is a name. A bearing is any word, such as `N45E` or `-`, unless it begins with `-` and then a
digit or a point. That rule catches `A1 12.5 045 -5`, which leaves out a station.

A *near miss* looks as if it belongs to one of the two caves, but would be left behind. So the join is
refused in each of these cases:
- A trip's cave differs from FROM or INTO only in letter case, as `Badger` does, and isn't itself one
  of the two. Correct the trip, or join `Badger` into `badger` first.
- Another cave's trip has a later `*cave` line for FROM or INTO, in any letter case.
- A document's name ends in `.trip` in another letter case, as `DIG.TRIP` does.

### What an undo takes back
You can undo a join whether or not it has finished, and edits that were made since are kept. Each trip
that the join moved goes back to FROM, with its stations' old names. A new name such as `badger_A1` that
a member wrote midway in a trip of FROM gets its old name too.

A *later trip* is one that was added to INTO after the join began. It goes back if it uses an unmatched
station's new name, or if it shares a station, other than a matched one, with a trip that goes back. A
matched station in it takes its name in FROM. The report lists these trips under `Later trips moved`.

A station that's new since the join loses one `FROM_` prefix as it goes back. Say that a party carried
on badger's series with `badger_A1 badger_A5 3 0`. The undo makes that `A1 A5 3 0`, and lists
`otter badger_A5 -> A5` after the join's own name changes. The right join then makes it `badger_A5`
again. A new station keeps the name that it has in these cases:
- It doesn't begin with `FROM_`, in that letter case, or what's left isn't a name.
- Another station in FROM would have the same name. So `badger_A4` stays as it is if the record lists
  badger's A4, and so does `badger_A5` if a new `A5` goes back too. The report doesn't mention this.
  Rename one of them before you join again, or you'll get `badger_badger_A4`.

### When an undo is refused
Once two stations of one cave have been merged, the notes no longer say which was which. So a join can
never be undone in these cases:
- It has a station in two matches, as in `A1=A2 A4=A2`.
- It matched or renamed a station which a later join's matches have merged with another, whichever name
  was kept. A merge that was made before the join doesn't count.

In these cases, you can undo it once you've dealt with what the refusal names:
- More than the matches connect the caves, so a trip would go back that INTO had when the join began,
  or that another join brought. Correct the trip that ties them, or undo that other join.
- The undo hasn't begun, and would take back a later trip and leave INTO with no trips. One of them may
  be INTO's own, under a new name. Correct the trip that ties it to FROM.
- A new station that would go back has a name that one of FROM's needs. Rename it.
- A new `badger_A5` with no alias would go back, while a trip of FROM has an `A5` that the record
  doesn't list. They may be one station, so put the newer record back, or rename the station.
- INTO has been folded into another cave. Undo that join first.
- Either cave is in another unfinished join or undo. Finish it.
- A document would stop the join if it were run again, such as a near miss, an edited record, or a trip
  that was saved in FROM after the join finished. Correct it.

## Limits
- If a line leaves out a station, as `A1 12.5 045 5` does, then 12.5 is renamed as a station and 45 m are
  added to the length. That gets through whenever the bearing is a number and the word after it isn't
  negative. If such a line leaves out the distance instead, its bearing is added to the length.
- Prose such as `Trip on 12 March` reads as a measurement, unless it's in a comment.
- A measurement after a form feed, U+0085 or U+2028 isn't renamed or counted, and a `*cave` line that's
  pasted onto a measurement's end isn't seen.
- `HÖHLE` isn't a near miss for `Höhle`, since only ASCII letter case counts. Nor is `b2.trip.txt` a
  trip. So both are left behind.
- Ctrl-C loses a run's collisions.
- A document named `../x.trip` stops the run with exit code 3.
- Documents have no size limit, but the trips and records are held in memory. An archive that announces
  an absurd length makes the command run out of it, and exit with 102.
- A trip is known by its document's name, so one that's been renamed counts as a later trip. An undo can
  then exit with 0 and leave it in the wrong cave:
  - One of INTO's own, or one that another join brought, goes to FROM if more than the matches tie it
    there. Look for it under `Later trips moved` in a dry run.
  - One that the join moved stays in INTO, unmentioned, if only matched stations tie it to FROM. Any trip
    that's saved in INTO under its old name goes back.

## What's proved and what's only tested
Each run reads the archive, works out a *plan*, which is the list of writes to make, and sends them.
`stet prove` proves the rules in these lists for every input, apart from what's said to be only tested.
`stet test --scripts` runs the tests.

### Reading
- A plan is for the caves and matches on the command line, and is an undo just if that says `--undo`.
  It's made from just the trips and records that the archive listed at one revision.
- It takes in every trip of the two caves, once each and byte for byte, unless it finds the undo
  finished. A `.trip` is only left out if it names another cave, which differs from both by more than
  ASCII letter case. Finding the other near misses is only tested.
- A trip's cave is the word after `*cave`. Each later line that has any words is a measurement, and
  its first two words are taken as its stations. That all well-formed notes are accepted is only tested.

### The plan of a join
- In a new join, two stations get the same name exactly when a chain of your matches links them.
  A run that finishes an earlier one's join follows the record, and merges or parts no stations.
- Once the record lists a new name such as `badger_A1`, it means that station in a trip of FROM too,
  and isn't renamed again, unless the record also lists it as an old name.
- Unless a match or the record names it, a station of FROM gets just the prefix, as in `badger_A1`.
- Measurements that meet at a station still meet after every write. When the writes end, every trip
  is in one cave and no alias is left.
- Rewriting a trip changes no byte but the names of its cave and stations, so every distance and
  bearing stays as written.
- No plan joins both ends of a measurement that had two different names.
- No join is carried on, or reported as made, from a record whose undo has begun.

### The plan of an undo
- It's only made from a record that has these caves and matches, and a checksum that's right.
- No write merges two stations. That doesn't cover two that a later join has already merged. Refusing
  such an undo is only tested, and so is telling which join came first.
- It only begins if some trip stays in INTO, or the record lists every trip there as one that the join
  moved.
- Only the last write parts a passage, and only at a matched station, between a trip that goes back
  and one that stays. It leaves no alias. So a station that loses its prefix loses it in every trip
  that goes back.
- A station that goes back gets the old name that the record lists for it. That's proved while the
  record's aliases are in force. Taking the old names from a finished join's record is only tested.
- Any other station that goes back keeps its name, or loses just one `FROM_`. Which of those it does
  is only tested.
- Rewriting a trip changes no byte but the names of its cave and stations.
- A trip whose stations all have aliases is unchanged if it's renamed by them and then renamed back.
  That a whole join and its undo give every trip back is only tested.

### The record
- The JSON that's saved lists just the plan's aliases. That a printed copy reads the same is only
  tested, with every character that a document's name can have.
- While nobody edits it, a join's record passes a later run's checks of it, and any plan which that run
  makes starts from the same aliases. For an undo's record, passing the checks is only tested.
- No plan is made if the checksum in `FROM.join` is wrong. That an edit makes it wrong is only tested.
  A join accepts a record with no checksum, so an edit that also removes it can get through.

### Writing
- Only the plan's writes are sent, in order and with none skipped. A plan is dropped once a write
  fails, and a run that has writes to make only exits with 0 after the last.
- Each write is a PUT of the planned bytes, with `If-Revision` set to the revision that the plan was
  made from, or that the write before it made.
- A dry run writes nothing.

### Where the proofs stop
The proofs stop at the calls to Stet's HTTP client. They take it that the archive lists all its
documents, honors `If-Revision` and stores what it's sent. Given that, no write can overwrite an edit
that the plan hasn't seen. They don't show that a run ends, never panics, or goes ahead whenever it
should. Nor can they tell what a member meant by a line, so the limits above still apply. They judge
each run by the record that it finds, so what follows the loss of one is only tested.

Four things are checked on every run instead. A rewritten trip has to read back as it was meant to, and
each document has to have the hash that the archive lists for it. An unfinished join's aliases have to
agree with its matches, and the record mustn't have lost an alias since the run last saw it.

### What's only tested
Only the tests check which trips a record lists, which later trips an undo takes back, and which have to
stay. The same goes for the report and its lengths, which cave holds the survey now, the documents' URLs,
the retries, and the other refusals, such as that of a negative bearing. It's also only tested that a
run stops once an undo overtakes it, and that a second run finishes the job after a crash or a lost reply.

The tests in src/scenes run the whole command, with a file for each subject. Their archive can check each
write against a separate model of the rules. Generated joins have untidy notes, other caves, an earlier
join, and a member who saves and removes trips, or spoils or loses the record. Their reports are compared
with what the archive saw. Generated undos follow later surveying, stop at any of their first writes, and
are compared with the model too. Others follow merges, undone joins and renamed trips, and are stopped at
every write, or have an older record put back.

test/join.py runs the built program against the demo archive, on this page's examples and on very large
caves. A join of 200,000 measurements in 2,000 trips takes a second or two, and an undo that takes that
many back takes about six.

## What the archive has to provide
| Call | Response |
|-|-|
| `GET /documents` | `{"revision": 7, "documents": [{"name": "dig.trip", "sha256": "HEX"}]}` |
| `GET /documents/NAME` | The document's bytes |
| `PUT /documents/NAME`, with `If-Revision: 7` | `{"revision": 8}`, or 412 if the archive isn't at revision 7 |

The revision belongs to the whole archive. It has to go up with every change, whoever makes it.

A program that draws the survey should follow the `aliases` in each `.join` document, which is JSON.
`{"cave": "badger", "name": "A1", "new_name": "badger_A1"}` means that badger's A1 is badger_A1 in
the cave that `into` names. In a trip of badger, a `new_name` that begins with `badger_` means that
station too, unless it has an alias of its own. An undo's aliases have the same form and direction,
and one may give a station its own name.

## If a record is lost
If someone removes or spoils `FROM.join` during a run, the command stops, and prints the record as it
was. Put that back, just as it's printed, before you run the command again. A character that's unsafe
to print, such as a direction mark, is written as a JSON escape.

If the record is removed between two runs, or an older copy is put back, the trips that have been
rewritten can come apart from the rest. The next run then finds that a name it needs is in use, and
refuses. Put the record back if you can. If there's none, repeat the matches whose stations are still
in a trip of FROM. Add one such as `A3=badger_A3` for each station that a refusal names, once you've
checked that the two really are one.

That name is the only sign of the loss, so a run can still exit with 0 and do harm:
- If you leave out or change a match that's still needed, the passage is parted there.
- A new name that a member wrote in a trip of FROM is cut off, as `badger_badger_A1`, if only the
  lost record listed it.
- A station that an older release gave a numbered name is parted, if its plain prefixed name has
  since become free.
- If the matches merged two stations of INTO, and someone has reused the name that this freed, their
  station is merged too.
- The report and the new record leave out the name changes that only the lost record had.

With no record, nothing stops either cave from being put in another join while it's in two parts.

An undo needs the record too. With none it's refused. An older copy may not list a trip that was moved
since, or a new station that has begun to go back. The undo is refused if it would take more of that
station back. But it can still exit with 0 and do harm:
- A trip is left behind in INTO, if only the newer record tied it to FROM.
- A new `badger_badger_A1` that has become `badger_A1` in all its trips is taken for badger's A1.

Keep the other joins' records too. Only they show an undo that a station has been merged.

## Older releases
Every member has to upgrade. An older release takes a record for an edited one if its checksum covers
something that the release doesn't know of, such as an earlier join into the same cave. It then refuses
any join of those caves. Don't remove the record to get past that. For the same reason, an older
release's undo that races with a newer one's may print a stale record to be put back. Leave the newer
record where it is, and finish with the newer release.

A release that saves no checksum doesn't read one either. So a finished record doesn't stop it from
joining other caves, even with matches that leave your join impossible to undo. It also takes an
unfinished undo for an unfinished join. Given that join's command, it joins the caves again, and leaves
a record that can never be undone.

The records that older releases saved still work, as far as they can. You can tell them by the field
that they lack, and each also lacks those in the rows below it.

| The record has no | What that means |
|-|-|
| `checksum` | It's accepted if its aliases agree with its matches. Its join can never be undone. |
| `history` | The join finishes and repeats, even with a numbered name such as `badger_A1_2`. It can never be undone, since the record doesn't say which trips it moved. |
| `history.unprefixed` | If its undo has begun, a new station that already has an alias keeps its prefix. |
| `history.earlier_joins` | The undo has to guess whether another join's merge came before this join or after it. |

That guess goes by the names of the trips that each join found and moved. They show nothing if the other
record has no `history`, and may not if trips were renamed or removed between the two joins. If one of
the join's stations has been merged, and they don't show that the merge came first, the join can never
be undone.

A release that saved no `earlier_joins` may have begun an undo in spite of such a merge. That undo
finishes so long as the join's station kept its name, and no later trip has that station. But a line
that was added to a moved trip before the merge could have meant the other station, and nothing warns
of that. Otherwise the undo is refused, and both caves stay out of every join. To free them, take the
other join's record off the archive, finish the undo, put the record back, and correct the merged
station by hand in the trips that went back.
