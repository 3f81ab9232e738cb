#!/usr/bin/env python3
"""Runs the built program against the demo archive: on the demo's caves, and on very large ones."""
import contextlib
import json
import os
import pathlib
import re
import subprocess
import sys
import time

project = pathlib.Path(__file__).resolve().parent.parent
demo = project / "demo"
sys.dont_write_bytecode = True
sys.path.insert(0, str(demo))
from archive import Archive, read_folder

environment = {**os.environ, "ARCHIVE_URL": os.environ["URL"]}
environment.pop("ARCHIVE_TOKEN", None)
archive = Archive({}, int(os.environ["PORT"]))
archive.start()


def run_command(*arguments, stdout=subprocess.PIPE):
    command = [os.environ["PROGRAM"], *arguments]
    return subprocess.run(
        command, env=environment, stdout=stdout, stderr=subprocess.PIPE, text=True, timeout=300
    )


def report_of(*arguments):
    """Runs a join or an undo that has to succeed."""
    run = run_command(*arguments)
    assert run.returncode == 0, run.stderr
    return run.stdout


@contextlib.contextmanager
def member_edit(after_writes, change):
    """Has another member call `change` on the documents, once the command has made some writes."""
    revision = archive.revision + after_writes

    def answer(*request):
        if archive.revision == revision:
            change(archive.documents)
            archive.revision += 1
        return Archive.answer(archive, *request)

    archive.answer = answer
    yield
    del archive.answer


def lose_record(after_writes, *arguments):
    """Removes the record during a run, which has to stop. Returns it, and what the run printed."""
    removed = []
    with member_edit(after_writes, lambda documents: removed.append(documents.pop("badger.join"))):
        stopped = run_command(*arguments)
    assert stopped.returncode == 1, stopped.stderr[:500]
    [record] = removed
    return record, stopped.stderr.partition("\n")[2].encode()


def trips():
    return {name: text for name, text in archive.documents.items() if name.endswith(".trip")}


# The demo's caves


def stock_demo():
    archive.documents = read_folder(demo / "trips")


def test_readme_examples():
    """Each command that README.md shows with its output prints that, if they're run in order."""
    stock_demo()
    readme = (project / "README.md").read_text(encoding="utf-8")
    examples = re.findall(r"```sh\n([^\n]*)\n```\n```text\n(.*?)```", readme, re.DOTALL)
    assert examples
    for command, shown in examples:
        program, *arguments = command.split()
        if program == "curl":
            printed = archive.documents[command.rpartition("/documents/")[2]].decode()
        else:
            assert program == "cavejoin", command
            printed = report_of(*arguments)
        assert printed == shown, command


def test_demo():
    stock_demo()
    archive.documents["Höhle 50% #2?.trip"] = b"*cave badger\r\nA4\tA5 1.0 270 ; 45\xb0\r\n"
    assert report_of("badger", "otter", "A4=A3") == """Joined badger into otter.
Name changes:
  badger A4 -> A3
  badger A5 -> badger_A5
  badger A3 -> badger_A3
  badger A1 -> badger_A1
  badger A2 -> badger_A2
Combined length: 58.90 m (6 measurements in 4 trips)
Collisions: none
"""
    converted = b"*cave otter\r\nA3\tbadger_A5 1.0 270 ; 45\xb0\r\n"
    assert archive.documents["Höhle 50% #2?.trip"] == converted


def test_demo_is_corrected():
    stock_demo()
    archive.documents["Höhle \"50%\"\n.trip"] = b"*cave badger\r\nA4\tA4 1.0 270 ; 45\xb0\r\n"
    before = trips()
    report_of("badger", "otter", "A4=A2")
    report_of("--undo", "badger", "otter", "A4=A2")
    assert trips() == before
    report_of("badger", "otter", "A4=A3")


def test_any_name_is_put_back():
    """The trips' names have every character that a document's can, and some text like an escape."""
    characters = "".join(chr(n) for n in range(1, 0x110000) if not 0xD800 <= n < 0xE000)
    characters = characters.replace("/", "")
    names = [characters[at : at + 500] for at in range(0, len(characters), 500)]
    names += ["\\u200e", "\\xe2", "\\\u200e", "\x1b[31m"]
    stock_demo()
    archive.documents |= {f"{name}.trip": b"*cave otter\n" for name in names}
    before = trips()

    for arguments in [("badger", "otter", "A4=A3"), ("--undo", "badger", "otter", "A4=A3")]:
        removed, printed = lose_record(2, *arguments)
        assert json.loads(printed) == json.loads(removed)

        archive.documents["badger.join"] = printed
        report_of(*arguments)
    assert trips() == before


def closed_pipe():
    reader, writer = os.pipe()
    os.close(reader)
    return open(writer, "w")


def full_disk():
    return open("/dev/full", "w")


def join_demo_despite(change, open_output):
    stock_demo()
    with member_edit(1, change), open_output() as output:
        return run_command("badger", "otter", "A4=A3", stdout=output)


def test_lost_output(open_output):
    """What no later run could say goes to standard error, if standard output fails."""
    collision = "{} was edited just before the write to badger-dig.trip\n".format

    removed = []
    run = join_demo_despite(lambda shelf: removed.append(shelf.pop("badger.join")), open_output)
    assert run.returncode == 1 and run.stderr.endswith(removed[0].decode()), run
    assert collision("badger.join") in run.stderr, run

    for notes, exit_code in [(b"*cave badger\n", 3), (b"*cave badger\nunreadable\n", 1)]:
        run = join_demo_despite(lambda shelf: shelf.update({"new.trip": notes}), open_output)
        assert run.returncode == exit_code and collision("new.trip") in run.stderr, run


# Very large caves


def long_cave(initial, cave, name_of):
    """One passage of 100,000 legs, in 1,000 trips whose names begin with `initial`."""
    documents = {}
    for trip in range(1000):
        stations = range(trip * 100, (trip + 1) * 100)
        legs = [f"{name_of(n)} {name_of(n + 1)} 07.25 {n % 360:03} -5\n" for n in stations]
        documents[f"{initial}{trip}.trip"] = f"*cave {cave}\n{''.join(legs)}".encode()
    return documents


large_badger = long_cave("b", "badger", "S{}".format)
large_otter = long_cave("o", "otter", "S{}".format)
many_matches = [f"S{n}=S{n}" for n in range(0, 100_000, 100)]


def stock_large_caves():
    archive.documents = large_badger | large_otter


def test_large_join():
    stock_large_caves()

    started = time.monotonic()
    report = report_of("badger", "otter", *many_matches)
    print(f"joined 200,000 measurements in {time.monotonic() - started:.1f} s")

    assert "Combined length: 1450000.00 m (200,000 measurements in 2,000 trips)" in report
    matched = range(0, 100_000, 100)
    joined = long_cave("b", "otter", lambda n: f"S{n}" if n in matched else f"badger_S{n}")
    assert trips() == joined | large_otter
    assert report_of("badger", "otter", *many_matches).endswith(
        report.removeprefix("Joined badger into otter.")
    )


def test_large_record_is_put_back():
    stock_large_caves()
    removed, printed = lose_record(500, "badger", "otter", "S0=S0")
    assert printed == removed

    archive.documents["badger.join"] = printed
    report_of("badger", "otter", "S0=S0")
    assert trips() == long_cave("b", "otter", lambda n: f"badger_S{n}" if n else "S0") | large_otter


def test_large_survey_moves_on():
    """Loses the record, uses every new name in the old cave, and folds the result into a third."""
    stock_large_caves()
    archive.documents |= long_cave("m", "mole", str)
    removed, _ = lose_record(500, "badger", "otter", "S99999=S0")
    refused = run_command("badger", "otter", "S99999=S0")
    assert refused.returncode == 1 and "needs the name badger_S" in refused.stderr, refused

    archive.documents["badger.join"] = removed
    resurvey = long_cave("r", "badger", lambda n: "S99999" if n == 99_999 else f"badger_S{n}")
    archive.documents |= resurvey
    report_of("badger", "otter", "S99999=S0")
    for n in range(1000):
        assert archive.documents[f"r{n}.trip"] == archive.documents[f"b{n}.trip"]

    report_of("otter", "mole", "S0=0")
    length = "2900000.00 m (400,000 measurements in 4,000 trips), now in mole"
    assert f"Combined length: {length}\n" in report_of("badger", "otter", "S99999=S0")


def test_large_undo(prefix):
    """A passage of 100,000 later legs goes back too, though only its far end is tied to badger."""
    stock_large_caves()
    expected = trips()
    arguments = ["badger", "otter", *many_matches]
    report_of(*arguments)

    later = long_cave("n", "otter", lambda n: f"{prefix}X{n}" if n < 100_000 else "badger_S1")
    archive.documents |= later
    expected |= long_cave("n", "badger", lambda n: f"X{n}" if n < 100_000 else "S1")

    started = time.monotonic()
    with member_edit(1500, lambda documents: documents.update({"m.trip": b"*cave mole\n"})):
        report = report_of("--undo", *arguments)
    print(f"took 200,000 of 300,000 measurements back in {time.monotonic() - started:.1f} s")

    assert trips() == expected | {"m.trip": b"*cave mole\n"}
    assert report.count(" -> ") == (200_001 if prefix else 100_001)
    assert report.endswith(f"""
Later trips moved: {", ".join(sorted(later))}
Length of badger: 1450000.00 m (200,000 measurements in 2,000 trips)
Length of otter: 725000.00 m (100,000 measurements in 1,000 trips)
Collisions: none
""")


test_readme_examples()
test_demo()
test_demo_is_corrected()
test_any_name_is_put_back()
test_lost_output(closed_pipe)
test_lost_output(full_disk)
test_large_join()
test_large_record_is_put_back()
test_large_survey_moves_on()
test_large_undo(prefix="")
test_large_undo(prefix="badger_")
