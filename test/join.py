#!/usr/bin/env python3
"""Runs the built program against the demo archive: on the demo's caves, and on very large ones."""
import os
import pathlib
import subprocess
import sys
import time

demo = pathlib.Path(__file__).resolve().parent.parent / "demo"
sys.dont_write_bytecode = True
sys.path.insert(0, str(demo))
from archive import Archive, read_folder

environment = {**os.environ, "ARCHIVE_URL": os.environ["URL"]}
environment.pop("ARCHIVE_TOKEN", None)
archive = Archive({}, int(os.environ["PORT"]))
archive.start()


def run_command(*arguments):
    command = [os.environ["PROGRAM"], *arguments]
    return subprocess.run(command, env=environment, capture_output=True, text=True, timeout=300)


def join(*arguments):
    run = run_command(*arguments)
    assert run.returncode == 0, run.stderr
    return run.stdout


def test_demo():
    archive.documents = read_folder(demo / "trips")
    archive.documents["Höhle 50% #2?.trip"] = b"*cave badger\r\nA4\tA5 1.0 270 ; 45\xb0\r\n"
    assert join("badger", "otter", "A4=A3") == """Joined badger into otter.
Name changes:
  badger A4 -> A3
  badger A5 -> badger_A5
  badger A3 -> badger_A3
  badger A1 -> badger_A1
  badger A2 -> badger_A2
Combined length: 58.90 m (6 measurements in 4 trips)
Collisions: none
"""
    converted = b"*cave otter\r\nA3\tbadger_A5 1.0 270 ; 45\xb0\r\n"
    assert archive.documents["Höhle 50% #2?.trip"] == converted


def long_cave(cave, name_of):
    """One passage of 100,000 legs, in 1,000 trips."""
    trips = []
    for trip in range(1000):
        stations = range(trip * 100, (trip + 1) * 100)
        legs = [f"{name_of(n)} {name_of(n + 1)} 07.25 {n % 360:03} -5\n" for n in stations]
        trips.append(f"*cave {cave}\n{''.join(legs)}".encode())
    return trips


def test_large():
    badger, otter = long_cave("badger", "S{}".format), long_cave("otter", "S{}".format)
    archive.documents = {f"b{n}.trip": text for n, text in enumerate(badger)}
    archive.documents |= {f"o{n}.trip": text for n, text in enumerate(otter)}

    started = time.monotonic()
    report = join("badger", "otter", *(f"S{n}=S{n}" for n in range(0, 100_000, 100)))
    print(f"joined 200,000 measurements in {time.monotonic() - started:.1f} s")

    assert "Combined length: 1450000.00 m (200,000 measurements in 2,000 trips)" in report
    joined = long_cave("otter", lambda n: f"S{n}" if n % 100 == 0 and n < 100_000 else f"badger_S{n}")
    assert [archive.documents[f"b{n}.trip"] for n in range(1000)] == joined
    assert [archive.documents[f"o{n}.trip"] for n in range(1000)] == otter
    assert join("badger", "otter", *(f"S{n}=S{n}" for n in range(0, 100_000, 100))).endswith(
        report.removeprefix("Joined badger into otter.")
    )


def test_large_record_is_put_back():
    badger, otter = long_cave("badger", "S{}".format), long_cave("otter", "S{}".format)
    archive.documents = {f"b{n}.trip": text for n, text in enumerate(badger)}
    archive.documents |= {f"o{n}.trip": text for n, text in enumerate(otter)}
    halfway = archive.revision + 500
    removed = []

    def answer(*request):
        if archive.revision == halfway:
            removed.append(archive.documents.pop("badger.join"))
            archive.revision += 1
        return Archive.answer(archive, *request)

    archive.answer = answer
    stopped = run_command("badger", "otter", "S0=S0")
    record = stopped.stderr.partition("\n")[2].encode()
    assert stopped.returncode == 1 and [record] == removed

    archive.documents["badger.join"] = record
    join("badger", "otter", "S0=S0")
    joined = long_cave("otter", lambda n: f"badger_S{n}" if n else "S0")
    assert [archive.documents[f"b{n}.trip"] for n in range(1000)] == joined


test_demo()
test_large()
test_large_record_is_put_back()
