#!/usr/bin/env python3
"""The README's two file examples print the file's own bytes, or tell that they failed."""

import random
from pathlib import Path

from support.programs import Project, assert_failed, example

log = Project(example('io.open("access.log")')).build()
csv = Project(example('io.open("orders.csv")')).build()

HEADER = b"id,name,city,sum,state\n"


def run_log(contents):
    (log.folder / "access.log").write_bytes(contents)
    return log.run()


def run_csv(contents):
    (csv.folder / "orders.csv").write_bytes(contents)
    return csv.run()


latin_1 = HEADER + "00000,Renée,Köln,12.50,paid\n".encode("latin-1")
done = run_csv(latin_1)
assert (done.returncode, done.stdout) == (0, latin_1), done

# Any byte but a newline can be anywhere in a line, and the last line may lack its newline.
rng = random.Random(1)
alphabet = [byte for byte in range(256) if byte != ord("\n")]
for _ in range(50):
    lines = [bytes(rng.choices(alphabet, k=rng.randint(20, 300))) for _ in range(rng.randint(1, 30))]
    contents = b"\n".join(lines) + rng.choice([b"\n", b""])

    done = run_log(contents)
    *printed, total, end = done.stdout.split(b"\n")
    assert sorted(printed) == sorted(b"%d: %s" % (contents.index(line), line) for line in lines)
    assert (done.returncode, total, end) == (0, b"The file has exactly %d lines." % len(lines), b"")

    done = run_csv(contents)
    header, *rows, end = done.stdout.split(b"\n")
    assert (done.returncode, header, sorted(rows), end) == (0, lines[0], sorted(lines[1:]), b"")

orders = [b"%05d,Renee,Koeln,12.50,paid\n" % number for number in range(3)]
done = run_csv(HEADER + b"".join(orders))
header, *rows = done.stdout.splitlines(keepends=True)
assert (done.returncode, header, sorted(rows)) == (0, HEADER, orders), done

assert_failed(run_csv(HEADER + b"".join(orders) + b"\n"), b"The row at 110 is too short.")
assert_failed(run_csv(HEADER + (b"x" * 5006 + b"\n") * 2000), b"The budget ran out.")

# Whatever keeps either example from a uniform sample, a script can tell.
for project, name, run in [(log, "access.log", run_log), (csv, "orders.csv", run_csv)]:
    for _ in range(25):
        rows = [b"x" * rng.randint(20, 100) + b"\n" for _ in range(rng.randint(0, 30))]
        at = rng.randint(0, len(rows))
        before, short = HEADER + b"".join(rows[:at]), b"x" * rng.randint(0, 19) + b"\n"
        assert_failed(run(before + short + b"".join(rows[at:])), b" at %d is too short." % len(before))

    # The budget runs out with many lines in hand, or with none.
    for length, count in [(5006, 2000), (120_000_000, 1)]:
        assert_failed(run(HEADER + (b"x" * length + b"\n") * count), b"The budget ran out.")

    path = project.folder / name
    path.unlink()
    assert_failed(project.run(), name.encode())

    # This gives its size as 0, and mustn't pass for an empty file.
    if Path("/proc/cpuinfo").exists():
        path.symlink_to("/proc/cpuinfo")
        assert_failed(project.run(), name.encode())
