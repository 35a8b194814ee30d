#!/usr/bin/env python3
"""The demo and each README example that reads a file fail if it changes, whenever and however."""

import os
import subprocess
from itertools import product
from subprocess import PIPE

from support.programs import PACKAGE, Project, assert_failed, example

# Stops before each read until the test lets it go on.
PAUSE = """
fn paused(offset: Int) -> Int {
  Log.line("paused")
  _ = io.read_stdin_line(1)
  offset
}
"""

SAMPLER = """import io
import local/dipstick { Budget, Plan, Source }

fn main() {
  file = io.open("access.log")
  source = Source { size: file.size(), delimiter: "\\n".bytes, min_length: 20 }
  plan = Plan { count: 1000, budget: Budget { reads: 100_000, bytes: 100_000_000 }, seed: 1 }
EXAMPLE
  if outcome is :uniform(sample) { Console.print("{sample.total}") }
}
"""

snippet = "".join(f"  {line}\n" for line in example("dipstick.Sampler.new").splitlines())
demo = (PACKAGE / "demo/main.stet").read_text().replace("import dipstick", "import local/dipstick")
PROGRAMS = [
    ("access.log", example('io.open("access.log")'), []),
    ("orders.csv", example('io.open("orders.csv")'), []),
    ("access.log", SAMPLER.replace("EXAMPLE", snippet), []),
    ("birds", demo, ["birds", "-n", "20"]),
]


def file_of(letter, count):
    return (letter * 599 + b"\n") * count


def run_and_change(project, args, path, change_at, changed):
    path.write_bytes(file_of(b"a", 20))
    os.utime(path, (0, 0))  # Otherwise both writes could fall in one tick of the clock.
    command = [project.program, *args]
    child = subprocess.Popen(command, cwd=project.folder, stdin=PIPE, stdout=PIPE, stderr=PIPE)
    for _ in range(change_at):
        assert child.stderr.readline() == b"paused\n"
        child.stdin.write(b"\n")
        child.stdin.flush()

    assert child.stderr.readline() == b"paused\n"
    path.write_bytes(changed)
    stdout, stderr = child.communicate(timeout=120)
    return subprocess.CompletedProcess(child.args, child.returncode, stdout, stderr)


# The file is rewritten at each of these sizes, or else just has a whole line added.
CHANGES = [file_of(b"b", count) for count in [0, 19, 20, 21]] + [file_of(b"a", 21)]

for name, main, args in PROGRAMS:
    assert main.count("(range.offset,") == 1
    project = Project(main.replace("(range.offset,", "(paused(range.offset),") + PAUSE).build()
    for change_at, changed in product([0, 1, 7, 18], CHANGES):
        done = run_and_change(project, args, project.folder / name, change_at, changed)
        assert_failed(done, b"changed")
