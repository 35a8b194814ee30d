#!/usr/bin/env python3
"""The README's first sample runs as shown, from an empty folder to its output."""

import re
import shlex
import subprocess
import tempfile
from pathlib import Path

from support.programs import PACKAGE, blocks, example

scratch = tempfile.TemporaryDirectory()
folder = Path(scratch.name)


def shell(commands):
    commands = commands.replace("PATH/TO/dipstick", shlex.quote(str(PACKAGE)))
    done = subprocess.run(["sh", "-ec", commands], cwd=folder, capture_output=True, text=True)
    assert done.returncode == 0, done.stdout + done.stderr
    return done.stdout


[set_up, release_and_run], [output] = blocks("sh"), blocks("text")
shell(set_up)
(folder / "src/main.stet").write_text(example('io.open("access.log")'))
printed = shell(release_and_run)
assert printed.endswith(output), printed

# The released program's whole sample is right, for a log whose offsets are easy to work out.
(folder / "access.log").write_text("".join(f"{number:030}\n" for number in range(5000)))
*lines, total = shell("out/main").splitlines()
assert len(set(lines)) == len(lines) == 1000
assert set(lines) <= {f"{number * 31}: {number:030}" for number in range(5000)}
assert 4900 <= int(re.fullmatch(r"The file has about (\d+) lines\.", total)[1]) <= 5100, total
