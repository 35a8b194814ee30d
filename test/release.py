#!/usr/bin/env python3
"""The README's first example is released, and the released program draws."""

import re

from support.programs import Project, example

project = Project(example('io.open("access.log")')).release()
(project.folder / "access.log").write_text("".join(f"{number:030}\n" for number in range(5000)))
done = project.run()
assert done.returncode == 0, done.stderr

*lines, total = done.stdout.decode().splitlines()
assert len(set(lines)) == len(lines) == 1000
assert set(lines) <= {f"{number * 31}: {number:030}" for number in range(5000)}
assert 4900 <= int(re.fullmatch(r"The file has about (\d+) lines\.", total)[1]) <= 5100, total
