#!/usr/bin/env python3
"""A program made of the README's HTTP examples is released, and draws. It takes over a minute."""

import sys
from pathlib import Path

sys.path.append(str(Path(__file__).resolve().parents[1] / "test"))

from support.programs import Project
from support.remote import WAYS, assert_sampled, draw, program, version_of

project = Project(program()).release()
version = version_of(b"a", '"only"')
for way in WAYS:
    done, _ = draw(project, way, lambda n: version)
    assert_sampled(done, version)
