#!/usr/bin/env python3
"""The README's HTTP examples give lines of one version of a file, or fail."""

from itertools import product

from support.programs import Project, assert_failed
from support.remote import WAYS, assert_sampled, draw, program, version_of

project = Project(program()).build()
old, new = version_of(b"a", '"old"'), version_of(b"b", '"new"')

for way in WAYS:
    done, last = draw(project, way, lambda n: old)
    assert_sampled(done, old)

    done, _ = draw(project, way, lambda n: old if n <= 64 else new)
    assert_failed(done, b"changed")

    # Whatever the ETags are, a sample is given just if every reply has the one that came with the
    # size. A server that sends none can't be checked, but can still be drawn from.
    etags = ['"old"', '"new"', 'W/"old"', '"\xe9"', '"\xf6"', None]
    for first, later in product(etags, etags):
        before, after = version_of(b"a", first), version_of(b"b", later)
        if first == later:
            done, _ = draw(project, way, lambda n: before)
            assert_sampled(done, before)
        else:
            done, _ = draw(project, way, lambda n: before if n == 0 else after)
            assert_failed(done, b"changed")

    # One reply is enough, as from a mirror that's out of step, even if it's the last or unneeded.
    for odd_one in [*range(1, last, 37), last]:
        done, ranges = draw(project, way, lambda n: new if n == odd_one else old)
        if ranges < odd_one:
            assert_sampled(done, old)
        else:
            assert_failed(done, b"changed")
