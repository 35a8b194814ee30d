#!/usr/bin/env python3
"""The README's HTTP examples give lines of one version of a file, or fail."""

from itertools import product

from support.programs import Project, assert_failed
from support.remote import WAYS, Server, assert_sampled, lines_of, program

server = Server()
project = Project(program(server.server_port)).build()
old, new = lines_of(b"a", '"old"'), lines_of(b"b", '"new"')

for way in WAYS:
    server.offer(lambda n: old)
    assert_sampled(project.run(way), old)

    server.offer(lambda n: old if n <= 64 else new)
    assert_failed(project.run(way), b"changed")

    # Whatever the ETags are, a sample is given just if every reply has the one that came with the
    # size. A server that sends none can't be checked, but can still be drawn from.
    etags = ['"old"', '"new"', 'W/"old"', '"\xe9"', '"\xf6"', None]
    for first, later in product(etags, etags):
        before, after = lines_of(b"a", first), lines_of(b"b", later)
        if first == later:
            server.offer(lambda n: before)
            assert_sampled(project.run(way), before)
        else:
            server.offer(lambda n: before if n == 0 else after)
            assert_failed(project.run(way), b"changed")

    # One reply is enough, as from a mirror that's out of step, even if it's the last or unneeded.
    for odd_one in range(1, 10_000, 37):
        server.offer(lambda n: new if n == odd_one else old)
        done = project.run(way)
        if server.ranges < odd_one:
            assert_sampled(done, old)
            break

        assert_failed(done, b"changed")
