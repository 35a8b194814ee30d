#!/usr/bin/env python3
"""The README's HTTP examples give lines of one version of a file, or fail."""

from support.programs import Project, assert_failed
from support.remote import WAYS, Server, assert_sampled, lines_of, program

server = Server()
project = Project(program(server.server_port)).build()
old, new = lines_of(b"a", '"old"'), lines_of(b"b", '"new"')

for way in WAYS:
    server.offer(lambda n: old)
    assert_sampled(project.run(way), old)

    server.offer(lambda n: old if n <= 64 else new)
    assert_failed(project.run(way), b"changed")
