#!/usr/bin/env python3
"""The README's 64-task loop fails if any range does, even one that its sample doesn't need."""

import threading
import time

from support.programs import Project, assert_failed
from support.remote import assert_sampled, draw, program, version_of

project = Project(program(count=1, min_length=999)).build()
version = version_of(b"a", '"only"')

# The first range handed out holds the one line that's drawn, so the other 63 aren't needed.
done, ranges = draw(project, "streaming", lambda n: version)
assert_sampled(done, version, count=1)
assert ranges == 64, ranges
line_start = int(done.stdout.split()[0])

needed_is_answered, one_error = threading.Event(), threading.Semaphore(1)


def is_error(first):
    if first <= line_start <= first + 1001:
        needed_is_answered.set()
        return False

    if not one_error.acquire(blocking=False):
        return False

    assert needed_is_answered.wait(60)
    time.sleep(1)
    return True


done, ranges = draw(project, "streaming", lambda n: version, is_error)
assert_failed(done, b"500")
assert ranges == 64, ranges
