"""A program made of the README's HTTP examples, and a server for it to draw from."""

import re
import threading
from collections import namedtuple
from http.server import BaseHTTPRequestHandler, ThreadingHTTPServer

from support.programs import example

MAIN = r"""
import settings

fn main() {
  server = web.Client { site: web.site(settings.url("SERVER") else panic("it isn't set")) }
  plan = Plan { count: COUNT, budget: dipstick.Budget { reads: 10_000, bytes: 10_000_000 }, seed: 1 }
  outcome = if Env.args() is ["batches"] {
    draw_remote(server, MIN_LENGTH, plan)
  } else {
    draw_streaming(server, MIN_LENGTH, plan)
  }

  :uniform(sample) = outcome else panic("the sample isn't uniform")
  for line in sample.records { Console.print("{line.offset} {line.bytes.utf8_lossy()}") }
}
"""

WAYS = ["batches", "streaming"]

Version = namedtuple("Version", "contents etag")


def version_of(letter, etag):
    return Version((letter * 999 + b"\n") * 1000, etag)


def program(count=100, min_length=255):
    main = MAIN.replace("COUNT", str(count)).replace("MIN_LENGTH", str(min_length))
    text = example("fn draw_remote") + example("fn draw_streaming") + main
    imports = re.compile(r"^import .*\n", re.M)
    return "".join(imports.findall(text)) + imports.sub("", text)


def draw(project, way, version_for, is_error=lambda first: False):
    """Returns how the program ended, and how many ranges it asked for.

    `version_for(n)` answers the nth range, counting from 1, and gives the size for 0. A range gets a
    500 if `is_error` is true of its first offset. Each draw has its own server, since one that fails
    leaves requests behind.
    """
    with Server(version_for, is_error) as server:
        threading.Thread(target=server.serve_forever, args=[0.01], daemon=True).start()
        done = project.run(way, SERVER=f"http://127.0.0.1:{server.server_port}")
        server.shutdown()
        return done, server.ranges


def assert_sampled(done, version, count=100):
    """The output is `count` different lines of this version."""
    assert done.returncode == 0, done.stderr
    lines = [line.split(b" ") for line in done.stdout.splitlines()]
    assert len({offset for offset, _ in lines}) == len(lines) == count
    for offset, line in lines:
        assert int(offset) % 1000 == 0 and version.contents.startswith(line + b"\n", int(offset))


class Server(ThreadingHTTPServer):
    request_queue_size = 256

    def __init__(self, version_for, is_error):
        super().__init__(("127.0.0.1", 0), Handler)
        self.version_for, self.is_error = version_for, is_error
        self.ranges, self.lock = 0, threading.Lock()

    def handle_error(self, request, address):
        pass  # A draw that fails hangs up on its other requests.


class Handler(BaseHTTPRequestHandler):
    protocol_version = "HTTP/1.1"
    disable_nagle_algorithm = True

    def do_HEAD(self):
        version = self.server.version_for(0)
        self.send_response(200)
        self.send_head(version, len(version.contents))

    def do_GET(self):
        with self.server.lock:
            self.server.ranges += 1
            version = self.server.version_for(self.server.ranges)

        first, last = map(int, re.fullmatch(r"bytes=(\d+)-(\d+)", self.headers["Range"]).groups())
        if self.server.is_error(first):
            self.send_response(500)
            self.send_head(version, 0)
            return

        body = version.contents[first : last + 1]
        self.send_response(206)
        self.send_header("Content-Range", f"bytes {first}-{last}/{len(version.contents)}")
        self.send_head(version, len(body))
        self.wfile.write(body)

    def send_head(self, version, length):
        if version.etag is not None:
            self.send_header("ETag", version.etag)
        self.send_header("Content-Length", length)
        self.end_headers()

    def log_message(self, *args):
        pass
