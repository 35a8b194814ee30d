"""Makes programs as a user would: in a new tool project, with the package added."""

import re
import subprocess
import tempfile
from pathlib import Path

PACKAGE = Path(__file__).resolve().parents[2]


def blocks(language):
    """Returns the code blocks in README.md that are marked with this language."""
    return re.findall(rf"```{language}\n(.*?)```", (PACKAGE / "README.md").read_text(), re.S)


def example(words):
    """Returns the one example in README.md that has these words."""
    [block] = [block for block in blocks("stet") if words in block]
    return block


class Project:
    def __init__(self, main):
        self.scratch = tempfile.TemporaryDirectory()
        self.folder = Path(self.scratch.name)
        self.stet("new", ".", "tool", "empty")
        self.stet("add", PACKAGE, "local/dipstick")
        (self.folder / "src/main.stet").write_text(main)
        self.stet("needs", "src/main.stet", "--fix")

    def stet(self, *args):
        done = subprocess.run(["stet", *args], cwd=self.folder, capture_output=True, text=True)
        assert done.returncode == 0, done.stdout + done.stderr

    def build(self):
        self.stet("build", "src/main.stet", "--dev", "-o", "tmp/main")
        self.program = self.folder / "tmp/main"
        return self

    def release(self):
        self.stet("release")
        self.program = self.folder / "out/main"
        return self

    def run(self, *args, **settings):
        command = [self.program, *args]
        return subprocess.run(command, cwd=self.folder, env=settings, capture_output=True, timeout=120)


def assert_failed(done, reason):
    """A failure prints nothing on standard output, says why, and exits with 1."""
    assert (done.returncode, done.stdout) == (1, b""), (done.returncode, done.stdout[:200])
    assert reason in done.stderr, done.stderr
