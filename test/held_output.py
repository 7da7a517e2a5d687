#!/usr/bin/env python3
"""Runs the built program, $PROGRAM, with an optimizer that hands its output to this script."""
import os, socket, subprocess, sys, tempfile, time
from pathlib import Path

# It passes its standard output over a socket, offers 1, and then runs its argument.
OPTIMIZER = """
import os, pathlib, signal, socket, sys, time
with socket.socket(socket.AF_UNIX) as outside:
    outside.connect("socket")
    socket.send_fds(outside, [b"."], [1])
pathlib.Path("field1").write_text("1")
print("LAYOUT field1", flush=True)
exec(sys.argv[1])
"""

HELD_LINE = "the optimizer's output was still held open, so the wrapper stopped listening"

def expect(actual, expected):
    assert actual == expected, f"expected {expected!r}, but got {actual!r}"

class Run:
    """A run in a new folder. This script plays the outside process, and holds `output` open."""

    def __init__(self, options, ending):
        os.chdir(tempfile.mkdtemp(dir=TOP))
        with socket.socket(socket.AF_UNIX) as listener:
            listener.settimeout(30)
            listener.bind("socket")
            listener.listen()
            command = [os.environ["PROGRAM"], "--check", "cat", "--out", "out", *options.split()]
            command += [sys.executable, "-c", OPTIMIZER, ending]
            with open("printed", "w") as printed, open("err", "w") as err:
                self.wrapper = subprocess.Popen(command, stdout=printed, stderr=err)
            _, [self.output], _, _ = socket.recv_fds(listener.accept()[0], 1, 1)

    def __enter__(self):
        return self

    def __exit__(self, *_):
        self.wrapper.kill()
        self.wrapper.wait()

    def expect_end(self, code, best, is_held=True):
        """The layout that scores n is always the nth."""
        expect(self.wrapper.wait(15), code)
        expect(Path("printed").read_text(), f"out/best.layout: layout {best}, which scores {best}\n")
        expect(Path("err").read_text().splitlines().count(HELD_LINE), int(is_held))

def test_a_time_limit_ends_the_run():
    with Run("--price 0/1h --max-time 1s --grace 1s", "time.sleep(60)") as run:
        run.expect_end(0, best=1)

TOP = Path.cwd()
for name, test in list(globals().items()):
    if name.startswith("test_"):
        print(name, file=sys.stderr)
        test()
