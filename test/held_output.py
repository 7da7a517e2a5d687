#!/usr/bin/env python3
"""Runs the built program, $PROGRAM, with an optimizer that hands its output to this script."""
import os, signal, socket, subprocess, sys, tempfile, time
from concurrent.futures import ThreadPoolExecutor
from pathlib import Path

# It passes its standard output over a socket, offers 1, and then runs its argument.
OPTIMIZER = """
import os, pathlib, signal, socket, sys, time
signal.pthread_sigmask(signal.SIG_BLOCK, [signal.SIGTERM])
outside = socket.socket(socket.AF_UNIX)
outside.connect("socket")
socket.send_fds(outside, [b"."], [1])

def offer(score):
    pathlib.Path(f"field{score}").write_text(str(score))
    print(f"LAYOUT field{score}", flush=True)

def wait_until_asked():
    signal.sigwait([signal.SIGTERM])
    outside.send(b".")

def leave_a_worker():
    if os.fork():
        outside.send(b".")
        os._exit(0)

offer(1)
exec(sys.argv[1])
"""

HELD_LINE = "the optimizer's output was still held open, so the wrapper stopped listening"

def expect(actual, expected):
    assert actual == expected, f"expected {expected!r}, but got {actual!r}"

class Run:
    """A run in a new folder. This script plays the outside process, and holds `output` open."""

    def __init__(self, options, ending):
        self.folder = Path(os.path.relpath(tempfile.mkdtemp(dir=".")))
        with socket.socket(socket.AF_UNIX) as listener:
            listener.settimeout(30)
            listener.bind(f"{self.folder}/socket")
            listener.listen()
            command = [os.environ["PROGRAM"], "--check", "cat", "--out", "out", *options.split()]
            command += [sys.executable, "-c", OPTIMIZER, ending]
            with open(self.folder / "printed", "w") as out, open(self.folder / "err", "w") as err:
                self.wrapper = subprocess.Popen(command, cwd=self.folder, stdout=out, stderr=err)
            self.optimizer, _ = listener.accept()
        self.optimizer.settimeout(30)
        _, [output], _, _ = socket.recv_fds(self.optimizer, 1, 1)
        self.output = open(output, "wb", buffering=0)

    def __enter__(self):
        return self

    def __exit__(self, *_):
        self.wrapper.kill()
        self.wrapper.wait()

    def wait_for_grace(self):
        """Waits until the optimizer says that it was asked to stop or is exiting, or has gone."""
        self.optimizer.recv(1)
        return time.monotonic()

    def offer(self, score, end="\n"):
        (self.folder / f"field{score}").write_text(str(score))
        self.output.write(f"LAYOUT field{score}{end}".encode())

    def read(self, name):
        return (self.folder / name).read_text()

    def expect_end(self, code, best, is_held=True):
        """The layout that scores n is always the nth."""
        expect(self.wrapper.wait(15), code)
        expect(self.read("printed"), f"out/best.layout: layout {best}, which scores {best}\n")
        expect(self.read("err").splitlines().count(HELD_LINE), int(is_held))

def test_a_time_limit_ends_the_run():
    with Run("--price 0/1h --max-time 1s --grace 1s", "wait_until_asked()") as run:
        run.expect_end(0, best=1)

# Each way for a grace period to begin: the options, what the optimizer does, and the exit code. One
# that's negative is a signal for the wrapper.
ENDINGS = [
    ("--price 0/1h", "exit(0)", 0),
    ("--price 0/1h", "exit(7)", 3),
    ("--price 0/200ms", "wait_until_asked()", 0),
    ("--price 0/1h --max-time 3s", "wait_until_asked()", 0),
    ("--price 0/1h", "wait_until_asked()", -signal.SIGTERM),
    # Something is left to be killed.
    ("--price 0/200ms", "wait_until_asked(); time.sleep(60)", 0),
    ("--price 0/1h", "leave_a_worker(); time.sleep(60)", 0),
    # The exit comes three seconds after the request to stop, or the other way around.
    ("--price 0/200ms", "wait_until_asked(); time.sleep(3)", 0),
    ("--price 0/3s", "leave_a_worker(); wait_until_asked()", 0),
]

def test_it_listens_for_one_grace_period_however_that_began():
    def try_ending(options, ending, code):
        with Run(f"{options} --grace 4s", ending) as run:
            if code < 0:
                run.wrapper.send_signal(-code)
            began = run.wait_for_grace()
            time.sleep(1)
            run.offer(2)
            run.expect_end(code, best=2)
            seconds = time.monotonic() - began
            assert 3 < seconds < 6.5, f"it took {seconds:.1f}s after: {ending}"

    with ThreadPoolExecutor(len(ENDINGS)) as pool:
        list(pool.map(lambda case: try_ending(*case), ENDINGS))

def test_output_that_ends_needs_no_wait():
    with Run("--price 0/1h --grace 1m", "exit(0)") as run:
        run.wait_for_grace()
        time.sleep(0.5)
        run.offer(2)
        run.output.close()
        run.expect_end(0, best=2, is_held=False)

def test_it_listens_for_as_long_as_a_worker_is_there():
    # The request to stop gives the worker until 7s, though the first grace period ends at 4s.
    ending = "leave_a_worker(); wait_until_asked(); time.sleep(2); offer(2)"
    with Run("--price 0/3s --grace 4s", ending) as run:
        run.expect_end(0, best=2)

def test_what_lies_unread_at_the_end_is_still_checked():
    with Run("--price 0/1h --grace 3s", "exit(0)") as run:
        run.wait_for_grace()
        time.sleep(0.5)
        run.wrapper.send_signal(signal.SIGSTOP)
        for score in range(2, 100):
            run.offer(score, end=" " * 50 + "\n")  # In all, it's more than one read returns.
        run.offer(100, end="")
        time.sleep(3)
        run.wrapper.send_signal(signal.SIGCONT)
        run.expect_end(0, best=100)
        expect(run.read("out/optimizer.log").count("LAYOUT"), 100)

def test_a_process_that_never_stops_printing_cannot_keep_it_listening():
    with Run("--price 0/1h --grace 500ms", "exit(0)") as run:
        run.wait_for_grace()
        printer = subprocess.Popen(["yes"], stdout=run.output, stderr=subprocess.DEVNULL)
        try:
            run.expect_end(0, best=1)
        finally:
            printer.kill()
            printer.wait()

for name, test in list(globals().items()):
    if name.startswith("test_"):
        print(name, file=sys.stderr)
        test()
