#!/usr/bin/env python3
"""Runs the built program, $PROGRAM, with an optimizer that hands its output to this script."""
import signal, socket, subprocess, sys, time
from concurrent.futures import ThreadPoolExecutor
from harness import Run, expect, new_folder, run_tests

# It passes its standard output over a socket, offers 1, and then runs its argument.
OPTIMIZER = """
import os, pathlib, signal, socket, sys, time
signal.pthread_sigmask(signal.SIG_BLOCK, [signal.SIGTERM])
outside = socket.socket(socket.AF_UNIX)
outside.connect("socket")
socket.send_fds(outside, [b"."], [1])

def offer(score):
    pathlib.Path(f"field{score}").write_text(str(score))
    print(f"LAYOUT field{score}", flush=True)

def wait_until_asked():
    signal.sigwait([signal.SIGTERM])
    outside.send(b".")

def leave_a_worker():
    if os.fork():
        outside.send(b".")
        os._exit(0)

offer(1)
exec(sys.argv[1])
"""

HELD_LINE = "the optimizer's output was still held open, so the wrapper stopped listening"

class Holder:
    """Plays the outside process for a new run, and holds the optimizer's `output` open."""

    def __init__(self, options, ending):
        folder = new_folder()
        with socket.socket(socket.AF_UNIX) as listener:
            listener.settimeout(30)
            listener.bind(f"{folder}/socket")
            listener.listen()
            self.run = Run([sys.executable, "-c", OPTIMIZER, ending], options, ["cat"], folder)
            self.optimizer, _ = listener.accept()
        self.optimizer.settimeout(30)
        _, [output], _, _ = socket.recv_fds(self.optimizer, 1, 1)
        self.output = open(output, "wb", buffering=0)

    def wait_for_grace(self):
        """Waits until the optimizer says that it was asked to stop or is exiting, or has gone."""
        self.optimizer.recv(1)
        return time.monotonic()

    def offer(self, score, end="\n"):
        (self.run.folder / f"field{score}").write_text(str(score))
        self.output.write(f"LAYOUT field{score}{end}".encode())

    def expect_end(self, code, best, is_held=True):
        """The layout that scores n is always the nth."""
        self.run.finish(code, timeout=15)
        expect(self.run.printed, f"out/best.layout: layout {best}, which scores {best}\n")
        expect(self.run.err.splitlines().count(HELD_LINE), int(is_held))

def test_a_time_limit_ends_the_run():
    holder = Holder("--price 0/1h --max-time 1s --grace 1s", "wait_until_asked()")
    holder.expect_end(0, best=1)

# Each way for a grace period to begin: the options, what the optimizer does, and the exit code. One
# that's negative is a signal for the wrapper.
ENDINGS = [
    ("--price 0/1h", "exit(0)", 0),
    ("--price 0/1h", "exit(7)", 3),
    ("--price 0/200ms", "wait_until_asked()", 0),
    ("--price 0/1h --max-time 3s", "wait_until_asked()", 0),
    ("--price 0/1h", "wait_until_asked()", -signal.SIGTERM),
    # Something is left to be killed.
    ("--price 0/200ms", "wait_until_asked(); time.sleep(60)", 0),
    ("--price 0/1h", "leave_a_worker(); time.sleep(60)", 0),
    # The exit comes three seconds after the request to stop, or the other way around.
    ("--price 0/200ms", "wait_until_asked(); time.sleep(3)", 0),
    ("--price 0/3s", "leave_a_worker(); wait_until_asked()", 0),
]

def test_it_listens_for_one_grace_period_however_that_began():
    def try_ending(options, ending, code):
        holder = Holder(f"{options} --grace 4s", ending)
        if code < 0:
            holder.run.wrapper.send_signal(-code)
        began = holder.wait_for_grace()
        time.sleep(1)
        holder.offer(2)
        holder.expect_end(code, best=2)
        seconds = time.monotonic() - began
        assert 3 < seconds < 6.5, f"it took {seconds:.1f}s after: {ending}"

    with ThreadPoolExecutor(len(ENDINGS)) as pool:
        list(pool.map(lambda case: try_ending(*case), ENDINGS))

def test_output_that_ends_needs_no_wait():
    holder = Holder("--price 0/1h --grace 1m", "exit(0)")
    holder.wait_for_grace()
    time.sleep(0.5)
    holder.offer(2)
    holder.output.close()
    holder.expect_end(0, best=2, is_held=False)

def test_it_listens_for_as_long_as_a_worker_is_there():
    # The request to stop gives the worker until 7s, though the first grace period ends at 4s.
    ending = "leave_a_worker(); wait_until_asked(); time.sleep(2); offer(2)"
    holder = Holder("--price 0/3s --grace 4s", ending)
    holder.expect_end(0, best=2)

def test_what_lies_unread_at_the_end_is_still_checked():
    holder = Holder("--price 0/1h --grace 3s", "exit(0)")
    holder.wait_for_grace()
    time.sleep(0.5)
    holder.run.wrapper.send_signal(signal.SIGSTOP)
    for score in range(2, 100):
        holder.offer(score, end=" " * 50 + "\n")  # In all, it's more than one read returns.
    holder.offer(100, end="")
    time.sleep(3)
    holder.run.wrapper.send_signal(signal.SIGCONT)
    holder.expect_end(0, best=100)
    expect(holder.run.read("out/optimizer.log").count("LAYOUT"), 100)

def test_a_process_that_never_stops_printing_cannot_keep_it_listening():
    holder = Holder("--price 0/1h --grace 500ms", "exit(0)")
    holder.wait_for_grace()
    printer = subprocess.Popen(["yes"], stdout=holder.output, stderr=subprocess.DEVNULL)
    try:
        holder.expect_end(0, best=1)
    finally:
        printer.kill()
        printer.wait()

run_tests(globals())
