#!/usr/bin/env python3
"""Runs the built program, $PROGRAM, with announced files that other processes have open."""
import csv, os, subprocess, sys, tempfile
from pathlib import Path

CHECKER = 'grep -qx end "$0" && head -n 1 "$0"'

def expect(actual, expected):
    assert actual == expected, f"expected {expected!r}, but got {actual!r}"

def history_of(*optimizer, checker=CHECKER):
    """Each row's score, or why it was rejected."""
    folder = Path(tempfile.mkdtemp(dir="."))
    command = [os.environ["PROGRAM"], "--check", "sh", "--check-arg", "-c", "--check-arg", checker]
    command += ["--out", "out", "--price", "0/20s", *optimizer]
    subprocess.run(command, cwd=folder, capture_output=True, check=True)
    with open(folder / "out/history.csv") as file:
        return [row["score"] or row["reason"] for row in csv.DictReader(file)]

def test_a_helper_may_have_the_file_for_a_moment_but_not_for_long():
    expect(history_of("sh", "-c", r"""
        printf '3\nend\n' > a.csv; echo LAYOUT a.csv
        exec 3> b.csv; printf '7\nend\n' >&3
        sleep 0.05 &
        exec 3>&-; echo LAYOUT b.csv
        sleep 0.5
        exec 3> c.csv; printf '9\nend\n' >&3; echo LAYOUT c.csv
        sleep 2; exec 3>&-"""), ["3", "7", "it was still being written"])

def test_a_helper_that_is_paused_for_the_checker_costs_no_layout():
    rows = history_of("sh", "-c", r"""
        for n in $(seq 40); do
          exec 3> $n.csv; printf '%s\nend\n' $n >&3
          sleep 0.02 &
          exec 3>&-; echo LAYOUT $n.csv; sleep 0.01
        done""", checker=f"sleep 0.1; {CHECKER}")
    expect(rows, [str(n) for n in range(1, 41)])

# A program that a thread starts has all of the open files until it has been loaded.
THREADS = r"""
import subprocess, threading, time
def evaluate():
    while True: subprocess.run(["true"])
for _ in range(2): threading.Thread(target=evaluate, daemon=True).start()
for n in range(1, 301):
    time.sleep(0.002)
    with open(f"{n}.csv", "w") as file: file.write(f"{n}\n" + "W01,W02\n" * 5000 + "end\n")
    print(f"LAYOUT {n}.csv", flush=True)
"""

def test_threads_that_run_other_programs_cost_no_layout():
    rows = history_of("python3", "-c", THREADS)
    expect([row for n, row in enumerate(rows, 1) if row != str(n)], [])
    expect(len(rows), 300)

for name, test in list(globals().items()):
    if name.startswith("test_"):
        print(name, file=sys.stderr)
        test()
