#!/usr/bin/env python3
"""Runs the built program, $PROGRAM, with announced files that other processes have open."""
from harness import CHECKER, Run, expect, run_tests, shell

def history_of(optimizer, checker=CHECKER):
    return Run(optimizer, "--price 0/20s", ["sh", "-c", checker]).finish().history()

def test_a_helper_may_have_the_file_for_a_moment_but_not_for_long():
    rows = history_of(shell(r"""
        offer a.csv 3
        exec 3> b.csv; printf '7\nend\n' >&3
        sleep 0.05 &
        exec 3>&-; echo LAYOUT b.csv
        sleep 0.5
        exec 3> c.csv; printf '9\nend\n' >&3; echo LAYOUT c.csv
        sleep 2; exec 3>&-"""))
    expect(rows, ["a.csv 3", "b.csv 7", "c.csv it was still being written"])

def test_a_helper_that_is_paused_for_the_checker_costs_no_layout():
    rows = history_of(shell(r"""
        for n in $(seq 40); do
          exec 3> $n.csv; printf '%s\nend\n' $n >&3
          sleep 0.02 &
          exec 3>&-; echo LAYOUT $n.csv; sleep 0.01
        done"""), checker=f"sleep 0.1; {CHECKER}")
    expect(rows, [f"{n}.csv {n}" for n in range(1, 41)])

# A program that a thread starts has all of the open files until it has been loaded.
THREADS = r"""
import subprocess, threading, time
def evaluate():
    while True: subprocess.run(["true"])
for _ in range(2): threading.Thread(target=evaluate, daemon=True).start()
for n in range(1, 301):
    time.sleep(0.002)
    with open(f"{n}.csv", "w") as file: file.write(f"{n}\n" + "W01,W02\n" * 5000 + "end\n")
    print(f"LAYOUT {n}.csv", flush=True)
"""

def test_threads_that_run_other_programs_cost_no_layout():
    rows = history_of(["python3", "-c", THREADS])
    expect([row for n, row in enumerate(rows, 1) if row != f"{n}.csv {n}"], [])
    expect(len(rows), 300)

run_tests(globals())
