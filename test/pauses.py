#!/usr/bin/env python3
"""Runs the built program, $PROGRAM, with process trees that have to go on after each pause."""
import os, subprocess, sys, tempfile
from concurrent.futures import ThreadPoolExecutor
from pathlib import Path

def expect_all_gains(count, step, launcher="", options="", check="0", is_paused=True):
    """The optimizer runs `step` before each of its gains, and a check takes `check` seconds."""
    folder = Path(tempfile.mkdtemp(dir="."))
    (folder / "opt.sh").write_text(
        f"for n in $(seq {count}); do {step}; echo $n > $n.csv; echo LAYOUT $n.csv; done\n"
    )
    (folder / "check.sh").write_text(f'[ {check} = 0 ] || sleep {check}; exec cat "$1"\n')
    command = f"""exec "$PROGRAM" --check sh --check-arg check.sh --out out --price 0/10s \
        --grace 1s {options} {launcher or "sh opt.sh"}"""
    ended = subprocess.run(command, shell=True, cwd=folder, capture_output=True, text=True)
    case = f"{options} {launcher} with `{step}`: {ended.stdout} {ended.stderr[-200:]}"
    assert ended.stdout == f"out/best.layout: layout {count}, which scores {count}\n", case
    assert ended.returncode == 0 and "asking the optimizer" not in ended.stderr, case
    assert not is_paused or "is paused" in ended.stderr, case

def run_together(cases):
    with ThreadPoolExecutor(4) as pool:
        list(pool.map(lambda case: expect_all_gains(**case), cases))

def test_an_optimizer_under_script_goes_on():
    launcher = "script -qefc 'sh opt.sh' my.log"
    run_together([dict(count=150, step="seq 100; sleep 0.005", launcher=launcher, check="0.02")] * 2)

def test_a_program_that_is_just_leaving_the_group_goes_on():
    run_together([dict(count=1500, step="timeout 60 true", options="--signal usr1")] * 4)

for name, test in list(globals().items()):
    if name.startswith("test_"):
        print(name, file=sys.stderr)
        test()
