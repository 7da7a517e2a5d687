#!/usr/bin/env python3
"""Runs the built program, $PROGRAM, with process trees that have to go on after each pause."""
import random, shlex
from concurrent.futures import ThreadPoolExecutor
from harness import HELPERS, Run, new_folder, run_tests

def expect_all_gains(count, step, launcher="sh opt.sh", options="", check="0"):
    """The optimizer runs `step` before each of its gains, and a check takes `check` seconds."""
    folder = new_folder()
    gains = f"for n in $(seq {count}); do {step}; offer $n.csv $n; done\n"
    (folder / "opt.sh").write_text(HELPERS + gains)
    checker = ["sh", "-c", f'[ {check} = 0 ] || sleep {check}; exec head -n 1 "$0"']
    run = Run(shlex.split(launcher), f"--price 0/20s --grace 1s {options}", checker, folder)
    run.finish()
    case = f"{options} {launcher} with `{step}`: {run.printed} {run.err[-200:]}"
    assert run.printed == f"out/best.layout: layout {count}, which scores {count}\n", case
    assert "is paused" in run.err and "asking the optimizer" not in run.err, case
    return run

def run_together(cases):
    with ThreadPoolExecutor(4) as pool:
        list(pool.map(lambda case: expect_all_gains(**case), cases))

def test_an_optimizer_under_script_goes_on():
    launcher = "script -qefc 'sh opt.sh' my.log"
    step = "seq 100; sleep 0.005"
    run_together([dict(count=150, step=step, launcher=launcher, check="0.02")] * 2)

def test_waking_does_not_undo_the_next_pause():
    step = "ls out/copies | wc -l >> waiting; sleep 0.005"
    run = expect_all_gains(100, step, "script -qefc 'sh opt.sh' my.log", check="0.05")
    most = max(map(int, run.read("waiting").split()))
    assert most <= 25, f"{most} were waiting"

def test_what_someone_else_stops_after_a_pause_stays_stopped():
    step = """[ $n != 1 ] || { sh -c 'sleep 60; true' & helper=$!; }
        [ $n != 30 ] || {
          until [ $(wc -l < out/history.csv) = 30 ]; do sleep 0.05; done
          sleep 4; kill -STOP $helper; sleep 0.5; cp /proc/$helper/status .; kill -9 $helper; }"""
    run = expect_all_gains(30, step, check="0.02")
    assert "State:\tT" in run.read("status")

def test_a_program_that_is_just_leaving_the_group_goes_on():
    run_together([dict(count=1500, step="timeout 60 true", options="--signal usr1")] * 4)

# Like su and sudo, it stops itself when it hears that its child has stopped, but it takes its time.
MIRROR = """
import os, signal, subprocess, sys, time
signal.pthread_sigmask(signal.SIG_BLOCK, [signal.SIGCHLD])
child = subprocess.Popen(sys.argv[3:])
while child.poll() is None:
    time.sleep(float(sys.argv[1]))
    news = signal.sigtimedwait([signal.SIGCHLD], 0.05)
    if news and news.si_code == os.CLD_STOPPED:
        time.sleep(float(sys.argv[2]))
        os.kill(os.getpid(), signal.SIGSTOP)
        child.send_signal(signal.SIGCONT)
"""

def mirror(before_hearing, before_stopping):
    start = shlex.join(["python3", "-c", MIRROR, str(before_hearing), str(before_stopping)])
    return lambda command: f"{start} {command}"

LAUNCHERS = [
    lambda command: shlex.join(["script", "-qefc", command, "/dev/null"]),
    lambda command: f"timeout 600 {command}",
    lambda command: f"setsid --wait {command}",
    lambda command: shlex.join(["sh", "-c", f"{command} | cat"]),
    mirror(0, 0),
    mirror(0.3, 0),
    mirror(0, 0.3),
]

STEPS = ["true", "timeout 60 true", "setsid --wait true", "seq 100", "(timeout 60 true &)"]

def test_any_tree_of_processes_goes_on_and_reaches_its_last_layout():
    draw, cases = random.Random(1), []
    for _ in range(24):
        launcher = "sh opt.sh"
        for wrap in draw.choices(LAUNCHERS, k=draw.randint(0, 3)):
            launcher = wrap(launcher)
        step = f"{draw.choice(STEPS)}; sleep 0.002"
        options = f"--signal {draw.choice(['term', 'int', 'usr1', 'usr2'])}"
        cases.append(dict(count=80, step=step, launcher=launcher, options=options, check="0.02"))
    run_together(cases)

run_tests(globals())
