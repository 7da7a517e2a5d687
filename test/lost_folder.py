#!/usr/bin/env python3
"""Runs the built program, $PROGRAM, while its results folder is taken away and used again."""
import os, random, signal, subprocess, sys, tempfile, time
from pathlib import Path

# `offer FILE SCORE` announces a layout, and `await FILE` waits until there's such a file.
HELPERS = """
offer() { echo $2 > $1; echo LAYOUT $1; }
await() { until [ -e $1 ]; do sleep 0.02; done; }
"""

def expect(actual, expected):
    assert actual == expected, f"expected {expected!r}, but got {actual!r}"

def start(optimizer, options=""):
    command = [os.environ["PROGRAM"], "--check", "cat", "--out", "trial", "--price", "0/1h"]
    command += ["--max-time", "30s", *options.split(), "sh", "-c", HELPERS + optimizer]
    return subprocess.Popen(command, stdout=subprocess.PIPE, stderr=subprocess.PIPE, text=True)

def start_first(then, options=""):
    """Returns a run that has delivered 1, and whose optimizer does the rest once there's a `go`."""
    os.chdir(tempfile.mkdtemp(dir=top))
    run = start(f"offer a1.csv 1; await go; {then}", options)
    expect(run.stderr.readline(), "layout 1 scores 1\n")
    while not Path("trial/optimizer.log").exists():
        time.sleep(0.02)
    return run

def finish(run):
    Path("go").touch()
    printed, err = run.communicate(timeout=60)
    assert "time is up" not in err, err
    return run.returncode, printed, err

def contents():
    return {path: path.is_file() and path.read_text() for path in Path().glob("trial/**/*")}

def test_an_old_run_leaves_a_new_runs_results_alone():
    for loss in ["rm -r trial", "mv trial old", "rm -r trial/*", "mkdir old; mv trial/* old"]:
        for then in ["offer a2.csv 2; sleep 100", "echo hello", "true"]:
            for options in ["", "--save-as trial/final", "--watch a?.csv"]:
                old = start_first(then, options)
                subprocess.run(["sh", "-ec", loss], check=True)
                new = start("offer b.csv 9; await end", options.replace("a?", "b"))
                expect(new.stderr.readline(), "layout 1 scores 9\n")
                while not Path("trial/optimizer.log").exists():
                    time.sleep(0.02)
                before = contents()
                code, printed, err = finish(old)
                after = contents()
                Path("end").touch()
                expect((finish(new)[0], after, code, printed), (0, before, 3, ""))
                assert "trial" in err, err

def test_a_folder_that_is_gone_or_empty_stays_so():
    for loss, is_left in [("rm -r trial", False), ("rm -r trial/*", True)]:
        for then in ["offer a2.csv 2; sleep 100", "echo hello", "true"]:
            for options in ["", "--save-as final", "--watch a?.csv"]:
                run = start_first(then, options)
                subprocess.run(["sh", "-ec", loss], check=True)
                code, printed, err = finish(run)
                expect((code, printed, contents(), Path("trial").exists()), (3, "", {}, is_left))
                assert "trial" in err, err

def test_a_run_that_is_suspended_in_the_middle_of_a_write_does_not_finish_it():
    gains = "n=1; while :; do n=$((n + 1)); offer f$n $n; done"
    chatter = "while :; do echo hello; done"
    takeover = """find trial -mindepth 1 -delete; mkdir trial/copies; cd trial
        for name in best.layout final history.csv optimizer.log; do echo other > $name; done"""
    for then in [gains, chatter] * 20:
        run = start_first(then, "--save-as trial/final --grace 50ms")
        Path("go").touch()
        time.sleep(0.03 + random.random() * 0.02)
        run.send_signal(signal.SIGSTOP)
        try:
            os.waitid(os.P_PID, run.pid, os.WSTOPPED)
            subprocess.run(["sh", "-ec", takeover], check=True)
            before = contents()
        finally:
            run.send_signal(signal.SIGCONT)
        expect((finish(run)[:2], contents()), ((3, ""), before))

def test_losing_only_a_part_of_it_does_not_end_the_run():
    losses = ["rm trial/best.layout", "rm trial/history.csv", "rm trial/optimizer.log"]
    for loss in losses + ["sed -i s/a1/A1/ trial/history.csv", "mv trial old; mv old trial"]:
        run = start_first("offer a2.csv 2")
        subprocess.run(["sh", "-ec", loss], check=True)
        expect(finish(run)[:2], (0, "trial/best.layout: layout 2, which scores 2\n"))
        expect(Path("trial/best.layout").read_text(), "2\n")

top = Path.cwd()
for name, test in list(globals().items()):
    if name.startswith("test_"):
        print(name, file=sys.stderr)
        test()
