#!/usr/bin/env python3
"""Runs the built program, $PROGRAM, while its results folder is taken away and used again."""
import os, random, signal, time
from harness import Run, do, expect, layout, run_tests, shell, wait_for

def start(score, optimizer, options, folder=None):
    """Returns a run once it has delivered that score and logged its optimizer's output."""
    run = Run(shell(optimizer), f"--price 0/1h {options}", ["head", "-n", "1"], folder, out="trial",
              time_limit="30s")
    expect(run.wrapper.stderr.readline(), f"layout 1 scores {score}\n")
    wait_for(run.folder / "trial/optimizer.log")
    return run

def start_first(then, options=""):
    """Returns a run that has delivered 1, and whose optimizer does the rest once there's a `go`."""
    return start(1, f"offer a1.csv 1; await_file go; {then}", options)

def finish(run, code, go="go"):
    (run.folder / go).touch()
    return run.finish(code, timeout=60)

def contents(run):
    return {path: path.is_file() and path.read_text() for path in run.folder.glob("trial/**/*")}

def test_an_old_run_leaves_a_new_runs_results_alone():
    for loss in ["rm -r trial", "mv trial old", "rm -r trial/*", "mkdir old; mv trial/* old"]:
        for then in ["offer a2.csv 2; sleep 100", "echo hello", "true"]:
            for options in ["", "--save-as trial/final", "--watch a?.csv"]:
                old = start_first(then, options)
                do(loss, old.folder)
                optimizer = "offer b.csv 9; await_file end"
                new = start(9, optimizer, options.replace("a?", "b"), old.folder)
                before = contents(new)
                finish(old, 3)
                expect((old.printed, contents(new)), ("", before))
                assert "trial" in old.err, old.err
                finish(new, 0, go="end")

def test_a_folder_that_is_gone_or_empty_stays_so():
    for loss, is_left in [("rm -r trial", False), ("rm -r trial/*", True)]:
        for then in ["offer a2.csv 2; sleep 100", "echo hello", "true"]:
            for options in ["", "--save-as final", "--watch a?.csv"]:
                run = start_first(then, options)
                do(loss, run.folder)
                finish(run, 3)
                expect((run.printed, contents(run), "trial" in run.names()), ("", {}, is_left))
                assert "trial" in run.err, run.err

def test_a_run_that_is_suspended_in_the_middle_of_a_write_does_not_finish_it():
    gains = "n=1; while :; do n=$((n + 1)); offer f$n $n; done"
    chatter = "while :; do echo hello; done"
    takeover = """find trial -mindepth 1 -delete; mkdir trial/copies; cd trial
        for name in best.layout final history.csv optimizer.log; do echo other > $name; done"""
    for then in [gains, chatter] * 20:
        run = start_first(then, "--save-as trial/final --grace 50ms")
        (run.folder / "go").touch()
        time.sleep(0.03 + random.random() * 0.02)
        run.wrapper.send_signal(signal.SIGSTOP)
        try:
            os.waitid(os.P_PID, run.wrapper.pid, os.WSTOPPED)
            do(takeover, run.folder)
            before = contents(run)
        finally:
            run.wrapper.send_signal(signal.SIGCONT)
        expect((finish(run, 3).printed, contents(run)), ("", before))

def test_losing_only_a_part_of_it_does_not_end_the_run():
    losses = ["rm trial/best.layout", "rm trial/history.csv", "rm trial/optimizer.log"]
    for loss in losses + ["sed -i s/a1/A1/ trial/history.csv", "mv trial old; mv old trial"]:
        run = start_first("offer a2.csv 2")
        do(loss, run.folder)
        expect(finish(run, 0).printed, "trial/best.layout: layout 2, which scores 2\n")
        expect(run.read("trial/best.layout"), layout(2))

run_tests(globals())
