#!/usr/bin/env python3
"""Runs the built program, $PROGRAM, with --save-as, on the real disk and with real processes."""
import os, subprocess
from harness import Run, do, expect, layout, new_folder, run_tests, shell

def start(name, optimizer, options="", **settings):
    options = ["--price", "0/1h", *options.split(), "--save-as", name]
    return Run(shell(f"set -e; {optimizer}"), options, time_limit="60s", **settings)

def run_saving_as(name, optimizer, setup="", options="", code=0, folder=None, out="out"):
    """Returns a whole run, in `folder` or else in a new one that `setup` prepares."""
    run = start(name, optimizer, options, folder=folder or new_folder(setup), out=out)
    run.finish(code, timeout=90)
    if code == 0:
        expect(run.read(name), run.read(f"{out}/best.layout"))
    return run

def test_the_best_is_saved_and_a_second_run_leaves_it_alone():
    optimizer = """offer a.csv 3; offer b.csv 7; offer c.csv 7.0
        echo 9 > d.csv; echo LAYOUT d.csv; offer e.csv 5; sleep 100"""
    run = run_saving_as("final.csv", optimizer, options="--window 2s")
    expect(run.printed, "final.csv: layout 2, which scores 7\n")
    expect(run.names(), ["a.csv", "b.csv", "c.csv", "d.csv", "e.csv", "final.csv", "out"])
    again = run_saving_as("final.csv", optimizer, out="out2", code=2, folder=run.folder)
    expect(again.err, "good-enough: can't save as final.csv: it already exists\n")
    expect((again.read("final.csv"), again.names("out2")), (run.read("b.csv"), []))

def test_it_can_be_in_the_results_folder_and_be_read_during_the_run():
    run = run_saving_as("out/field plan.csv", options="--minimize", optimizer="""
        offer a.csv 40; await_score 'out/field plan.csv' 40; offer b.csv 25""")
    expect(run.printed, "out/field plan.csv: layout 2, which scores 25\n")
    expect(run.names("out"), ["best.layout", "field plan.csv", "history.csv", "optimizer.log"])

def test_any_spelling_works_and_is_printed_as_it_was_written():
    setup = "mkdir keep; ln -s keep link; ln -s out later"
    absolute = os.path.abspath("elsewhere.csv")
    for name in ["keep//f", "link/f", "later/f", "out/../f", absolute, 'é "f"', "f" * 255]:
        run = run_saving_as(name, "offer a 1; offer b 2", setup)
        expect(run.printed, f"{name}: layout 2, which scores 2\n")

def test_a_name_that_cannot_be_used_is_refused():
    setup = "ln -s nothing dangling; ln -s loop loop; ln -s out later; mkfifo pipe"
    names = ["nowhere/final.csv", "nowhere/../f", "dangling", "loop", "loop/f", "pipe", "/dev/null"]
    for name in names + ["later/best.layout", "later/history.csv", "f/.", "f" * 256, "/proc/f"]:
        run = run_saving_as(name, ": > started", setup, code=2)
        assert f"can't save as {name}: " in run.err, run.err
        expect((run.printed, run.names("out"), "started" in run.names()), ("", [], False))

def test_a_name_that_is_lost_later_ends_the_run():
    for loss in ["mv keep kept; echo no folder > keep", "rm -r keep", "ln -sf ../a keep/final.csv"]:
        optimizer = f"offer a 1; await_score keep/final.csv 1; {loss}; offer b 2; sleep 100"
        run = run_saving_as("keep/final.csv", optimizer, "mkdir keep", code=3)
        assert "can't save as keep/final.csv: " in run.err, run.err
        expect((run.printed, run.history()), ("", ["a 1", "b 2"]))
        expect((run.read("out/best.layout"), run.read("a")), (layout(2), layout(1)))

def test_a_folder_that_is_made_again_gets_the_next_gain():
    optimizer = "offer a 1; await_score keep/f 1; rm -r keep; mkdir keep; offer b 2"
    run_saving_as("keep/f", optimizer, "mkdir keep")

def test_a_change_after_the_last_gain_is_undone_or_reported():
    gain = "offer a 1; await_score keep/f 1"
    for change in ["rm keep/f", "echo 9 >> keep/f", "truncate -s 100G keep/f", "mv keep/f moved"]:
        run = run_saving_as("keep/f", f"{gain}; {change}", "mkdir keep")
        expect(run.read("keep/f"), run.read("a"))
    for change in ["rm -r keep", "rm keep/f; mkfifo keep/f", "ln -sf /dev/zero keep/f"]:
        run = run_saving_as("keep/f", f"{gain}; {change}", "mkdir keep", code=3)
        assert "can't save as keep/f: " in run.err, run.err
        expect((run.printed, run.read("out/best.layout")), ("", run.read("a")))

def test_a_layout_that_is_overwritten_halfway_is_reported():
    for options, announce in [("--watch *.csv", ""), ("", "echo LAYOUT f.csv")]:
        run = run_saving_as("f.csv", options=options, optimizer=f"""
            offer a.csv 1; await_score f.csv 1
            exec 3> f.csv; echo 9 >&3
            offer a.csv 2; await_score f.csv 2
            echo end >&3; exec 3>&-; {announce}""")
        expect(run.printed, "f.csv: layout 2, which scores 2\n")
        expect(run.err.count("f.csv was overwritten"), 1)

def test_a_file_that_takes_the_name_first_is_left_alone():
    run = run_saving_as("final", "echo mine > final; offer a 1; sleep 100", code=3)
    assert "can't save as final: it already exists" in run.err, run.err
    expect((run.read("final"), run.read("out/best.layout")), ("mine\n", run.read("a")))

def test_a_reader_and_a_crash_only_ever_find_a_whole_layout():
    # Each layout is 2 MB, and the kill comes as soon as a save is seen to have begun.
    optimizer = """for n in $(seq 1000); do
        { echo $n; head -c 2000000 /dev/zero; echo; echo end; } > new
        mv new f; echo LAYOUT f; done"""
    for gains in range(1, 11):
        run = start("final", optimizer, stderr=subprocess.DEVNULL)
        folder, scores = run.folder, set()
        while len(scores) < gains:
            assert run.wrapper.poll() is None, "it ended by itself"
            if scores or (folder / "final").exists():
                scores.add(whole_score(folder / "final"))
        while not list(folder.glob(".final*")) and run.wrapper.poll() is None:
            pass
        run.wrapper.kill()
        run.wrapper.wait()
        best = whole_score(folder / "out/best.layout")
        assert max(scores) <= whole_score(folder / "final") <= best

def whole_score(path):
    score, rest = path.read_bytes().split(b"\n", 1)
    assert rest == bytes(2000000) + b"\nend\n", f"{path} has only {len(rest)} bytes"
    return int(score)

def test_the_working_folder_may_be_renamed():
    run_saving_as("f", """offer a 1; await_score f 1; here=$PWD; mv "$here" "$here.new"
        offer b 2; await_score f 2; mv "$here.new" "$here" """)

def test_a_watched_save_in_the_grace_period_counts():
    run = run_saving_as("./final.csv", "echo 9 > a; echo LAYOUT a", code=1)
    expect(run.names(), ["a", "out"])
    do("rm -r out; mkdir run", run.folder)
    options = "--watch run/*.csv --window 1s"
    run = run_saving_as("./final.csv", options=options, folder=run.folder, optimizer="""
        trap 'put run/2.csv 6; exit 0' TERM
        put run/1.csv 4; sleep 100 & wait""")
    expect(run.printed, "./final.csv: layout 2, which scores 6\n")

def test_watching_takes_neither_the_file_nor_its_drafts_nor_a_link_to_it():
    setup, options = "mkdir run; ln -s run link", "--watch run/* --watch run/.*"
    run = run_saving_as("link/final", setup=setup, options=options, optimizer="""
        for n in $(seq 30); do put run/.$n $n; await_score run/final $n; done
        ln -s final latest; mv latest run; put run/final.new 31; await_score run/final 31""")
    expect(run.history(), [f"run/.{n} {n}" for n in range(1, 31)] + ["run/final.new 31"])

def test_a_folder_that_is_out_of_reach_costs_no_watched_layout():
    optimizer = "put a 1; await_score keep/f 1; rm -r keep; ln -s keep keep; put b 2; sleep 100"
    run = run_saving_as("keep/f", optimizer, "mkdir keep", "--watch ?", code=3)
    expect((run.history(), run.read("out/best.layout")), (["a 1", "b 2"], run.read("b")))

run_tests(globals())
