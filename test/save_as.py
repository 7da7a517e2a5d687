#!/usr/bin/env python3
"""Runs the built program, $PROGRAM, with --save-as, on the real disk and with real processes."""
import csv, os, subprocess, sys, tempfile
from pathlib import Path

# A whole layout has its score on its first line, and a line that says "end".
CHECKER = 'grep -qx end "$0" && head -n 1 "$0"'

# Each optimizer is a shell script that can call these. `put FILE SCORE` saves a layout, `offer`
# announces it too, and `await FILE SCORE` waits until the file has that score.
HELPERS = """
set -e
put() { printf '%s\\n%s\\nend\\n' "$2" "$1" > "$1"; }
offer() { put "$@"; echo "LAYOUT $1"; }
await() { until [ "$(head -n 1 "$1" 2> /dev/null)" = "$2" ]; do sleep 0.01; done; }
"""

def expect(actual, expected):
    assert actual == expected, f"expected {expected!r}, but got {actual!r}"

def wrapper(name, optimizer, options="", out="out"):
    command = [os.environ["PROGRAM"], "--check", "sh", "--check-arg", "-c", "--check-arg", CHECKER]
    command += ["--out", out, "--price", "0/1h", "--max-time", "60s", *options.split()]
    return command + ["--save-as", name, "sh", "-c", HELPERS + optimizer]

class Run:
    """A whole run, in a new folder that `setup` prepares or in the folder of an earlier run."""

    def __init__(self, name, optimizer, setup="", options="", out="out", code=0, after=None):
        self.folder = after.folder if after else Path(tempfile.mkdtemp(dir="."))
        subprocess.run(["sh", "-ec", setup], cwd=self.folder, check=True)
        command = wrapper(name, optimizer, options, out)
        ended = subprocess.run(command, cwd=self.folder, capture_output=True, text=True, timeout=90)
        self.printed, self.err = ended.stdout, ended.stderr
        assert ended.returncode == code, f"it exited with {ended.returncode}: {self.err}"
        assert "time is up" not in self.err, self.err
        if code == 0:
            expect(self.read(name), self.read(f"{out}/best.layout"))

    def read(self, name):
        return (self.folder / name).read_text()

    def names(self, folder="."):
        return sorted(path.name for path in (self.folder / folder).glob("*"))

    def history(self):
        """Each row's file, and its score or why it was rejected."""
        rows = csv.DictReader(self.read("out/history.csv").splitlines())
        return [f"{row['file']} {row['score'] or row['reason']}" for row in rows]

def test_the_best_is_saved_and_a_second_run_leaves_it_alone():
    optimizer = """offer a.csv 3; offer b.csv 7; offer c.csv 7
        echo 9 > d.csv; echo LAYOUT d.csv; offer e.csv 5; sleep 100"""
    run = Run("final.csv", optimizer, options="--window 2s")
    expect(run.printed, "final.csv: layout 2, which scores 7\n")
    expect(run.names(), ["a.csv", "b.csv", "c.csv", "d.csv", "e.csv", "final.csv", "out"])
    again = Run("final.csv", optimizer, out="out2", code=2, after=run)
    expect(again.err, "good-enough: can't save as final.csv: it already exists\n")
    expect((again.read("final.csv"), again.names("out2")), (run.read("b.csv"), []))

def test_it_can_be_in_the_results_folder_and_be_read_during_the_run():
    run = Run("out/field plan.csv", options="--minimize", optimizer="""
        offer a.csv 40; await 'out/field plan.csv' 40; offer b.csv 25""")
    expect(run.printed, "out/field plan.csv: layout 2, which scores 25\n")
    expect(run.names("out"), ["best.layout", "field plan.csv", "history.csv", "optimizer.log"])

def test_any_spelling_works_and_is_printed_as_it_was_written():
    setup = "mkdir keep; ln -s keep link; ln -s out later"
    absolute = os.path.abspath("elsewhere.csv")
    for name in ["keep//f", "link/f", "later/f", "out/../f", absolute, 'é "f"', "f" * 255]:
        run = Run(name, "offer a 1; offer b 2", setup)
        expect(run.printed, f"{name}: layout 2, which scores 2\n")

def test_a_name_that_cannot_be_used_is_refused():
    setup = "ln -s nothing dangling; ln -s loop loop; ln -s out later; mkfifo pipe"
    names = ["nowhere/final.csv", "nowhere/../f", "dangling", "loop", "loop/f", "pipe", "/dev/null"]
    for name in names + ["later/best.layout", "later/history.csv", "f/.", "f" * 256, "/proc/f"]:
        run = Run(name, ": > started", setup, code=2)
        assert f"can't save as {name}: " in run.err, run.err
        expect((run.printed, run.names("out"), "started" in run.names()), ("", [], False))

def test_a_name_that_is_lost_later_ends_the_run():
    for loss in ["mv keep kept; echo no folder > keep", "rm -r keep", "ln -sf ../a keep/final.csv"]:
        optimizer = f"offer a 1; await keep/final.csv 1; {loss}; offer b 2; sleep 100"
        run = Run("keep/final.csv", optimizer, "mkdir keep", code=3)
        assert "can't save as keep/final.csv: " in run.err, run.err
        expect((run.printed, run.history()), ("", ["a 1", "b 2"]))
        expect((run.read("out/best.layout"), run.read("a")), ("2\nb\nend\n", "1\na\nend\n"))

def test_a_folder_that_is_made_again_gets_the_next_gain():
    Run("keep/f", "offer a 1; await keep/f 1; rm -r keep; mkdir keep; offer b 2", "mkdir keep")

def test_a_change_after_the_last_gain_is_undone_or_reported():
    start = "offer a 1; await keep/f 1"
    for change in ["rm keep/f", "echo 9 >> keep/f", "truncate -s 100G keep/f", "mv keep/f moved"]:
        run = Run("keep/f", f"{start}; {change}", "mkdir keep")
        expect(run.read("keep/f"), run.read("a"))
    for change in ["rm -r keep", "rm keep/f; mkfifo keep/f", "ln -sf /dev/zero keep/f"]:
        run = Run("keep/f", f"{start}; {change}", "mkdir keep", code=3)
        assert "can't save as keep/f: " in run.err, run.err
        expect((run.printed, run.read("out/best.layout")), ("", run.read("a")))

def test_a_layout_that_is_overwritten_halfway_is_reported():
    for options, announce in [("--watch *.csv", ""), ("", "echo LAYOUT f.csv")]:
        run = Run("f.csv", options=options, optimizer=f"""
            offer a.csv 1; await f.csv 1
            exec 3> f.csv; echo 9 >&3
            offer a.csv 2; await f.csv 2
            echo end >&3; exec 3>&-; {announce}""")
        expect(run.printed, "f.csv: layout 2, which scores 2\n")
        expect(run.err.count("f.csv was overwritten"), 1)

def test_a_file_that_takes_the_name_first_is_left_alone():
    run = Run("final", "echo mine > final; offer a 1; sleep 100", code=3)
    assert "can't save as final: it already exists" in run.err, run.err
    expect((run.read("final"), run.read("out/best.layout")), ("mine\n", run.read("a")))

def test_a_reader_and_a_crash_only_ever_find_a_whole_layout():
    # Each layout is 2 MB, and the kill comes as soon as a save is seen to have begun.
    optimizer = """for n in $(seq 1000); do
        { echo $n; head -c 2000000 /dev/zero; echo; echo end; } > new
        mv new f; echo LAYOUT f; done"""
    for gains in range(1, 11):
        folder = Path(tempfile.mkdtemp(dir="."))
        command = wrapper("final", optimizer)
        process = subprocess.Popen(command, cwd=folder, stderr=subprocess.DEVNULL)
        try:
            scores = set()
            while len(scores) < gains:
                assert process.poll() is None, "it ended by itself"
                if scores or (folder / "final").exists():
                    scores.add(whole_score(folder / "final"))
            while not list(folder.glob(".final*")) and process.poll() is None:
                pass
        finally:
            process.kill()
            process.wait()
        best = whole_score(folder / "out/best.layout")
        assert max(scores) <= whole_score(folder / "final") <= best

def whole_score(path):
    score, rest = path.read_bytes().split(b"\n", 1)
    assert rest == bytes(2000000) + b"\nend\n", f"{path} has only {len(rest)} bytes"
    return int(score)

def test_the_working_folder_may_be_renamed():
    Run("f", """offer a 1; await f 1; here=$PWD; mv "$here" "$here.new"
        offer b 2; await f 2; mv "$here.new" "$here" """)

def test_a_watched_save_in_the_grace_period_counts():
    run = Run("./final.csv", "echo 9 > a; echo LAYOUT a", code=1)
    expect(run.names(), ["a", "out"])
    options = "--watch run/*.csv --window 1s"
    run = Run("./final.csv", setup="rm -r out; mkdir run", options=options, after=run, optimizer="""
        trap 'put run/2.csv 6; exit 0' TERM
        put run/1.csv 4; sleep 100 & wait""")
    expect(run.printed, "./final.csv: layout 2, which scores 6\n")

def test_watching_takes_neither_the_file_nor_its_drafts_nor_a_link_to_it():
    setup = "mkdir run; ln -s run link"
    run = Run("link/final", setup=setup, options="--watch run/* --watch run/.*", optimizer="""
        for n in $(seq 30); do put run/.$n $n; await run/final $n; done
        ln -s final latest; mv latest run; put run/final.new 31; await run/final 31""")
    expect(run.history(), [f"run/.{n} {n}" for n in range(1, 31)] + ["run/final.new 31"])

def test_a_folder_that_is_out_of_reach_costs_no_watched_layout():
    optimizer = "put a 1; await keep/f 1; rm -r keep; ln -s keep keep; put b 2; sleep 100"
    run = Run("keep/f", optimizer, "mkdir keep", "--watch ?", code=3)
    expect((run.history(), run.read("out/best.layout")), (["a 1", "b 2"], run.read("b")))

for name, test in list(globals().items()):
    if name.startswith("test_"):
        print(name, file=sys.stderr)
        test()
