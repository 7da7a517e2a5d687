#!/usr/bin/env python3
"""Runs the built program, $PROGRAM, with --watch, on the real disk and with real processes."""
from harness import Run, expect, new_folder, run_tests, shell

# Each optimizer is a shell script that can call these. `freeze` stops the wrapper as Ctrl-Z does,
# `thaw` lets it go on, `rows N` waits until the history has that many, and `overflow` makes more
# changes than Linux will queue for a frozen wrapper.
PRELUDE = """
set -e
until [ -s .pid ]; do sleep 0.01; done
freeze() {
  kill -STOP $(cat .pid)
  until grep -q '^State:.T' /proc/$(cat .pid)/status; do sleep 0.01; done
}
thaw() { kill -CONT $(cat .pid); }
rows() { until [ $(wc -l < out/history.csv) -gt $1 ]; do sleep 0.01; done; }
overflow() {
  for n in $(seq $(cat /proc/sys/fs/inotify/max_queued_events)); do : >> .a; : >> .b; done
}
"""

def watch(patterns, optimizer, setup="", options="--price 0/1h", check="cat", code=0):
    """Returns a whole run in a folder that `setup` prepares. A layout's last line is its score."""
    options += "".join(f" --watch {pattern}" for pattern in patterns.split())
    folder = new_folder(setup)
    run = Run(shell(PRELUDE + optimizer), options, check.split(), folder, time_limit="60s")
    (folder / ".pid").write_text(str(run.wrapper.pid))
    return run.finish(code, timeout=120)

def test_a_close_or_a_rename_is_a_save_and_nothing_else_is():
    run = watch("run/iter?.csv run/*.csv", setup="mkdir run; echo 99 > run/old.csv", optimizer="""
        echo 4 > run/iter1.csv
        echo 90 > run/.hidden.csv; echo 91 > run/notes.txt
        mkdir run/sub.csv; echo 92 > run/sub.csv/b.csv; mv run/sub.csv run/moved.csv
        mkfifo run/pipe.csv; : <> run/pipe.csv
        chmod 600 run/old.csv; cat run/old.csv; echo LAYOUT run/old.csv
        echo 7 > run/z.tmp; mv run/z.tmp run/z.csv
        echo 7 > run/a.csv""")
    expect(run.history(), ["run/iter1.csv 4", "run/z.csv 7", "run/a.csv 7"])
    expect(run.printed, "out/best.layout: layout 2, which scores 7\n")

def test_a_file_that_is_open_waits_for_its_last_close():
    run = watch("*.csv", """
        exec 3>> slow.csv 4>> gone.csv
        echo 99 >> slow.csv; echo 98 >> gone.csv
        echo 2 > quick.csv; rows 1
        rm gone.csv; sleep 0.1
        echo 6 >&3; exec 3>&-""")
    expect(run.history(), ["quick.csv 2", "slow.csv 6"])

def test_a_skipped_file_is_taken_even_if_its_last_close_is_not_reported():
    run = watch("f g", """
        mkdir other; exec 3> other/f; ln other/f f
        echo 9 >> f; echo 1 > g; rows 1
        exec 3>&-; rows 2""")
    expect(run.history(), ["g 1", "f 9"])

def test_no_save_is_lost_to_a_close_that_is_reported_early():
    # On ext4, closing a file that was emptied and written again starts a write to the disk.
    run = watch("f", "for n in $(seq 100); do seq 20000 -1 $n > f; rows $n; done")
    expect(run.history(), [f"f {n}" for n in range(1, 101)])

def test_saves_during_ctrl_z_keep_their_order_across_folders():
    run = watch("a/* b/*", setup="mkdir a b", optimizer="""
        freeze
        echo 1 > a/again; echo 5 > b/z; echo 5 > a/y; echo 9 > b/gone; echo 5 > a/again
        rm b/gone
        thaw""")
    vanished = "b/gone b/gone: no such file or folder"
    expect(run.history(), ["b/z 5", "a/y 5", vanished, "a/again 5"])

def test_watching_outlasts_the_output_and_the_optimizers_own_process():
    run = watch("f", options="--price 0/500ms", optimizer="""
        exec > /dev/null
        trap '(sleep 0.3; echo 9 > f) & exit 0' TERM
        echo 5 > f
        while :; do sleep 0.05 || true; done""")
    expect(run.history(), ["f 5", "f 9"])

def test_a_folder_in_the_results_or_that_cannot_be_watched_is_refused():
    setup = "mkdir run; ln -s out link; ln -s out/later dangling; ln -s loop loop; : > file"
    for folder in ["./run/../out", "link", "dangling", "/proc/self/cwd/out", "loop", "file"]:
        run = watch(f"f {folder}/*", ": > started", setup, code=2)
        assert f"can't watch {folder}/*" in run.err, run.err
        expect(list(run.folder.glob("out/*")) + list(run.folder.glob("started")), [])

def test_a_link_stands_for_its_file_unless_that_is_the_wrappers_own():
    run = watch("*", """
        echo 5 > .new; ln -s .new .link; mv .link latest; rows 1
        ln -s out/best.layout .link; mv .link own
        echo 6 > f""")
    expect(run.history(), ["latest 5", "f 6"])

def test_a_save_through_a_link_counts_under_the_links_name():
    run = watch("*.csv", setup="mkdir scratch; ln -s scratch/design.csv design.csv", optimizer="""
        echo 3 > first.csv; sleep 0.3; echo 7 > design.csv""")
    expect(run.history(), ["first.csv 3", "design.csv 7"])
    expect(run.printed, "out/best.layout: layout 2, which scores 7\n")

def test_links_that_are_made_during_the_run_offer_only_new_saves():
    run = watch("*.csv", setup="mkdir scratch; echo 50 > scratch/old.csv", optimizer="""
        ln -s scratch/design.csv design.csv
        ln -s scratch/old.csv old.csv
        ln -s out/best.layout mine.csv
        ln -s first.csv latest.csv
        sleep 0.5; echo 3 > first.csv
        sleep 0.5; echo 5 > design.csv
        sleep 0.5; echo 7 > design.csv""")
    expect(run.history(), ["first.csv 3", "design.csv 5", "design.csv 7"])

def test_two_links_to_one_file_go_by_the_name_that_sorts_first():
    run = watch("*.csv", setup="mkdir keep; echo 50 > keep/design", optimizer="""
        ln -s keep/design b.csv
        ln -s keep/design a.csv
        sleep 0.5; echo 3 > b.csv
        sleep 0.5; echo 7 > keep/design
        sleep 0.5""")
    expect(run.history(), ["a.csv 3", "a.csv 7"])
    expect(run.printed, "out/best.layout: layout 2, which scores 7\n")

def test_a_link_may_be_used_as_soon_as_it_is_made():
    run = watch("*.csv", """
        for n in $(seq 200); do mkdir g$n; ln -s g$n/f $n.csv; echo $n > $n.csv; done""")
    expect(run.history(), [f"{n}.csv {n}" for n in range(1, 201)])

def test_making_a_link_is_not_a_save_and_an_old_file_is_not_new_through_one():
    for hold, go_on in [("", ""), ("freeze", "thaw")]:
        setup = "mkdir keep; echo 99 > keep/old; echo 98 > keep/later; touch -d tomorrow keep/later"
        run = watch("*.csv", setup=setup, optimizer=f"""
            mkdir far; echo 97 > far/early; sleep 0.1; {hold}
            echo 96 > near; ln -s near near.csv; ln -s far/early far.csv
            ln -s keep/old old.csv; chmod 600 keep/old; ln -s keep/later later.csv
            ln -s keep/old link; mv link renamed.csv
            ln -s far/new link; mv link new.csv
            echo 1 > own.csv; ln -s own.csv link; mv link latest.csv
            {go_on}
            rows 1; sleep 0.1; : <> old.csv; : >> later.csv; echo 2 > new.csv""")
        expect(run.history(), ["own.csv 1", "new.csv 2"])

def test_a_link_is_followed_wherever_it_comes_to_lead():
    run = watch("run/d.csv", setup="mkdir run", optimizer="""
        ln -s ../far/a/f run/d.csv; sleep 0.1
        mkdir -p far/a; echo 1 > run/d.csv; rows 1
        echo 2 > new; mv new far/a/f; rows 2
        rm -r far; mkdir -p far/a; echo 3 > run/d.csv; rows 3
        mv far/a far/old; mkdir far/b; ln -s b far/a; echo 4 > run/d.csv; rows 4
        echo 99 > far/old/f
        rm far/b/f; ln -s "$PWD/end" far/b/f; echo 5 > run/d.csv; rows 5
        mv run away; sleep 0.1; echo 6 > end; mv away run; rows 6
        rm run/d.csv; echo 98 > end; sleep 0.1
        ln -s ../last run/d.csv; echo 7 > last""")
    expect(run.history(), [f"run/d.csv {n}" for n in range(1, 8)])

def test_links_that_lead_to_no_layout_cost_nothing():
    setup = """: > file; mkdir folder; ln -s loop loop; ln -s loop/f in-loop; ln -s file/f in-file
        ln -s folder/ slash; ln -s /dev/null null; ln -s /dev/stdout stdout
        ln -s out/optimizer.log log; ln -s out/copies/1 copy; ln -s final mine; ln -s .. up"""
    run = watch("*", setup=setup, options="--price 0/1h --save-as final", optimizer="""
        echo hello; echo 9 > null; echo 1 > a; rows 1; freeze; echo hello; echo 2 > b; thaw""")
    expect(run.history(), ["a 1", "b 2"])

def test_no_save_through_a_link_is_lost_when_linux_drops_changes():
    setup = "mkdir far; echo 99 > far/old; ln -s far/old old; ln -s far/a a"
    run = watch("*", setup=setup, optimizer="""
        freeze; overflow; echo 1 > a; sleep 0.1; ln -s far/b b; echo 2 > b; ln -s far/c c; thaw
        rows 2; echo 3 > c; rows 3; echo 4 > a""")
    expect(run.history(), ["a 1", "b 2", "c 3", "a 4"])

def test_an_old_file_only_counts_once_it_is_saved_again():
    setup = "for name in read linked same copied moved; do echo 7 > $name.csv; done"
    run = watch("*.csv", setup=setup, optimizer="""
        : <> read.csv; : >> read.csv
        ln -s linked.csv link; mv link link.csv
        echo 7 > same.csv
        echo 8 > new; touch -r copied.csv new; cp -p new copied.csv
        mv moved.csv away; mv away moved.csv""")
    expect(run.history(), ["same.csv 7", "copied.csv 8", "moved.csv 7"])

def test_a_folder_may_come_and_go():
    run = watch("res/today/*.csv", """
        put() { echo $1 > new; mkdir -p res/today; mv new res/today/d.csv; }
        put 1; rows 1
        rm -r res; put 2; rows 2
        mv res/today res/old; put 3; rows 3
        mv res old; put 4; rows 4
        echo 99 > old/today/d.csv; echo 99 > old/old/d.csv
        mkdir -p other/today; rm -r res; ln -s other res; put 5; rows 5
        mkdir -p third/today; ln -sfn third res; put 6; rows 6
        rm res; put 7""")
    expect(run.history(), [f"res/today/d.csv {n}" for n in range(1, 8)])

def test_a_new_folders_files_go_by_time_and_then_by_name():
    run = watch("new/* ./new/* top", """
        mkdir staged; cd staged
        for name in a b c d; do echo 5 > $name; done
        touch -d 2020-01-02 a; touch -d 2020-01-01 b c; touch -d tomorrow d
        cd ..; freeze; echo 5 > top; mv staged new; thaw""")
    expect(run.history(), ["new/b 5", "new/c 5", "new/a 5", "top 5", "new/d 5"])

def test_a_folder_that_comes_back_offers_no_old_file():
    run = watch("run/*", setup="mkdir run; echo 99 > run/old", optimizer="""
        mv run away; sleep 0.1; echo 1 > away/new; mv away run; rows 1
        echo 2 > run/new""")
    expect(run.history(), ["run/new 1", "run/new 2"])

def test_renaming_the_working_folder_offers_no_old_file():
    run = watch("*.csv", setup="echo 99 > old.csv", optimizer="""
        here=$PWD; mv "$here" "$here.new"; sleep 0.1
        echo 1 > new.csv; rows 1; mv "$here.new" "$here" """)
    expect(run.history(), ["new.csv 1"])

def test_a_folder_that_comes_to_lead_into_the_results_ends_the_run():
    run = watch("f run/*", "echo 5 > f; rows 1; ln -s out run; sleep 100", code=3)
    expect(run.history(), ["f 5"])
    assert "can't watch run/*: it's in the results folder" in run.err, run.err

def test_no_last_version_is_lost_when_linux_drops_changes():
    setup = "echo 99 > old; echo 99 > chmodded; echo 99 > resaved"
    run = watch("*", setup=setup, optimizer="""
        echo 1 > same; echo 2 > changed; rows 2
        freeze
        echo 98 > early
        overflow
        chmod 600 chmodded; ln -s out/best.layout own; mkdir folder
        echo 1 > same; echo 3 > changed; echo 4 > resaved; echo 5 > b; echo 5 > a; echo 6 > early
        touch -d 2020-01-01 changed; touch -d 2020-01-02 resaved; touch -d 2020-01-03 a b
        exec 3> open; echo 7 >&3
        thaw; rows 7
        echo 8 > after; rows 8""")
    found = ["changed 3", "resaved 4", "a 5", "b 5", "early 6"]
    expect(run.history(), ["same 1", "changed 2", *found, "after 8", "open 7"])

def test_a_run_that_ends_during_ctrl_z_loses_nothing():
    # A process that the optimizer didn't start lets the wrapper go on.
    setup = """timeout 60 sh -c '
        until [ -e .done ]; do sleep 0.05; done; sleep 0.3; kill -CONT $(cat .pid)' &"""
    for flood in ["", "overflow"]:
        run = watch("f", f"freeze; echo 1 > f; {flood}\n echo 2 > f; : > .done", setup)
        expect(run.history(), ["f 2"])

def test_a_flood_of_last_moment_saves_is_all_checked():
    run = watch("f* g", options="--price 0/100ms --grace 2m", optimizer="""
        trap 'for n in $(seq 500); do echo $n > f$n; done; exit 0' TERM
        echo 0 > g
        while :; do sleep 0.05 || true; done""")
    expect(run.history(), ["g 0"] + [f"f{n} {n}" for n in range(1, 501)])

def test_a_file_that_is_rewritten_without_a_break_is_never_taken_half_written():
    # A whole layout's last line is a score, and no other line is.
    run = watch("f", """
        for n in $(seq 3000); do { echo half; echo way; echo $n; } > f; done""")
    scores = [int(row.removeprefix("f ")) for row in run.history()]
    expect((scores, scores[-1]), (sorted(set(scores)), 3000))

def test_a_save_after_the_end_does_not_count_though_checks_go_on():
    # The checker saves a matching file each time, and only starts to once the optimizer has gone.
    checker = """while [ -e /proc/$(cat .opt) ]; do sleep 0.05; done
        sleep 0.5; echo 9 > late; cat $1"""
    setup = f"echo '{checker}' > .check"
    run = watch("*", "echo $$ > .opt; echo 1 > f; echo 2 > g", setup, check="sh .check")
    expect(run.history(), ["f 1", "g 2"])

def test_one_file_that_is_saved_again_and_again_is_stopped_for_its_price():
    run = watch("design.csv", setup="echo 99 > design.csv", options="--price 0/3s", optimizer="""
        echo 3 > design.csv; rows 1
        echo 3 > design.csv; sleep 0.3
        echo 50 > other; echo LAYOUT other
        echo 8 > design.csv; rows 2
        echo 5 > design.csv; sleep 100""")
    expect(run.history(), ["design.csv 3", "design.csv 8", "design.csv 5"])
    assert "worth the wait" in run.err, run.err

def test_a_slow_checker_pauses_the_optimizer():
    setup = "echo 'sleep 0.3; cat $1' > check"
    optimizer = "for n in $(seq 14); do echo $n > f$n; done; sleep 100"
    run = watch("f*", optimizer, setup, options="--price 0/1s", check="sh check")
    expect(run.printed, "out/best.layout: layout 14, which scores 14\n")
    assert "paused" in run.err, run.err

def test_without_watch_an_optimizer_that_only_saves_is_reported():
    optimizer = "echo 5 > f.csv; echo saved f.csv; sleep 1.5"
    run = watch("", optimizer, options="--price 0/500ms", code=1)
    expect(run.err.count("no layout has been announced yet"), 1)

run_tests(globals())
