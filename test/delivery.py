#!/usr/bin/env python3
"""Runs the built program, $PROGRAM, to see which layout each of its main options delivers."""
from harness import Run, expect, layout, new_folder, run_tests, shell

def expect_delivered(run, number, score, said=""):
    run.finish(timeout=60)
    expect(run.printed, f"out/best.layout: layout {number}, which scores {score}\n")
    expect(run.read("out/best.layout"), layout(score))
    assert said in run.err, run.err

def test_the_window_is_weighed_at_the_prices_rate():
    run = Run(shell("""
        offer a.csv 0
        sleep 1.5; offer b.csv 16
        sleep 2.1; offer c.csv 20
        sleep 2.4; offer d.csv 99
        sleep 20"""), "--price 5/1s --window 3s")
    expect_delivered(run, 3, 20, said="worth")

def test_only_lines_with_the_prefix_count_and_their_scores_are_exact():
    run = Run(shell("""
        offer a.csv 99
        put b.csv 0.1; echo best=b.csv
        put c.csv 0.10000000000000000001; echo best=c.csv
        put d.csv 1.0000000000000000001e-1; echo best=d.csv
        put e.csv nan; echo best=e.csv"""), "--price 0/9s --prefix best=")
    expect_delivered(run, 2, "0.10000000000000000001")

def test_the_answer_to_the_chosen_signal_counts():
    run = Run(shell("""
        trap 'offer b.csv 8; exit 0' USR1
        trap 'offer b.csv 5; exit 0' TERM
        offer a.csv 3
        while :; do sleep 0.05; done"""), "--price 0/500ms --signal usr1")
    expect_delivered(run, 2, 8, said="worth")

def test_a_score_does_not_count_if_its_check_takes_too_long():
    checker = 'head -n 1 "$0"; if grep -qx 9 "$0"; then exec sleep 20; fi'
    optimizer = shell("offer a.csv 3; offer b.csv 9; offer c.csv 5")
    run = Run(optimizer, "--price 0/9s --check-timeout 1s", ["sh", "-c", checker])
    expect_delivered(run, 3, 5, said="too long")

def test_a_checker_can_go_by_the_extension_but_cannot_repair_a_layout():
    checker = """case $0 in *.csv) ;; *) exit 1 ;; esac
        head -n 1 "$0"; if grep -qx 9 "$0"; then echo repaired >> "$0"; fi"""
    optimizer = shell("offer a.csv 3; offer b.csv 9; offer c.txt 8; offer d.csv 5")
    run = Run(optimizer, "--price 0/9s", ["sh", "-c", checker])
    expect_delivered(run, 4, 5, said="changed the copy")

def test_a_folder_that_has_a_layout_is_left_as_it_was():
    folder = new_folder(r"mkdir out; printf '7\nend\n' > out/best.layout")
    run = Run(shell("offer a.csv 3"), "--price 0/9s", folder=folder).finish(2, timeout=60)
    expect((run.printed, run.names("out")), ("", ["best.layout"]))
    expect(run.read("out/best.layout"), layout(7))
    assert "empty" in run.err, run.err

def test_a_best_layout_that_was_removed_is_there_again_at_the_next_gain():
    optimizer = "offer a.csv 3; await_file out/best.layout; rm out/best.layout; offer b.csv 6"
    expect_delivered(Run(shell(optimizer), "--price 0/9s"), 2, 6)

run_tests(globals())
