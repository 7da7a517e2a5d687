# Reviews
Bugs 1, 2, 5, 6 and 7 have since been fixed, and gap 7 now gets a warning. Bugs 3, 4, 8 and 9 are
open.

## 2027-01-07, at 9274fd6
Four bugs, all seen in the built program. No code was changed.

**Tried, with nothing wrong:** the 24 given cases; odd prices, scores, arguments and announced
names; `--save-as` through links and `..`, with long and non-UTF-8 names, matching `--watch`, and
replaced by a folder or a pipe; 20,000 saves in a burst, 100,000 old files and 169 MB of output;
closed and stalled streams; killing the wrapper while the optimizer is paused; and one wrapper
inside another. A second user, a network disk and a power cut weren't tried.

Run each example in an empty folder, with `good-enough` for tmp/main and these two files:

    printf '#!/bin/sh\ngrep -qx end "$1" && head -n 1 "$1"\n' > check; chmod +x check
    echo 'put() { { echo "$2"; echo end; } > "$1"; }' > o.sh
    echo 'offer() { put "$1" "$2"; echo "LAYOUT $1"; }' >> o.sh

### Bug 1. `--watch` silently misses every save to a matching name that's a link
    mkdir scratch; ln -s scratch/design.csv design.csv
    good-enough --check ./check --price 0/1s --out out --watch '*.csv' \
      sh -c '. ./o.sh; put first.csv 3; sleep 0.3; put design.csv 7; sleep 5'

- **Right:** layout 2, which scores 7. The optimizer wrote and closed design.csv, which matches, and
  rule 8 says that every matching file's last version is considered. No listed limit covers this.
  Linking an output file to a scratch disk is ordinary.
- **Did:** `layout 1, which scores 3` and exit 0, with no warning and no row for design.csv.
- With only `--watch design.csv`, the run ends at `--max-time` with "no layout passed". A link
  that's in a folder when that appears, which NOTES.md says "stands for the file that it leads to",
  is read once, and a later save through it is missed too.

### Bug 2. A finished layout is sometimes rejected if the optimizer's threads run other programs
    # opt.py
    import subprocess, threading, time
    def evaluate():
        while True: subprocess.run(["true"])
    for _ in range(4): threading.Thread(target=evaluate, daemon=True).start()
    for n in range(1, 11):
        time.sleep(0.05)
        with open(f"{n}.csv", "w") as file: file.write(f"{n}\n" + "W01,W02\n" * 5000 + "end\n")
        print(f"LAYOUT {n}.csv", flush=True)

    good-enough --check ./check --price 0/9s --out out python3 opt.py

- **Right:** layout 10, every time. The optimizer does all that README.md asks: it gives each layout
  a new name, closes the file, announces it and never touches it again (rules 1 and 4).
- **Did:** in 100 runs on 4 cores, 30 of the 1,000 layouts were rejected with "it was still being
  written", and never checked. Three runs delivered layout 8 or 9, with exit 0.
- A calmer optimizer, with eight threads that each run a 20 ms program and then offer a layout, lost
  2 of 4,000. With `--watch '*.csv'`, opt.py lost none of 400.

### Bug 3. After a `--save-as` failure, an optimizer that prints while it stops hangs and is killed
    mkdir keep
    good-enough --check ./check --price 0/9s --grace 5s --out out --save-as keep/f.csv \
      sh -c '. ./o.sh; trap "seq 10000; put last.csv 9; exit" TERM
             offer a.csv 7; sleep 0.3; rm -r keep; offer b.csv 8; sleep 20 & wait'

- **Right:** exit 3, after the optimizer has used its grace period to print its report and write its
  own last.csv. That takes it a moment, and it does so when it's stopped for the price.
- **Did:** exit 3, but the optimizer hung in its printing for the whole grace period, and was killed
  with "the optimizer didn't stop in time". last.csv was never written, so its final work is lost,
  and optimizer.log has none of the report. A report of 12 KB got through, and one of 24 KB didn't.

### Bug 4. A copy loses an extension that has `_` or `-` in it
    printf '#!/bin/sh\ncase $1 in *.plot_map) echo 1;; *) echo "$1"; exit 1;; esac\n' > check
    good-enough --check ./check --price 0/1s --out out sh -c '. ./o.sh; offer a.plot_map 1'

- **Right:** layout 1 passes. NOTES.md says, with no exception, "A copy keeps its file's extension,
  for a checker that goes by it."
- **Did:** the checker got out/copies/1, and the run ended with "no layout passed". `d.field-plan`
  loses its extension too, and `b.csv.gz` keeps only `.gz`.

### For the owner to decide
Each of these was seen, and could hurt a user. All but the last two follow from README.md or
NOTES.md.

1. **An overwritten file loses a better layout, with no warning.** `offer a 9; offer a 3` delivers
   3, and the history says that both scored 3. It's the same with half a second between them if the
   wrapper is suspended meanwhile, as by Ctrl-Z.
2. **`--watch` can deliver a layout that this run didn't make.** An optimizer that begins with
   `mv f.csv f-old.csv` has last run's layout delivered under `--watch '*.csv'`, despite rule 9. So
   does another run's `--save-as b.csv` in that folder.
3. **A layout that's published by making a link is missed.** `rm best.csv; ln v4 best.csv` is never
   considered, nor is the first `ln -sf v1 best.csv`, though later ones are.
4. **Invalid layouts can buy time, despite rule 3.** Two that hang the checker put a stop that was
   due at 1s off to 6s, with `--check-timeout 3s`. By default that's 10 minutes each.
5. **Repeats are all checked, past `--max-time`.** One unchanged file that was announced 200 times
   took 21s, with `--max-time 1s` and a checker that takes 0.1s.
6. **A good layout is rejected for good over a mishap in its check.** That happens if the checker
   leaves a helper running, or prints a lot while the wrapper is suspended past `--check-timeout`.
7. **Edits to the `--save-as` file are overwritten,** with no word, even if there's no later gain.
8. **Without `--save-as`, exit 0 doesn't mean that best.layout is there.** After
   `mv out/best.layout mine.csv` during the run and no later gain, the result line names a missing
   file. If it was overwritten, the line gives the best score for a file that holds something else.
9. **The optimizer doesn't get the wrapper's other open files,** so an argument such as
   `<(zcat plots.gz)` fails with "No such file or directory".

## 2027-01-07, second review, at 9979bf7
Five more bugs, all seen in the built program. No code was changed, so the four above are still
open. The numbers go on from theirs, and the examples use the same two files.

This review looked at pausing real process trees, the optimizer's terminal, a restart while busy,
and folders that change while they're watched.

**Tried, with nothing wrong:** pauses under `timeout`, `flock`, `make`, `xargs`, `strace`, `setsid`
and bash's job control; a Java shutdown hook, and a C `main` that calls `pthread_exit`; the
optimizer's environment, limits and signal mask; extreme times and scores; 4,000 saves by rename
with a limit of 64 open files; a limit on file size; locks on FILE and best.layout; `--out` through
links; a watched folder that's made again 5,000 times; old files whose mode or links change; and
SIGKILL, SIGQUIT, SIGUSR1 and SIGXCPU to the wrapper's group, which left nothing running. A second
user, a network disk and a power cut still weren't tried.

### Bug 5. A run overwrites the best layout of a later run that has the same `--out`
    good-enough --check ./check --price 0/2s --out out \
      sh -c '. ./o.sh; offer a1.csv 1; sleep 1.5; offer a2.csv 2; sleep 20' &
    sleep 0.5; rm -r out
    good-enough --check ./check --price 0/2s --out out sh -c '. ./o.sh; offer b.csv 9; sleep 20'

- **Right:** the second run delivers the layout that scores 9 (rule 1). The first has lost its
  folder, and should keep out of the new one. Clearing the folder is what a user does on being told
  that it isn't empty, and they may have forgotten that the first run is still going.
- **Did:** the second run printed `out/best.layout: layout 1, which scores 9`, but that file held
  the first run's layout, which scores 2. Both exited with 0, and neither warned. history.csv mixed
  the two runs, with a best of 9 and then a best of 2. It's the same after `mv out out.old`.

### Bug 6. After a pause, an optimizer that's run under `script` stays stopped
    printf '#!/bin/sh\nsleep 0.05; head -n 1 "$1"\n' > slow; chmod +x slow
    echo '. ./o.sh; for n in $(seq 400); do offer $n.csv $n; seq 100; sleep 0.02; done' > opt.sh
    good-enough --check ./slow --price 0/3s --out out script -qefc 'sh opt.sh' my.log

- **Right:** layout 400. Every layout is a gain, so the price never stops it (rule 5), and a pause
  lasts only until no layout is waiting. It does get 400 without `script`, or with `./check`, which
  keeps up. `script` is a usual way to keep a log of a run.
- **Did:** all 10 runs delivered a layout between 26 and 82, with exit 0 and "its recent gains
  aren't worth the wait". `ps` showed `script` (util-linux 2.38.1) still stopped, long after the
  backlog was empty. Some pauses do no harm, so a run of 60 layouts got through.

### Bug 7. With `--signal usr1`, a pause sometimes leaves a newly started program stopped
    echo '. ./o.sh; for n in $(seq 3000); do timeout 60 true; offer $n.csv $n; done' > opt.sh
    good-enough --check ./check --price 0/3s --grace 1s --out out --signal usr1 sh opt.sh

- **Right:** layout 3000, for the same reasons. All 12 runs with `--signal term` got it.
- **Did:** 9 of 18 runs, made two at a time on 4 cores, delivered a layout between 119 and 2898 with
  exit 0. `ps` showed `timeout` still stopped and the optimizer waiting for it, until the run was
  stopped for its price. A Python optimizer that calls
  `subprocess.run(["true"], start_new_session=True)` before each layout was cut short in 2 of 5.

### Bug 8. An optimizer's script hangs at a command that uses a pager, such as `git log -1`
Run this on a terminal, with git's default pager, `less`:

    git init -q; git -c user.name=a -c user.email=a@b commit -q --allow-empty -m first
    echo 'git log -1 --oneline; . ./o.sh; offer a.csv 7' > opt.sh
    good-enough --check ./check --price 0/1s --max-time 10s --out out sh opt.sh

- **Right:** layout 1, which scores 7. Printing the code's version is an ordinary first line, and
  the script ends at once when it's run by hand or into a pipe. With `GIT_PAGER=cat` it's delivered.
- **Did:** `ps` showed the script, git and the pager all stopped, and they stayed so until
  `--max-time`, the only limit before a first layout. The wrapper said only that it was waiting for
  an announcement, and exited with 1.
- With no terminal, as in a batch job, it doesn't hang. But the pager's control codes come just
  before `LAYOUT`, so that announcement is missed, and it exits with 1 again.

### Bug 9. Watching fails if a pattern's folder is a link that's removed and made again
    good-enough --check ./check --price 0/9s --out out --watch 'cur/*.csv' sh -c '. ./o.sh
      for n in $(seq 1000); do mkdir g$n; put g$n/f.csv $n; rm -f cur; ln -s g$n cur; done'

- **Right:** the layout that scores 1000. README.md says that the folder "may be removed and made
  again". All 36 runs got it with a plain folder or with `ln -sfn`.
- **Did:** 7 of 10 runs stopped the optimizer and exited with 3, saying "can't watch cur/*.csv" and
  either "access is denied" or "no such file or folder". Nothing was forbidden. With 5 ms between
  changes it was 1 run of 6, and with 50 ms none of 6.

### For the owner to decide
Each of these was seen, and could hurt a user. They follow from the rules as they stand, but
README.md doesn't warn of the harm.

10. **The stop signal can cost the optimizer its last answer, since its helpers get it too.** Under
    `sh -c 'sh opt.sh | tee my.log'`, tee dies first, so a last layout of 9 is written but never
    heard, and 3 is delivered with exit 0. A Python optimizer that handles SIGTERM loses the workers
    of its `multiprocessing.Pool`, waits for them, and is killed before it saves.
11. **A pause rejects good layouts if the checker needs a lock that the optimizer holds.** An
    optimizer logged each step to an SQLite file that the checker read. The checker found it locked
    for 50 of 60 valid layouts, and the run took 265s. With no pause, all passed in 12s. With
    `flock`, 11 of 12 checks hung until `--check-timeout`, and 1 was delivered in place of 12.
12. **A last layout in a temporary folder is often lost.** An optimizer that announces it while
    stopping, and then leaves Python's `TemporaryDirectory`, had it rejected as missing in 27 runs
    of 50. README.md warns only of overwriting.
13. **A program that holds a watched file open for editing hides every save to it, with no word.**
    With `sleep 5 3<> f.csv` standing in for an editor, an optimizer that was gaining steadily was
    stopped for its price, and its first layout was delivered.
14. **SIGTERM to every process, as at a shutdown, loses the layout that's being checked.** It's
    rejected because its checker was killed, and its copy is removed. 5 was delivered in place of 9.
15. **The copies are within reach of the optimizer's tidying,** if `--out` is in its working folder.
    `find . -name '?.csv' -delete` cost two layouts, and ended the run with 3.
16. **The checker gets a relative path if `--out` is relative,** so one that begins with
    `cd "$(dirname "$0")"` in another folder rejects every layout.
