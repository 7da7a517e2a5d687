# Reviews

## 2027-01-07, at 9274fd6
Four bugs, all seen in the built program. No code was changed.

**Tried, with nothing wrong:** the 24 given cases; odd prices, scores, arguments and announced
names; `--save-as` through links and `..`, with long and non-UTF-8 names, matching `--watch`, and
replaced by a folder or a pipe; 20,000 saves in a burst, 100,000 old files and 169 MB of output;
closed and stalled streams; killing the wrapper while the optimizer is paused; and one wrapper
inside another. A second user, a network disk and a power cut weren't tried.

Run each example in an empty folder, with `good-enough` for tmp/main and these two files:

    printf '#!/bin/sh\ngrep -qx end "$1" && head -n 1 "$1"\n' > check; chmod +x check
    echo 'put() { { echo "$2"; echo end; } > "$1"; }' > o.sh
    echo 'offer() { put "$1" "$2"; echo "LAYOUT $1"; }' >> o.sh

### Bug 1. `--watch` silently misses every save to a matching name that's a link
    mkdir scratch; ln -s scratch/design.csv design.csv
    good-enough --check ./check --price 0/1s --out out --watch '*.csv' \
      sh -c '. ./o.sh; put first.csv 3; sleep 0.3; put design.csv 7; sleep 5'

- **Right:** layout 2, which scores 7. The optimizer wrote and closed design.csv, which matches, and
  rule 8 says that every matching file's last version is considered. No listed limit covers this.
  Linking an output file to a scratch disk is ordinary.
- **Did:** `layout 1, which scores 3` and exit 0, with no warning and no row for design.csv.
- With only `--watch design.csv`, the run ends at `--max-time` with "no layout passed". A link
  that's in a folder when that appears, which NOTES.md says "stands for the file that it leads to",
  is read once, and a later save through it is missed too.

### Bug 2. A finished layout is sometimes rejected if the optimizer's threads run other programs
    # opt.py
    import subprocess, threading, time
    def evaluate():
        while True: subprocess.run(["true"])
    for _ in range(4): threading.Thread(target=evaluate, daemon=True).start()
    for n in range(1, 11):
        time.sleep(0.05)
        with open(f"{n}.csv", "w") as file: file.write(f"{n}\n" + "W01,W02\n" * 5000 + "end\n")
        print(f"LAYOUT {n}.csv", flush=True)

    good-enough --check ./check --price 0/9s --out out python3 opt.py

- **Right:** layout 10, every time. The optimizer does all that README.md asks: it gives each layout
  a new name, closes the file, announces it and never touches it again (rules 1 and 4).
- **Did:** in 100 runs on 4 cores, 30 of the 1,000 layouts were rejected with "it was still being
  written", and never checked. Three runs delivered layout 8 or 9, with exit 0.
- A calmer optimizer, with eight threads that each run a 20 ms program and then offer a layout, lost
  2 of 4,000. With `--watch '*.csv'`, opt.py lost none of 400.

### Bug 3. After a `--save-as` failure, an optimizer that prints while it stops hangs and is killed
    mkdir keep
    good-enough --check ./check --price 0/9s --grace 5s --out out --save-as keep/f.csv \
      sh -c '. ./o.sh; trap "seq 10000; put last.csv 9; exit" TERM
             offer a.csv 7; sleep 0.3; rm -r keep; offer b.csv 8; sleep 20 & wait'

- **Right:** exit 3, after the optimizer has used its grace period to print its report and write its
  own last.csv. That takes it a moment, and it does so when it's stopped for the price.
- **Did:** exit 3, but the optimizer hung in its printing for the whole grace period, and was killed
  with "the optimizer didn't stop in time". last.csv was never written, so its final work is lost,
  and optimizer.log has none of the report. A report of 12 KB got through, and one of 24 KB didn't.

### Bug 4. A copy loses an extension that has `_` or `-` in it
    printf '#!/bin/sh\ncase $1 in *.plot_map) echo 1;; *) echo "$1"; exit 1;; esac\n' > check
    good-enough --check ./check --price 0/1s --out out sh -c '. ./o.sh; offer a.plot_map 1'

- **Right:** layout 1 passes. NOTES.md says, with no exception, "A copy keeps its file's extension,
  for a checker that goes by it."
- **Did:** the checker got out/copies/1, and the run ended with "no layout passed". `d.field-plan`
  loses its extension too, and `b.csv.gz` keeps only `.gz`.

### For the owner to decide
Each of these was seen, and could hurt a user. All but the last two follow from README.md or
NOTES.md.

1. **An overwritten file loses a better layout, with no warning.** `offer a 9; offer a 3` delivers
   3, and the history says that both scored 3. It's the same with half a second between them if the
   wrapper is suspended meanwhile, as by Ctrl-Z.
2. **`--watch` can deliver a layout that this run didn't make.** An optimizer that begins with
   `mv f.csv f-old.csv` has last run's layout delivered under `--watch '*.csv'`, despite rule 9. So
   does another run's `--save-as b.csv` in that folder.
3. **A layout that's published by making a link is missed.** `rm best.csv; ln v4 best.csv` is never
   considered, nor is the first `ln -sf v1 best.csv`, though later ones are.
4. **Invalid layouts can buy time, despite rule 3.** Two that hang the checker put a stop that was
   due at 1s off to 6s, with `--check-timeout 3s`. By default that's 10 minutes each.
5. **Repeats are all checked, past `--max-time`.** One unchanged file that was announced 200 times
   took 21s, with `--max-time 1s` and a checker that takes 0.1s.
6. **A good layout is rejected for good over a mishap in its check.** That happens if the checker
   leaves a helper running, or prints a lot while the wrapper is suspended past `--check-timeout`.
7. **Edits to the `--save-as` file are overwritten,** with no word, even if there's no later gain.
8. **Without `--save-as`, exit 0 doesn't mean that best.layout is there.** After
   `mv out/best.layout mine.csv` during the run and no later gain, the result line names a missing
   file. If it was overwritten, the line gives the best score for a file that holds something else.
9. **The optimizer doesn't get the wrapper's other open files,** so an argument such as
   `<(zcat plots.gz)` fails with "No such file or directory".
