#!/bin/sh
# Races the built program, $PROGRAM, against an optimizer that rewrites one file as fast as it can,
# then against one whose last words are a flood of announcements, and then gives it a large layout.
set -eu

# A whole layout is one number, 2,000 times.
cat > check <<'END'
#!/bin/sh
exec awk 'NR == 1 { score = $0 } $0 != score { torn = 1 }
  END { if (torn || NR != 2000) exit 1; print score }' "$1"
END
chmod +x check

# One mode truncates the file first, and the other writes over it in place.
for mode in w r+; do
  : > field
  "$PROGRAM" --check ./check --out "out-$mode" --price 1/h python3 -c '
import random, sys, time
for score in range(1000, 2000):
    with open("field", sys.argv[1]) as field:
        for _ in range(4):
            field.write(f"{score}\n" * 500)
            field.flush()
    print("LAYOUT field")
    time.sleep(random.random() * 0.0003)' $mode > printed 2> err

  cmp field "out-$mode/best.layout"
  [ "$(wc -l < "out-$mode/history.csv")" = 1001 ]
  if grep 'the checker exited' err; then
    echo "a half-written layout reached the checker"
    exit 1
  fi
done

# The flood comes in the grace period, and is far more than the terminal holds.
"$PROGRAM" --check cat --out out-flood --price 1/100ms --grace 2m python3 -c '
import os, pathlib, signal
signal.pthread_sigmask(signal.SIG_BLOCK, [signal.SIGTERM])
names = [f"{n:0200}" for n in range(1, 501)]
for name in names:
    pathlib.Path(name).write_text(name)
print("LAYOUT", names[0])
signal.sigwait([signal.SIGTERM])
print("\n".join(f"LAYOUT {name}" for name in names[1:]), end="", flush=True)
os._exit(0)' > printed 2> err

seq 500 | sed 's/.*/&,best,&/' > expected
tail -n +2 out-flood/history.csv | cut -d , -f 1,3,4 | cmp - expected

head -c 50000000 /dev/urandom > large
"$PROGRAM" --check sh --check-arg -c --check-arg 'echo 1' --out out-large --price 1/h \
  echo LAYOUT large > printed 2> err
cmp large out-large/best.layout

"$PROGRAM" --check sh --check-arg -c --check-arg 'echo 1' --out out-saved --price 1/h \
  --watch saved cp large saved > printed 2> err
cmp large out-saved/best.layout

# The large layout also goes to a name of the user's, which is in a watched folder.
"$PROGRAM" --check sh --check-arg -c --check-arg 'echo 1' --out out-named --price 1/h \
  --watch '*.big' --save-as final.big sh -c 'cp large first.big
    until [ -e final.big ]; do sleep 0.05; done' > printed 2> err
cmp large final.big
[ "$(wc -l < out-named/history.csv)" = 2 ]

# It's still open at its announcement, and then something as large is left in the user's file.
"$PROGRAM" --check sh --check-arg -c --check-arg 'echo 1' --out out-open --price 1/h \
  --save-as open.final sh -c 'exec 3>> large; echo LAYOUT large; sleep 0.02; exec 3>&-
    until [ -e open.final ]; do sleep 0.05; done; echo edit 1<> open.final' > printed 2> err
cmp large open.final
grep -q 'open.final was overwritten' err

mkdir scratch
"$PROGRAM" --check sh --check-arg -c --check-arg 'echo 1' --out out-linked --price 1/h \
  --watch link sh -c 'ln -s scratch/far link; cat large > link' > printed 2> err
cmp large out-linked/best.layout

# A checker that's stuck printing costs its own layout, and not the machine's memory.
python3 - <<'END'
import os, resource, subprocess
checker = '[ "$(cat "$0")" = 1 ] || yes | head -c 1000000000; cat "$0"'
optimizer = "echo 2 > two; echo LAYOUT two; echo 1 > one; echo LAYOUT one"
subprocess.run(
    [os.environ["PROGRAM"], "--check", "sh", "--check-arg", "-c", "--check-arg", checker,
     "--out", "out-noisy", "--price", "1/h", "sh", "-c", optimizer],
    check=True, capture_output=True,
)
megabytes = resource.getrusage(resource.RUSAGE_CHILDREN).ru_maxrss // 1024
assert megabytes < 500, f"it used {megabytes} MB"
END
cmp one out-noisy/best.layout
grep -q 'the checker printed too much' out-noisy/history.csv

# One that prints all that it may, on both streams, still passes.
"$PROGRAM" --check sh --check-arg -c --out out-verbose --price 1/h \
  --check-arg 'yes | head -c 100000000 >&2; yes | head -c 99999998; cat "$0"' \
  echo LAYOUT one > printed 2> err
cmp one out-verbose/best.layout
