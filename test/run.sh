#!/bin/sh
# Runs the built program, $PROGRAM, with real processes and files. It starts in an empty folder.
set -eu

# The checker takes a layout's first line as its score. It's lax, so it would pass half a layout.
printf '#!/bin/sh\nhead -n 1 "$1"\n' > check
chmod +x check

# The optimizers below read this, and give their layouts' files names of one letter.
cp "$(dirname "$0")/helpers.sh" .
. ./helpers.sh

fail() {
  echo "$title: $1"
  cat err
  exit 1
}

begin() {
  title=$1
  rm -rf out ? field* pids
}

# Runs the wrapper, and checks its exit code.
expect_exit() {
  expected_code=$1
  shift
  code=0
  "$PROGRAM" --check ./check --out out "$@" > printed 2> err || code=$?
  [ "$code" = "$expected_code" ] || fail "expected exit code $expected_code, but got $code"
}

expect_best() {
  put expected "$1"
  cmp -s expected out/best.layout || fail "expected $1, but got $(cat out/best.layout)"
}

expect_text() {
  grep -qF -- "$2" "$1" || fail "expected '$2' in $1, but got: $(cat "$1")"
}

# Expects that these are all of the lines about how the optimizer itself ended.
expect_ending() {
  said=$(grep -E 'the optimizer (failed|was killed|exited)' err || true)
  [ "$said" = "$1" ] || fail "expected '$1', but it said '$said'"
}

begin "the best is delivered, with a history and the optimizer's output"
expect_exit 0 --price 1/h sh -c '. ./helpers.sh
  echo hello; offer a 1; offer b 7; offer c x; offer d 7.0'
expect_best 7
expect_text out/history.csv ',best,7,6,b,'
expect_text out/optimizer.log hello
[ "$(ls out | xargs)" = 'best.layout history.csv optimizer.log' ] || fail "it left $(ls out)"

title="an earlier result is never overwritten"
expect_exit 2 --price 1/h sh -c '. ./helpers.sh; offer a 9'
expect_best 7

begin "the log is byte for byte what the optimizer printed"
python3 -c 'import sys; sys.stdout.buffer.write(bytes(range(256)) * 64 + b"\r\n\n")' > every-byte
expect_exit 1 --price 1/h cat every-byte
cmp every-byte out/optimizer.log || fail "it differs"

begin "a missing program is reported before anything is made"
expect_exit 2 --price 1/h ./missing
expect_exit 2 --price 1/h --check ./missing true
[ ! -e out ] || fail "it made the folder"

begin "a file that isn't a program can't be the optimizer, and ends the run as the checker"
printf '\0\0\0\0' > not-a-program
chmod +x not-a-program
expect_exit 2 --price 1/h ./not-a-program
expect_exit 3 --price 1/h --check ./not-a-program sh -c '. ./helpers.sh; offer a 1; sleep 60'
[ ! -e out/best.layout ] || fail "it delivered a layout that wasn't checked"

printf '#!/missing/interpreter\n' > no-interpreter
printf '#!/bin/sh\r\n' > from-windows
printf '#!/bin/sh\n' > not-executable
chmod +x no-interpreter from-windows
for optimizer in missing not-a-program no-interpreter from-windows not-executable .; do
  for prepare in true 'mkdir out'; do
    begin "a run that couldn't start can be tried again in its folder: $prepare; ./$optimizer"
    $prepare
    expect_exit 2 --price 1/h "./$optimizer"
    expect_exit 0 --price 1/h sh -c '. ./helpers.sh; offer a 1'
  done
done

begin "the copies are the user's alone"
expect_exit 0 --price 1/h sh -c '. ./helpers.sh; offer a 1; stat -c %a out/copies > mode'
expect_text mode 700

begin "the optimizer reads nothing, and its errors are shown but announce nothing"
echo 'LAYOUT a' | expect_exit 0 --price 1/h sh -c '. ./helpers.sh; offer a 1
  cat; offer b 9 >&2'
expect_text err 'LAYOUT b'
[ "$(wc -l < out/history.csv)" = 2 ] || fail "it heard $(cat out/history.csv)"

begin "the optimizer's errors and the progress lines can share a file"
expect_exit 0 --price 1/h sh -c '. ./helpers.sh; echo one >&2; offer a 1
  until grep -q scores err; do sleep 0.05; done; echo two >&2; offer b 1; offer c 2'
printf '%s\n' one 'layout 1 scores 1' two 'layout 3 scores 2, a gain of 1' > expected
cmp expected err || fail "it differs"

begin "an optimizer that crashes is reported, and its best layout is delivered"
expect_exit 3 --price 1/h sh -c '. ./helpers.sh; offer a 1; kill -9 $$'
expect_best 1
expect_text err 'the optimizer was killed by signal 9'

begin "a full disk under standard output is reported as a disk failure, after the delivery"
code=0
"$PROGRAM" --check ./check --out out --price 1/h sh -c '. ./helpers.sh; offer a 1; offer b 2' \
  > /dev/full 2> err || code=$?
[ "$code" = 3 ] || fail "expected exit code 3, but got $code"
expect_best 2
expect_text err "the best layout was saved, but that couldn't be printed"

begin "a full disk under the progress lines costs nothing else"
"$PROGRAM" --check ./check --out out --price 1/h sh -c '. ./helpers.sh; offer a 1; offer b 2' \
  > printed 2> /dev/full || fail "it exited with $?"
expect_best 2

begin "a file that's still open is refused, and so is a pipe"
expect_exit 0 --price 1/h sh -c '. ./helpers.sh; offer a 1
  exec 3> field-open; echo 99 >&3; echo "LAYOUT field-open"
  mkfifo field-pipe; echo "LAYOUT field-pipe"
  until grep -q field-pipe out/history.csv; do sleep 0.05; done'
expect_best 1
expect_text out/history.csv 'it was still being written'

begin "an optimizer needn't flush its output"
expect_exit 0 --price 1/h env -u PYTHONUNBUFFERED python3 -c '
import os, pathlib
pathlib.Path("field").write_text("4\nend\n")
print("LAYOUT field")
os._exit(0)'
expect_best 4

expect_nothing_running() {
  [ -s pids ] || fail "nothing was started"
  for pid in $(cat pids); do
    ! kill -0 "$pid" 2> /dev/null || fail "process $pid is still running"
  done
}

# It announces one layout, and a better one a little after the signal that it's given, or SIGTERM.
cat > polite.sh <<'END'
. ./helpers.sh
echo $$ >> pids
trap 'sleep 0.3; offer b 2; exit' "${1:-TERM}"
offer a 1
while :; do sleep 0.05; done
END

for signal in term hup usr1 usr2 int; do
  begin "a last answer counts after $signal, though the script that launched it has died"
  expect_exit 0 --price 1/200ms --signal $signal \
    sh -c 'sh polite.sh "$0"; echo unreached' "$(echo $signal | tr a-z A-Z)"
  expect_best 2
  expect_nothing_running
done

begin "whatever ignores the signal or has left the group is killed"
expect_exit 0 --price 1/200ms --grace 300ms sh -c '. ./helpers.sh; trap "" TERM
  setsid sleep 60 & echo $! $$ > pids; offer a 1; sleep 60; offer b 2'
expect_best 1
expect_text err 'was killed'
expect_nothing_running

begin "what an optimizer leaves behind gets the grace period, and is then killed"
expect_exit 0 --price 1/h --grace 2s sh -c '. ./helpers.sh; offer a 1
  (sleep 0.2; offer b 2; sleep 60; offer c 3) & echo $! > pids'
expect_best 2
expect_nothing_running

begin "the kill is reported, though the script that launched the optimizer died at the signal"
expect_exit 0 --price 1/200ms --grace 300ms sh -c '. ./helpers.sh
  (trap "" TERM; offer a 1; sleep 60); echo unreached'
expect_text err "didn't stop in time"

# A script launches a worker that ignores the signal, and that either ends in time or doesn't.
for script in 'wait' 'trap "" TERM; wait' 'trap "kill -9 $$" TERM; wait' \
  'trap "exit 9" TERM; wait' 'exit'; do
  [ "$script" = exit ] && price=1/h || price=1/300ms
  for kills in 0 1; do
    [ $kills = 0 ] && lasts=0.6 grace=1m || lasts=60 grace=500ms
    begin "a kill is reported if there was one, and only then: ${lasts}s under '$script'"
    expect_exit 0 --price $price --grace $grace \
      sh -c ". ./helpers.sh; (trap '' TERM; offer a 1; sleep $lasts) & $script"
    [ "$(grep -c 'was killed$' err)" = $kills ] || fail "expected $kills such lines"
    ! grep -q 'held open' err || fail "no outside process held the output"
    case $script in
      *'kill -9'*) expect_ending 'while stopping, the optimizer was killed by signal 9' ;;
      *'exit 9'*) expect_ending 'while stopping, the optimizer exited with code 9' ;;
      *) expect_ending '' ;;
    esac
  done
done

begin "a crash is reported, though a worker lingers until the stop"
expect_exit 3 --price 0/1s --grace 3s sh -c '. ./helpers.sh; sleep 8 & offer a 5; exit 7'
expect_text printed 'out/best.layout: layout 1, which scores 5'
expect_text err 'the optimizer failed with exit code 7'

# The optimizer runs the first argument. Its worker offers a layout once it's gone, and then ends,
# or is stopped for each reason, or is killed with or without having been asked to stop.
expect_own_ending() {
  for case in '1/h:exit' '1/200ms:sleep 60' '1/h --max-time 1s:sleep 60' '1/h --grace 1s:sleep 60' \
    '1/200ms --grace 1s:trap "" TERM; sleep 60'; do
    begin "a worker doesn't change what's said of '$1': $case"
    mkfifo field-alive
    expect_exit "$2" --price ${case%%:*} sh -c ". ./helpers.sh
      (cat field-alive; offer a 1; ${case#*:}) & exec 3> field-alive; $1"
    expect_best 1
    expect_ending "$3"
  done
}

expect_own_ending 'exit 0' 0 ''
expect_own_ending 'exit 143' 3 'the optimizer failed with exit code 143'
expect_own_ending 'kill $$' 3 'the optimizer was killed by signal 15'
expect_own_ending 'kill -9 $$' 3 'the optimizer was killed by signal 9'

# The optimizer runs the first argument when it's asked to stop.
expect_crash_while_stopping() {
  begin "a crash while stopping is mentioned, and changes nothing else: $1"
  expect_exit 0 --price 0/500ms sh -c ". ./helpers.sh; ulimit -c 0; trap '$1' TERM; offer a 5
    while :; do sleep 0.05; done"
  expect_text printed 'out/best.layout: layout 1, which scores 5'
  expect_ending "while stopping, the optimizer $2"
}

expect_crash_while_stopping 'kill -SEGV $$' 'was killed by signal 11'
expect_crash_while_stopping 'exit 9' 'exited with code 9'

begin "an optimizer that closes its output is still stopped"
expect_exit 0 --price 1/200ms sh -c '. ./helpers.sh; offer a 1; exec sleep 600 >&-'
expect_text err "aren't worth the wait"

# Offers two layouts. The checker scores both, and then runs the given commands on the better one.
# A third argument is its time limit.
expect_rejected() {
  begin "a layout is rejected if the checker $1"
  printf '#!/bin/sh\nhead -n 1 "$1"\ngrep -qx 1 "$1" || { %s; }\n' "$2" > odd-check
  chmod +x odd-check
  expect_exit 0 --check ./odd-check --check-timeout "${3:-1m}" --price 1/h \
    sh -c '. ./helpers.sh; offer a 1; offer b 2'
  expect_best 1
  expect_text err "layout 2 is rejected: the checker $1"
}

expect_rejected 'was killed' 'kill -9 $$'
expect_rejected 'removed the copy' 'rm "$1"'
expect_rejected 'changed the copy' 'printf "3\nend\n" > "$1"'
expect_rejected 'changed the copy' 'rm "$1"; mkdir "$1"'
expect_rejected 'left a process running' 'setsid sleep 60 & echo $! > pids'
expect_nothing_running
expect_rejected 'took too long' 'trap "" TERM; sleep 60 & echo $! $$ > pids; wait' 3s
expect_nothing_running

for replacement in 'mkdir $0' 'mkdir -p $0/plots' 'mkfifo $0' 'ln -s $0 $0' 'ln -s ${0##*/} $0' \
  'ln -s /dev/zero $0' 'ln -s "$PWD" $0' 'ln -s gone $0' 'ln -s 3/plots $0' 'truncate -s 100G $0' \
  'printf "8\nend\n" > $0; chmod 0 $0'; do
  for checker_code in 0 1; do
    begin "whatever takes a copy's place costs only that layout: $replacement; exit $checker_code"
    expect_exit 0 --check sh --check-arg -c --check-arg "score=\$(head -n 1 \$0); echo \$score
      [ \$score != 9 ] || { rm \$0; $replacement; exit $checker_code; }" \
      --price 1/h sh -c '. ./helpers.sh; offer a 1; offer b 9; offer c 2'
    expect_best 2
    [ -e b ] && [ ! -e out/copies ] || fail "it left $(ls . out)"
  done
done

begin "a checker may use Python's multiprocessing, whose helper outlives it by a moment"
cat > pool-check.py <<'END'
import multiprocessing, pathlib, sys
if __name__ == "__main__":
    with multiprocessing.get_context("spawn").Pool(1) as pool:
        print(pool.apply(int, [pathlib.Path(sys.argv[1]).read_text().split()[0]]))
END
expect_exit 0 --check python3 --check-arg pool-check.py --price 1/h \
  sh -c '. ./helpers.sh; offer a 1'
expect_best 1

for session in '' setsid; do
  for streams in '' '> /dev/null' '2> /dev/null' '> /dev/null 2>&1'; do
    helper="$session sleep 0.2 $streams"
    begin "a helper that soon ends doesn't cost a layout: $helper"
    expect_exit 0 --check sh --check-arg -c --price 1/h \
      --check-arg "head -n 1 \$0; $helper & echo \$! > pids" sh -c '. ./helpers.sh; offer a 1'
    expect_best 1
    expect_nothing_running
  done
done

wait_until() {
  tries=0
  until "$@"; do
    tries=$((tries + 1))
    [ $tries -lt 600 ] || fail "gave up waiting for: $*"
    sleep 0.05
  done
}

# Starts the wrapper on polite.sh, and signals it once the first layout has been delivered.
interrupt_with() {
  "$PROGRAM" --check ./check --out out --price 1/h sh polite.sh > printed 2> err &
  wait_until test -e out/best.layout
  kill "-$1" $!
  wait $! 2> /dev/null || true
}

begin "SIGTERM to the wrapper still gets the last answer"
interrupt_with TERM
expect_best 2
expect_text printed 'layout 2, which scores 2'
expect_nothing_running

is_gone() { ! kill -0 "$1" 2> /dev/null; }

begin "killing the wrapper kills the optimizer, and leaves the best so far"
interrupt_with KILL
wait_until is_gone "$(cat pids)"
expect_best 1
