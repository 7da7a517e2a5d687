#!/bin/sh
# Runs the built program, $PROGRAM, with optimizers that announce faster than their checker checks.
set -eu
helpers=$(cat "$(dirname "$0")/helpers.sh")

# Takes a check's seconds, the options, the optimizer, and the expected result and progress line.
# Each run should take about five seconds. The count of checks says so on a busy machine too.
expect_run() {
  cd "$(mktemp -d -p .)"
  printf 'sleep %s\nhead -n 1 "$1"\n' "$1" > check.sh
  code=0
  "$PROGRAM" --check sh --check-arg check.sh --out out $2 sh -c "$helpers; $3" \
    > printed 2> err || code=$?
  checks=$(tail -n +2 out/history.csv | wc -l)
  [ $code = 0 ] && [ "$(cat printed)" = "out/best.layout: $4" ] && grep -q "$5" err \
    && [ "$checks" -le 35 ] && return
  echo "$2: exit code $code after $checks checks"
  cat printed err
  exit 1
}

runs=
start_run() {
  expect_run "$@" &
  runs="$runs $!"
}

repeats='n=0
  while :; do n=$((n + 1)); offer f$n 5; sleep 0.02; done'
start_run 0.3 '--price 0/1h --max-time 1s' "$repeats" 'layout 1, which scores 5' 'time is up'
start_run 0.2 '--price 0/300ms' "$repeats" 'layout 1, which scores 5' 'worth the wait'

# The pause is longer than the window.
start_run 0.2 '--price 0/1s' '
  for n in $(seq 16); do offer f$n $n; sleep 0.02; done
  while :; do sleep 0.05; done' 'layout 16, which scores 16' 'worth the wait'

# It's asked to stop while it's paused, and the backlog outlasts the grace period.
start_run 0.3 '--price 0/1h --max-time 1s --grace 1s' '
  trap "offer last 99; exit 0" TERM
  for n in $(seq 12); do offer f$n $n; done > lines
  cat lines
  while :; do sleep 0.05; done' 'layout 13, which scores 99' 'time is up'

# The backlog builds up in the grace period.
start_run 0.2 '--price 0/300ms --grace 1500ms' '
  finish() {
    for n in $(seq 2 20); do offer f$n $n; sleep 0.01; done
    exit 0
  }
  trap finish TERM
  offer f1 1
  while :; do sleep 0.05; done' 'layout 20, which scores 20' 'worth the wait'

failed=0
for run in $runs; do wait "$run" || failed=1; done
exit $failed
