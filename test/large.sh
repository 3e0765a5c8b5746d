#!/bin/sh
# Runs counts far beyond a classroom's. The program checks each picture and each move as it makes
# them, and would stop if one broke a rule.
set -eu

# Every count takes seconds, and would take many minutes if its time went by the square of the dots,
# or by the dots times the pictures. This limit tells those apart, even on a slow machine.
count_seconds=90

# A refusal doesn't wait for the count to be worked out.
refusal_seconds=3

fail() {
  echo "dots $(echo "$arguments" | cut -c 1-80): $1"
  exit 1
}

# Runs the program, and leaves what it prints in count.svg for the `expect_` lines that follow.
run() {
  arguments=$*
  timeout "$count_seconds" "$PROGRAM" "$@" > count.svg || fail "exited with $?"
}

# Counts every dot that's ever shown, once.
expect_dots() {
  found=$(grep -o '^<path d="[^"]*"' count.svg | tr -cd M | wc -c)
  [ "$found" = "$1" ] || fail "expected $1 dots, but found $found"
}

expect_lines() {
  found=$(grep -c -- "$2" count.svg || true)
  [ "$found" = "$1" ] || fail "expected $1 lines with '$2', but found $found"
}

expect_pictures() {
  expect_lines "$1" 'class="scene"'
}

# Like `run`, but the program saves the file itself. Its standard error is left in errors.txt.
run_with_out() {
  run "$@" --out saved.svg 2> errors.txt
  [ ! -s count.svg ] || fail "printed as well as saving"
  mv saved.svg count.svg
}

expect_refusal() {
  arguments=$*
  status=0
  timeout "$refusal_seconds" "$PROGRAM" "$@" > count.svg || status=$?
  [ "$status" = 2 ] || fail "should be refused at once, but exited with $status"
}

large_pictures() {
  # 100,003 is prime, and a single ring has the smallest dots of any arrangement.
  run 100002 100004 --interludes
  expect_dots 100004
  expect_lines 1 '>100003 is prime<'

  # These are the deepest nestings of rings and of pairs near that size, and then a ring of 100,003
  # outlined pairs.
  for number in 177147 131072 200006; do
    run "$number"
    expect_dots "$number"
  done

  # These two have exactly 1,000,000 dots.
  run 1000000
  expect_dots 1000000
  run 500000 --interludes --repeat --pace 1h
  expect_pictures 2

  # The largest prime that's allowed has no interlude to take it over the limit.
  run_with_out 999983 --interludes --repeat
  expect_dots 999983
  grep -q '^dots: warning: .* 999983 ' errors.txt || fail "gave no warning"

  # With --groups-of, a large ring can be inside a small one. These are the largest pair of rings,
  # and the deepest grid of rings.
  run 999958 --groups-of 499979
  expect_lines 1 '>2 rings of 499979<'
  run 786432 --groups-of 3
  expect_dots 786432
}

long_counts() {
  run_with_out 1 1000 --interludes
  expect_dots 1000
  expect_pictures 1499

  # These are the longest of their kinds.
  run 1 1413
  expect_pictures 1413
  run 1413 1
  expect_dots 1413
  run 1 1154 --interludes
  expect_pictures 1730
  run 7 3738 --by 7 --groups-of 7
  expect_lines 533 ' rings of 7<'

  # This is one large picture, and then 50,000 small ones.
  run --numbers "200000$(yes ,1 | head -n 50000 | tr -d '\n')"
  expect_dots 200000
}

far_jumps() {
  run 1 999999 --by 999998
  expect_dots 999999
  run --numbers 999983,4 --interludes
  expect_dots 999983

  # In the first of these, a ring of pairs is shared out through 18 levels of halves. The second is
  # the slowest jump that we know of.
  run --numbers 475702,524288
  expect_dots 524288
  run --numbers 475702,497920 --groups-of 778
  expect_dots 497920
}

refusals() {
  expect_refusal 1 100000
  expect_refusal 1 9223372036854775807 --interludes
  expect_refusal 9223372036854775807 1 --by 2
  expect_refusal --numbers 6,9223372036854775806 --interludes

  # This is a prime that would take many seconds to factor.
  expect_refusal 9223372036854775783
}

# The parts run side by side, each in a folder of its own, to keep this well under a minute.
started=
for part in large_pictures long_counts far_jumps refusals; do
  mkdir -p "$part"
  (cd "$part"; "$part") &
  started="$started $!"
done

status=0
for process in $started; do wait "$process" || status=1; done
exit "$status"
