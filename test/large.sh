#!/bin/sh
# Runs counts far beyond a classroom's. The program checks each picture as it draws it, and would
# stop if the dots or the outlines touched.
set -eu

expect_count() {
  found=$(grep -c -- "$2" count.svg)
  [ "$found" = "$1" ] || { echo "expected $1 of '$2', but found $found"; exit 1; }
}

expect_dots() {
  found=$(grep -o '^<path d="[^"]*"' count.svg | tr -cd M | wc -c)
  [ "$found" = "$1" ] || { echo "expected $1 dots, but found $found"; exit 1; }
}

"$PROGRAM" 1 1000 --interludes --out count.svg
expect_dots 1000
expect_count 1499 'class="scene"'

# 100,003 is prime, and a single ring has the smallest dots of any arrangement.
"$PROGRAM" 100002 100004 --interludes > count.svg
expect_dots 100004
expect_count 1 '>100003 is prime<'

# These are the deepest nestings of rings and of pairs near that size, and then a ring of 100,003
# outlined pairs.
for number in 177147 131072 200006; do
  "$PROGRAM" "$number" > count.svg
  expect_dots "$number"
done

# These are the largest counts of their kinds. The first two have exactly 1,000,000 dots.
"$PROGRAM" 1000000 > count.svg
expect_dots 1000000
"$PROGRAM" 500000 --interludes --repeat --pace 1h > count.svg
expect_count 2 'class="scene"'
"$PROGRAM" 1 1413 > count.svg
expect_count 1413 'class="scene"'
"$PROGRAM" 1 1154 --interludes > count.svg
expect_count 1730 'class="scene"'

# The largest prime that's allowed has no interlude to take it over the limit.
"$PROGRAM" 999983 --interludes --repeat --out count.svg > printed.txt 2> warning.txt
expect_dots 999983
[ ! -s printed.txt ]
grep '^dots: warning: .* 999983 ' warning.txt

# A refusal doesn't wait for the count to be worked out. The last of these is a prime that would
# take many seconds to factor.
for arguments in "1 100000" "1 9223372036854775807 --interludes" 9223372036854775783; do
  status=0
  timeout 3 "$PROGRAM" $arguments > count.svg || status=$?
  [ "$status" = 2 ] || { echo "$arguments should be refused at once, but gave $status"; exit 1; }
done
