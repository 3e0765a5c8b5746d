#!/bin/sh
# Runs counts far beyond a classroom's. The program checks each picture as it draws it, and would
# stop if the dots or the outlines touched.
set -eu

expect_count() {
  found=$(grep -c -- "$2" count.svg)
  [ "$found" = "$1" ] || { echo "expected $1 of '$2', but found $found"; exit 1; }
}

"$PROGRAM" 1 1000 --interludes --out count.svg
expect_count 1000 '<circle'
expect_count 1499 'class="scene"'

# 100,003 is prime, and a single ring has the smallest dots of any arrangement.
"$PROGRAM" 100002 100004 --interludes > count.svg
expect_count 100004 '<circle'
expect_count 1 '>100003 is prime<'

# These are the deepest nestings of rings and of pairs near that size, and then a ring of 100,003
# outlined pairs.
for number in 177147 131072 200006; do
  "$PROGRAM" "$number" > count.svg
  expect_count "$number" '<circle'
done
