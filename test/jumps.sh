#!/bin/sh
# Runs the farthest jumps and the longest lists. Each takes seconds, and would take many minutes if
# its time went by the square of the dots, or by the dots times the pictures.
set -eu

expect_dots() {
  expected=$1
  shift
  timeout 90 "$PROGRAM" "$@" > count.svg
  found=$(grep -o '^<path d="[^"]*"' count.svg | tr -cd M | wc -c)
  [ "$found" = "$expected" ] || { echo "expected $expected dots, but found $found"; exit 1; }
}

expect_dots 999999 1 999999 --by 999998
expect_dots 999983 --numbers 999983,4 --interludes
expect_dots 1413 1413 1

# This is among the slowest. A ring of pairs is shared out through 18 levels of halves.
expect_dots 524288 --numbers 475702,524288

# One large picture, and then 50,000 small ones.
expect_dots 200000 --numbers "200000$(yes ,1 | head -n 50000 | tr -d '\n')"

for arguments in "9223372036854775807 1 --by 2" "--numbers 6,9223372036854775806 --interludes"; do
  status=0
  timeout 3 "$PROGRAM" $arguments > count.svg || status=$?
  [ "$status" = 2 ] || { echo "$arguments should be refused at once, but gave $status"; exit 1; }
done
