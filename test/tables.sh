#!/bin/sh
# Runs the largest counts with --groups-of, whose pictures can have a large ring inside a small one.
set -eu

expect_count() {
  expected=$1
  pattern=$2
  shift 2
  timeout 90 "$PROGRAM" "$@" > count.svg
  found=$(grep -c -- "$pattern" count.svg)
  [ "$found" = "$expected" ] || { echo "expected $expected of '$pattern', not $found"; exit 1; }
}

expect_dots() {
  expected=$1
  shift
  timeout 90 "$PROGRAM" "$@" > count.svg
  found=$(grep -o '^<path d="[^"]*"' count.svg | tr -cd M | wc -c)
  [ "$found" = "$expected" ] || { echo "expected $expected dots, not $found"; exit 1; }
}

# The largest pair of rings, the deepest grid of rings, and the longest seven times table.
expect_count 1 '>2 rings of 499979<' 999958 --groups-of 499979
expect_dots 786432 786432 --groups-of 3
expect_count 533 ' rings of 7<' 7 3738 --by 7 --groups-of 7

# This is the slowest jump that we know of.
expect_dots 497920 --numbers 475702,497920 --groups-of 778
