#!/bin/sh
# Checks whole files, byte for byte, by the start of their SHA-256.
set -eu

expect_hash() {
  expected=$1
  shift
  "$PROGRAM" "$@" > count.svg
  found=$(sha256sum count.svg | cut -c 1-16)
  [ "$found" = "$expected" ] || { echo "the SVG of '$*' has changed"; exit 1; }
}

# These are from the program as it was when it could only count up by ones.
expect_hash fdcf98e5b40aad2a 1
expect_hash 08dc298baac3eb83 360
expect_hash bcdbeebba233bfa9 1 300
expect_hash 696b7a729f55bb19 1 300 --interludes
expect_hash 8a6b5e695a0d7a6e 12 40 --interludes --pace 2.5s --repeat
expect_hash 13a7fef817a40407 1858 1868
expect_hash 65b5ee99a4a54d08 20013 20015 --interludes

# These are from the program as it was before --groups-of.
expect_hash 90d5b136375a33e5 7 84 --by 7
expect_hash 93321649ceb28ebf 200 1 --interludes
expect_hash 683102b0d3870f3d --numbers 6,24,12,8,15,12

# These are from the files that the owner gave.
expect_hash 1ed23b9f499467ae --numbers "3, 4" --interludes
expect_hash 7c4595d6104a474b 5 9223372036854775807 --by 9223372036854775807
expect_hash 5c63ff49f91f86b0 15 --groups-of 3
expect_hash 1ed23b9f499467ae --numbers 3,4 --interludes --groups-of 3
expect_hash 8052a646c9c210ac 6 --groups-of 9223372036854775783
