#!/bin/sh
# Runs README.md's examples through the built program, $PROGRAM, and checks each exit code.
set -eu

rowfeed() { "$PROGRAM" "$@"; }
example() { python3 "$(dirname "$0")/readme.py" "$@"; }

expect_exit() {
  expected_code=$1
  shift
  code=0
  "$@" > /dev/null 2> err || code=$?
  if [ "$code" != "$expected_code" ]; then
    echo "$*: expected exit code $expected_code, but got $code: $(cat err)"
    exit 1
  fi
}

for heading in "## An example" "## Marks"; do
  example "$heading" sh > commands
  . ./commands > out
  example "$heading" text | diff - out
done

expect_exit 1 rowfeed get fund m3
printf 'put m3 \377\n' | expect_exit 1 rowfeed run fund
expect_exit 2 rowfeed feed fund --after x
expect_exit 3 rowfeed init fund
expect_exit 3 rowfeed scan nowhere
echo garbage > fund/decoder/feed
expect_exit 4 rowfeed feed fund
