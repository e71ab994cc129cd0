#!/bin/sh
# Runs README.md's example through the built program, $PROGRAM, and checks each exit code.
set -eu

rowfeed() { "$PROGRAM" "$@"; }

expect_exit() {
  expected_code=$1
  shift
  code=0
  "$@" > /dev/null 2> err || code=$?
  if [ "$code" != "$expected_code" ]; then
    echo "$*: expected exit code $expected_code, but got $code: $(cat err)"
    exit 1
  fi
}

{
  rowfeed init fund
  rowfeed run fund <<'END'
put m1 Ann,41000
move m1
begin
delete m1
rollback
begin
put m1 Ann,43500
put m2 Bo,38000
commit
END
  rowfeed decode fund
  rowfeed feed fund
  rowfeed mirror fund members.txt
  cat members.txt
} > out

diff - out <<'END'
committed 1
committed 2
rolled back
committed 3
decoded through 3
{"transaction":1,"changes":[{"op":"insert","key":"m1","before":null,"after":"Ann,41000"}]}
{"transaction":3,"changes":[{"op":"update","key":"m1","before":"Ann,41000","after":"Ann,43500"},{"op":"insert","key":"m2","before":null,"after":"Bo,38000"}]}
copied through 3
through 3
m1 Ann,43500
m2 Bo,38000
END

expect_exit 1 rowfeed get fund m3
printf 'put m3 \377\n' | expect_exit 1 rowfeed run fund
expect_exit 2 rowfeed feed fund --after x
expect_exit 3 rowfeed init fund
expect_exit 3 rowfeed scan nowhere
echo garbage > fund/decoder/feed
expect_exit 4 rowfeed feed fund
