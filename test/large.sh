#!/bin/sh
# Takes 200,000 members and one 30 MB row through every command, and compares with awk's table.
set -eu
export LC_ALL=C

rowfeed() { "$PROGRAM" "$@"; }

awk 'BEGIN {
  srand(1)
  padding = sprintf("%400s", ""); gsub(/ /, "x", padding)
  print "begin"
  for (i = 0; i < 200000; i++) print "put m" i, i substr(padding, 1, 100 + i % 100)
  print "commit"
  for (batch = 0; batch < 100; batch++) {
    print "begin"
    for (i = 0; i < 1000; i++) {
      key = "m" int(rand() * 200000)
      if (i % 3 == 0) print "put", key, batch substr(padding, 1, int(rand() * 400))
      else print (i % 3 == 1 ? "move" : "delete"), key
    }
    print "commit"
  }
}' > script
{ printf 'put big '; head -c 30000000 /dev/zero | tr '\0' z; echo; } > big

rowfeed init fund
cat script big | rowfeed run fund > /dev/null
printf 'move big\ntidy\n' | rowfeed run fund > /dev/null
[ "$(rowfeed decode fund)" = "decoded through 104" ]
[ "$(rowfeed feed fund | wc -l)" -eq 102 ]
[ "$(rowfeed feed fund --after 102 | wc -c)" -eq 0 ]

# A consumer that stopped after the first line, or the last, resumes with that line's mark.
rowfeed feed fund --marks > marked
mark_of() { sed -n "$1p" marked | tail -c 19 | cut -c 1-16; }
rowfeed feed fund --after 1 --mark "$(mark_of 1)" > resumed
tail -n +2 marked | cmp - resumed
rowfeed feed fund --after 104 --mark "$(mark_of 102)" > resumed
[ ! -s resumed ]

# README.md's loop gets every line once. The first transaction is over the limit, and comes alone.
load() { cat "$1" >> loaded; grep -o '{"op":' "$1" | wc -l >> counts; }
python3 "$(dirname "$0")/readme.py" "**To take a portion at a time,**" sh > loop
. ./loop
cmp marked loaded
awk 'NR == 1 ? $1 != 200000 : $1 > 10000 { exit 1 }' counts

awk '$1 == "put" { rows[$2] = $3 } $1 == "delete" { delete rows[$2] }
  END { for (key in rows) print key, rows[key] }' script | sort > members
cut -c 5- big | cat - members > expected
rowfeed scan fund | cmp - expected
rowfeed mirror fund copy > /dev/null
tail -n +2 copy | cmp - expected
[ "$(rowfeed get fund big | wc -c)" -eq 30000001 ]

# The log that's left is no more than about the size of the pages.
rowfeed status fund > /dev/null
[ "$(cat fund/log/* | wc -c)" -le "$(($(wc -c < fund/store/pages) * 2))" ]

# A trim gives the space back, and leaves the snapshots, the lines that are kept and a new copy alone.
rowfeed snapshot fund | tail -n +2 | cmp - expected
rowfeed snapshot fund --as-of 101 > valuation
{ echo "through 101 mark $(mark_of 101)"; cat members; } | cmp - valuation
rowfeed ack fund payroll 50 "$(mark_of 50)" > /dev/null
[ "$(rowfeed trim fund 104)" = "$(printf 'trimmed through 50\nheld by payroll at 50')" ]
rowfeed feed fund --after 50 --mark "$(mark_of 50)" > resumed
tail -n +51 marked | cmp - resumed
rowfeed snapshot fund --as-of 101 | cmp - valuation
rowfeed mirror fund new --ack payroll > /dev/null
cmp copy new
[ "$(rowfeed trim fund 104)" = "trimmed through 102" ]
[ "$(cat fund/decoder/feed* | wc -c)" -le 100 ]
