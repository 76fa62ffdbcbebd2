#!/bin/sh
# Redraws 2,000 scattered strokes, which is far more than an emblem has.
set -eu

awk 'BEGIN {
  for (i = 0; i < 2000; i++) print "M", i * 137 % 601, i * i % 599, "l", i % 19 - 9, i % 13 - 6
}' > scattered.path

"$PROGRAM" scattered.path --zoom 8 -o scattered.svg 2> report
grep -q '2,000 strokes' report
test "$(grep -c "<path id='stroke" scattered.svg)" = 2000

# With the longest hold, the tour is the same, and is painted just before half of the loop is over.
"$PROGRAM" scattered.path --zoom 8 --paint --hold 10s -o held.svg 2> held_report
test "$(sed 's/ of hops.*//' held_report)" = "$(sed 's/ of hops.*//' report)"
grep -q "values='hidden;visible' keyTimes='0;0\.49" held.svg
