#!/bin/sh
# A closed outline of many curves around many small strokes takes about as long as an open one.
set -eu

# Prints a scalloped rim with this many of its 5,000 curves.
rim() {
  awk -v curves="$1" 'BEGIN {
    for (i = 0; i <= 2 * curves; i++) {
      a = atan2(0, -1) * (i % 10000) / 5000
      r = 290 + 10 * sin(40 * a)
      printf "%s%.3f,%.3f ", i == 0 ? "M" : i == 1 ? "Q" : "", r * cos(a), r * sin(a)
    }
  }'
}

# Prints 1,000 copies of a small shape, on a spiral with this spacing.
scatter() {
  awk -v shape="$1" -v spacing="$2" 'BEGIN {
    for (i = 0; i < 1000; i++) {
      r = spacing * sqrt(i)
      printf "M%.2f,%.2f%s\n", r * cos(2.4 * i), r * sin(2.4 * i), shape
    }
  }'
}

square='h3v3h-3z'

# Other tests share the machine, so the limit is generous, and is set by the open rim's time.
{ rim 4999; scatter "$square" 8.5; } > open.path
start=$(date +%s)
"$PROGRAM" open.path -o out.svg 2> report
limit=$((4 * ($(date +%s) - start) + 10))

# Takes a name for the picture on standard input, a part of its report, and any options.
expect_quick() {
  name=$1 expected=$2
  shift 2
  timeout $limit "$PROGRAM" -o out.svg "$@" 2> report || { echo "$name: failed or over $limit s"; exit 1; }
  grep -qF "$expected" report || { echo "$name: $(cat report)"; exit 1; }
}

{ rim 5000; scatter "$square" 8.5; } | expect_quick 'squares' '1,001 strokes, 14093 px of hops'

# The same goes wherever the rim stands in the file, and whatever is inside it. A coarse tolerance
# leaves mostly the tour to be timed.
circle='a1.5 1.5 0 0 1 3 0a1.5 1.5 0 0 1-3 0z'
{ scatter "$circle" 8.5; rim 5000; } | expect_quick 'circles' '14530 px of hops' -t 9

# From near the center, much of the rim is about equally far.
{ rim 5000; scatter 'h3' 1; } | expect_quick 'huddled dashes' '1492 px of hops' -t 9
