#!/bin/sh
# A thousand colored shapes get the same report with paint as without, in about as long.
set -eu

awk 'BEGIN {
  print "<svg>"
  for (i = 0; i < 1000; i++) {
    d = "M" i * 137 % 601 " " i * i % 599 "l" i % 19 - 9 " " i % 13 - 6
    print "<path d=\"" d "\" fill=\"gold\" stroke=\"hsl(" i " 80% 40%)\" stroke-width=\"" i % 9 + 1 "\"/>"
  }
  print "</svg>"
}' > picture.svg

# Prints the least of three runs' times in milliseconds, since other tests share the machine.
best_time() {
  name=$1
  shift
  for _ in 1 2 3; do
    start=$(date +%s%N)
    "$PROGRAM" picture.svg --zoom 8 -o "$name.svg" "$@" 2> "$name.report"
    echo $((($(date +%s%N) - start) / 1000000))
  done | sort -n | head -n 1
}

plain=$(best_time plain)
painted=$(best_time painted --paint)
cmp plain.report painted.report
test "$(grep -c "<path id='shape" painted.svg)" = 1000
[ "$painted" -le $((2 * plain + 1000)) ] || { echo "$painted ms with paint, $plain without"; exit 1; }
