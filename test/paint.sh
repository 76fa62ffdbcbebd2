#!/bin/sh
# A thousand colored shapes get the same report with paint as without, in about as long.
set -eu
. "$(dirname "$0")/timing.sh"

awk 'BEGIN {
  print "<svg>"
  for (i = 0; i < 1000; i++) {
    d = "M" i * 137 % 601 " " i * i % 599 "l" i % 19 - 9 " " i % 13 - 6
    print "<path d=\"" d "\" fill=\"gold\" stroke=\"hsl(" i " 80% 40%)\" stroke-width=\"" i % 9 + 1 "\"/>"
  }
  print "</svg>"
}' > picture.svg

plain=$(best_time plain picture.svg --zoom 8)
painted=$(best_time painted picture.svg --zoom 8 --paint)
cmp plain.report painted.report
test "$(grep -c "<path id='shape" painted.out)" = 1000
[ "$painted" -le $((2 * plain + 1000)) ] || { echo "$painted ms with paint, $plain without"; exit 1; }
