#!/bin/sh
# A thousand strokes that each have a class of their own give the same animation as without, in
# about as long.
set -eu
. "$(dirname "$0")/timing.sh"

awk 'BEGIN {
  paint = "fill: none; stroke: black"
  print "<svg>" > "plain.svg"
  print "<svg fill=\"none\">" > "classes.svg"
  for (i = 0; i < 1000; i++) {
    d = "M" i * 137 % 601 " " i * i % 599 "l" i % 19 - 9 " " i % 13 - 6
    print "<path d=\"" d "\" style=\"" paint "\"/>" > "plain.svg"
    print "<path d=\"" d "\" class=\"c" i "\"/>" > "classes.svg"
    sheet = sheet ".c" i " { " paint " }\n"
  }
  print "</svg>" > "plain.svg"
  print "<style>" sheet "</style></svg>" > "classes.svg"
}'

plain=$(best_time plain plain.svg)
classes=$(best_time classes classes.svg)
grep -q '1,000 strokes' classes.report
cmp plain.out classes.out
[ "$classes" -le $((3 * plain + 1000)) ] || { echo "$classes ms with classes, $plain without"; exit 1; }
