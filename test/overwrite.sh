#!/bin/sh
# The animation is never saved over the picture. The simulated machine can't redirect from a file.
set -eu

echo 'M0 0H10 M5 2V10' > original
cp original picture
"$PROGRAM" -o picture < picture || true
cmp original picture
