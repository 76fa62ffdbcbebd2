#!/bin/sh
# The animation is never saved over the picture, however either is named. This is a script because
# the simulated machine doesn't redirect from a file.
set -eu

echo 'M0 0H10 M5 2V10' > original
failed=0
for given in 'picture' 'soft' '< picture' '- < picture' '< hard' '/dev/stdin < picture'; do
  for out in picture ./picture soft hard twin new; do
    rm -f picture soft hard twin new
    cp original picture
    cp original twin
    ln -s picture soft
    ln picture hard

    code=0
    eval "\"\$PROGRAM\" -o $out $given" 2> err || code=$?
    case $out in
      twin | new) [ $code = 0 ] && grep -q '2 strokes' err && grep -q '</svg>' $out ;;
      *) [ $code = 2 ] && grep -q 'would overwrite' err && cmp -s original $out ;;
    esac && cmp -s original picture || { echo "-o $out $given: exit code $code"; failed=1; }
  done
done

exit $failed
