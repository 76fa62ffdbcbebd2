#!/bin/sh
# Plays animations in Chromium, since the tests' own player can be wrong about what a browser shows.
set -eu

# It only opens this script's own files, and its sandbox won't start for root.
browse() {
  timeout 60 chromium --headless --no-sandbox --disable-gpu --user-data-dir="$PWD/profile" "$@" 2> log
}

screenshot() { browse --window-size=500,500 --screenshot="$1.png" "$1.svg"; }

echo "<svg xmlns='http://www.w3.org/2000/svg'><circle r='9999' fill='#ffc857'/></svg>" > ink.svg
if ! screenshot ink || [ ! -s ink.png ]; then
  echo "Chromium doesn't run here" > "$SKIP_FILE"
  exit 0
fi

# Prints the animation on standard input, paused, with a script that runs once it has loaded.
with_script() {
  sed '$d'
  echo "<script>addEventListener('load', () => {
    const svg = document.documentElement
    svg.pauseAnimations()
    $1
  })</script></svg>"
}

# Late in the loop, a close look at a dot of a division sign shows nothing but ink.
for tolerance in 1 0.001; do
  echo 'M-300 0H300 M0 180Z M0 -180Z' | "$PROGRAM" -t $tolerance | with_script "
    svg.setCurrentTime(19.9)
    svg.setAttribute('viewBox', '-0.25 179.75 0.5 0.5')" > dot.svg
  screenshot dot
  cmp -s dot.png ink.png || { echo "the dot has no ink at -t $tolerance"; exit 1; }
done
