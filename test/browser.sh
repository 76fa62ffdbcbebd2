#!/bin/sh
# Plays animations in Chromium, since the tests' own player can be wrong about what a browser shows.
set -eu

# It only opens this script's own files, and its sandbox won't start for root.
browse() {
  timeout 60 chromium --headless --no-sandbox --disable-gpu --user-data-dir="$PWD/profile" \
    --virtual-time-budget=100 "$@" 2> log
}

screenshot() { browse --window-size=500,500 --screenshot="$1.png" "$1.svg"; }

echo "<svg xmlns='http://www.w3.org/2000/svg'><circle r='9999' fill='#ffc857'/></svg>" > ink.svg
if ! screenshot ink || [ ! -s ink.png ]; then
  echo "Chromium doesn't run here" > "$SKIP_FILE"
  exit 0
fi

# Prints the animation on standard input, paused, with a script that runs once its clock has begun.
with_script() {
  sed '$d'
  echo "<script>addEventListener('load', () => setTimeout(() => {
    const svg = document.documentElement
    svg.pauseAnimations()
    $1
  }))</script></svg>"
}

# Late in the loop, a close look at a dot of a division sign shows nothing but ink.
for tolerance in 1 0.001; do
  echo 'M-300 0H300 M0 180Z M0 -180Z' | "$PROGRAM" -t $tolerance | with_script "
    svg.setCurrentTime(19.9)
    svg.setAttribute('viewBox', '-0.25 179.75 0.5 0.5')" > dot.svg
  screenshot dot
  cmp -s dot.png ink.png || { echo "the dot has no ink at -t $tolerance"; exit 1; }
done

# Chromium's own arithmetic keeps the pen at the center of the lens, on a chain that's too long for
# all of its circles to show. The distance is in the picture's pixels.
echo 'M0 0 300 7 0 90 280 250 9 300 M150 320h40' | "$PROGRAM" -t 0.05 --zoom 10 | with_script "
  const pen = document.getElementById('pen'), slide = document.getElementById('zoom').firstChild
  const places = new Set()
  let worst = 0
  for (let time = 0; time &lt; 41; time += 0.37) {
    svg.setCurrentTime(time)
    const toPicture = svg.getScreenCTM().inverse().multiply(pen.getScreenCTM())
    const tip = pen.getPointAtLength(0).matrixTransform(toPicture)
    const {e, f} = slide.transform.animVal[0].matrix
    worst = Math.max(worst, Math.hypot(tip.x + e, tip.y + f))
    places.add(tip.x)
  }
  svg.setAttribute('data-pen', places.size > 100 ? worst.toFixed(3) : 'still')" > lens.svg
off_center=$(browse --dump-dom lens.svg | grep -o 'data-pen="[^"]*"')
case $off_center in
  'data-pen="0.0'*) ;;
  *) echo "the pen leaves the center of the lens: $off_center"; exit 1 ;;
esac
