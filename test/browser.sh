#!/bin/sh
# Plays animations in Chromium, since the tests' own player can be wrong about what a browser shows.
set -eu

# It only opens this script's own files, and its sandbox won't start for root.
browse() {
  timeout 60 chromium --headless --no-sandbox --disable-gpu --user-data-dir="$PWD/profile" \
    --virtual-time-budget=100 "$@" 2> log
}

screenshot() { browse --window-size=500,500 --screenshot="$1.png" "$1.svg"; }

echo "<svg xmlns='http://www.w3.org/2000/svg'><circle r='9999' fill='#ffc857'/></svg>" > ink.svg
if ! screenshot ink || [ ! -s ink.png ]; then
  echo "Chromium doesn't run here" > "$SKIP_FILE"
  exit 0
fi

# Prints the animation on standard input, paused, with a script that runs once its clock has begun.
with_script() {
  sed '$d'
  echo "<script>addEventListener('load', () => setTimeout(() => {
    const svg = document.documentElement
    svg.pauseAnimations()
    $1
  }))</script></svg>"
}

# Late in the loop, a close look at a dot of a division sign shows nothing but ink.
for tolerance in 1 0.001; do
  echo 'M-300 0H300 M0 180Z M0 -180Z' | "$PROGRAM" -t $tolerance | with_script "
    svg.setCurrentTime(19.9)
    svg.setAttribute('viewBox', '-0.25 179.75 0.5 0.5')" > dot.svg
  screenshot dot
  cmp -s dot.png ink.png || { echo "the dot has no ink at -t $tolerance"; exit 1; }
done

# Chromium's own arithmetic keeps the pen at the center of the lens, on a chain that's too long for
# all of its circles to show. The distance is in the picture's pixels.
echo 'M0 0 300 7 0 90 280 250 9 300 M150 320h40' | "$PROGRAM" -t 0.05 --zoom 10 | with_script "
  const pen = document.getElementById('pen'), slide = document.getElementById('zoom').firstChild
  const places = new Set()
  let worst = 0
  for (let time = 0; time &lt; 41; time += 0.37) {
    svg.setCurrentTime(time)
    const toPicture = svg.getScreenCTM().inverse().multiply(pen.getScreenCTM())
    const tip = pen.getPointAtLength(0).matrixTransform(toPicture)
    const {e, f} = slide.transform.animVal[0].matrix
    worst = Math.max(worst, Math.hypot(tip.x + e, tip.y + f))
    places.add(tip.x)
  }
  svg.setAttribute('data-pen', places.size > 100 ? worst.toFixed(3) : 'still')" > lens.svg
off_center=$(browse --dump-dom lens.svg | grep -o 'data-pen="[^"]*"')
case $off_center in
  'data-pen="0.0'*) ;;
  *) echo "the pen leaves the center of the lens: $off_center"; exit 1 ;;
esac

# Chromium shows the same color at a spot of the painting as at that spot of the picture itself.
# The picture is centered and 600 across, so scaling leaves it as it is.
cat > picture.svg <<'END'
<svg xmlns='http://www.w3.org/2000/svg'>
<path fill='navy' d='M-300-300H150V150H-300Z M-150-150V0H0V-150Z'/>
<rect x='75' y='75' width='225' height='225' fill='gold' fill-opacity='0.4' stroke='red' stroke-width='30'/>
</svg>
END
"$PROGRAM" picture.svg --paint --zoom 4 -o painted.svg 2> report

# Takes a file, a spot, a time in seconds, and a name for the screenshot.
look() {
  with_script "
    svg.setCurrentTime($3)
    svg.getElementById('wheels')?.remove()
    svg.setAttribute('viewBox', '$2 0.5 0.5')" < "$1" > "$4.svg"
  screenshot "$4"
}

for spot in '-200 -200' '-75 -75' '120 120' '310 200'; do
  look picture.svg "$spot" 0 expected
  for time in 0.5 19.99; do
    look painted.svg "$spot" $time found
    cmp -s found.png expected.png || { echo "the paint is wrong at $spot after $time s"; exit 1; }
  done
done

# With a hold, that painting is already whole as the hold begins.
"$PROGRAM" picture.svg --paint --zoom 4 --hold 10s -o held.svg 2> report
for spot in '-200 -200' '120 120'; do
  look picture.svg "$spot" 0 expected
  look held.svg "$spot" 10 found
  cmp -s found.png expected.png || { echo "the paint is wrong at $spot in the hold"; exit 1; }
done

# Over slate paint, a lone circle's rim and arm are each a line of some other color with white edges.
echo "<svg><circle r='9' stroke='#567' fill='#567'/></svg>" | "$PROGRAM" --paint > wheel.svg 2> report
look_at_wheel() {
  with_script "
    svg.setCurrentTime(0)
    svg.setAttribute('viewBox', '$1 0.5 0.5')" < wheel.svg > "$2.svg"
  screenshot "$2"
}

look wheel.svg '-320 -320' 0 white
look wheel.svg '-99 -99' 0 slate
for spots in '150,-0.25 150,0.75' '0,299.75 0,300.75'; do
  look_at_wheel "${spots% *}" line
  look_at_wheel "${spots#* }" edge
  cmp -s edge.png white.png && ! cmp -s line.png white.png && ! cmp -s line.png slate.png \
    || { echo "the wheel has no line or no edge at $spots"; exit 1; }
done

# A shape with a CSS transform is painted where Chromium shows it, and not where its attribute says.
cat > moved.svg <<'END'
<svg xmlns='http://www.w3.org/2000/svg'>
<path fill='navy' d='M-300-300H300V300H-300Z'/>
<rect width='20' height='20' fill='gold' transform='scale(2)'
  style='transform: translateY(-50px) ROTATE(100grad) skew(.1turn, .2rad) translate(90px, 120px)'/>
</svg>
END
"$PROGRAM" moved.svg --paint -o painted.svg 2> report
for spot in '-150 144' '30 30'; do
  look moved.svg "$spot" 0 expected
  look painted.svg "$spot" 19.99 found
  cmp -s found.png expected.png || { echo "the moved shape is wrong at $spot"; exit 1; }
done

# A half-transparent line has opaque ink until its shape's second stroke ends, and then its paint.
echo "<svg><path d='M-300-9H300M300 9H-300' fill='none' stroke='#ffc857' stroke-opacity='0.5'/></svg>" \
  | "$PROGRAM" --paint -t 0.1 > lines.svg 2> report
look lines.svg '0 -9.25' 12 inked
look lines.svg '0 -9.25' 19.99 finished
cmp -s inked.png ink.png || { echo "the line isn't inked before its shape is finished"; exit 1; }
! cmp -s finished.png ink.png || { echo "the ink doesn't give way to paint"; exit 1; }
