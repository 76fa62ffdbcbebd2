# Reviews

## 2027-01-08, of a23e0df

I found no fault in the tour, the circles or the hold. There are two small bugs in the warnings.

### What I tried
- Holds on 500 generated pictures, in loops from 2 ms to 78 s. Every stroke ended before the hold, and `--hold 0s` changed no byte. For four pictures, Chromium showed the same drawing at both ends of the hold, and in later loops.
- About 450 paintings against their pictures in Chromium, pixel by pixel: generated paths, shapes, transforms and sheets, and odd CSS and XML. Apart from what's below, they differed only on CSS that's invalid or very rare, and on what NOTES.md says is ignored.
- Hilbert curves, spirographs, a QR code, 600 blobs the size of letters, the same circle 300 times, and 50,000 nested groups. The slowest was 1,000 concentric circles, at 69 s. On the eight pictures that I measured in Chromium, the pen stayed within 0.3 px of the lens's center.
- The edges of each option, huge and tiny numbers, a file cut short at each byte, `--out` as a link to the picture, a full disk, and piping the command into itself. Nothing panicked or was overwritten.

### Bugs
**1. A clip or a mask on the background is ignored with no warning, and `--paint` paints what it hides.** This is a gold triangle on a navy disk:

    <svg xmlns="http://www.w3.org/2000/svg" viewBox="0 0 100 100">
      <clipPath id="c"><circle cx="50" cy="50" r="45"/></clipPath>
      <rect width="100" height="100" fill="navy" clip-path="url(#c)"/>
      <path d="M30 70L50 25L70 70Z" fill="gold"/>
    </svg>

- Right answer: with `--paint`, the warning `clips and masks are ignored, so what they hide is drawn`. NOTES.md's rule 10 says that an ignored clip or mask is always mentioned. Its later line asks for the warning only on a shape that's drawn, but here the rectangle's fill does get painted, outside its clip.
- What it did: the disk is gone and the whole paper is navy. It says only `left out a background rectangle`, and exits with 0. A `mask` does the same.

**2. A `/*` in an unquoted `url()` loses the rest of the sheet, with no warning.** Few pictures will have one.

    <svg xmlns="http://www.w3.org/2000/svg" viewBox="0 0 100 100">
      <style>.b{background:url(img/*.png)} .a{display:none}</style>
      <circle r="9"/><circle class="a" r="40"/>
    </svg>

- Right answer: 1 stroke, since CSS has no comments inside `url()`, and Chromium hides the large circle. Failing that, rule 10 asks for the warning about skipped rules.
- What it did: it drew 2 strokes, gave no warning, and exited with 0.

### For the owner to decide
Each of these is a gap that README.md or NOTES.md names, or that neither rules out. All but the last exit with 0 and give no warning. Should they be read, warned of, or left?

1. **A background that's set in CSS isn't paper.** With `<svg style="background:navy">` and a white emblem, `--paint` gives white on white, so the hold shows only the wheels.
2. **What nobody sees can shrink the emblem.** A shape far outside the `viewBox` is drawn, and the picture is scaled to fit it. So is a stray point with a fill and no stroke, such as `<path d="M90 90z"/>`, which bears on NOTES.md's open question.
3. **Painted lines can be far too wide.** A 3 px line with `vector-effect="non-scaling-stroke"` inside `scale(50)` is painted 150 px wide. A level 4 px line inside `scale(200,1)` is painted 57 px wide.
4. **Other things that change a picture are dropped.** Arrowheads and other markers are lost, and a stroke with `paint-order="stroke"` covers its fill. Filters and blend modes are ignored, which no page says. A shape that `opacity:var(--o)` hides is drawn solid, and shapes in a half-transparent group show through each other.
5. **A stretched page isn't stretched.** With `width="400" height="100" viewBox="0 0 100 100" preserveAspectRatio="none"`, Chromium shows a `<circle>` four times as wide as it's tall, and the command draws it round.
6. **Paint can hide the wheels in the hold,** where the ticket wants them in plain view. Their colors suit the paper and not the paint. Over a `#556677` disk the arms can't be seen, and over navy or black the rims are faint.
7. **A fine tolerance falls short sooner than NOTES.md says,** which is under about 0.005 px. A grid of 100 squares misses `-t 0.01` by 0.003 px, with no limit on circles. The shortfall is reported.

## 2027-01-08, second review, of a8fae96

The code is the same as above, and I looked where that review didn't. There's one slow case, and one valid style that's refused.

### What I tried
- The animation as Chromium plays it: in real time in an `<img>` for nearly two loops, a day into its clock, with zooms of up to 1,000, and with its animations stripped out. On 13 single strokes of up to 100,000 px, the ink's tip was within 0.31 px of its place. I saw nothing wrong.
- Hops against known answers: 300 small pictures against every possible tour, and closed figures cut into shuffled lines.
- Times for detailed outlines, contour maps, halftones, string art and fractals. Apart from bug 1, the slowest was 2,500 small circles, at 25 s.
- About 30 pieces of markup of the kind that editors and plotters write, odd file names, a hard link as `--out`, four runs saving to one file at once, an interrupted run, and a closed or full standard error. Nothing panicked, and no file was left half written.

### Bugs
**1. A closed outline of many curves around many small strokes takes minutes, where seconds would do.** A traced drawing, or a coast with its lakes, has that form. This prints a scalloped rim of 5,000 curves around 1,000 small squares, as 188 KB of path data:

    from math import sin, cos, pi
    def p(i):
        a = pi * (i % 10000) / 5000; r = 290 + 10 * sin(40 * a)
        return f"{r * cos(a):.3f},{r * sin(a):.3f} "
    print(f"M{p(0)}Q" + "".join(map(p, range(1, 10001))))
    for i in range(1000):
        r = 8.5 * i ** 0.5
        print(f"M{r * cos(2.4 * i):.2f},{r * sin(2.4 * i):.2f}h3v3h-3z")

- Right answer: the animation in a few seconds. With `L` in place of `Q`, the picture looks the same, gets hops of the same length and takes 2.9 s. With the rim's last curve left off, it takes 2.1 s, and the rim alone takes 0.1 s. README.md gives about 10 s for a thousand long lines or circles.
- What it did: it took 98 s, with no options. The report was sound. Around 1,000 small circles, a rim of 2,000 curves took 32 s, and one of 10,000 took 212 s.

**2. A valid CSS transform is refused as a mistake, and an invalid one is obeyed.**

    <svg xmlns="http://www.w3.org/2000/svg" viewBox="0 0 100 100">
      <rect x="50" width="30" height="30" style="transform:rotate(45deg)"/>
    </svg>

- Right answer: the same diamond as with `transform="rotate(45)"`, which is what Chromium shows. NOTES.md's rule 8 says that it doesn't matter where a style is written, and its list of what's refused doesn't have this. If it's meant to be refused, the message shouldn't blame the picture.
- What it did: it exited with 2, and said ``<rect> has a mistake in its transform: expected `)` ``. So did `translate(10px,10px)`. CSS needs those units, so a user who drops them gets a picture that differs from the browser's: with `style="transform:rotate(45)"`, Chromium shows an upright square, and the command draws the diamond with no warning.

### For the owner to decide
These are gaps that README.md or NOTES.md names, or that neither rules out, and that aren't listed above. All but the last exit with 0.

1. **A pipe can lose the picture.** `cat a.svg | epicycles -o a.svg` replaces it with the animation, as NOTES.md allows. Should `--out` spare a file that isn't one of the command's own animations?
2. **Two animations pasted into one HTML page both show the first one's drawing,** since every file has the same ids. In `<img>` tags they're fine. Should the ids differ, or README.md say so?
3. **The order of a picture's lines can cost ten times the circles.** The 12 lines of a {12/5} star, in six orders, got no hops and 12 circles three times. The other three got 610 to 1,207 px of hops, and 95 to 123 circles. Should lines that meet end to end always be joined?
4. **More that differs from the picture with no warning.** Inkscape's flowed text (`<flowRoot>`) is lost, though plain `<text>` is refused. A quarter ring made with `stroke-dasharray` is painted as a whole ring. Without `--paint`, a shape with `--f:none; fill:var(--f)` is drawn.
5. **Some backgrounds are drawn as a frame:** one that's a `<path>`, and the second of two rectangles that fill the page.
6. **An empty `<text>` gets the picture refused,** with advice to convert it to paths, though it shows nothing. Inkscape can leave those behind.
