# Reviews

## 2027-01-08, of a23e0df

I found no fault in the tour, the circles or the hold. There are two small bugs in the warnings.

### What I tried
- Holds on 500 generated pictures, in loops from 2 ms to 78 s. Every stroke ended before the hold, and `--hold 0s` changed no byte. For four pictures, Chromium showed the same drawing at both ends of the hold, and in later loops.
- About 450 paintings against their pictures in Chromium, pixel by pixel: generated paths, shapes, transforms and sheets, and odd CSS and XML. Apart from what's below, they differed only on CSS that's invalid or very rare, and on what NOTES.md says is ignored.
- Hilbert curves, spirographs, a QR code, 600 blobs the size of letters, the same circle 300 times, and 50,000 nested groups. The slowest was 1,000 concentric circles, at 69 s. On the eight pictures that I measured in Chromium, the pen stayed within 0.3 px of the lens's center.
- The edges of each option, huge and tiny numbers, a file cut short at each byte, `--out` as a link to the picture, a full disk, and piping the command into itself. Nothing panicked or was overwritten.

### Bugs
**1. A clip or a mask on the background is ignored with no warning, and `--paint` paints what it hides.** This is a gold triangle on a navy disk:

    <svg xmlns="http://www.w3.org/2000/svg" viewBox="0 0 100 100">
      <clipPath id="c"><circle cx="50" cy="50" r="45"/></clipPath>
      <rect width="100" height="100" fill="navy" clip-path="url(#c)"/>
      <path d="M30 70L50 25L70 70Z" fill="gold"/>
    </svg>

- Right answer: with `--paint`, the warning `clips and masks are ignored, so what they hide is drawn`. NOTES.md's rule 10 says that an ignored clip or mask is always mentioned. Its later line asks for the warning only on a shape that's drawn, but here the rectangle's fill does get painted, outside its clip.
- What it did: the disk is gone and the whole paper is navy. It says only `left out a background rectangle`, and exits with 0. A `mask` does the same.

**2. A `/*` in an unquoted `url()` loses the rest of the sheet, with no warning.** Few pictures will have one.

    <svg xmlns="http://www.w3.org/2000/svg" viewBox="0 0 100 100">
      <style>.b{background:url(img/*.png)} .a{display:none}</style>
      <circle r="9"/><circle class="a" r="40"/>
    </svg>

- Right answer: 1 stroke, since CSS has no comments inside `url()`, and Chromium hides the large circle. Failing that, rule 10 asks for the warning about skipped rules.
- What it did: it drew 2 strokes, gave no warning, and exited with 0.

### For the owner to decide
Each of these is a gap that README.md or NOTES.md names, or that neither rules out. All but the last exit with 0 and give no warning. Should they be read, warned of, or left?

1. **A background that's set in CSS isn't paper.** With `<svg style="background:navy">` and a white emblem, `--paint` gives white on white, so the hold shows only the wheels.
2. **What nobody sees can shrink the emblem.** A shape far outside the `viewBox` is drawn, and the picture is scaled to fit it. So is a stray point with a fill and no stroke, such as `<path d="M90 90z"/>`, which bears on NOTES.md's open question.
3. **Painted lines can be far too wide.** A 3 px line with `vector-effect="non-scaling-stroke"` inside `scale(50)` is painted 150 px wide. A level 4 px line inside `scale(200,1)` is painted 57 px wide.
4. **Other things that change a picture are dropped.** Arrowheads and other markers are lost, and a stroke with `paint-order="stroke"` covers its fill. Filters and blend modes are ignored, which no page says. A shape that `opacity:var(--o)` hides is drawn solid, and shapes in a half-transparent group show through each other.
5. **A stretched page isn't stretched.** With `width="400" height="100" viewBox="0 0 100 100" preserveAspectRatio="none"`, Chromium shows a `<circle>` four times as wide as it's tall, and the command draws it round.
6. **Paint can hide the wheels in the hold,** where the ticket wants them in plain view. Their colors suit the paper and not the paint. Over a `#556677` disk the arms can't be seen, and over navy or black the rims are faint.
7. **A fine tolerance falls short sooner than NOTES.md says,** which is under about 0.005 px. A grid of 100 squares misses `-t 0.01` by 0.003 px, with no limit on circles. The shortfall is reported.
