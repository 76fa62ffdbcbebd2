# Notes

## Rules that must always hold
1. Each stroke is toured exactly once, from end to end.
2. Hops leave no ink.
3. Every circle turns at one speed, never stops, and makes a whole number of turns per loop, so the ending meets the beginning.
4. Circles are added from largest to smallest, and none is added once the trace meets the tolerance at every sample. If it never does, the shortfall is reported.
5. What's seen is what was measured: the ink is where the circles put the pen, and the magnified view stays on the pen.
6. No detail that's larger than both the tolerance and 0.05 px is lost between two samples.
7. A picture gives the same animation whether its styles are in attributes, in `style` or in a sheet. A transform has SVG's syntax in its attribute and CSS's in the other two, and one that's accepted puts a shape where a browser puts it.
8. Giving a picture a background where it had none, or a hidden layer, doesn't change the animation. With `--paint`, a background changes only the paper and what's colored to stand out on it.
9. A skipped style rule, a background that's left out, or an ignored clip or mask is always mentioned. So is paint that can't be read, if it gets painted.
10. Paint comes only from the pen's trace, and changes no tour, circle, report or exit code. No shape is painted in a loop before its last stroke is finished.
11. Away from edges, the finished painting has the picture's colors, as README.md says they're read.
12. In every loop, the finished drawing stays whole for at least the hold.
13. No color of paint or paper hides the wheels or the pen.

## Other rules that a user would notice

### What's drawn
- Each subpath is a stroke, and a filled shape gives its outline, even if it has no area. One with no length is a dot.
- A shape that's squashed flat by a transform or inside `<defs>` counts as hidden. A wholly transparent paint paints nothing, and a `<line>` is never filled. Which shapes are left out doesn't depend on `--paint`.
- Animations and namespaces in the picture are ignored, and so is an element that browsers don't know.
- The `viewBox` cuts nothing off, and one that isn't four numbers with a positive size counts as missing. A transform on the root moves the page too, and a background may miss the page's edge by a millionth of the page.
- A rectangle's `x`, `y`, `width` and `height` may be percentages of the page's width or height. As in a browser, `x` and `y` count from 0, wherever the `viewBox` begins.

### Styles
- A `<style>` is applied wherever it stands, with CSS's priority. One for other media gets the warning even if it has no rules, and case and spaces around its `media` don't matter.
- Case matters in a selector, and an element's prefix doesn't.
- A rule is skipped whole if any of its selectors isn't read or has an escape, or if it has a rule nested in it. So is an `@` rule, and a sheet that's inside an XML entity.
- In a sheet or a `style`, a `url()` with no quotes runs to its first `)` that isn't escaped. Nothing in it begins a comment, a string or a block.

### Refusals and warnings
- A picture is refused, rather than partly drawn, if it shows `<text>`, `<use>`, `<image>`, `<switch>`, `<foreignObject>` or a nested `<svg>`, or has a shape measured in a unit other than px, apart from a rectangle's percentages. So is one with a `transform-origin` or `transform-box`, with `d`, `rotate`, `scale`, `translate` or `offset-path` in a `style` or a sheet, or with an XML entity of its own in a shape, a group or a sheet that's applied. A part that's hidden only by its `visibility` or its paint still counts for this.
- A CSS transform that can't be read is refused even where a browser would fall back on a weaker rule or the attribute. So are `inherit`, `initial`, `unset` and `revert`. The message gives the value, and the place of the element that it applies to. One that's overridden or has no value is ignored.
- A file that starts with UTF-16's byte order mark is refused, with advice to save it as UTF-8.
- A clip is mentioned if a shape that's drawn, a background that's left out, or a group around either has a `clip-path`, `mask` or `mask-image` other than `none`.
- The warnings come even if the picture then has no strokes or can't be saved. A picture that can't be read gets only its error.

### The pen and the wheels
- The pen slows for bends and stops at each stroke's ends, which takes far fewer circles. It keeps one speed only if the picture is a single smooth loop and there's no hold.
- The pen spends the hold on its last hop, slowed to fill it, or rests if the hop has no length. A hop that needs longer than the hold gets that time, and no more. A lone dot, or `-n 0`, has no wheels to turn meanwhile.
- A sample's miss is measured to where the pen should be at that moment, and samples on hops and in the hold count too.
- Circles are written to 5 decimal places and measured as written. Ink is written to 3.
- Only the 200 largest circles show a rim and an arm. The rest still turn and carry the pen.
- As a loop begins, a plain drawing fades to a faint guide, as a painting does. A viewer that doesn't animate shows either one finished.

### Paint
- Bare path data is one shape, so its ink gives way to paint all at once. Its lines' width isn't scaled with it.
- A width of 0 is 0 in any unit, and a negative one can't be read. A line that would be over a billion px wide is painted that wide. A picture that's a single point isn't scaled, and nor are its widths.
- An opacity may be a percentage, and is kept between 0 and 1. One that can't be read counts as 1, with no warning.
- A painted loop isn't closed by a line, so with few circles it may have a gap where the pen left one.
- The guide lies under all paint, and a shape's part of it goes when that shape is painted. The last loop's painting fades above the new one's paint, so a shape that's finished early in a loop doesn't jump in front of it.
- A background that can't be read makes gray paper and gets the warning, unless `--paper` replaces it.
