# Notes

## Rules that must always hold
1. Each stroke is toured exactly once, from end to end.
2. Hops leave no ink.
3. Every circle turns at one speed, never stops, and makes a whole number of turns per loop, so the ending meets the beginning.
4. Circles are added from largest to smallest, and none is added once the trace meets the tolerance at every sample. If it never does, the shortfall is reported.
5. What's seen is what was measured: the ink is where the circles put the pen, and the magnified view stays on the pen.
6. No detail that's larger than both the tolerance and 0.05 px is lost between two samples.
7. A picture gives the same animation whether its styles are in attributes, in `style` or in a sheet. A transform has SVG's syntax in its attribute and CSS's in the other two, and one that's accepted puts a shape where a browser puts it.
8. Giving a picture a background where it had none, or a hidden layer, doesn't change the animation. With `--paint`, a background changes only the paper and what's colored to stand out on it.
9. A skipped style rule, a background that's left out, or an ignored clip or mask is always mentioned. So is paint that can't be read, if it gets painted.
10. Paint comes only from the pen's trace, and changes no tour, circle, report or exit code. No shape is painted in a loop before its last stroke is finished.
11. Away from edges, the finished painting has the picture's colors, as README.md says they're read.
12. In every loop, the finished drawing stays whole for at least the hold.
13. No color of paint or paper hides the wheels or the pen.

## Other rules that a user would notice
- The picture is an SVG file, or bare SVG path data. A file that starts with UTF-16's byte order mark is refused, with advice to save it as UTF-8.
- The tolerance is in pixels, with the picture scaled to 600 along its longer side. It holds at the samples, and the ink may be up to twice as far off between them.
- There's no limit on how far the pen swings off the ink between samples.
- There's no limit on circles unless the user gives one. A drawing that falls short is still written.
- Each subpath is a stroke, and a filled shape gives its outline, even if it has no area. One with no length is a dot.
- Shapes that are hidden, squashed flat by a transform or inside `<defs>`, or paint nothing, are left out, with or without `--paint`. A stroke of width 0 paints nothing, and nor does a wholly transparent paint, even through `currentColor`.
- Dashes, markers, clips, masks, `paint-order`, `vector-effect`, `-webkit-transform`, `-webkit-transform-origin`, animations and namespaces are ignored, as are colors and line widths without `--paint`. So is an element that browsers don't know, such as Inkscape's `<flowRoot>`.
- A `<style>` is applied wherever it stands, with CSS's priority. A property does the same there as in `style`.
- In a sheet or a `style`, a `url()` with no quotes runs to its first `)` that isn't escaped. Nothing in it begins a comment, a string or a block.
- A `<style>` whose `media` is anything but empty, `all` or `screen` is skipped with a warning, even if it has no rules. Case and spaces around the word don't matter.
- Selectors are names, `*`, classes and ids, which may be joined, nested as descendants or children, and listed. Case matters in them, and an element's prefix doesn't.
- A rule with any other selector, with an escape in its selector or with a rule nested in it is skipped whole, with a warning. So is an `@` rule, and a sheet that's linked or is inside an XML entity.
- A CSS transform that can't be read is refused even where a browser would fall back on a weaker rule or the attribute. So are `inherit`, `initial`, `unset` and `revert`. The message gives the value, and the place of the element that it applies to. One that's overridden or has no value is ignored.
- The `viewBox` only gives the page, and cuts nothing off. One that isn't four numbers with a positive size counts as missing. A transform on the root moves the page too.
- A background may miss the page's edge by a millionth of the page. A stroke that's transparent or has a width of 0 doesn't keep it as a frame.
- A rectangle's `x`, `y`, `width` and `height` may be percentages of the page's width or height. As in a browser, `x` and `y` count from 0, wherever the `viewBox` begins.
- There's a warning if a shape that's drawn, a background that's left out, or a group around either has a `clip-path`, `mask` or `mask-image` other than `none`.
- The warnings come even if the picture then has no strokes or can't be saved. A picture that can't be read gets only its error.
- A picture is refused, rather than partly drawn, if it shows `<text>`, `<use>`, `<image>`, `<switch>`, `<foreignObject>` or a nested `<svg>`, or has a shape measured in a unit other than px, apart from those percentages. So is one with a `transform-origin` or `transform-box`, with `d`, `rotate`, `scale`, `translate` or `offset-path` in a `style` or a sheet, or with an XML entity of its own in a shape, a group or a sheet that's applied. A part that's hidden only by its `visibility` or its paint still counts for this.
- A line may be drawn from either end, and a loop from any of its points.
- The pen slows for bends and stops at each stroke's ends, which takes far fewer circles. It keeps one speed only if the picture is a single smooth loop and there's no hold.
- The pen ends its last stroke before the hold, and is early by no more than its last hop and a fiftieth of the loop. It spends the hold on that hop, slowed to fill it, or rests if the hop has no length. A hop that needs longer than the hold gets that time, and no more.
- A lone dot, or `-n 0`, has no wheels to turn in the hold.
- A sample's miss is measured to where the pen should be at that moment, and samples on hops and in the hold count too.
- Circles are written to 5 decimal places and measured as written, so a tolerance under about 0.005 px may fall short. Ink is written to 3.
- Only the 200 largest circles show a rim and an arm. The rest still turn and carry the pen.
- As a loop begins, the finished drawing fades to a faint guide. A viewer that doesn't animate shows it finished.
- Bare path data is one shape, so its ink gives way to paint all at once. Its lines are 3.5 px wide after scaling.
- A `<line>` is never filled, as in SVG, so one that shows no stroke is left out.
- A width of 0 is 0 in any unit, and a negative one can't be read. A line that would be over a billion px wide is painted that wide. A picture that's a single point isn't scaled, and nor are its widths.
- An opacity may be a percentage, and is kept between 0 and 1. One that can't be read counts as 1, with no warning.
- A painted loop isn't closed by a line, so with few circles it may have a gap where the pen left one.
- The guide lies under all paint, and a shape's part of it goes when that shape is painted. The last loop's painting fades above the new one's paint, so a shape that's finished early in a loop doesn't jump in front of it.
- A background that can't be read makes gray paper and gets the warning, unless `--paper` replaces it.
- `--out` can't be the picture's own file, whether that's named or redirected with `<`. Through a pipe or `<>`, the command can't tell.
