# Notes

## Open questions
- **Should a `<style media="print">` be skipped, as an `@media` rule is?** Here every `<style>` is applied, as the owner asked, whatever its `media` or `type`.
- **Should text be refused in a layer that's hidden only by `visibility` or its paint?** Here it is, so adding such a layer can get a picture refused. Text that's hidden by `display` or `opacity` is passed over.

## Rules that must always hold
1. Each stroke is toured exactly once, from end to end.
2. Hops leave no ink.
3. Every circle makes a whole number of turns per loop, so the ending meets the beginning.
4. The circles kept meet the tolerance at every sample, or the shortfall is reported.
5. Circles are added from largest to smallest, and none is added once the trace is close enough.
6. What I see is what was measured: the ink is where the circles put the pen, and the magnified view stays on the pen.
7. No detail that's larger than both the tolerance and 0.05 px is lost between two samples.
8. A picture gives the same animation whether its styles are in attributes, in `style` or in a sheet.
9. Giving a picture a background where it had none, or a hidden layer, doesn't change the animation.
10. A skipped style rule, a background that's left out, or an ignored clip or mask is always mentioned.

## Other rules that a user would notice
- The picture is an SVG file, or bare SVG path data. A file that starts with UTF-16's byte order mark is refused, with advice to save it as UTF-8.
- The tolerance is in pixels, with the picture scaled to 600 along its longer side. It holds at the samples, and the ink may be up to twice as far off between them.
- There's no limit on how far the pen swings off the ink between samples.
- There's no limit on circles unless the user gives one. A drawing that falls short is still written.
- Each subpath is a stroke, and a filled shape gives its outline, even if it has no area. One with no length is a dot.
- Shapes that are hidden, wholly transparent, squashed flat by a transform or inside `<defs>`, or have neither fill nor stroke, are left out.
- Colors, line widths, dashes, markers, clips, masks, animations and namespaces are ignored. So is an element that browsers don't know, such as Inkscape's `<flowRoot>`.
- Every `<style>` is applied, wherever it stands, with CSS's priority. A property does the same there as in `style`.
- Selectors are names, `*`, classes and ids, which may be joined, nested as descendants or children, and listed. Case matters in them, and an element's prefix doesn't.
- A rule with any other selector, with an escape in its selector or with a rule nested in it is skipped whole, with a warning. So is an `@` rule, and a sheet that's linked or is inside an XML entity.
- The `viewBox` only gives the page, and cuts nothing off. One that isn't four numbers with a positive size counts as missing. A transform on the root moves the page too.
- A background may miss the page's edge by a millionth of the page. A stroke that's transparent or has a width of 0 doesn't keep it as a frame.
- A rectangle's `x`, `y`, `width` and `height` may be percentages of the page's width or height. As in a browser, `x` and `y` count from 0, wherever the `viewBox` begins.
- There's a warning if a shape that's drawn, or a group around it, has a `clip-path`, `mask` or `mask-image` other than `none`.
- The warnings come even if the picture then has no strokes or can't be saved. A picture that can't be read gets only its error.
- A picture is refused, rather than partly drawn, if it shows `<text>`, `<use>`, `<image>`, `<switch>`, `<foreignObject>` or a nested `<svg>`, or has a shape measured in a unit other than px, apart from those percentages. So is one with a `transform-origin` or `transform-box`, with `d`, `rotate`, `scale`, `translate` or `offset-path` in a `style` or a sheet, or with an XML entity of its own in a shape, a group or a sheet. A part that's hidden only by its `visibility` or its paint still counts for this.
- A line may be drawn from either end, and a loop from any of its points.
- The pen slows for bends and stops at each stroke's ends, which takes far fewer circles. It keeps one speed only if the picture is a single smooth loop.
- A sample's miss is measured to where the pen should be at that moment, and samples on hops count too.
- Circles are written to 5 decimal places and measured as written, so a tolerance under about 0.005 px may fall short. Ink is written to 3.
- Only the 200 largest circles show a rim and an arm. The rest still turn and carry the pen.
- As a loop begins, the finished drawing fades to a faint guide. A viewer that doesn't animate shows it finished.
- `--out` can't be the picture's own file, whether that's named or redirected with `<`. Through a pipe or `<>`, the command can't tell.
