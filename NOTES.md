# Notes

## Open questions
- **Should style sheets, clips and masks be read?** Here they're ignored without a word. So a layer that a class hides with `display: none`, as an editor may export it, is drawn, and so is what a clip cuts off. A shape with no fill is lost if only a class overrides its group's `stroke="none"`. The command could read simple class rules, or refuse such pictures.
- **Should a background be left out?** Here a filled rectangle behind the emblem is drawn as a frame, or is refused if it's measured in percent.

## Rules that must always hold
1. Each stroke is toured exactly once, from end to end.
2. Hops leave no ink.
3. Every circle makes a whole number of turns per loop, so the ending meets the beginning.
4. The circles kept meet the tolerance at every sample, or the shortfall is reported.
5. Circles are added from largest to smallest, and none is added once the trace is close enough.
6. What I see is what was measured: the ink is where the circles put the pen, and the magnified view stays on the pen.
7. No detail that's larger than both the tolerance and 0.05 px is lost between two samples.
8. An ignored clip or mask is always mentioned.

## Other rules that a user would notice
- The picture is an SVG file, or bare SVG path data. A file that starts with UTF-16's byte order mark is refused, with advice to save it as UTF-8.
- The tolerance is in pixels, with the picture scaled to 600 along its longer side. It holds at the samples, and the ink may be up to twice as far off between them.
- There's no limit on how far the pen swings off the ink between samples.
- There's no limit on circles unless the user gives one. A drawing that falls short is still written.
- Each subpath is a stroke, and a filled shape gives its outline, even if it has no area. One with no length is a dot.
- Shapes that are hidden, wholly transparent, squashed flat by a transform or inside `<defs>`, or have neither fill nor stroke, are left out.
- Colors, line widths, dashes, markers, clips, masks, animations, namespaces, the `viewBox` and style sheets are ignored. So is an element that browsers don't know, such as Inkscape's `<flowRoot>`. If there's a style sheet, a shape counts as stroked unless it or its group says otherwise.
- There's a warning if a shape that's drawn, or a group around it, has a `clip-path`, `mask` or `mask-image` other than `none`.
- A picture is refused, rather than partly drawn, if it shows `<text>`, `<use>`, `<image>`, `<switch>`, `<foreignObject>` or a nested `<svg>`, or has a shape measured in a unit other than px. So is one with a `transform-origin` or `transform-box`, with `d`, `rotate`, `scale`, `translate` or `offset-path` in a `style`, or with an XML entity of its own in a shape or a group. A part that's hidden only by its `visibility` or its paint still counts for this.
- A line may be drawn from either end, and a loop from any of its points.
- The pen slows for bends and stops at each stroke's ends, which takes far fewer circles. It keeps one speed only if the picture is a single smooth loop.
- A sample's miss is measured to where the pen should be at that moment, and samples on hops count too.
- Circles are written to 5 decimal places and measured as written, so a tolerance under about 0.005 px may fall short. Ink is written to 3.
- Only the 200 largest circles show a rim and an arm. The rest still turn and carry the pen.
- As a loop begins, the finished drawing fades to a faint guide. A viewer that doesn't animate shows it finished.
- `--out` can't be the picture's own file, whether that's named or redirected with `<`. Through a pipe or `<>`, the command can't tell.
