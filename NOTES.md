# Notes

## Open questions
- **In what form do the strokes come?** SPEC.md doesn't say. An emblem is likely to be an SVG file, so the command reads that, or bare SVG path data.
- **What is the tolerance measured in?** Here it's pixels, with the picture scaled to 600 along its longer side.
- **When can there be a shortfall?** SPEC.md sets no limit on circles, so there's none unless the user gives one. A drawing that falls short is still written.

## Rules that must always hold
1. Each stroke is toured exactly once, from end to end.
2. Hops leave no ink.
3. Every circle makes a whole number of turns per loop, so the ending meets the beginning.
4. The circles kept meet the tolerance at every sample, or the shortfall is reported.
5. Circles are added from largest to smallest, and none is added once the trace is close enough.
6. What I see is what was measured: the ink is where the circles put the pen, and the magnified view stays on the pen.
