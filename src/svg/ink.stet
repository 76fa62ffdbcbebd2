// Writes the ink, which appears at the pen's tip.
import ../geometry { Point, Stroke }
import ../painting { Pass, Patch }
import ../palette
import ../samples { Run }
import ./layers { Artwork, Layer, Width }
import ./text { ink_places, number, subpath }
import ./timing { Timing, fade_times, guide_opacity }

const width = Width { on_stage: 3.5, in_lens: 7.0 }

// Above paint, the ink and the pen have an edge of this width on each side.
pub const edge_width = 1.0

// Returns the parts of the trace where the pen is down.
pub fn lines(trace: [Point], runs: [Run]) -> List<Stroke> {
  // There's one line for each run, with that run's samples and no others.
  claim result.size == runs.size
  claim every i, run in runs {
    identical(result[i].points[..], trace[run.first..run.last + 1])
  }

  runs.map(run => Stroke { points: trace[run.first..run.last + 1] })
}

// The last loop's ink fades to a faint guide as the next begins, so nothing jumps at the seam.
pub fn plain(lines: [Stroke], runs: [Run], timing: Timing) -> Artwork {
  var paths = List<Text>(), reveals = List<Text>()
  for i, line in lines {
    paths.push("<path id='stroke{i}' d='{subpath(line)}'/>")
    visibility = timing.switch("hidden;visible", [runs[i].first])
    reveals.push(follow_pen("href='#stroke{i}'", visibility, line, runs[i], timing))
  }

  definition = """
    <g id='drawing' stroke='{palette.night_ink}'>
    <g opacity='{guide_opacity}'>
    <animate attributeName='opacity' values='1;1;{guide_opacity};{guide_opacity}' keyTimes='{fade_times}' {timing.attributes}/>
    {paths.join("\n")}
    </g>
    {reveals.join("\n")}
    </g>
    """
  Artwork { definition, layers: [Layer { id: "drawing", width }] }
}

// Above paint, each line is shown twice: first wider, as its own edge, and then in its shape's ink.
pub fn edged(
  lines: [Stroke],
  runs: [Run],
  passes: [Pass],
  patches: [Patch],
  timing: Timing,
) -> Artwork {
  var parts = List<Text>(), edges = List<Text>(), inks = List<Text>()
  for i, line in lines {
    patch = patches[passes[i].shape]
    parts.push("<path id='stroke{i}' d='{subpath(line)}'/>")

    // The line gives way to its shape's paint, so it's also hidden in a viewer that doesn't
    // animate.
    attributes = "href='#stroke{i}' id='line{i}' visibility='hidden'"
    visibility = timing.switch("hidden;visible;hidden", [runs[i].first, patch.finished_at])
    parts.push(follow_pen(attributes, visibility, line, runs[i], timing))
    edges.push("<use href='#line{i}' stroke='{palette.opposite(patch.coloring.ink)}'/>")
    inks.push("<use href='#line{i}' stroke='{patch.coloring.ink}'/>")
  }

  definition = """
    {parts.join("\n")}
    <g id='edges'>
    {edges.join("\n")}
    </g>
    <g id='drawing'>
    {inks.join("\n")}
    </g>
    """
  Artwork {
    definition,
    layers: [
      Layer { id: "edges", width: width.with_edges(edge_width) },
      Layer { id: "drawing", width },
    ],
  }
}

// Writes a <use> that shows a line as far as the pen has come, by sliding one long dash along it.
// `visibility` has to hide it until the pen lands, since even an empty dash would show its round
// cap.
fn follow_pen(attributes: Str, visibility: Str, line: Stroke, run: Run, timing: Timing) -> Text {
  // The dash slides along the line as it's written, and rounding adds up over its many pieces.
  written = Stroke { points: line.points.map(p => p.map(value => value.round_to(ink_places))) }

  // A browser doesn't paint a dashed line that has no length.
  if written.length() == 0.0 { return "<use {attributes}>\n{visibility}\n</use>" }

  dash = written.length().ceil() + 1.0
  var times: List<Text> = ["0"], offsets: List<Text> = ["{dash}"]
  for i, drawn in written.distances() {
    times.push(timing.moment_of(run.first + i))
    offsets.push(number(dash - drawn, ink_places))
  }

  times.push("1")
  offsets.push(offsets[offsets.size - 1])

  """
    <use {attributes} stroke-dasharray='{dash}'>
    {visibility}
    <animate attributeName='stroke-dashoffset' values='{offsets.join(";")}' keyTimes='{times.join(";")}' {timing.attributes}/>
    </use>
    """
}
