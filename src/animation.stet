// Writes the looping SVG. It's animated by SMIL and has no script, so it also plays in an <img>.
import ./chain { Fit }
import ./geometry { Bounds, Point, Stroke, point }
import ./painting { Painting }
import ./palette { Palette }
import ./samples { Run }
import ./svg/ink
import ./svg/layers { Artwork }
import ./svg/lens
import ./svg/paint
import ./svg/stage
import ./svg/text { pair }
import ./svg/timing { Timing }
import ./svg/wheels

// There's a magnified view if there's a `zoom`.
pub data Style { loop_time: Duration, zoom: F64? = none, painting: Painting? = none }

pub fn render(fit: Fit, runs: [Run], style: Style) -> Text {
  // The ink and the lens follow the fit's trace, which ends where it began, and the wheels are the
  // fit's circles.
  claim before ink.lines(trace, inked) { is_closed_trace(trace, fit) and inked == runs }
  claim before ink.plain(lines, inked, timing) {
    any ink.lines returned made { identical(lines, made[..]) }
      and inked == runs
      and timing.sample_count == fit.trace.size
  }

  claim before lens.write(trace, _, zoom, _, _, _) {
    is_closed_trace(trace, fit) and identical(some(zoom), style.zoom)
  }

  claim before wheels.joints(circles) { identical(circles, fit.chain.circles[..]) }
  claim before wheels.define(kept, _, _) { identical(kept, fit.chain) }
  claim wheels.joints returned _ and (lens.write returned _) == (style.zoom is not none)

  // Paint is made from that same ink, and takes the plain drawing's place just when it's asked for.
  claim before Painting.patches(planned, inked, lines) {
    identical(some(planned), style.painting)
      and inked == runs
      and any ink.lines returned made { identical(lines, made[..]) }
  }

  claim before paint.write(patches, _, timing) {
    timing.sample_count == fit.trace.size
      and any Painting.patches returned made { identical(patches, made[..]) }
  }

  claim before ink.edged(lines, inked, passes, patches, timing) {
    any ink.lines returned made { identical(lines, made[..]) }
      and inked == runs
      and style.painting is some(planned)
      and passes == planned.passes
      and any Painting.patches returned made { identical(patches, made[..]) }
      and timing.sample_count == fit.trace.size
  }

  claim if style.painting is none {
    ink.plain returned _ and paint.write never called
  } else {
    paint.write returned _ and ink.edged returned _ and ink.plain never called
  }

  timing = Timing(style.loop_time, fit.trace.size)

  // The loop ends where it began.
  closed_trace = fit.trace + [fit.trace[0]]
  lines = ink.lines(closed_trace, runs)
  scene = match style.painting {
    none => plain_scene(fit, runs, lines, timing)
    some(planned) => painted_scene(fit, runs, lines, planned, timing)
  }

  shown = scene.artworks.flat_map(artwork => artwork.layers)
  var frame = scene.frame, magnified = ""
  if style.zoom is some(zoom) {
    center = point(frame.high.x + lens.radius, ((frame.low.y + frame.high.y) / 2.0).round())
    frame = frame.union(Bounds.around(center, lens.radius + stage.margin))
    magnified = lens.write(closed_trace, center, zoom, scene.scheme, shown, timing)
  }

  (width, height) = (frame.extent().x, frame.extent().y)
  """
    <svg xmlns='http://www.w3.org/2000/svg' viewBox='{pair(frame.low)} {width},{height}' fill='none' stroke-linecap='round' stroke-linejoin='round'>
    <title>A drawing by {fit.chain.circles.size.with_noun("circle", "circles")}</title>
    <defs>
    {scene.artworks.map(artwork => artwork.definition).join("\n")}
    </defs>
    {stage.paper(frame, scene.scheme.paper)}
    {layers.on_stage(shown)}
    {magnified}</svg>

    """
}

// All that differs between a plain animation and a painted one. The artworks go from the bottom one
// up, and `frame` is the stage that they need.
data Scene { scheme: Palette, frame: Bounds, artworks: List<Artwork> }

fn plain_scene(fit: Fit, runs: [Run], lines: [Stroke], timing: Timing) -> Scene {
  scheme = palette.night
  Scene {
    scheme,
    frame: stage.frame(fit, patches: []),
    artworks: [ink.plain(lines, runs, timing), wheels.plain(fit.chain, scheme, timing)],
  }
}

fn painted_scene(
  fit: Fit,
  runs: [Run],
  lines: [Stroke],
  planned: Painting,
  timing: Timing,
) -> Scene {
  scheme = palette.on(planned.paper)
  patches = planned.patches(runs, lines)
  frame = stage.frame(fit, patches)
  Scene {
    scheme,
    frame,
    artworks: [
      paint.write(patches, stage.paper(frame, scheme.paper), timing),
      ink.edged(lines, runs, planned.passes, patches, timing),
      wheels.edged(fit.chain, scheme, timing),
    ],
  }
}

spec fn is_closed_trace(trace: [Point], fit: Fit) -> Bool {
  trace.size == fit.trace.size + 1
    and identical(trace[..fit.trace.size], fit.trace[..])
    and identical(trace[fit.trace.size], trace[0])
}
