// Writes the looping SVG. It's animated by SMIL and has no script, so it also plays in an <img>.
//
// It's built as Text, because Html allows no values in an animation's attributes. Only numbers,
// colors and fixed words go into it, so there's nothing to escape.
import colors { Color }
import math { tau }
import ./chain { Chain, Circle, Fit }
import ./coloring { Coat }
import ./geometry { Bounds, Point, Stroke, direction, point }
import ./painting { Painting, Pass, Patch }
import ./palette { Palette }
import ./samples { Run }

const ink_color = "#ffc857"

const margin = 24.0
const lens_radius = 250.0
const ink_places = 3
const time_places = 8
const paint_places = 5

// Above paint, the ink and the pen have an edge of this width on each side.
const edge_width = 1.0

const wheel_width = 1.2
const pen_width = 7.0

// A wheel's edges are finer, so that the emblem is still what one looks at.
const wheel_edge_width = 0.8

const guide_opacity = 0.16
const fade_times = "0;0.05;0.15;1"

// Each circle that's shown needs a level of nesting, and many XML readers stop at 256. The circles
// after these still turn and carry the pen, but have no rim or arm.
const most_circles_shown = 200

// There's a magnified view if there's a `zoom`.
pub data Style { loop_time: Duration, zoom: F64? = none, painting: Painting? = none }

pub fn render(fit: Fit, runs: [Run], style: Style) -> Text {
  // The ink and the lens follow the fit's trace, which ends where it began, and the wheels are the
  // fit's circles.
  claim before ink(trace, inked) { is_closed_trace(trace, fit) and inked == runs }
  claim before drawing(lines, inked, sample_count, _) {
    any ink returned made { identical(lines, made[..]) }
      and inked == runs
      and sample_count == fit.trace.size
  }

  claim before lens(trace, _, zoom, _, _, _) {
    is_closed_trace(trace, fit) and identical(some(zoom), style.zoom)
  }

  claim before joints(circles) { identical(circles, fit.chain.circles[..]) }
  claim before wheels(kept, _, _, _) { identical(kept, fit.chain) }
  claim joints returned _ and (lens returned _) == (style.zoom is not none)

  // Paint is made from that same ink, and takes the plain drawing's place just when it's asked for.
  claim before Painting.patches(planned, inked, lines) {
    identical(some(planned), style.painting)
      and inked == runs
      and any ink returned made { identical(lines, made[..]) }
  }

  claim before paint(patches, _, sample_count, _) {
    sample_count == fit.trace.size
      and any Painting.patches returned made { identical(patches, made[..]) }
  }

  claim before colored_ink(lines, inked, passes, patches, sample_count, _) {
    any ink returned made { identical(lines, made[..]) }
      and inked == runs
      and style.painting is some(planned)
      and passes == planned.passes
      and any Painting.patches returned made { identical(patches, made[..]) }
      and sample_count == fit.trace.size
  }

  claim if style.painting is none {
    drawing returned _ and paint never called
  } else {
    paint returned _ and colored_ink returned _ and drawing never called
  }

  timing = "dur='{number(style.loop_time.float_seconds(), 6)}s' repeatCount='indefinite'"

  scheme = if style.painting is some(painted) { palette.on(painted.paper) } else { palette.night }
  is_painted = style.painting is not none

  // The loop ends where it began.
  closed_trace = fit.trace + [fit.trace[0]]
  lines = ink(closed_trace, runs)
  patches: List<Patch> = style.painting?.patches(runs, lines) else []
  var frame = stage(fit, patches), magnified = ""
  artwork = if style.painting is some(painted) {
    paint(patches, paper(frame, scheme), fit.trace.size, timing)
      + colored_ink(lines, runs, painted.passes, patches, fit.trace.size, timing)
  } else {
    drawing(lines, runs, fit.trace.size, timing)
  }

  if style.zoom is some(zoom) {
    center = point(frame.high.x + lens_radius, ((frame.low.y + frame.high.y) / 2.0).round())
    frame = frame.union(Bounds.around(center, lens_radius + margin))
    magnified = lens(closed_trace, center, zoom, scheme, is_painted, timing)
  }

  (width, height) = (frame.extent().x, frame.extent().y)
  """
    <svg xmlns='http://www.w3.org/2000/svg' viewBox='{pair(frame.low)} {width},{height}' fill='none' stroke-linecap='round' stroke-linejoin='round'>
    <title>A drawing by {fit.chain.circles.size.with_noun("circle", "circles")}</title>
    <defs>
    {artwork}
    {wheels(fit.chain, scheme, is_painted, timing)}
    </defs>
    {paper(frame, scheme)}
    {layers(scheme, is_painted, ink_width: 3.5, zoom: 1.0)}
    {magnified}</svg>

    """
}

fn paper(frame: Bounds, scheme: Palette) -> Text {
  size = frame.extent()
  "<rect x='{frame.low.x}' y='{frame.low.y}' width='{size.x}' height='{size.y}' fill='{scheme.paper}'/>"
}

// Shows all that's on the paper. Only paint has widths of its own, so only those are magnified.
fn layers(scheme: Palette, is_painted: Bool, ink_width: F64, zoom: F64) -> Text {
  inked = "<use href='#drawing' stroke-width='{ink_width / zoom}'/>"
  if not is_painted {
    return "{inked}\n<use href='#wheels' stroke-width='{wheel_width / zoom}'/>"
  }

  (rim_edge, arm_edge) = (palette.opposite(scheme.rim), palette.opposite(scheme.arm))
  """
    <use href='#paint'/>
    <use href='#edges' stroke-width='{(ink_width + 2.0 * edge_width) / zoom}'/>
    {inked}
    <use href='#wheels' stroke='{rim_edge}' color='{arm_edge}' stroke-width='{(wheel_width + 2.0 * wheel_edge_width) / zoom}'/>
    <use href='#wheels' stroke='{scheme.rim}' color='{scheme.arm}' stroke-width='{wheel_width / zoom}'/>
    """
}

spec fn is_closed_trace(trace: [Point], fit: Fit) -> Bool {
  trace.size == fit.trace.size + 1
    and identical(trace[..fit.trace.size], fit.trace[..])
    and identical(trace[fit.trace.size], trace[0])
}

// Returns the parts of the trace where the pen is down.
fn ink(trace: [Point], runs: [Run]) -> List<Stroke> {
  // There's one line for each run, with that run's samples and no others.
  claim result.size == runs.size
  claim every i, run in runs {
    identical(result[i].points[..], trace[run.first..run.last + 1])
  }

  runs.map(run => Stroke { points: trace[run.first..run.last + 1] })
}

// The last loop's ink fades to a faint guide as the next begins, so nothing jumps at the seam.
fn drawing(lines: [Stroke], runs: [Run], sample_count: Size, timing: Str) -> Text {
  var paths = List<Text>(), reveals = List<Text>()
  for i, line in lines {
    paths.push("<path id='stroke{i}' d='{subpath(line)}'/>")
    reveals.push(follow_pen(i, line, runs[i], sample_count, timing))
  }

  """
    <g id='drawing' stroke='{ink_color}'>
    <g opacity='{guide_opacity}'>
    <animate attributeName='opacity' values='1;1;{guide_opacity};{guide_opacity}' keyTimes='{fade_times}' {timing}/>
    {paths.join("\n")}
    </g>
    {reveals.join("\n")}
    </g>
    """
}

// Each shape is in the guide until it's finished, and is then painted above the guide. It can't be
// in both, or the guide would show through paint that isn't opaque.
//
// The last loop's painting lies over all that, on a sheet of its own, and fades as the next loop
// begins. That sheet is also what's seen in a viewer that doesn't animate.
fn paint(patches: [Patch], sheet: Str, sample_count: Size, timing: Str) -> Text {
  var paths = List<Text>(), guides = List<Text>(), reveals = List<Text>()
  for i, patch in patches {
    times = "0;{moment_of(patch.finished_at, sample_count)}"
    paths.push(painted_path(i, patch))
    guides.push("<use href='#shape{i}'>{switch("visible;hidden", times, timing)}</use>")
    reveals.push("<use href='#shape{i}'>{switch("hidden;visible", times, timing)}</use>")
  }

  """
    <g id='paint'>
    <g opacity='{guide_opacity}'>
    {guides.join("\n")}
    </g>
    {reveals.join("\n")}
    <g>
    <animate attributeName='opacity' values='1;1;0;0' keyTimes='{fade_times}' {timing}/>
    {sheet}
    {paths.join("\n")}
    </g>
    </g>

    """
}

// No outline is closed, since that would put a line where the pen didn't go. A fill closes itself.
fn painted_path(id: Size, patch: Patch) -> Text {
  var svg = "<path id='shape{id}' d='{patch.outlines.map(subpath).join(" ")}'"
  if patch.coloring.fill is some(fill) { svg.add(coated("fill", fill)) }
  if patch.coloring.is_even_odd { svg.add(" fill-rule='evenodd'") }
  if patch.coloring.line is some(line) {
    svg.add("{coated("stroke", line.coat)} stroke-width='{number(line.width, paint_places)}'")
  }

  svg + "/>"
}

fn coated(part: Str, coat: Coat) -> Text {
  " {part}='{coat.color}' {part}-opacity='{number(coat.opacity, paint_places)}'"
}

// Each line is shown twice: first wider, as its own edge, and then in its shape's ink.
fn colored_ink(
  lines: [Stroke],
  runs: [Run],
  passes: [Pass],
  patches: [Patch],
  sample_count: Size,
  timing: Str,
) -> Text {
  var parts = List<Text>(), edges = List<Text>(), inks = List<Text>()
  for i, line in lines {
    patch = patches[passes[i].shape]
    parts.push("<path id='stroke{i}' d='{subpath(line)}'/>")
    parts.push(follow_pen(i, line, runs[i], sample_count, timing, until: patch.finished_at))
    edges.push("<use href='#line{i}' stroke='{palette.opposite(patch.coloring.ink)}'/>")
    inks.push("<use href='#line{i}' stroke='{patch.coloring.ink}'/>")
  }

  """
    {parts.join("\n")}
    <g id='edges'>
    {edges.join("\n")}
    </g>
    <g id='drawing'>
    {inks.join("\n")}
    </g>
    """
}

// Shows a line as far as the pen has come, by sliding one long dash along it. It's hidden until the
// pen lands, since even an empty dash would show its round cap. A line that gives way to paint is
// hidden again from the sample `until`, and in a viewer that doesn't animate.
fn follow_pen(
  id: Size,
  line: Stroke,
  run: Run,
  sample_count: Size,
  timing: Str,
  until: Size? = none,
) -> Text {
  var opening = "<use href='#stroke{id}'", states = "hidden;visible"
  var changes = "0;{moment_of(run.first, sample_count)}"
  if until is some(end) {
    opening.add(" id='line{id}' visibility='hidden'")
    states.add(";hidden")
    changes.add(";{moment_of(end, sample_count)}")
  }

  landing = switch(states, changes, timing)

  // The dash slides along the line as it's written, and rounding adds up over its many pieces.
  written = Stroke { points: line.points.map(p => p.map(value => value.round_to(ink_places))) }

  // A browser doesn't paint a dashed line that has no length.
  if written.length() == 0.0 { return "{opening}>\n{landing}\n</use>" }

  dash = written.length().ceil() + 1.0
  var times: List<Text> = ["0"], offsets: List<Text> = ["{dash}"]
  for i, drawn in written.distances() {
    times.push(moment_of(run.first + i, sample_count))
    offsets.push(number(dash - drawn, ink_places))
  }

  times.push("1")
  offsets.push(offsets[offsets.size - 1])

  """
    {opening} stroke-dasharray='{dash}'>
    {landing}
    <animate attributeName='stroke-dashoffset' values='{offsets.join(";")}' keyTimes='{times.join(";")}' {timing}/>
    </use>
    """
}

fn switch(states: Str, times: Str, timing: Str) -> Text {
  "<animate attributeName='visibility' calcMode='discrete' values='{states}' keyTimes='{times}' {timing}/>"
}

// How a circle turns against the one that it rides on. Before any turning, all the arms lie along
// the x axis, and this circle's center is at `hub`.
data Joint { hub: F64, degrees: F64, turns: Int }

fn joints(circles: [Circle]) -> List<Joint> {
  // The joints up to a circle add up to that circle's whole number of turns.
  claim result.size == circles.size
  claim every i, circle in circles { result[..i + 1].sum(joint => joint.turns) == circle.turns }

  var found = List<Joint>(), hub = 0.0, below = Circle { turns: 0, radius: 0.0, degrees: 0.0 }
  for circle in circles {
    hub += below.radius
    found.push(Joint {
      hub,
      degrees: circle.degrees - below.degrees,
      turns: circle.turns - below.turns,
    })

    below = circle
  }

  found
}

fn Joint.rotation_after(self, turns: Int) -> Text {
  "{number(@degrees + 360.0 * F64(turns), chain.places)} {number(@hub, chain.places)} 0"
}

// Above paint the wheels are opaque, and are shown twice: first wider, as their own edges. So they
// have no colors here, and each <use> gives the rims its `stroke` and the arms its `color`.
fn wheels(kept: Chain, scheme: Palette, is_painted: Bool, timing: Str) -> Text {
  rim_color: Text = if is_painted { "" } else { " stroke='{scheme.rim}'" }
  rim_opacity = if is_painted { "" } else { " stroke-opacity='0.5'" }
  arm_color: Text = if is_painted { "currentColor" } else { "{scheme.arm}" }

  center = "{number(kept.center.x, chain.places)} {number(kept.center.y, chain.places)}"
  var svg = "<g id='wheels'{rim_color} transform='translate({center})'>\n"

  all = joints(kept.circles)
  shown = min(all.size, most_circles_shown)
  for i, joint in all[..shown] {
    (hub, radius) = (number(joint.hub, chain.places), number(kept.circles[i].radius, chain.places))
    svg.add(open_turning_group([joint], timing))
    svg.add("<circle cx='{hub}' r='{radius}'{rim_opacity}/>")
    svg.add("<path d='M{hub},0h{radius}' stroke='{arm_color}'/>\n")
  }

  svg.add(open_turning_group(all[shown..], timing))
  tip = math.sum_of(kept.circles, circle => circle.radius)
  if is_painted {
    svg.add(dot("pen-edge", tip, palette.opposite(scheme.pen), pen_width + 2.0 * edge_width))
  }

  svg.add(dot("pen", tip, scheme.pen, pen_width))
  svg + "</g>".repeat(shown + 2)
}

fn dot(id: Str, x: F64, color: Color, width: F64) -> Text {
  "<path id='{id}' d='M{number(x, chain.places)},0 h0' stroke='{color}' stroke-width='{width}' vector-effect='non-scaling-stroke'/>\n"
}

// The group's own `transform` is the opening pose, for viewers that don't animate. The first
// animation replaces it, and the others build on that.
fn open_turning_group(turning: [Joint], timing: Str) -> Text {
  pose = turning.map(joint => "rotate({joint.rotation_after(0)})").join(" ")
  var svg = "<g transform='{pose}'>\n"
  for i, joint in turning {
    additive = if i == 0 { "" } else { " additive='sum'" }
    sweep = "from='{joint.rotation_after(0)}' to='{joint.rotation_after(joint.turns)}'"
    svg.add(
      "<animateTransform attributeName='transform' type='rotate' {sweep}{additive} {timing}/>\n"
    )
  }

  svg
}

// Shows the same drawing and wheels again, slid so that the pen stays at the lens's center.
fn lens(
  trace: [Point],
  center: Point,
  zoom: F64,
  scheme: Palette,
  is_painted: Bool,
  timing: Str,
) -> Text {
  slides = trace.map(pen => pair(-pen))
  """
    <g transform='translate({pair(center)})'>
    <clipPath id='lens'><circle r='{lens_radius}'/></clipPath>
    <circle r='{lens_radius}' fill='{scheme.glass}'/>
    <g clip-path='url(#lens)'><g id='zoom' transform='scale({zoom})'><g transform='translate({slides[0]})'>
    <animateTransform attributeName='transform' type='translate' values='{slides.join(";")}' {timing}/>
    {layers(scheme, is_painted, ink_width: 7.0, zoom: zoom)}
    </g></g></g>
    <circle r='{lens_radius}' stroke='{scheme.arm}' stroke-width='3'/>
    </g>

    """
}

// Returns a box of whole pixels around the trace, its painted lines, and the circles, which swing
// well outside it.
fn stage(fit: Fit, patches: [Patch]) -> Bounds {
  var bounds = Stroke { points: fit.trace }.bounds()
  for patch in patches {
    line = patch.coloring.line else continue
    for outline in patch.outlines {
      for p in outline.points { bounds = bounds.union(Bounds.around(p, line.width / 2.0)) }
    }
  }

  // The large circles turn slowly, so the margin covers what happens between these moments.
  moments = 2048
  for moment in 0..moments {
    var hub = fit.chain.center
    for circle in fit.chain.circles.first_items(most_circles_shown) {
      bounds = bounds.union(Bounds.around(hub, circle.radius))
      hub += circle.first_arm().rotate(direction(tau * F64(circle.turns * moment) / F64(moments)))
    }
  }

  Bounds {
    low: bounds.low.map(edge => (edge - margin).floor()),
    high: bounds.high.map(edge => (edge + margin).ceil()),
  }
}

fn subpath(line: Stroke) -> Text { "M{line.points.map(pair).join(" ")}" }

// Returns how much of the loop has passed at a sample.
fn moment_of(sample: Int, sample_count: Size) -> Text {
  number(F64(sample) / F64(sample_count), time_places)
}

fn pair(p: Point) -> Text { "{number(p.x, ink_places)},{number(p.y, ink_places)}" }

fn number(value: F64, places: Int) -> Text {
  value.round_to(places).to_fixed(places).without_trailing_zeros()
}
