// Writes the looping SVG. It's animated by SMIL and has no script, so it also plays in an <img>.
//
// It's built as Text, because Html allows no values in an animation's attributes. Only numbers,
// colors and fixed words go into it, so there's nothing to escape.
import math { tau }
import ./chain { Chain, Circle, Fit }
import ./geometry { Bounds, Point, Stroke, direction, point }
import ./palette { Palette }
import ./samples { Run }

const ink_color = "#ffc857"

const margin = 24.0
const lens_radius = 250.0
const ink_places = 3
const time_places = 8

// Each circle that's shown needs a level of nesting, and many XML readers stop at 256. The circles
// after these still turn and carry the pen, but have no rim or arm.
const most_circles_shown = 200

// There's a magnified view if there's a `zoom`.
pub data Style { loop_time: Duration, zoom: F64? = none }

pub fn render(fit: Fit, runs: [Run], style: Style) -> Text {
  // The ink and the lens follow the fit's trace, which ends where it began, and the wheels are the
  // fit's circles.
  claim before ink(trace, inked) { is_closed_trace(trace, fit) and inked == runs }
  claim before drawing(lines, inked, sample_count, _) {
    any ink returned made { identical(lines, made[..]) }
      and inked == runs
      and sample_count == fit.trace.size
  }

  claim before lens(trace, _, zoom, _, _) {
    is_closed_trace(trace, fit) and identical(some(zoom), style.zoom)
  }

  claim before joints(circles) { identical(circles, fit.chain.circles[..]) }
  claim before wheels(kept, _, _) { identical(kept, fit.chain) }
  claim drawing returned _ and joints returned _ and (lens returned _) == (style.zoom is not none)

  timing = "dur='{number(style.loop_time.float_seconds(), 6)}s' repeatCount='indefinite'"

  scheme = palette.night

  // The loop ends where it began.
  closed_trace = fit.trace + [fit.trace[0]]
  var frame = stage(fit), magnified = ""
  if style.zoom is some(zoom) {
    center = point(frame.high.x + lens_radius, ((frame.low.y + frame.high.y) / 2.0).round())
    frame = frame.union(Bounds.around(center, lens_radius + margin))
    magnified = lens(closed_trace, center, zoom, scheme, timing)
  }

  (width, height) = (frame.extent().x, frame.extent().y)
  """
    <svg xmlns='http://www.w3.org/2000/svg' viewBox='{pair(frame.low)} {width},{height}' fill='none' stroke-linecap='round' stroke-linejoin='round'>
    <title>A drawing by {fit.chain.circles.size.with_noun("circle", "circles")}</title>
    <defs>
    {drawing(ink(closed_trace, runs), runs, fit.trace.size, timing)}
    {wheels(fit.chain, scheme, timing)}
    </defs>
    <rect x='{frame.low.x}' y='{frame.low.y}' width='{width}' height='{height}' fill='{scheme.paper}'/>
    <use href='#drawing' stroke-width='3.5'/>
    <use href='#wheels' stroke-width='1.2'/>
    {magnified}</svg>

    """
}

spec fn is_closed_trace(trace: [Point], fit: Fit) -> Bool {
  trace.size == fit.trace.size + 1
    and identical(trace[..fit.trace.size], fit.trace[..])
    and identical(trace[fit.trace.size], trace[0])
}

// Returns the parts of the trace where the pen is down.
fn ink(trace: [Point], runs: [Run]) -> List<Stroke> {
  // There's one line for each run, with that run's samples and no others.
  claim result.size == runs.size
  claim every i, run in runs {
    identical(result[i].points[..], trace[run.first..run.last + 1])
  }

  runs.map(run => Stroke { points: trace[run.first..run.last + 1] })
}

// The last loop's ink fades to a faint guide as the next begins, so nothing jumps at the seam.
fn drawing(lines: [Stroke], runs: [Run], sample_count: Size, timing: Str) -> Text {
  var paths = List<Text>(), reveals = List<Text>()
  for i, line in lines {
    paths.push("<path id='stroke{i}' d='M{line.points.map(pair).join(" ")}'/>")
    reveals.push(follow_pen(i, line, runs[i], sample_count, timing))
  }

  """
    <g id='drawing' stroke='{ink_color}'>
    <g opacity='0.16'>
    <animate attributeName='opacity' values='1;1;0.16;0.16' keyTimes='0;0.05;0.15;1' {timing}/>
    {paths.join("\n")}
    </g>
    {reveals.join("\n")}
    </g>
    """
}

// Shows a line as far as the pen has come, by sliding one long dash along it. It's hidden until the
// pen lands, since even an empty dash would show its round cap.
fn follow_pen(id: Size, line: Stroke, run: Run, sample_count: Size, timing: Str) -> Text {
  lands_at = number(F64(run.first) / F64(sample_count), time_places)
  landing = "<animate attributeName='visibility' calcMode='discrete' values='hidden;visible' keyTimes='0;{lands_at}' {timing}/>"

  // The dash slides along the line as it's written, and rounding adds up over its many pieces.
  written = Stroke { points: line.points.map(p => p.map(value => value.round_to(ink_places))) }

  // A browser doesn't paint a dashed line that has no length.
  if written.length() == 0.0 { return "<use href='#stroke{id}'>\n{landing}\n</use>" }

  dash = written.length().ceil() + 1.0
  var times: List<Text> = ["0"], offsets: List<Text> = ["{dash}"]
  for i, drawn in written.distances() {
    times.push(number(F64(run.first + i) / F64(sample_count), time_places))
    offsets.push(number(dash - drawn, ink_places))
  }

  times.push("1")
  offsets.push(offsets[offsets.size - 1])

  """
    <use href='#stroke{id}' stroke-dasharray='{dash}'>
    {landing}
    <animate attributeName='stroke-dashoffset' values='{offsets.join(";")}' keyTimes='{times.join(";")}' {timing}/>
    </use>
    """
}

// How a circle turns against the one that it rides on. Before any turning, all the arms lie along
// the x axis, and this circle's center is at `hub`.
data Joint { hub: F64, degrees: F64, turns: Int }

fn joints(circles: [Circle]) -> List<Joint> {
  // The joints up to a circle add up to that circle's whole number of turns.
  claim result.size == circles.size
  claim every i, circle in circles { result[..i + 1].sum(joint => joint.turns) == circle.turns }

  var found = List<Joint>(), hub = 0.0, below = Circle { turns: 0, radius: 0.0, degrees: 0.0 }
  for circle in circles {
    hub += below.radius
    found.push(Joint {
      hub,
      degrees: circle.degrees - below.degrees,
      turns: circle.turns - below.turns,
    })

    below = circle
  }

  found
}

fn Joint.rotation_after(self, turns: Int) -> Text {
  "{number(@degrees + 360.0 * F64(turns), chain.places)} {number(@hub, chain.places)} 0"
}

fn wheels(kept: Chain, scheme: Palette, timing: Str) -> Text {
  center = "{number(kept.center.x, chain.places)} {number(kept.center.y, chain.places)}"
  var svg = "<g id='wheels' stroke='{scheme.rim}' transform='translate({center})'>\n"

  all = joints(kept.circles)
  shown = min(all.size, most_circles_shown)
  for i, joint in all[..shown] {
    (hub, radius) = (number(joint.hub, chain.places), number(kept.circles[i].radius, chain.places))
    svg.add(open_turning_group([joint], timing))
    svg.add("<circle cx='{hub}' r='{radius}' stroke-opacity='0.5'/>")
    svg.add("<path d='M{hub},0h{radius}' stroke='{scheme.arm}'/>\n")
  }

  svg.add(open_turning_group(all[shown..], timing))
  tip = number(math.sum_of(kept.circles, circle => circle.radius), chain.places)
  svg.add(
    "<path id='pen' d='M{tip},0 h0' stroke='{scheme.pen}' stroke-width='7' vector-effect='non-scaling-stroke'/>\n"
  )
  svg + "</g>".repeat(shown + 2)
}

// The group's own `transform` is the opening pose, for viewers that don't animate. The first
// animation replaces it, and the others build on that.
fn open_turning_group(turning: [Joint], timing: Str) -> Text {
  pose = turning.map(joint => "rotate({joint.rotation_after(0)})").join(" ")
  var svg = "<g transform='{pose}'>\n"
  for i, joint in turning {
    additive = if i == 0 { "" } else { " additive='sum'" }
    sweep = "from='{joint.rotation_after(0)}' to='{joint.rotation_after(joint.turns)}'"
    svg.add(
      "<animateTransform attributeName='transform' type='rotate' {sweep}{additive} {timing}/>\n"
    )
  }

  svg
}

// Shows the same drawing and wheels again, slid so that the pen stays at the lens's center.
fn lens(trace: [Point], center: Point, zoom: F64, scheme: Palette, timing: Str) -> Text {
  slides = trace.map(pen => pair(-pen))
  """
    <g transform='translate({pair(center)})'>
    <clipPath id='lens'><circle r='{lens_radius}'/></clipPath>
    <circle r='{lens_radius}' fill='{scheme.glass}'/>
    <g clip-path='url(#lens)'><g id='zoom' transform='scale({zoom})'><g transform='translate({slides[0]})'>
    <animateTransform attributeName='transform' type='translate' values='{slides.join(";")}' {timing}/>
    <use href='#drawing' stroke-width='{7.0 / zoom}'/>
    <use href='#wheels' stroke-width='{1.2 / zoom}'/>
    </g></g></g>
    <circle r='{lens_radius}' stroke='{scheme.arm}' stroke-width='3'/>
    </g>

    """
}

// Returns a box of whole pixels around the trace and the circles, which swing well outside it.
fn stage(fit: Fit) -> Bounds {
  var bounds = Stroke { points: fit.trace }.bounds()

  // The large circles turn slowly, so the margin covers what happens between these moments.
  moments = 2048
  for moment in 0..moments {
    var hub = fit.chain.center
    for circle in fit.chain.circles.first_items(most_circles_shown) {
      bounds = bounds.union(Bounds.around(hub, circle.radius))
      hub += circle.first_arm().rotate(direction(tau * F64(circle.turns * moment) / F64(moments)))
    }
  }

  Bounds {
    low: bounds.low.map(edge => (edge - margin).floor()),
    high: bounds.high.map(edge => (edge + margin).ceil()),
  }
}

fn pair(p: Point) -> Text { "{number(p.x, ink_places)},{number(p.y, ink_places)}" }

fn number(value: F64, places: Int) -> Text {
  value.round_to(places).to_fixed(places).without_trailing_zeros()
}
