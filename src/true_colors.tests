// Paints generated pictures with the real main, and compares them with a slow model of the rules.
import math { tau }
import server/scenarios
import ./commands { played, with_tool }
import ./geometry { Point, Stroke, point }
import ./hold { Hold }
import ./player { Rgb, rgb }
import ./samples
import ./sketches { Scribble, Sketch, distance_from }
import ./tour

type Hue = navy | gold | crimson | white

table Strength | opacity: F64 {
  full         | 1.0
  half         | 0.5
  faint        | 0.2
}

data Tint { hue: Hue, strength: Strength }
type Outlines = List<Scribble> where 1 <= it.size <= 3
type Width = Int where 1 <= it <= 9

// With no line, a figure is filled anyway.
data Figure {
  outlines: Outlines,
  fill: Tint,
  is_hollow: Bool,
  is_even_odd: Bool,
  line: Tint?,
  width: Width,
  group: Strength,
}

type Figures = List<Figure> where 1 <= it.size <= 3

// Every picture has this frame on top, so it's 60 units across, and each unit is 10 pixels.
const frame = Figure {
  outlines: [
    Scribble {
      start: sketches.Spot { x: 0, y: 0 },
      rest: [sketches.Spot { x: 6, y: 0 }, sketches.Spot { x: 6, y: 6 }],
      is_closed: false,
    },
  ],
  fill: Tint { hue: :white, strength: :full },
  is_hollow: true,
  is_even_odd: false,
  line: Tint { hue: :crimson, strength: :half },
  width: 1,
  group: :full,
}

fn Figure.is_filled(self) -> Bool { @line is none or not @is_hollow }

fn Figure.strokes(self) -> List<Stroke> { Sketch { scribbles: @outlines }.strokes() }

fn Tint.written(self, part: Str) -> Text {
  " {part}='{@hue.name}' {part}-opacity='{@strength.opacity}'"
}

fn Figure.written(self) -> Text {
  path = @strokes().map(line => "M{line.points.map(p => "{p.x} {p.y}").join(" ")}").join(" ")
  var paints: Text = if @is_filled() { @fill.written("fill") } else { " fill='none'" }
  if @is_even_odd { paints.add(" fill-rule='evenodd'") }
  if @line is some(tint) { paints.add(tint.written("stroke")) }
  "<g opacity='{@group.opacity}' stroke-width='{@width}'><path d='{path}'{paints}/></g>"
}

// Adds up the angles that a stroke's pieces, and the edge that closes it, take up as seen from p.
fn turns_around(line: Stroke, p: Point) -> F64 {
  var angle = 0.0
  for i, corner in line.points {
    (from, to) = (corner - p, line.points[(i + 1) % line.points.size] - p)
    angle += from.cross(to).atan2(from.dot(to))
  }

  (angle / tau).round()
}

fn Figure.distance_to(self, p: Point) -> F64 {
  @strokes().map(line => distance_from(line, p)).min() else panic("there's an outline")
}

fn Figure.over(self, under: Rgb, p: Point) -> Rgb {
  var turns = 0.0, color = under
  for line in @strokes() { turns += turns_around(line, p) }
  is_inside = if @is_even_odd { (turns / 2.0).round() * 2.0 != turns } else { turns != 0.0 }
  if @is_filled() and is_inside {
    color = color.mix(rgb(@fill.hue.name), @fill.strength.opacity * @group.opacity)
  }

  if @line is some(tint) and @distance_to(p) < F64(@width) / 2.0 {
    color = color.mix(rgb(tint.hue.name), tint.strength.opacity * @group.opacity)
  }

  color
}

// The trace may be twice the tolerance off, and the ink reaches 2.75 pixels beyond that.
const tolerance = 3.0
const blur = 0.9

fn Figure.has_edge_near(self, p: Point) -> Bool {
  (@distance_to(p) - F64(@width) / 2.0).abs() < blur
    or @strokes()
      .any(line => distance_from(Stroke { points: line.points + [line.start()] }, p) < blur)
}

// Returns how much of the loop has passed when the pen ends each figure's last stroke.
fn finishing_times(figures: [Figure], hold: Duration) -> List<F64> {
  toured = tour.join(geometry.scale_to_picture(figures.flat_map(figure => figure.strokes())))
  sampled = samples.sample(toured.route, tolerance, Hold { time: hold, loop_time: 20s })
  var ends = List.filled(toured.visits.size, 0.0), times = List<F64>()
  for i, visit in toured.visits {
    ends[visit.stroke] = F64(sampled.runs[i].last) / F64(sampled.points.size)
  }

  for figure in figures {
    times.push(ends[..figure.outlines.size].max() else panic("there's an outline"))
    ends.remove_range(0, figure.outlines.size)
  }

  times
}

// What isn't finished is only a faint guide, under all that is.
fn modeled(figures: [Figure], is_finished: [Bool], paper: Rgb, p: Point) -> Rgb {
  var guide = paper
  for i, figure in figures {
    if not is_finished[i] { guide = figure.over(guide, p) }
  }

  var color = paper.mix(guide, 0.16)
  for i, figure in figures {
    if is_finished[i] { color = figure.over(color, p) }
  }

  color
}

table Holding | time: Duration {
  not_at_all  | 0s
  briefly     | 1ms
  for_a_while | 3.7s
  for_half    | 10s
}

test "away from edges, a shape has its colors once its last stroke ends, and not before" (
  generated: Figures,
  paper: Hue,
  hold: Holding,
) with scenarios {
  set_time_limit(120s)
  figures = generated + [frame]
  ends = finishing_times(figures, hold.time)

  // The last loop's painting has faded by 0.15.
  var moments: List<(F64?, List<Bool>)> = []
  held = hold.time.float_seconds() / 20.0
  for time in [none, some(0.03), some(1.0 - held), some(1.0 - held / 2.0), some(1.0)] {
    moments.push((time, ends.map(_ => true)))
  }

  for time in ends.flat_map(end => [end - 1e-7, end + 1e-7]).filter(time => time > 0.15) {
    moments.push((time, ends.map(end => end <= time)))
  }

  with_tool(() => {
    input = "<svg>{figures.map(figure => figure.written()).join("")}</svg>"
    options = "--paint --paper {paper.name} -t {tolerance} --hold {hold.time}"
    film = played(options, input)
    for spot in 0..36 {
      p = point(F64(spot % 6) * 11.0 + 1.5, F64(spot / 6) * 11.0 + 3.7)
      if figures.any(figure => figure.has_edge_near(p)) { continue }

      for (time, is_finished) in moments {
        expect film.color_at((p - point(30.0, 30.0)) * 10.0, time) is some(color)
          and (color - modeled(figures, is_finished, rgb(paper.name), p)).length() < 0.01
      }
    }
  })
}
