// Runs the real main, plays what it writes, and compares that with the picture that it was given.
import server/scenarios { run_command }
import ./commands { with_tool }
import ./geometry { Point, Stroke, distance, point }
import ./picture
import ./pictures { emblem }
import ./player { Film }
import ./sketches { Sketch, is_within, stroke }

// The ink is written to three places.
const rounding = 0.001

const zoom = 4.0

data Redrawn { exit_code: Int, miss: F64, sample_count: Int, film: Film }

fn redraw(input: Str, options: Str) -> Redrawn {
  run = run_command("--zoom {zoom} {options}", input: input)
  report = run.stderr.cut_text(" within ").1 else panic("expected a report")
  [miss, "px", "at", "all", count, "samples", ..] =
    report.words().list() else panic("expected a miss")
  Redrawn {
    exit_code: run.exit_code,
    miss: miss.to_float() else panic("expected a miss"),
    sample_count: count.to_int() else panic("expected a count"),
    film: player.load(run.stdout),
  }
}

fn path_data(strokes: [Stroke]) -> Text {
  strokes.map(line => "M{line.points.map(p => "{p.x} {p.y}").join(" ")}").join(" ")
}

// Centers the strokes, and makes their longer side 600 pixels.
fn scaled(strokes: [Stroke]) -> List<Stroke> {
  var low = strokes[0].start(), high = low
  for p in strokes.flat_map(line => line.points) { (low, high) = (low.min(p), high.max(p)) }
  side = max(high.x - low.x, high.y - low.y)
  factor = if side == 0.0 { 1.0 } else { 600.0 / side }
  strokes.map(line => Stroke { points: line.points.map(p => (p - (low + high) / 2.0) * factor) })
}

// Returns whether each stroke can be given a line of its own that's this near it all along, with no
// line left over. So no stroke is skipped or drawn twice, and no hop is inked.
fn can_pair(strokes: [Stroke], lines: [Stroke], limit: F64) -> Bool {
  first = strokes.first() else return lines.is_empty()
  for i, line in lines {
    if is_within(line, first, limit)
        and is_within(first, line, limit)
        and can_pair(strokes[1..], lines[..i] + lines[i + 1..], limit) {
      return true
    }
  }

  false
}

// This is what README.md promises between the samples.
fn Redrawn.is_like(self, strokes: [Stroke], tolerance: F64) -> Bool {
  can_pair(scaled(strokes), @film.stage.ink(), @miss + max(tolerance, 0.05) + rounding)
}

// Wherever a line is growing, its tip is at the pen as a step begins, and within `limit` of it
// partway through the step. So is the center of the lens. This tries up to 500 steps.
fn Redrawn.expect_pen_at_ink(self, limit: F64) {
  lens = @film.lens else panic("expected a lens")
  center = lens.pens[0].clips[0].start_at(none)
  var strokes_seen = Set<Size>()
  for step in 0..@sample_count by @sample_count / 500 + 1 {
    begins = F64(step) / F64(@sample_count)
    partway = (F64(step) + F64(step % 3 + 1) / 4.0) / F64(@sample_count)
    expect distance(lens.pen_at(partway), center) <= limit * zoom

    for i, line in @film.stage.lines {
      (before, after) = (line.shown_at(begins) else 0.0, line.shown_at(partway) else 0.0)
      expect after >= before
      if after - before <= rounding { continue }

      tips = line.outline.points_at([before, after]).map(p => line.place(p, partway))
      expect distance(tips[0], @film.stage.pen_at(begins)) <= 2.0 * rounding
      expect distance(tips[1], @film.stage.pen_at(partway)) <= limit
      strokes_seen.add(i)
    }
  }

  for i, line in @film.stage.lines {
    expect line.length < 10.0 or strokes_seen.has(i)
    expect line.shown_at(1.0) is some(shown) and shown.is_near(line.length, rounding)
  }
}

fn expect_likeness(input: Str, strokes: [Stroke], tolerance: F64, hold: Duration = 0s) {
  redrawn = redraw(input, "-t {tolerance} --hold {hold}")
  expect redrawn.exit_code == 0 and redrawn.miss <= tolerance
  expect redrawn.is_like(strokes, tolerance)
  redrawn.expect_pen_at_ink(0.1)

  // Ink only grows, so a line that's whole as the hold begins stays whole.
  begins = 1.0 - hold.float_seconds() / 20.0
  for line in redrawn.film.stage.lines {
    expect line.shown_at(begins) is some(shown) and shown.is_near(line.length, rounding)
  }
}

test "each stroke of a sketch gets one line of ink, and nothing else gets any" (sketch: Sketch)
    with scenarios {
  with_tool(() => expect_likeness(path_data(sketch.strokes()), sketch.strokes(), 2.0))
}

type Milliseconds = Int where 1 <= it <= 10_000

test "with a hold, a sketch gets the same lines of ink before it begins" (
  sketch: Sketch,
  hold: Milliseconds,
) with scenarios {
  with_tool(() => expect_likeness(path_data(sketch.strokes()), sketch.strokes(), 2.0, 1ms * hold))
}

test "the emblem's ink follows its strokes" with scenarios {
  with_tool(() => expect_likeness(emblem, picture.parse(emblem).strokes, each(5.0, 1.0, 0.25)))
}

test "the emblem's ink follows its strokes in half the loop" with scenarios {
  with_tool(() => expect_likeness(emblem, picture.parse(emblem).strokes, 1.0, hold: 10s))
}

test "the ink reaches every corner of a fine zigzag" with scenarios {
  strokes: List<Stroke> = [sketches.zigzag(corners: 1201, pitch: 0.5, height: 0.9)]
  with_tool(() => expect_likeness(path_data(strokes), strokes, 0.1))
}

// The pen swings widest between samples on a fine zigzag, and on this one by 0.36 pixels.
test "quick circles keep the pen near the ink between samples" with scenarios {
  input = path_data([sketches.zigzag(corners: 1201, pitch: 0.5, height: 0.9)])
  with_tool(() => redraw(input, "-t 0.5").expect_pen_at_ink(0.4))
}

test "a drawing that falls short is no worse than its report says" with scenarios {
  with_tool(() => {
    redrawn = redraw(emblem, "-n {each(0, 9, 99)}")
    expect redrawn.exit_code == 1 and redrawn.is_like(picture.parse(emblem).strokes, 1.0)
  })
}

test "the ink follows a shallow arc" with scenarios {
  // This arc rises 1.3 pixels from its chord.
  radius = 34400.0
  arc = List
    .filled_by(61, i => F64(10 * i - 300))
    .map(x => point(x, -(radius * radius - x * x).sqrt()))
  with_tool(
    () => expect_likeness("M0 0A{radius} {radius} 0 0 1 600 0", [Stroke { points: arc }], 0.1)
  )
}
