import ./geometry { direction, distance }
import ./sketches { Sketch, distance_from, is_within, stroke }

const half_hold = Hold { time: 10s, loop_time: 20s }

test "the pen is only down on its stroke, and covers all of it" (sketch: Sketch) {
  route = sketch.strokes()
  expect_followed(route, each(1.0, 0.1), each(no_hold, half_hold))
}

// The points of a run are on its stroke, and the straight lines between them keep near it.
fn expect_followed(route: [Stroke], tolerance: F64, hold: Hold = no_hold) {
  samples = sample(route, tolerance, hold)
  closed = samples.points + [samples.points[0]]
  expect samples.runs.size == route.size and samples.stray <= tolerance
  for i, run in samples.runs {
    drawn = Stroke { points: closed[run.first..run.last + 1] }
    expect drawn.points.all(p => distance_from(route[i], p) < 1e-9)
    expect route[i].points.all(p => distance_from(drawn, p) <= tolerance)
    expect is_within(drawn, route[i], samples.stray + 1e-9)
    expect is_within(route[i], drawn, samples.stray + 1e-9)
  }
}

type Tenths = Int where 1 <= it <= 20

test "a fine zigzag isn't lost between the samples" (
  pitch: Tenths,
  height: Tenths,
  tolerance: Tenths,
) {
  line = sketches.zigzag(corners: 60, pitch: F64(pitch) / 10.0, height: F64(height) / 10.0)
  expect_followed(
    [stroke([(0, 9), (9, 9)]), line, stroke([(0, 20), (9, 20)])],
    F64(tolerance) / 20.0,
  )
}

test "a thorn on a loop that's taken at one speed isn't lost either" {
  ring = List.filled_by(361, i => direction(F64(i % 360).to_radians()) * 300.0)
  line = Stroke { points: ring[..8] + [ring[7] * 1.00025] + ring[7..] }
  expect is_smooth(line)
  expect_followed([line], 0.05)
}

test "finer samples follow the same motion, and stop at a twentieth of a pixel" {
  route: List<Stroke> = [stroke([(0, 0), (30, 7), (0, 9)])]
  (coarse, fine) = (sample(route, 1.0).points, sample(route, 0.05).points)
  expect fine.size > coarse.size
  for i, p in coarse {
    expect sketches.is_near(p, fine[i * fine.size / coarse.size])
  }

  expect sample(route, 0.0).points == fine and sample(route, 1000.0).points == coarse
}

test "the samples make a closed loop with no jolts" (sketch: Sketch) {
  points = sample(sketch.strokes(), each(1.0, 0.1), each(no_hold, half_hold)).points
  expect (points.size & (points.size - 1)) == 0
  for i, p in points {
    (next, after) = (points[(i + 1) % points.size], points[(i + 2) % points.size])
    expect distance(next - p, after - next) <= 2.0
  }
}

test "a dot beside a long line still gets its own run" {
  samples = sample([stroke([(0, 0), (500, 0)]), stroke([(9, 9), (9, 9)])], 1.0)
  dot = samples.runs[1]
  expect samples.points[dot.first..dot.last + 1].all(p => p.x == 9.0 and p.y == 9.0)
}

expect share_steps([1, 1], no_hold) == [1, 1]
expect share_steps([1, 6, 1, 2], no_hold) == [1, 10, 1, 4]

test "the last hop fills the hold, unless it needs longer" {
  quarter = Hold { time: 5s, loop_time: 20s }
  expect share_steps([1, 1], quarter) == [95, 33]
  expect share_steps([10, 20, 14, 40], quarter) == [20, 40, 28, 40]
  expect share_steps([95, 2], quarter) == [95, 33] and share_steps([96, 2], quarter) == [191, 65]
}

type Percent = Int where 1 <= it <= 50

test "the last stroke ends before the hold, and not long before" (sketch: Sketch, held: Percent) {
  route = sketch.strokes()
  samples = sample(route, each(1.0, 0.1), Hold { time: 1s * held, loop_time: 100s })
  early =
    1.0 - F64(held) / 100.0 - F64(samples.runs[route.size - 1].last) / F64(samples.points.size)

  // With no hold, a hop's share of the loop goes by the time that it takes.
  var whole = 0.0
  for i, line in route {
    whole += Pace(line).duration() + Pace(hop_after(route, i)).duration()
  }

  last_hop = Pace(hop_after(route, route.size - 1)).duration()
  expect 0.0 < early <= 0.02 + if last_hop == 0.0 { 0.0 } else { last_hop / whole }
}

expect not is_smooth(stroke([(0, 0), (300, 0), (300, 300), (0, 0)]))
