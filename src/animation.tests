import ./geometry { distance }
import ./player { Film }
import ./samples { Samples }
import ./sketches { Sketch, stroke }

fn filmed(tour: [Stroke], tolerance: F64 = 1.0) -> (Samples, Fit, Film) {
  sampled = samples.sample(tour)
  fit = chain.through(sampled.points).fit(sampled.points, tolerance, 300)
  (sampled, fit, player.load(render(fit, sampled.runs, Style { loop_time: 1.5s, zoom: 8.0 })))
}

test "every wheel makes whole turns, in the same time as everything else" (sketch: Sketch) {
  (_, _, film) = filmed(sketch.strokes())
  for rotation in film.stage.rotations() {
    sweep = rotation.value_at(1.0) - rotation.value_at(0.0)
    turns = sweep.x / 360.0
    expect turns.is_near(turns.round(), 1e-11)
    expect sweep.y == 0.0 and sweep.z == 0.0  // Its hub doesn't slide along its arm.
  }

  expect distance(film.stage.pen_at(0.0), film.stage.pen_at(1.0)) < 1e-7
  expect film.durations.keys() == ["1.5s indefinite"]
}

test "ink appears at the pen's tip, and not before the pen lands" (sketch: Sketch) {
  (sampled, _, film) = filmed(sketch.strokes())
  lines = film.stage.ink()
  expect lines.size == sampled.runs.size
  tick = 1.0 / F64(sampled.points.size)
  for i, run in sampled.runs {
    line = lines[i]
    expect line.points.size == run.last - run.first + 1
    expect run.first == 0 or film.stage.lines[i].shown_at((F64(run.first) - 0.01) * tick) is none
    for at, along in line.distances() {
      time = F64(run.first + at) * tick
      expect distance(line.points[at], film.stage.pen_at(time)) < 0.001
      expect film.stage.lines[i].shown_at(time + 1e-8) is some(shown) and shown.is_near(along, 0.05)
    }
  }
}

test "a line stops growing where it ends, even if it's a dot" {
  (_, _, film) = filmed([stroke([(0, 0), (each(0, 50), 0)])])
  expect film.stage.lines[0].shown_at(1.0) is some(shown)
    and shown.is_near(film.stage.ink()[0].length(), 0.01)
}

test "the lens keeps the pen at its center, all the way around" (sketch: Sketch) {
  (sampled, _, film) = filmed(sketch.strokes())
  lens = film.lens else panic("expected a lens")
  center = lens.pens[0].layers[1].pose[0].value.xy()
  for i in 0..=sampled.points.size {
    expect distance(lens.pen_at(F64(i) / F64(sampled.points.size)), center) < 0.001 * 8.0
  }
}

test "circles that are too many to show still carry the pen" {
  (_, fit, film) = filmed([stroke([(0, 0), (300, 7), (0, 90), (280, 250), (9, 300)])], 0.0)
  expect (film.stage.rotations().size, film.stage.rims.size) == (300, 200) and film.depth < 256
  for i, expected in fit.trace {
    expect distance(film.stage.pen_at(F64(i) / F64(fit.trace.size)), expected) < 1e-7
  }
}

test "the stage has room for circles that swing outside the picture" {
  // These two slide the pen along the x axis.
  circles = [1, -1].map(turns => Circle { turns, radius: 50.25, degrees: 0.0 })
  trace: List<Point> = [point(100.5, 0.0), point(-100.5, 0.0)]
  fit = Fit { chain: Chain { center: point(0.0, 0.0), circles }, trace, missed: 0 }
  expect player.load(render(fit, [], Style { loop_time: 1s })).view_box
    == [-125.0, -125.0, 250.0, 250.0]
}

expect [100.0, 0.00001, -0.000001, -2.5].map(value => number(value, 5))
  == ["100", "0.00001", "0", "-2.5"]
