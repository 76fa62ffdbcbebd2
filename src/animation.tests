import colors
import math { tau }
import ./chain { Chain, Circle }
import ./coloring { Coat, Coloring, Line }
import ./geometry { Stroke, distance }
import ./painting { Pass }
import ./player { Film, rgb }
import ./samples { Samples }
import ./sketches { Sketch, stroke }

fn filmed(route: [Stroke], tolerance: F64 = 1.0) -> (Samples, Fit, Film) {
  sampled = samples.sample(route, tolerance)
  fit = chain.through(sampled.points).fit(sampled.points, tolerance, 300)
  (sampled, fit, player.load(render(fit, sampled.runs, Style { loop_time: 1.5s, zoom: 8.0 })))
}

test "every wheel makes whole turns, in the same time as everything else" (sketch: Sketch) {
  (_, _, film) = filmed(sketch.strokes())
  for rotation in film.stage.rotations() {
    sweep = rotation.value_at(1.0) - rotation.value_at(0.0)
    turns = sweep.x / 360.0
    expect turns.is_near(turns.round(), 1e-11)
    expect sweep.y == 0.0 and sweep.z == 0.0  // Its hub doesn't slide along its arm.
  }

  expect distance(film.stage.pen_at(0.0), film.stage.pen_at(1.0)) < 1e-7
  expect film.durations.keys() == ["1.5s indefinite"]
}

test "ink appears at the pen's tip, and not before the pen lands" (sketch: Sketch) {
  (sampled, _, film) = filmed(sketch.strokes())
  lines = film.stage.ink()
  expect lines.size == sampled.runs.size
  tick = 1.0 / F64(sampled.points.size)
  for i, run in sampled.runs {
    line = lines[i]
    expect line.points.size == run.last - run.first + 1
    expect run.first == 0 or film.stage.lines[i].shown_at((F64(run.first) - 0.01) * tick) is none
    for at, along in line.distances() {
      time = F64(run.first + at) * tick
      expect distance(line.points[at], film.stage.pen_at(time)) < 0.001
      expect film.stage.lines[i].shown_at(time + 1e-8) is some(shown) and shown.is_near(along, 0.05)
    }
  }
}

test "a line stops growing where it ends, even if it's a dot" {
  (_, _, film) = filmed([stroke([(0, 0), (each(0, 50), 0)])])
  expect film.stage.lines[0].shown_at(1.0) is some(shown)
    and shown.is_near(film.stage.ink()[0].length(), 0.01)
}

test "the lens keeps the pen at its center, all the way around" (sketch: Sketch) {
  (sampled, _, film) = filmed(sketch.strokes())
  lens = film.lens else panic("expected a lens")
  [window] = lens.pens[0].clips else panic("expected one window")
  center = window.start_at(none)
  for i in 0..=sampled.points.size {
    expect distance(lens.pen_at(F64(i) / F64(sampled.points.size)), center) < 0.001 * 8.0
  }
}

// At none, the viewer doesn't animate.
const moments: List<F64?> = [none, 0.0, 0.1, 0.25, 0.37, 0.5, 0.71, 0.999, 1.0]

test "the wheels are seen on the stage, each riding on the one before" (sketch: Sketch) {
  (_, fit, film) = filmed(sketch.strokes())
  shown = fit.chain.circles.first_items(200)
  expect film.stage.rims.size == shown.size and film.stage.arms.size == shown.size
  for time in moments {
    var hub = fit.chain.center
    for i, circle in shown {
      angle = circle.degrees.to_radians() + tau * F64(circle.turns) * (time else 0.0)
      tip = hub + point(angle.cos(), angle.sin()) * circle.radius
      (rim, arm) = (film.stage.rims[i], film.stage.arms[i])
      expect rim.radius == circle.radius and distance(rim.start_at(time), hub) < 1e-7
      expect distance(arm.start_at(time), hub) < 1e-7 and distance(arm.end_at(time), tip) < 1e-7
      expect film.strength(rim, tip, time) == 0.5 and film.strength(arm, tip, time) == 1.0
      hub = tip
    }
  }
}

test "the lens shows what the stage does, magnified about the pen" (sketch: Sketch) {
  (_, _, film) = filmed(sketch.strokes())
  lens = film.lens else panic("expected a lens")
  (small, large) = (film.stage.shapes(), lens.shapes())
  expect large.size == small.size
  for time in moments {
    (pen, center) = (film.stage.pen_at(time), lens.pen_at(time))
    for i, shape in small {
      expect distance(large[i].end_at(time) - center, (shape.end_at(time) - pen) * 8.0) < 1e-6
      expect large[i].outline == shape.outline and large[i].radius == shape.radius
      expect large[i].shown_at(time) == shape.shown_at(time)

      // Each would be seen as well if it passed through the pen.
      expect film.strength(large[i], center, time) == film.strength(shape, pen, time)
    }
  }
}

test "the whole lens is in view, and magnifying doesn't thicken its lines" {
  (_, _, film) = filmed([stroke([(0, 0), each((50, 0), (0, 600))])])
  lens = film.lens else panic("expected a lens")
  (line, center) = (lens.lines[0], lens.pen_at(none))
  for way in [point(1.0, 0.0), point(-1.0, 0.0), point(0.0, 1.0), point(0.0, -1.0)] {
    expect film.strength(line, center + way * 249.0, none) == 1.0
    expect film.strength(line, center + way * 251.0, none) == 0.0
  }

  expect line.width().is_near(7.0, 1e-9) and lens.rims[0].width().is_near(1.2, 1e-9)
}

test "the pen and the finished ink are seen" (sketch: Sketch) {
  (_, _, film) = filmed(sketch.strokes())
  for view in film.views() {
    expect moments.all(time => film.strength(view.pens[0], view.pen_at(time), time) == 1.0)
    expect view.pens[0].width().is_near(7.0, 1e-9)
  }

  for line in film.stage.lines {
    expect line.outline.points.all(p => film.strength(line, line.place(p, 1.0), 1.0) == 1.0)
  }
}

test "however short a line is, it's seen once it's drawn, and not before" (sketch: Sketch) {
  // This trace is exact, so a dot has no length. Shrinking it rounds lines down to dots too.
  size = each(1.0, 0.00005, 0.0)
  sampled = samples.sample(sketch.strokes(), 1.0)
  trace = sampled.points.map(p => p * size)
  fit = Fit { chain: Chain { center: trace[0], circles: [] }, trace, missed: 0 }
  film = player.load(render(fit, sampled.runs, Style { loop_time: 1s }))
  for i, run in sampled.runs {
    (before, after) = (F64(run.first) - 0.5, min(F64(run.last) + 0.5, F64(trace.size)))
    (line, end) = (film.stage.lines[i], trace[run.last % trace.size])
    expect run.first == 0 or film.strength(line, end, before / F64(trace.size)) == 0.0
    expect film.strength(line, end, after / F64(trace.size)) == 1.0
    expect film.strength(line, end, none) == 1.0
  }
}

test "a viewer that doesn't animate shows the opening pose and the whole drawing" (sketch: Sketch) {
  (_, _, film) = filmed(sketch.strokes())
  for view in film.views() {
    for shape in view.shapes() {
      expect distance(shape.end_at(none), shape.end_at(0.0)) < 1e-7
    }

    for line in view.lines {
      expect line.shown_at(none) is some(shown) and shown >= line.length
    }
  }

  expect film.stage.lines.all(line => film.strength(line, line.end_at(none), none) == 1.0)
}

test "the finished drawing fades to a faint guide, with no jump at the seam" {
  (_, _, film) = filmed([stroke([(0, 0), (50, 0)]), stroke([(0, 30), (50, 30)])])
  expect film.stage.guides.map(guide => guide.outline) == film.stage.ink()
  for guide in film.stage.guides {
    expect [0.0, 0.2, 0.9].map(time => film.strength(guide, guide.end_at(time), time))
      == [1.0, 0.16, 0.16]
  }
}

test "circles that are too many to show still carry the pen" {
  (_, fit, film) = filmed([stroke([(0, 0), (300, 7), (0, 90), (280, 250), (9, 300)])], 0.0)
  expect (film.stage.rotations().size, film.stage.rims.size) == (300, 200) and film.depth < 256
  for i, expected in fit.trace {
    expect distance(film.stage.pen_at(F64(i) / F64(fit.trace.size)), expected) < 1e-7
  }

  expect distance(film.stage.pen_at(none), fit.trace[0]) < 1e-7
}

test "the stage has room for circles that swing outside the picture" {
  // These two slide the pen along the x axis.
  circles = [1, -1].map(turns => Circle { turns, radius: 50.25, degrees: 0.0 })
  trace: List<Point> = [point(100.5, 0.0), point(-100.5, 0.0)]
  fit = Fit { chain: Chain { center: point(0.0, 0.0), circles }, trace, missed: 0 }
  expect player.load(render(fit, [], Style { loop_time: 1s })).view_box
    == [-125.0, -125.0, 250.0, 250.0]
}

// The pen crosses a wide navy line in the first third of the loop, and then draws two gold ones.
fn painted_film(paper: Str = "white", width: F64 = 40.0) -> Film {
  corners = [(-200, 0), (0, 0), (200, 0), (0, -9), (0, -90), (0, 90), (9, 90), (90, 90)]
  trace = stroke(corners + corners[..2]).points
  fit = Fit { chain: Chain { center: trace[0], circles: [] }, trace, missed: 0 }
  runs = [Run { first: 0, last: 2 }, Run { first: 4, last: 5 }, Run { first: 6, last: 7 }]
  colorings = [("navy", 1.0), ("gold", 0.5)].map(((name, opacity)) => {
    color = colors.parse(name) else panic("expected a color")
    Coloring { ink: color, fill: none, line: Line { coat: Coat { color, opacity }, width } }
  })

  painting = Painting {
    paper: colors.parse(paper) else panic("expected a color"),
    colorings,
    passes: [0, 1, 1].map(shape => Pass { shape, is_backward: false }),
  }

  player.load(render(fit, runs, Style { loop_time: 1s, zoom: 2.0, painting }))
}

fn Film.shows(self, x: F64, y: F64, time: F64?, expected: player.Rgb) -> Bool {
  @color_at(point(x, y), time) is some(color) and (color - expected).length() < 0.001
}

test "ink is thin, opaque and edged, and gives way to paint after the shape's last stroke" {
  film = painted_film()
  (navy, gold, white) = (rgb("navy"), rgb("gold"), rgb("white"))
  guide = white.mix(navy, 0.16)
  expect film.shows(-90.0, 1.7, 0.19, navy) and film.shows(-90.0, 2.7, 0.19, white)
  expect film.shows(-90.0, 2.8, 0.19, guide) and film.shows(190.0, 0.0, 0.19, guide)
  expect film.shows(-90.0, 2.7, 0.2, navy) and film.shows(190.0, 19.0, 0.2, navy)

  // The first gold line is done, but waits for the second.
  expect film.shows(1.7, 0.0, 0.69, gold) and film.shows(2.7, 0.0, 0.69, rgb("black"))
  expect film.shows(2.8, 0.0, 0.69, navy)
  for time in [some(0.7), none] {
    expect [0.0, 2.7, 19.0].all(x => film.shows(x, 0.0, time, navy.mix(gold, 0.5)))
  }
}

test "the finished painting fades to a faint guide, with no jump at the seam" {
  film = painted_film("black")
  (paper, finished) = (rgb("black"), rgb("black").mix(rgb("gold"), 0.5))
  for (time, strength) in [(0.99, 1.0), (0.0, 1.0), (0.05, 1.0), (0.1, 0.58), (0.15, 0.16)] {
    expect film.shows(10.0, 50.0, time, paper.mix(finished, strength))
  }
}

test "the lens has the same paper, and magnifies paint but not ink" {
  film = painted_film("teal")
  center = (film.lens else panic("expected a lens")).pens[0].clips[0].start_at(none)
  (x, y) = (center.x - 50.0, center.y)
  expect film.shows(x, y + 3.4, 0.19, rgb("navy")) and film.shows(x, y + 4.4, 0.19, rgb("white"))
  expect film.shows(x, y + 4.6, 0.19, rgb("teal").mix(rgb("navy"), 0.16))
  expect film.shows(x, y + 39.0, 0.2, rgb("navy")) and film.shows(x, y + 41.0, 0.2, rgb("teal"))
}

test "the stage has room for a wide line" {
  film = painted_film(width: 900.0)
  expect film.shows(-649.0, 0.0, none, rgb("navy")) and film.shows(649.0, 0.0, none, rgb("navy"))
  expect film.shows(660.0, 0.0, none, rgb("white")) and film.shows(0.0, 550.0, none, rgb("white"))
}
