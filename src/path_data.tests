import ./pictures { complaint }
import ./sketches { Sketch, Spot, is_near, stroke }

test "strokes read back, whether written as positions or as steps" (sketch: Sketch) {
  var absolute = "", relative = "", last = point(0.0, 0.0)
  for line in sketch.strokes() {
    for i, p in line.points {
      absolute.add("{if i == 0 { "M" } else { "L" }} {p.x} {p.y}\n")
      relative.add("{if i == 0 { "m" } else { " " }}{p.x - last.x},{p.y - last.y}")
      last = p
    }
  }

  expect parse(absolute) == sketch.strokes()
  expect parse(relative) == sketch.strokes()
}

expect parse("M1 2H5V7h-2v-1") == [stroke([(1, 2), (5, 2), (5, 7), (3, 7), (3, 6)])]

test "numbers need no separator where their spelling divides them" {
  expect parse("M1-2.5.5+1E+2")[0].points == [point(1.0, -2.5), point(0.5, 100.0)]
}

test "closing a stroke returns to its start, where the next one begins" {
  expect parse("M1 1 5 1 5 5z l0 9")
    == [stroke([(1, 1), (5, 1), (5, 5), (1, 1)]), stroke([(1, 1), (1, 10)])]
}

test "a move alone draws nothing, but a closed one is a dot" {
  expect parse(" ") == [] and parse("M1 1 M2 2") == []
  expect parse("M1 1Z") == [stroke([(1, 1), (1, 1)])]
}

fn middle(text: Str) -> Point {
  points = parse(text)[0].points
  points[points.size / 2]
}

expect middle("M0 0C0 8 16 8 8 0") == point(7.0, 6.0)
expect middle("M1 1q4 8 12 0") == point(6.0, 5.0)

test "a smooth curve mirrors only a curve of its own kind" {
  expect parse("M0 0C0 8 6 8 8 0s8-8 8 0") == parse("M0 0c0 8 6 8 8 0C10-8 16-8 16 0")
  expect parse("M0 0Q3 8 8 0T16 0t8 0") == parse("M0 0Q3 8 8 0 13-8 16 0 19 8 24 0")
  expect parse("M0 0Q3 8 8 0S9 9 16 0") == parse("M0 0Q3 8 8 0C8 0 9 9 16 0")
  expect parse("M0 0Q3 8 8 0H9T16 5") == parse("M0 0Q3 8 8 0H9Q9 0 16 5")
}

test "an arc's flags choose among the four arcs" {
  for (flags, y) in [("0 1", -1.0), ("0 0", 1.0), ("1 1", -9.0), ("1 0", 9.0)] {
    arc = parse("M-3 0A5 5 0 {flags} 3 0")[0]
    center = point(0.0, y - 5.0 * y.sign())
    expect arc.points.all(p => geometry.distance(p, center).is_near(5.0, 1e-9))
    expect sketches.distance_from(arc, point(0.0, y)) < 0.001
  }
}

test "any arc reaches its end without a jump" (
  to: Spot,
  radii: Spot,
  tilt: u8,
  is_large: Bool,
  is_clockwise: Bool,
) {
  arc = Arc {
    radii: point(F64(radii.x + 1), F64(radii.y + 1)),
    tilt: F64(tilt),
    is_large,
    is_clockwise,
  }

  points = arc.between(point(-1.0, 3.0), point(F64(to.x), F64(to.y)))
  [a, b, c] = points.last_items(3) else panic("the arc is too coarse")
  expect geometry.distance(c - b, b - a) < 0.2 * geometry.distance(a, b)
}

test "an ellipse can be tilted, too small or flat" {
  expect is_near(middle("M0 0A4 1 90 0 1 0 8"), point(1.0, 4.0))
  expect is_near(middle("M0 0a1 2 0 018 0"), point(4.0, -8.0))
  expect parse("M0 0A0 5 0 0 1 8 0") == parse("M0 0H8")
}

expect parse("M-1e308 0A1 1 0 0 0 1e308 0") fails geometry.Unusable.too_large

test "a mistake is reported with its place" {
  expect complaint(parse, "L1 1") == "1:1 path data has to begin with M"
  expect complaint(parse, "M1 1\nL2") == "2:3 expected a number"
  expect complaint(parse, "M1 -.") == "1:4 expected a number"
  expect complaint(parse, "M0 0A1 1 0 2 0 1 1") == "1:12 expected an arc's flag, which is 0 or 1"
  expect complaint(parse, "M1 1 X") == "1:6 expected a path command"
  expect complaint(parse, "M1 1Z 5") == "1:7 expected a path command"
  expect complaint(parse, "M1 1e999") == "1:4 expected a number"
}
