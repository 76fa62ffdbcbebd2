import ./sketches { Sketch, stroke }

test "strokes read back, whether written as positions or as steps" (sketch: Sketch) {
  var absolute = "", relative = "", last = point(0.0, 0.0)
  for line in sketch.strokes() {
    for i, p in line.points {
      absolute.add("{if i == 0 { "M" } else { "L" }} {p.x} {p.y}\n")
      relative.add("{if i == 0 { "m" } else { " " }}{p.x - last.x},{p.y - last.y}")
      last = p
    }
  }

  expect parse(absolute) == sketch.strokes()
  expect parse(relative) == sketch.strokes()
}

expect parse("M1 2H5V7h-2v-1") == [stroke([(1, 2), (5, 2), (5, 7), (3, 7), (3, 6)])]

test "numbers need no separator where their spelling divides them" {
  expect parse("M1-2.5.5+1E+2")[0].points == [point(1.0, -2.5), point(0.5, 100.0)]
}

test "closing a stroke returns to its start, where the next one begins" {
  expect parse("M1 1 5 1 5 5z l0 9")
    == [stroke([(1, 1), (5, 1), (5, 5), (1, 1)]), stroke([(1, 1), (1, 10)])]
}

test "a move alone draws nothing, but a closed one is a dot" {
  expect parse(" ") == [] and parse("M1 1 M2 2") == []
  expect parse("M1 1Z") == [stroke([(1, 1), (1, 1)])]
}

fn complaint(text: Str) -> Text {
  _ = parse(text) catch e { return "{e.line}:{e.column} {e.message}" }
  "none"
}

test "a mistake is reported with its place" {
  expect complaint("L1 1") == "1:1 path data has to begin with M"
  expect complaint("M1 1\nL2") == "2:3 expected a number"
  expect complaint("M1 -.") == "1:4 expected a number"
  expect complaint("M1 1 X") == "1:6 expected a path command"
  expect complaint("M1 1Z 5") == "1:7 expected a path command"
  expect complaint("M1 1e999") == "1:4 expected a number"
}
