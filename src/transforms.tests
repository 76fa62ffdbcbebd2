import ./sketches { is_near }

test "each transform moves the point (2, 3) as SVG says" {
  (text, x, y) = each([
    ("", 2, 3),
    ("none", 2, 3),
    ("matrix(1 2 3 4 5 6)", 16, 22),
    ("translate(10)", 12, 3),
    ("translate(10,-1)", 12, 2),
    ("scale(2)", 4, 6),
    ("scale(-1 3)", -2, 9),
    ("rotate(90)", -3, 2),
    ("rotate(90 1 3)", 1, 4),
    ("skewX(45)", 5, 3),
    ("skewY(45)", 2, 5),
    ("translate(10) scale(2)", 14, 6),
    (" scale (2), translate(10)rotate(90) ", 14, 4),
  ])
  expect is_near(parse(text).apply(point(2.0, 3.0)), point(F64(x), F64(y)))
}

expect parse(each("spin(1)", "rotate(1 2)", "scale(2", "rotate(9deg)")) fails scan.ParseError { .. }
