import html
import math { tau }
import ./geometry { point }
import ./sketches { stroke }

fn outline_of(element: Str) -> List<Stroke> {
  :start(tag) = html.tokens("<svg>{element}")[1] else panic("expected an element")
  outline(Element(tag), page: none)
}

test "straight shapes have exact corners" {
  expect outline_of("<line x1='1' y1='2' x2='3px'/>") == [stroke([(1, 2), (3, 0)])]
  expect outline_of("<polyline points='0,0 4,0 4,3'/>") == [stroke([(0, 0), (4, 0), (4, 3)])]
  expect outline_of("<polygon points='0,0 4,0 4,3'/>") == [stroke([(0, 0), (4, 0), (4, 3), (0, 0)])]
  expect outline_of("<rect x='1' y='2' width='3' height='4'/>")
    == [stroke([(1, 2), (4, 2), (4, 6), (1, 6), (1, 2)])]
  expect outline_of("<path d='M0 0H1M2 0H3'/>").size == 2
}

test "round shapes are closed, and have the right place and length" {
  (element, right, bottom, perimeter) = each([
    ("<circle cx='1' cy='2' r='3'/>", 4.0, 5.0, 3.0 * tau),
    ("<ellipse rx='2' ry='1'/>", 2.0, 1.0, 9.6884),
    ("<rect x='1' width='10' height='6' ry='2'/>", 11.0, 6.0, 16.0 + 2.0 * tau),
    ("<rect width='4' height='2' rx='99'/>", 4.0, 2.0, 9.6884),
  ])
  [shape] = outline_of(element) else panic("expected one stroke")
  expect shape.start() == shape.end()
  expect geometry.distance(shape.bounds().high, point(right, bottom)) < 0.001
  expect shape.length().is_near(perimeter, 0.001)
}

expect outline_of(each("<circle/>", "<rect width='4'/>", "<polygon/>", "<path/>", "<defs>")) == []

expect outline_of("<rect width='100%'/>") fails Unreadable {
  message: "needs a plain number for width",
}

expect outline_of(each("<text>", "<use/>", "<image/>", "<polygon points='1'/>")) fails Unreadable {
  ..,
}
