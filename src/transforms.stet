// Reads and applies SVG's `transform` attribute, such as "translate(5 0) rotate(30)".
import scan
import ./geometry { Point, direction, point }
import ./numbers

// A transform is known by where it takes the two unit vectors and the origin.
pub data Transform {
  x_axis: Point = point(1.0, 0.0),
  y_axis: Point = point(0.0, 1.0),
  origin: Point = point(0.0, 0.0),
}

pub fn Transform.apply(self, p: Point) -> Point { @stretch(p) + @origin }

fn Transform.stretch(self, p: Point) -> Point { @x_axis * p.x + @y_axis * p.y }

// SVG doesn't paint what's squashed onto a line or a point.
pub fn Transform.is_flat(self) -> Bool { @x_axis.perpendicular().dot(@y_axis) == 0.0 }

// Returns the square root of what this does to area. The axes are shrunk first, since their product
// could overflow.
pub fn Transform.mean_scale(self) -> F64 {
  largest = max(@x_axis.max_abs_component(), @y_axis.max_abs_component())
  if largest == 0.0 { return 0.0 }

  (@x_axis / largest).cross(@y_axis / largest).abs().sqrt() * largest
}

// Returns the transform that applies `inner` first, and then this one.
pub fn Transform.after(self, inner: Transform) -> Transform {
  Transform {
    x_axis: @stretch(inner.x_axis),
    y_axis: @stretch(inner.y_axis),
    origin: @apply(inner.origin),
  }
}

const letters = ascii_set_where(c => c is 'a'..='z' | 'A'..='Z')

pub fn parse(text: Str) -> Transform {
  if text.trim() == "none" { return Transform {} }

  var input = scan.new(text), whole = Transform {}
  while input.skip_to_token() is not none {
    start = input.offset()
    name = input.eat_while(letters)
    input.expect_token("(")
    var values = List<F64>()
    while numbers.has_number(edit input) { values.push(numbers.read_number(edit input)) }
    input.expect_token(")")
    numbers.skip_separators(edit input)

    step = named(name, values) else fail input.error_at(start, "expected one of SVG's transforms")
    whole = whole.after(step)
  }

  whole
}

fn named(name: Str, values: [F64]) -> Transform? {
  match (name, values) {
    ("matrix", [a, b, c, d, e, f]) => Transform {
      x_axis: point(a, b),
      y_axis: point(c, d),
      origin: point(e, f),
    }
    ("translate", [x]) => translation(x, 0.0)
    ("translate", [x, y]) => translation(x, y)
    ("scale", [factor]) => scaling(factor, factor)
    ("scale", [x, y]) => scaling(x, y)
    ("rotate", [degrees]) => rotation(degrees)
    ("rotate", [degrees, x, y]) =>
      translation(x, y).after(rotation(degrees)).after(translation(-x, -y))
    ("skewX", [degrees]) => Transform { y_axis: point(degrees.to_radians().tan(), 1.0) }
    ("skewY", [degrees]) => Transform { x_axis: point(1.0, degrees.to_radians().tan()) }
    else => none
  }
}

fn translation(x: F64, y: F64) -> Transform { Transform { origin: point(x, y) } }

fn scaling(x: F64, y: F64) -> Transform {
  Transform { x_axis: point(x, 0.0), y_axis: point(0.0, y) }
}

fn rotation(degrees: F64) -> Transform {
  x_axis = direction(degrees.to_radians())
  Transform { x_axis, y_axis: x_axis.perpendicular() }
}
