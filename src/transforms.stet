// Reads and applies SVG's `transform` attribute, such as "translate(5 0) rotate(30)", and CSS's
// property of that name, such as "translate(5px, 0) rotate(30deg)".
import math { tau }
import scan
import ./geometry { Point, direction, point }
import ./numbers

// A transform is known by where it takes the two unit vectors and the origin.
pub data Transform {
  x_axis: Point = point(1.0, 0.0),
  y_axis: Point = point(0.0, 1.0),
  origin: Point = point(0.0, 0.0),
}

pub fn Transform.apply(self, p: Point) -> Point { @stretch(p) + @origin }

fn Transform.stretch(self, p: Point) -> Point { @x_axis * p.x + @y_axis * p.y }

// SVG doesn't paint what's squashed onto a line or a point.
pub fn Transform.is_flat(self) -> Bool { @x_axis.perpendicular().dot(@y_axis) == 0.0 }

// Returns the square root of what this does to area. The axes are shrunk first, since their product
// could overflow.
pub fn Transform.mean_scale(self) -> F64 {
  largest = max(@x_axis.max_abs_component(), @y_axis.max_abs_component())
  if largest == 0.0 { return 0.0 }

  (@x_axis / largest).cross(@y_axis / largest).abs().sqrt() * largest
}

// Returns the transform that applies `inner` first, and then this one.
pub fn Transform.after(self, inner: Transform) -> Transform {
  Transform {
    x_axis: @stretch(inner.x_axis),
    y_axis: @stretch(inner.y_axis),
    origin: @apply(inner.origin),
  }
}

const letters = ascii_set_where(c => c is 'a'..='z' | 'A'..='Z')

pub fn parse(text: Str) -> Transform {
  if text.trim() == "none" { return Transform {} }

  var input = scan.new(text), whole = Transform {}
  while input.skip_to_token() is not none {
    start = input.offset()
    name = input.eat_while(letters)
    input.expect_token("(")
    var values = List<F64>()
    while numbers.has_number(edit input) { values.push(numbers.read_number(edit input)) }
    input.expect_token(")")
    numbers.skip_separators(edit input)

    step = named(name, values) else fail input.error_at(start, "expected one of SVG's transforms")
    whole = whole.after(step)
  }

  whole
}

fn named(name: Str, values: [F64]) -> Transform? {
  match (name, values) {
    ("matrix", [a, b, c, d, e, f]) => Transform {
      x_axis: point(a, b),
      y_axis: point(c, d),
      origin: point(e, f),
    }
    ("translate", [x]) => translation(x, 0.0)
    ("translate", [x, y]) => translation(x, y)
    ("scale", [factor]) => scaling(factor, factor)
    ("scale", [x, y]) => scaling(x, y)
    ("rotate", [degrees]) => rotation(degrees)
    ("rotate", [degrees, x, y]) =>
      translation(x, y).after(rotation(degrees)).after(translation(-x, -y))
    ("skewX", [degrees]) => skewing(degrees, 0.0)
    ("skewY", [degrees]) => skewing(0.0, degrees)
    else => none
  }
}

// This is none for a value that has a mistake, or is of a kind that isn't read.
pub fn parse_css(value: Str) -> Transform? {
  text = value.lower_ascii()
  if text == "none" { return Transform {} }

  var whole = Transform {}
  for call in (try text.strip_suffix(")")).split(')') {
    (name, some(values)) = call.trim_start().cut('(') else return none
    whole = whole.after(try css_named(name, values.split(',').map(each => each.trim())))
  }

  whole
}

fn css_named(name: Str, values: [Str]) -> Transform? {
  match (name, values) {
    ("matrix", _) if values.size == 6 => named("matrix", values.filter_map(css_number))
    ("translate" | "translatex", [x]) => translation(try css_length(x), 0.0)
    ("translatey", [y]) => translation(0.0, try css_length(y))
    ("translate", [x, y]) => translation(try css_length(x), try css_length(y))
    ("scale", [factor]) => scaling(try css_number(factor), try css_number(factor))
    ("scalex", [x]) => scaling(try css_number(x), 1.0)
    ("scaley", [y]) => scaling(1.0, try css_number(y))
    ("scale", [x, y]) => scaling(try css_number(x), try css_number(y))
    ("skew" | "skewx", [x]) => skewing(try css_degrees(x), 0.0)
    ("skewy", [y]) => skewing(0.0, try css_degrees(y))
    ("skew", [x, y]) => skewing(try css_degrees(x), try css_degrees(y))
    ("rotate", [angle]) => rotation(try css_degrees(angle))
    else => none
  }
}

// Unlike the attribute, CSS needs a digit after a decimal point.
fn css_number(text: Str) -> F64? {
  if text.cut('.').1 is some(fraction) and fraction.get(0) is not some('0'..='9') { return none }
  text.to_float()
}

fn css_length(text: Str) -> F64? { in_unit(text, "px") else bare_zero(text) }

table AngleUnit | degrees: F64 {
  deg           | 1.0
  rad           | 360.0 / tau
  grad          | 0.9
  turn          | 360.0
}

fn css_degrees(text: Str) -> F64? {
  for unit in AngleUnit.all {
    if in_unit(text, unit.name) is some(amount) { return amount * unit.degrees }
  }

  bare_zero(text)
}

fn in_unit(text: Str, unit: Str) -> F64? { css_number(try text.strip_suffix(unit)) }

// Only 0 may go without its unit.
fn bare_zero(text: Str) -> F64? {
  if css_number(text) == some(0.0) { 0.0 } else { none }
}

fn translation(x: F64, y: F64) -> Transform { Transform { origin: point(x, y) } }

fn scaling(x: F64, y: F64) -> Transform {
  Transform { x_axis: point(x, 0.0), y_axis: point(0.0, y) }
}

fn skewing(x_degrees: F64, y_degrees: F64) -> Transform {
  Transform {
    x_axis: point(1.0, y_degrees.to_radians().tan()),
    y_axis: point(x_degrees.to_radians().tan(), 1.0),
  }
}

fn rotation(degrees: F64) -> Transform {
  x_axis = direction(degrees.to_radians())
  Transform { x_axis, y_axis: x_axis.perpendicular() }
}
