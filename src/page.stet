// The part of a picture that a viewer shows.
import scan
import ./elements { Element }
import ./geometry { Point, Stroke, point }
import ./numbers
import ./transforms { Transform }

// The root's own transform moves the page along with all that's on it.
pub data Page { corner: Point, size: Point, transform: Transform }

pub fn Page.of(root: Element, transform: Transform) -> Page? {
  if view_box(root) is [x, y, width, height] and width > 0.0 and height > 0.0 {
    return Page { corner: point(x, y), size: point(width, height), transform }
  }

  Page {
    corner: point(0.0, 0.0),
    size: point(try side(root, "width"), try side(root, "height")),
    transform,
  }
}

// This is empty if there's none, or if it isn't all numbers.
fn view_box(root: Element) -> List<F64> {
  var input = scan.new(root.tag.get("viewbox") else ""), values = List<F64>()
  while numbers.has_number(edit input) {
    values.push(numbers.read_number(edit input) catch scan.ParseError(_) { return [] })
  }

  if input.is_at_end() { values } else { [] }
}

fn side(root: Element, name: Str) -> F64? {
  pixels = try (try root.own_value(name)).trim_suffix("px").to_float()
  if pixels > 0.0 { pixels } else { none }
}

// A rectangle that meets the page's edge may miss it by this much of the page, through rounding.
const slack = 1e-6

// The outline is a rectangle's, after its transforms, and starts at a corner.
pub fn Page.is_covered_by(self, outline: Stroke) -> Bool {
  require outline.points.size == 5

  origin = outline.start()
  (across, down) = (outline.points[1] - origin, outline.points[3] - origin)
  area = across.cross(down)
  insets = [slack, 1.0 - slack]
  insets.all(x => insets.all(y => {
    offset = @transform.apply(@corner + @size.times(point(x, y))) - origin
    0.0 <= offset.cross(down) / area <= 1.0 and 0.0 <= across.cross(offset) / area <= 1.0
  }))
}
