// Turns one SVG element into the strokes of its outline.
import scan
import ./elements { Element }
import ./geometry { Stroke }
import ./page { Page }
import ./path_data
import ./xml_tokens { local_name }

// What's wrong with an element. The message reads on from the element's name.
pub data Unreadable { message: Text }

// Elements that draw nothing, such as titles and definitions, have no strokes.
pub fn outline(element: Element, page: Page?) -> List<Stroke> {
  path: Text = match local_name(element.tag.name) {
    "path" => element.tag.get("d") else ""
    "line" => "M{length(element, "x1")} {length(element, "y1")} {length(element, "x2")} {length(element, "y2")}"
    "polyline" => through_points(element, "")
    "polygon" => through_points(element, "Z")
    "circle" => ellipse(element, (length(element, "r"), length(element, "r")))
    "ellipse" => ellipse(element, radii(element))
    "rect" => rectangle(element, page)

    // Passing over these would lose part of the picture without a word.
    "text" | "use" | "image" | "svg" | "switch" | "foreignobject" => {
      fail Unreadable { message: "can't be drawn, so convert it to paths first" }
    }
    else => ""
  }

  path_data.parse(path) catch scan.ParseError(e) {
    fail Unreadable { message: "has a mistake in its outline: {e.message}" }
  }
}

fn through_points(element: Element, ending: Str) -> Text {
  points = element.tag.get("points") else ""
  if points.is_blank() { "" } else { "M{points}{ending}" }
}

fn ellipse(element: Element, size: (F64, F64)) -> Text {
  (rx, ry) = size
  if rx <= 0.0 or ry <= 0.0 { return "" }

  (x, y) = (length(element, "cx"), length(element, "cy"))
  half = "A{rx} {ry} 0 0 1"
  "M{x + rx} {y} {half} {x - rx} {y} {half} {x + rx} {y}"
}

fn rectangle(element: Element, page: Page?) -> Text {
  (across, down) = (page?.size.x, page?.size.y)
  (width, height) = (length(element, "width", across), length(element, "height", down))
  if width <= 0.0 or height <= 0.0 { return "" }

  (left, top) = (length(element, "x", across), length(element, "y", down))
  (right, bottom) = (left + width, top + height)
  if is_square_cornered(element) { return "M{left} {top} H{right} V{bottom} H{left} Z" }

  wanted = radii(element)
  (rx, ry) = (min(wanted.0, width / 2.0), min(wanted.1, height / 2.0))
  corner = "A{rx} {ry} 0 0 1"
  """
    M{left + rx} {top}
    H{right - rx} {corner} {right} {top + ry}
    V{bottom - ry} {corner} {right - rx} {bottom}
    H{left + rx} {corner} {left} {bottom - ry}
    V{top + ry} {corner} {left + rx} {top}
    """
}

// Returns whether an element is a <rect> whose corners aren't rounded.
pub fn is_square_cornered(element: Element) -> Bool {
  if local_name(element.tag.name) != "rect" { return false }

  (rx, ry) = radii(element)
  rx <= 0.0 or ry <= 0.0
}

// Either radius stands in for the other if that's missing.
fn radii(element: Element) -> (F64, F64) {
  (rx, ry) = (given_length(element, "rx"), given_length(element, "ry"))
  (rx else ry else 0.0, ry else rx else 0.0)
}

// In SVG, a length that's missing is 0. It may be a percentage of `whole`, if there is one.
fn length(element: Element, attribute: Str, whole: F64? = none) -> F64 {
  given_length(element, attribute, whole) else 0.0
}

fn given_length(element: Element, attribute: Str, whole: F64? = none) -> F64? {
  text = try element.own_value(attribute)
  if text == "auto" { return none }

  if whole is some(size) and text.strip_suffix("%")?.to_float() is some(percent) {
    return percent * size / 100.0
  }

  number = text.trim_suffix("px").to_float()
  if number is none {
    fail Unreadable { message: "needs a plain number for {attribute}" }
  }

  number
}
