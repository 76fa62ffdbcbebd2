// Turns one SVG element into the strokes of its outline.
import scan
import ./geometry { Stroke }
import ./path_data
import ./styles { Element }
import ./xml_tokens { local_name }

// What's wrong with an element. The message reads on from the element's name.
pub data Unreadable { message: Text }

// Elements that draw nothing, such as titles and definitions, have no strokes.
pub fn outline(element: Element) -> List<Stroke> {
  path: Text = match local_name(element.tag.name) {
    "path" => element.tag.get("d") else ""
    "line" => "M{length(element, "x1")} {length(element, "y1")} {length(element, "x2")} {length(element, "y2")}"
    "polyline" => through_points(element, "")
    "polygon" => through_points(element, "Z")
    "circle" => ellipse(element, (length(element, "r"), length(element, "r")))
    "ellipse" => ellipse(element, radii(element))
    "rect" => rectangle(element)

    // Passing over these would lose part of the picture without a word.
    "text" | "use" | "image" | "svg" | "switch" | "foreignobject" => {
      fail Unreadable { message: "can't be drawn, so convert it to paths first" }
    }
    else => ""
  }

  path_data.parse(path) catch scan.ParseError(e) {
    fail Unreadable { message: "has a mistake in its outline: {e.message}" }
  }
}

fn through_points(element: Element, ending: Str) -> Text {
  points = element.tag.get("points") else ""
  if points.is_blank() { "" } else { "M{points}{ending}" }
}

fn ellipse(element: Element, size: (F64, F64)) -> Text {
  (rx, ry) = size
  if rx <= 0.0 or ry <= 0.0 { return "" }

  (x, y) = (length(element, "cx"), length(element, "cy"))
  half = "A{rx} {ry} 0 0 1"
  "M{x + rx} {y} {half} {x - rx} {y} {half} {x + rx} {y}"
}

fn rectangle(element: Element) -> Text {
  (width, height) = (length(element, "width"), length(element, "height"))
  if width <= 0.0 or height <= 0.0 { return "" }

  (left, top) = (length(element, "x"), length(element, "y"))
  (right, bottom) = (left + width, top + height)
  wanted = radii(element)
  (rx, ry) = (min(wanted.0, width / 2.0), min(wanted.1, height / 2.0))
  if rx <= 0.0 or ry <= 0.0 { return "M{left} {top} H{right} V{bottom} H{left} Z" }

  corner = "A{rx} {ry} 0 0 1"
  """
    M{left + rx} {top}
    H{right - rx} {corner} {right} {top + ry}
    V{bottom - ry} {corner} {right - rx} {bottom}
    H{left + rx} {corner} {left} {bottom - ry}
    V{top + ry} {corner} {left + rx} {top}
    """
}

// Either radius stands in for the other if that's missing.
fn radii(element: Element) -> (F64, F64) {
  (rx, ry) = (given_length(element, "rx"), given_length(element, "ry"))
  (rx else ry else 0.0, ry else rx else 0.0)
}

// In SVG, a length that's missing is 0.
fn length(element: Element, attribute: Str) -> F64 { given_length(element, attribute) else 0.0 }

fn given_length(element: Element, attribute: Str) -> F64? {
  text = try styles.property(element, attribute)
  if text == "auto" { return none }

  number = text.trim_suffix("px").to_float()
  if number is none {
    fail Unreadable { message: "needs a plain number for {attribute}" }
  }

  number
}
