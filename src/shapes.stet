// Turns one SVG element into the strokes of its outline.
import html { Tag }
import scan
import ./geometry { Stroke }
import ./path_data
import ./styles

// What's wrong with an element. The message reads on from the element's name.
pub data Unreadable { message: Text }

// Editors write <svg:path> as well as <path>.
pub fn local_name(tag: Tag) -> Str { tag.name.cut(':').1 else tag.name }

// Elements that draw nothing, such as titles and definitions, have no strokes.
pub fn outline(tag: Tag) -> List<Stroke> {
  path: Text = match local_name(tag) {
    "path" => tag.get("d") else ""
    "line" => "M{length(tag, "x1")} {length(tag, "y1")} {length(tag, "x2")} {length(tag, "y2")}"
    "polyline" => through_points(tag, "")
    "polygon" => through_points(tag, "Z")
    "circle" => ellipse(tag, (length(tag, "r"), length(tag, "r")))
    "ellipse" => ellipse(tag, radii(tag))
    "rect" => rectangle(tag)

    // Passing over these would lose part of the picture without a word.
    "text" | "use" | "image" | "svg" | "switch" | "foreignobject" => {
      fail Unreadable { message: "can't be drawn, so convert it to paths first" }
    }
    else => ""
  }

  path_data.parse(path) catch scan.ParseError(e) {
    fail Unreadable { message: "has a mistake in its outline: {e.message}" }
  }
}

fn through_points(tag: Tag, ending: Str) -> Text {
  points = tag.get("points") else ""
  if points.is_blank() { "" } else { "M{points}{ending}" }
}

fn ellipse(tag: Tag, size: (F64, F64)) -> Text {
  (rx, ry) = size
  if rx <= 0.0 or ry <= 0.0 { return "" }

  (x, y) = (length(tag, "cx"), length(tag, "cy"))
  half = "A{rx} {ry} 0 0 1"
  "M{x + rx} {y} {half} {x - rx} {y} {half} {x + rx} {y}"
}

fn rectangle(tag: Tag) -> Text {
  (width, height) = (length(tag, "width"), length(tag, "height"))
  if width <= 0.0 or height <= 0.0 { return "" }

  (left, top) = (length(tag, "x"), length(tag, "y"))
  (right, bottom) = (left + width, top + height)
  wanted = radii(tag)
  (rx, ry) = (min(wanted.0, width / 2.0), min(wanted.1, height / 2.0))
  if rx <= 0.0 or ry <= 0.0 { return "M{left} {top} H{right} V{bottom} H{left} Z" }

  corner = "A{rx} {ry} 0 0 1"
  """
    M{left + rx} {top}
    H{right - rx} {corner} {right} {top + ry}
    V{bottom - ry} {corner} {right - rx} {bottom}
    H{left + rx} {corner} {left} {bottom - ry}
    V{top + ry} {corner} {left + rx} {top}
    """
}

// Either radius stands in for the other if that's missing.
fn radii(tag: Tag) -> (F64, F64) {
  (rx, ry) = (given_length(tag, "rx"), given_length(tag, "ry"))
  (rx else ry else 0.0, ry else rx else 0.0)
}

// In SVG, a length that's missing is 0.
fn length(tag: Tag, attribute: Str) -> F64 { given_length(tag, attribute) else 0.0 }

fn given_length(tag: Tag, attribute: Str) -> F64? {
  text = try styles.property(tag, attribute)
  if text == "auto" { return none }

  number = text.trim_suffix("px").to_float()
  if number is none {
    fail Unreadable { message: "needs a plain number for {attribute}" }
  }

  number
}
