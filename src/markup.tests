// Reads the part of SVG and SMIL that the player knows. It panics at anything else, and at whatever
// a browser would refuse, so that no attribute can change the picture without the tests seeing it.
import vectors

pub data Element {
  name: Text,
  attributes: Map<Text, Text>,
  pose: List<Move> = [],
  animations: List<Animation> = [],
  children: List<Size> = [],  // positions in the document's list of elements
}

// A value has up to three numbers, and the missing ones are 0. "hidden" is 0, and "visible" is 1.
pub type Value = vectors.Vec3<F64>

pub type MoveKind = translate | scale | rotate
pub data Move { kind: MoveKind, value: Value }

pub data Animation {
  attribute: Text,
  kind: MoveKind?,
  timing: Text,
  is_additive: Bool,
  is_discrete: Bool,
  times: List<F64>,
  values: List<Value>,
}

const painting = "id fill stroke stroke-width stroke-opacity stroke-linecap stroke-linejoin"
const animating = "attributeName dur repeatCount calcMode keyTimes values from to"

fn known_attributes(element: Str) -> Text {
  match element {
    "svg" => "xmlns viewBox {painting}"
    "title" | "defs" => ""
    "clipPath" => "id"
    "g" => "transform opacity clip-path {painting}"
    "use" => "href color stroke-dasharray visibility {painting}"
    "path" => "d vector-effect fill-opacity fill-rule {painting}"
    "circle" => "cx r {painting}"
    "rect" => "x y width height {painting}"
    "animate" => animating
    "animateTransform" => "type additive {animating}"
    else => panic("an element is unknown")
  }
}

pub data Document { elements: List<Element>, depth: Int }

// The first element is the root. Unlike HTML's, these names are case-sensitive.
pub fn read(svg: Str) -> Document {
  var elements = List<Element>(), open = List<Size>(), depth = 0
  for piece in svg.split('<').list()[1..] {
    (tag, some(_)) = piece.cut('>') else panic("a tag has no end")
    if tag.strip_prefix("/") is some(name) {
      if not (open.pop() is some(at) and elements[at].name == name) { panic("the tags don't nest") }
      continue
    }

    element = read_tag(tag.trim_suffix("/"))
    if open.last() is some(parent) {
      if element.name.starts_with("animate") {
        elements[parent].animations.push(element.as_animation())
      } else {
        position = elements.size
        elements[parent].children.push(position)
      }
    } else if not elements.is_empty() or element.get("xmlns") != "http://www.w3.org/2000/svg" {
      panic("an element is outside the SVG")
    }

    if not tag.ends_with("/") { open.push(elements.size) }
    depth = max(depth, open.size)
    elements.push(element)
  }

  if not open.is_empty() { panic("a tag isn't closed") }
  Document { elements, depth }
}

fn read_tag(tag: Str) -> Element {
  (name, rest) = tag.cut(' ')
  known = known_attributes(name)
  var attributes = Map<Text, Text>()
  for pair in (rest else "").split('\'').list().chunks(2) {
    if pair is [""] { continue }

    [label, value] = pair else panic("an attribute has no value")
    key = label.trim_start().strip_suffix("=") else panic("an attribute has no value")
    if not known.words().has(key) or attributes.has(key) {
      panic("an attribute is unknown or repeated")
    }

    attributes[key] = value
  }

  pose = (attributes.get("transform") else "").split(')').filter(move => move != "").map(read_move)
  Element { name, attributes, pose }
}

fn read_move(text: Str) -> Move {
  (name, some(values)) = text.trim().cut('(') else panic("a transform has no values")
  Move { kind: move_kind(name), value: read_value(values) }
}

fn move_kind(name: Str) -> MoveKind {
  MoveKind.from_name(name) else panic("a transform is unknown")
}

pub fn Element.get(self, attribute: Str) -> Str? { (try @attributes.get(attribute))[..] }

pub fn Element.text(self, attribute: Str) -> Str {
  @get(attribute) else panic("an attribute is missing")
}

const separators = ascii_set(" ,;")

pub fn numbers(text: Str) -> List<F64> {
  text.split_in(separators).filter(word => word != "").map(number)
}

pub fn number(text: Str) -> F64 { text.to_float() else panic("expected a number") }

fn read_value(text: Str) -> Value {
  if text is "hidden" | "visible" {
    return vectors.vec3(if text == "hidden" { 0.0 } else { 1.0 }, 0.0, 0.0)
  }

  match numbers(text) {
    [x] => vectors.vec3(x, 0.0, 0.0)
    [x, y] => vectors.vec3(x, y, 0.0)
    [x, y, z] => vectors.vec3(x, y, z)
    else => panic("expected one, two or three numbers")
  }
}

fn Element.as_animation(self) -> Animation {
  attribute = @text("attributeName")
  kind = if @name == "animateTransform" { some(move_kind(@text("type"))) } else { none }
  is_known = if kind is none {
    ["opacity", "visibility", "stroke-dashoffset"].has(attribute)
  } else {
    attribute == "transform"
  }

  if not is_known { panic("an animated attribute is unknown") }

  listed: Text = @get("values") else "{@text("from")};{@text("to")}"
  values = listed.split(';').map(read_value)
  is_discrete = @is_set("calcMode", "discrete")
  intervals = if is_discrete { values.size } else { values.size - 1 }
  times =
    @get("keyTimes").map(numbers) else List.filled_by(values.size, i => F64(i) / F64(intervals))

  // A browser ignores an animation whose times break these rules.
  last = times[times.size - 1]
  if times.size != values.size
      or times[0] != 0.0
      or not times.is_sorted()
      or last > 1.0
      or (last < 1.0 and not is_discrete) {
    panic("an animation's times are invalid")
  }

  timing = "{@text("dur")} {@get("repeatCount") else "once"}"
  Animation {
    attribute,
    kind,
    timing,
    is_additive: @is_set("additive", "sum"),
    is_discrete,
    times,
    values,
  }
}

fn Element.is_set(self, attribute: Str, known_value: Str) -> Bool {
  value = @get(attribute) else return false
  if value != known_value { panic("an attribute's value is unknown") }
  true
}

// `time` is a fraction of the loop.
pub fn Animation.value_at(self, time: F64) -> Value {
  next = @times.partition_point(key => key <= time)
  if @is_discrete or next == @times.size { return @values[next - 1] }

  @values[next - 1].mix(
    @values[next],
    (time - @times[next - 1]) / (@times[next] - @times[next - 1]),
  )
}
