// Plays an animation back from its text, by SVG's rules, with none of the code that wrote it. A
// `time` is a fraction of the loop, or none for a viewer that doesn't animate.
import colors
import vectors
import ./geometry { Point, Stroke, distance, point }
import ./markup { Element, Move, number, numbers }
import ./sketches { distance_from }

// Something that's painted. A circle's `outline` is a dot at its center, and a rectangle's is its
// diagonal.
pub data Shape {
  order: Size,
  layers: List<Frozen<Element>>,  // the elements from the root to its own, through any <use>
  clips: List<Shape>,
  outline: Stroke,
  later_subpaths: List<Stroke>,
  length: F64,
  radius: F64,
}

// The drawing and the wheels, as they're shown in one place.
pub data View {
  guides: List<Shape>,
  lines: List<Shape>,
  rims: List<Shape>,
  arms: List<Shape>,
  pens: List<Shape>,
}

pub data Film {
  view_box: List<F64>,
  durations: Set<Text>,
  depth: Int,
  shapes: List<Shape>,
  fills: List<Shape>,  // the shapes that hide what was painted before them
  stage: View,
  lens: View?,
}

pub fn load(svg: Str) -> Film {
  document = markup.read(svg)
  elements = document.elements.map(element => Frozen.of(element))
  var shapes = List<Shape>()
  paint(elements, [elements[0]], [], edit shapes)

  magnified = shapes.filter(shape => shape.is_inside("zoom"))
  Film {
    view_box: numbers(elements[0].text("viewBox")),
    durations: Set.of(elements.flat_map(element => element.animations.map(each => each.timing))),
    depth: document.depth,
    fills: shapes.filter(shape => shape.fill() != "none"),
    stage: view_of(shapes.filter(shape => not shape.is_inside("zoom"))),
    lens: if magnified.is_empty() { none } else { view_of(magnified) },
    shapes,
  }
}

// Adds what the last of these layers paints, in order. What's in <defs> only shows through a <use>.
fn paint(
  elements: [Frozen<Element>],
  layers: [Frozen<Element>],
  outer_clips: [Shape],
  edit shapes: List<Shape>,
) {
  element = layers[layers.size - 1]
  var clips = copy outer_clips
  if element.get("clip-path") is some(url) {
    clip = referred_to(elements, url.trim_prefix("url(").trim_suffix(")"))
    [window] = clip.children else panic("a clip needs one shape")
    paint(elements, layers + [elements[window]], [], edit clips)
  }

  match element.name {
    "svg" | "g" => for child in element.children {
      paint(elements, layers + [elements[child]], clips, edit shapes)
    }
    "use" =>
      paint(elements, layers + [referred_to(elements, element.text("href"))], clips, edit shapes)
    "path" | "circle" | "rect" => {
      subpaths = subpaths_of(element)
      (outline, later_subpaths) = (subpaths[0], subpaths[1..])
      (order, radius) = (shapes.size, number(element.get("r") else "0"))
      shapes.push(Shape {
        order,
        layers,
        clips,
        outline,
        later_subpaths,
        length: outline.length(),
        radius,
      })
    }
    else => {}
  }
}

fn referred_to(elements: [Frozen<Element>], reference: Str) -> Frozen<Element> {
  id = reference.strip_prefix("#") else panic("a reference leaves the document")
  [element] =
    elements.filter(each => each.get("id") == id) else panic("an id is missing or repeated")
  element
}

fn subpaths_of(element: Element) -> List<Stroke> {
  if element.name == "circle" {
    center = point(number(element.get("cx") else "0"), 0.0)
    return [Stroke { points: [center, center] }]
  }

  if element.name == "rect" {
    corner = point(number(element.text("x")), number(element.text("y")))
    size = point(number(element.text("width")), number(element.text("height")))
    return [Stroke { points: [corner, corner + size] }]
  }

  (element.text("d").strip_prefix("M") else panic("a path has no start")).split('M')
    .map(read_subpath)
}

fn read_subpath(text: Str) -> Stroke {
  (through, across) = text.cut('h')
  var points = numbers(through).chunks(2).map(xy => point(xy[0], xy[1]))
  if across is some(length) {
    points.push(points[points.size - 1] + point(number(length), 0.0))
  }

  Stroke { points }
}

fn view_of(shapes: [Shape]) -> View {
  drawing = shapes.filter(shape => shape.is_inside("drawing"))

  // If the wheels are shown twice, the lower ones are only their edges.
  upper = shapes.last_where(shape => shape.is_inside("pen"))?.use_of_wheels()
  chain = shapes.filter(shape => shape.is_inside("wheels") and shape.use_of_wheels() == upper)
  wheels = chain.filter(shape => not shape.is_inside("pen") and not shape.is_inside("pen-edge"))
  View {
    guides: drawing.filter(shape => shape.animated("visibility", 0.0) is none),
    lines: drawing.filter(shape => shape.animated("visibility", 0.0) is not none),
    rims: wheels.filter(shape => shape.name() == "circle"),
    arms: wheels.filter(shape => shape.name() != "circle"),
    pens: chain.filter(shape => shape.is_inside("pen")),
  }
}

fn Shape.name(self) -> Str { @layers[@layers.size - 1].name }

fn Shape.is_inside(self, id: Str) -> Bool { @layers.any(layer => layer.get("id") == id) }

fn Shape.use_of_wheels(self) -> Frozen<Element>? {
  @layers.first_where(layer => layer.get("href") == "#wheels")
}

fn Shape.inherited(self, attribute: Str) -> Str? {
  for layer in reverse @layers {
    if layer.get(attribute) is some(value) { return value }
  }

  none
}

fn Shape.fill(self) -> Str { @inherited("fill") else "black" }

fn Shape.stroke(self) -> Str? {
  color = try @inherited("stroke")
  if color == "currentColor" { @inherited("color") else "black" } else { color }
}

// Returns where one of the shape's own points is on the screen.
pub fn Shape.place(self, p: Point, time: F64?) -> Point {
  var placed = p
  for layer in reverse @layers { placed = transformed(layer, placed, time) }
  placed
}

// An animation replaces the pose and the animations before it, unless it's additive.
fn transformed(layer: Element, p: Point, time: F64?) -> Point {
  var placed = p
  if time is some(now) {
    for animation in reverse layer.animations {
      kind = animation.kind else continue
      placed = moved(Move { kind, value: animation.value_at(now) }, placed)
      if not animation.is_additive { return placed }
    }
  }

  for move in reverse layer.pose { placed = moved(move, placed) }
  placed
}

fn moved(move: Move, p: Point) -> Point {
  match move.kind {
    :translate => p + move.value.xy()
    :scale => if move.value.y == 0.0 { p * move.value.x } else { p * move.value.xy() }
    :rotate => {
      (angle, hub) = (move.value.x.to_radians(), point(move.value.y, move.value.z))
      hub + (p - hub).rotate(point(angle.cos(), angle.sin()))
    }
  }
}

pub fn Shape.start_at(self, time: F64?) -> Point { @place(@outline.start(), time) }

pub fn Shape.end_at(self, time: F64?) -> Point { @place(@outline.end(), time) }

pub fn Shape.scale(self) -> F64 {
  distance(@place(point(0.0, 0.0), none), @place(point(1.0, 0.0), none))
}

// Returns the stage, and then the lens if there's one.
pub fn Film.views(self) -> List<View> {
  if @lens is some(lens) { [@stage, lens] } else { [@stage] }
}

pub fn View.shapes(self) -> List<Shape> { @guides + @lines + @rims + @arms + @pens }

pub fn View.pen_at(self, time: F64?) -> Point {
  [pen] = @pens else panic("expected one pen")
  pen.start_at(time)
}

// Returns the lines of ink where they are on the screen, once they're finished.
pub fn View.ink(self) -> List<Stroke> {
  @lines.map(line => Stroke { points: line.outline.points.map(p => line.place(p, 1.0)) })
}

// Returns the animations that turn the pen, from the outermost.
pub fn View.rotations(self) -> List<markup.Animation> {
  @pens[0].layers.flat_map(layer => layer.animations.filter(each => each.kind is some(:rotate)))
}

fn animated(layer: Element, attribute: Str, time: F64?) -> F64? {
  animation = try layer.animations.last_where(each => each.attribute == attribute)
  animation.value_at(try time).x
}

fn Shape.animated(self, attribute: Str, time: F64?) -> F64? {
  for layer in reverse @layers {
    if animated(layer, attribute, time) is some(value) { return value }
  }

  none
}

// Returns how far along the outline its first dash reaches, or none if it's hidden.
pub fn Shape.shown_at(self, time: F64?) -> F64? {
  is_hidden = match @animated("visibility", time) {
    some(state) => state == 0.0
    none => @inherited("visibility") == "hidden"
  }

  if is_hidden { return none }

  dash = number(@inherited("stroke-dasharray") else return @length)
  offset = @animated("stroke-dashoffset", time) else 0.0
  if offset < 0.0 or offset + @length >= 2.0 * dash { panic("a second dash shows") }
  dash - offset
}

// Returns which of the shape's own points is at this point of the screen. Nothing is skewed or
// mirrored.
fn Shape.own_point(self, p: Point, time: F64?) -> Point {
  origin = @place(point(0.0, 0.0), time)
  across = @place(point(1.0, 0.0), time) - origin
  point(across.dot(p - origin), across.cross(p - origin)) / across.length_squared()
}

fn Shape.encloses(self, p: Point, time: F64?) -> Bool {
  match @name() {
    "circle" => distance(@start_at(time), p) <= @radius * @scale()
    "rect" => p == p.max(@start_at(time)).min(@end_at(time))
    else => @is_filled_at(@own_point(p, time))
  }
}

fn Shape.is_unclipped(self, p: Point, time: F64?) -> Bool {
  @clips.all(clip => clip.encloses(p, time))
}

// Returns the width of the shape's line on the screen.
pub fn Shape.width(self) -> F64 {
  is_fixed = @layers[@layers.size - 1].get("vector-effect") == "non-scaling-stroke"
  number(@inherited("stroke-width") else "1") * if is_fixed { 1.0 } else { @scale() }
}

// A line with no length is only its caps, and Chromium leaves those out if it's dashed.
fn Shape.can_show_dot(self) -> Bool {
  @inherited("stroke-linecap") == "round" and @inherited("stroke-dasharray") is none
}

// Returns how opaque the shape's line looks where it passes this point of the screen. That's 0 if
// it can't be seen there, for any reason but how far its dash has slid.
pub fn Film.strength(self, shape: Shape, p: Point, time: F64?) -> F64 {
  [left, top, width, height] = @view_box else panic("a viewBox has four numbers")
  background =
    @fills.last_where(fill => fill.is_unclipped(p, time) and fill.encloses(p, time)) else return 0.0
  color = shape.stroke() else "none"
  is_dot = shape.name() == "path" and shape.length == 0.0
  is_seen = shape.shown_at(time) is not none
    and left <= p.x <= left + width
    and top <= p.y <= top + height
    and shape.is_unclipped(p, time)
    and background.order < shape.order
    and color != "none"
    and color != background.fill()
    and shape.width() >= 1.0
    and (not is_dot or shape.can_show_dot())
  if not is_seen { return 0.0 }

  number(shape.inherited("stroke-opacity") else "1") * shape.group_opacity(time)
}

fn Shape.group_opacity(self, time: F64?) -> F64 {
  var opacity = 1.0
  for layer in @layers {
    opacity *= animated(layer, "opacity", time) else number(layer.get("opacity") else "1")
  }

  opacity
}

// Red, green and blue, each from 0 to 255.
pub type Rgb = vectors.Vec3<F64>

pub fn rgb(name: Str) -> Rgb {
  color = colors.parse(name) else panic("a color can't be read")
  if color.alpha() != 255 { panic("a color isn't opaque") }
  vectors.vec3(F64(color.red()), F64(color.green()), F64(color.blue()))
}

// Returns the color at a point of the screen, or none if that's out of view.
pub fn Film.color_at(self, p: Point, time: F64?, with_wheels: Bool = false) -> Rgb? {
  [left, top, width, height] = @view_box else panic("a viewBox has four numbers")
  if not (left <= p.x <= left + width and top <= p.y <= top + height) { return none }

  // A group is painted whole, and then mixed with what's under it. The screen starts as magenta.
  var color = rgb("#f0f")
  for group in @shapes.chunks_by(shape => shape.group_opacity(time)) {
    opacity = group[0].group_opacity(time)
    if opacity == 0.0 { continue }

    var painted = color
    for shape in group {
      if with_wheels or not shape.is_inside("wheels") {
        painted = shape.painted_over(painted, p, time)
      }
    }

    color = color.mix(painted, opacity)
  }

  color
}

fn Shape.painted_over(self, under: Rgb, p: Point, time: F64?) -> Rgb {
  shown = @shown_at(time) else return under
  if not @is_unclipped(p, time) { return under }

  var color = under
  if @fill() != "none" and @encloses(p, time) {
    color = color.mix(rgb(@fill()), number(@inherited("fill-opacity") else "1"))
  }

  stroke = @stroke() else return color
  if @inherited("stroke-linecap") != "round" or @inherited("stroke-linejoin") != "round" {
    panic("a line's ends or corners aren't round")
  }

  own = @own_point(p, time)
  away = if @name() == "path" {
    @distance_to_line(own, shown)
  } else {
    (distance(@outline.start(), own) - @radius).abs()
  }

  if away * @scale() > @width() / 2.0 { return color }
  color.mix(rgb(stroke), number(@inherited("stroke-opacity") else "1"))
}

// This counts the edges that cross a ray to the right.
fn Shape.is_filled_at(self, p: Point) -> Bool {
  var winding = 0
  for line in [@outline] + @later_subpaths {
    for i, from in line.points {
      to = line.points[(i + 1) % line.points.size]
      side = (to - from).cross(p - from)
      if from.y <= p.y < to.y and side > 0.0 { winding += 1 }
      if to.y <= p.y < from.y and side < 0.0 { winding -= 1 }
    }
  }

  match @inherited("fill-rule") {
    none => winding != 0
    some("evenodd") => winding % 2 != 0
    else => panic("a fill rule is unknown")
  }
}

fn Shape.distance_to_line(self, p: Point, shown: F64) -> F64 {
  reached = @outline.distances().count(along => along <= shown)
  drawn = Stroke { points: @outline.points[..reached] + @outline.points_at([shown]) }
  var nearest = distance_from(drawn, p)
  for line in @later_subpaths { nearest = min(nearest, distance_from(line, p)) }
  nearest
}

pub fn Shape.stroke_color(self) -> Rgb { rgb(@stroke() else "none") }
