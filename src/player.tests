// Plays an animation back from its text, by SVG's rules, with none of the code that wrote it.
import html
import ./geometry { Point, Stroke, point }

pub data Rotation { hub: Point, from: F64, to: F64 }

pub data Reveal { dash: F64, lands: F64 = 0.0, times: List<F64> = [], offsets: List<F64> = [] }

pub data Film {
  view: List<F64> = [],
  durations: Set<Text> = Set(),
  depth: Int = 0,
  center: Point = point(0.0, 0.0),
  rotations: List<Rotation> = [],
  radii: List<F64> = [],
  tip: F64 = 0.0,
  lines: List<Stroke> = [],
  reveals: List<Reveal> = [],
  zoom: F64? = none,
  slides: List<Point> = [],  // at even intervals, from the loop's start to its very end
}

const punctuation = ascii_set(" ,;()M")

fn numbers(tag: html.Tag, attribute: Str) -> List<F64> {
  value = tag.get(attribute) else panic("an attribute is missing")
  value.split_in(punctuation).filter_map(word => word.to_float())
}

fn points(tag: html.Tag, attribute: Str) -> List<Point> {
  numbers(tag, attribute).chunks(2).map(xy => point(xy[0], xy[1]))
}

pub fn load(svg: Str) -> Film {
  var film = Film {}, open = List<Text>()
  for token in html.tokens(svg) {
    if token is :end(name) and open.pop() != some(name) { panic("the tags don't nest") }
    :start(tag) = token else continue
    if not tag.is_self_closing { open.push(tag.name) }
    film.depth = max(film.depth, open.size)
    film.note(tag)
  }

  if not open.is_empty() { panic("a tag isn't closed") }
  film
}

fn Film.note(edit self, tag: html.Tag) {
  if tag.get("dur") is some(duration) {
    @durations.add("{duration} {tag.get("repeatcount") else "once"}")
  }

  role = tag.get("id") else tag.get("type") else tag.get("attributename") else ""
  match (tag.name[..], role) {
    ("svg", _) => @view = numbers(tag, "viewbox")
    ("g", "wheels") => @center = points(tag, "transform")[0]
    ("path", "pen") => @tip = numbers(tag, "d")[0]
    ("g", "zoom") => @zoom = numbers(tag, "transform")[0]
    ("animatetransform", "translate") => @slides = points(tag, "values")
    ("circle", _) if tag.get("stroke-opacity") is not none => @radii.push(numbers(tag, "r")[0])
    ("path", _) if role == "stroke{@lines.size}" => @lines.push(Stroke { points: points(tag, "d") })
    ("use", _) if (tag.get("href") else "") == "#stroke{@reveals.size}" => {
      @reveals.push(Reveal { dash: numbers(tag, "stroke-dasharray")[0] })
    }
    ("animate", "visibility") => @reveals[@reveals.size - 1].lands = numbers(tag, "keytimes")[1]
    ("animate", "stroke-dashoffset") => {
      @reveals[@reveals.size - 1].times = numbers(tag, "keytimes")
      @reveals[@reveals.size - 1].offsets = numbers(tag, "values")
    }
    ("animatetransform", "rotate") => {
      (from, to) = (numbers(tag, "from"), numbers(tag, "to"))
      if from[1..] != to[1..] { panic("a hub slides along its arm") }
      @rotations.push(Rotation { hub: point(from[1], from[2]), from: from[0], to: to[0] })
    }
    else => {}
  }
}

// `time` is a fraction of the loop.
pub fn Film.pen_at(self, time: F64) -> Point {
  var pen = point(@tip, 0.0)
  for rotation in reverse @rotations {
    angle = (rotation.from + (rotation.to - rotation.from) * time).to_radians()
    pen = rotation.hub + (pen - rotation.hub).rotate(point(angle.cos(), angle.sin()))
  }

  @center + pen
}

// Returns the length of line that shows, or none if it's hidden.
pub fn Reveal.shown_at(self, time: F64) -> F64? {
  if time < @lands { return none }

  next = @times.partition_point(key => key <= time)
  if next == @times.size { return @dash - @offsets[next - 1] }

  fraction = (time - @times[next - 1]) / (@times[next] - @times[next - 1])
  @dash - (@offsets[next - 1] + (@offsets[next] - @offsets[next - 1]) * fraction)
}
