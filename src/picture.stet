// Reads a picture's strokes from an SVG document, or from bare path data.
import html { Tag }
import scan
import ./geometry { Stroke }
import ./path_data
import ./shapes { Unreadable }
import ./styles { Look, Paint, property }
import ./transforms { Transform }

pub fn parse(text: Str) -> List<Stroke> {
  body = text.trim_prefix("\u{feff}")
  if body.trim_start().starts_with("<") { parse_document(body) } else { path_data.parse(body) }
}

// An element that's open, with what its children inherit.
data Scope {
  name: Text = "",
  transform: Transform = Transform {},
  draws_children: Bool = true,
  look: Look = Look {},
}

fn parse_document(text: Str) -> List<Stroke> {
  // Style sheets aren't read, and one may give a stroke to any shape.
  document = Scope { look: Look { stroke: Paint { has_color: text.contains("<style") } } }
  source = scan.new(text)
  var tokens = html.tokenizer(text), open = List<Scope>(), strokes = List<Stroke>()
  loop {
    offset = tokens.position
    match tokens.next() else break {
      :start(tag) => {
        scope = enter(open.last() else document, tag, edit strokes) catch Unreadable(e) {
          fail source.error_at(offset, "<{tag.name}> {e.message}")
        }

        if not tag.is_self_closing { open.push(scope) }
      }
      :end(name) => {
        if open.pop()?.name != some(name) { fail source.error_at(offset, "unexpected </{name}>") }
      }
      :text(_) | :comment(_) => {}
    }
  }

  if open.last() is some(scope) { fail source.error_at(text.size, "expected </{scope.name}>") }
  strokes
}

// Adds an element's strokes, if it shows any.
fn enter(parent: Scope, tag: Tag, edit strokes: List<Stroke>) -> Scope {
  is_root = parent.name == ""
  if is_root and tag.name != "svg" { fail Unreadable { message: "isn't inside an <svg>" } }

  hidden = Scope { name: tag.name, draws_children: false }
  if not parent.draws_children or styles.hides_all(tag) { return hidden }

  transform = own_transform(tag)
  if transform.is_flat() { return hidden }

  scope = Scope {
    name: tag.name,
    transform: parent.transform.after(transform),
    draws_children: is_root or tag.name == "g" or tag.name == "a",
    look: parent.look.inherited_by(tag),
  }

  if scope.draws_children { return scope }

  outline = shapes.outline(tag)
  if scope.look.shows() {
    for line in outline {
      strokes.push(Stroke { points: line.points.map(p => scope.transform.apply(p)) })
    }
  }

  scope
}

fn own_transform(tag: Tag) -> Transform {
  text = property(tag, "transform") else return Transform {}
  if property(tag, "transform-origin") is not none {
    fail Unreadable { message: "has a transform-origin, which isn't supported" }
  }

  transforms.parse(text) catch e {
    fail Unreadable { message: "has a mistake in its transform: {e.message}" }
  }
}
