// What an element that may show has from those around it, together with what it adds itself.
import ./coloring { Coloring }
import ./elements { Element }
import ./page { Page }
import ./shapes { Unreadable }
import ./styles { Look }
import ./transforms { Transform }
import ./xml_tokens { local_name }

pub data Scope {
  transform: Transform = Transform {},
  look: Look = Look {},
  is_clipped: Bool = false,
  page: Page? = none,
}

// This is none if the root hides the whole picture.
pub fn Scope.of_root(root: Element) -> Scope? {
  scope = try Scope {}.inherited_by(root)
  Scope { ..scope, page: Page.of(root, scope.transform) }
}

// This is none if the element hides itself and all that's in it.
pub fn Scope.inherited_by(self, element: Element) -> Scope? {
  if styles.hides_all(element) { return none }

  transform = own_transform(element)
  if transform.is_flat() { return none }

  Scope {
    transform: @transform.after(transform),
    look: @look.inherited_by(element),
    is_clipped: @is_clipped or styles.has_clip_or_mask(element),
    page: @page,
  }
}

// Returns the colors of the shape that has this scope, or none if it paints nothing.
pub fn Scope.coloring_of(self, shape: Element) -> Coloring? {
  // SVG never fills a <line>, though the pen's trace of one may have an inside.
  var look = copy @look
  if local_name(shape.tag.name) == "line" { look.fill.source = :nothing }

  look.coloring(@transform.mean_scale())
}

// This fails if the element is moved or reshaped in any way that isn't read.
fn own_transform(element: Element) -> Transform {
  if element.unread_geometry() is some(name) {
    fail Unreadable { message: "has {name} in its style, which isn't supported" }
  }

  written = element.written_transform() else return Transform {}
  for name in ["transform-origin", "transform-box"] {
    if element.own_value(name) is not none {
      fail Unreadable { message: "has a {name}, which isn't supported" }
    }
  }

  match written {
    :in_css(text) => transforms.parse_css(text)
      else fail Unreadable { message: "has a CSS transform that can't be read: `{text}`" }
    :in_attribute(text) => transforms.parse(text) catch e {
      fail Unreadable { message: "has a mistake in its transform: {e.message}" }
    }
  }
}
