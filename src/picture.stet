// Reads a picture's strokes and colors from an SVG document, or from bare path data.
import html { Tag }
import scan
import ./coloring { Coat, Coloring }
import ./elements { Element }
import ./geometry { Stroke }
import ./page { Page }
import ./path_data
import ./scopes { Scope }
import ./selectors { Ancestor, Mark }
import ./shapes { Unreadable }
import ./sheets
import ./xml_tokens { local_name }

pub data Picture {
  strokes: List<Stroke>,
  colorings: List<Coloring>,  // one for each shape, from the bottom one up
  owners: List<Size>,         // for each stroke, its shape's position in `colorings`
  background: Coat? = none,   // the fill of the rectangle that was left out
  notices: List<Notice> = [],
}

// A way in which the strokes may differ from what a browser shows.
pub table Notice      | message: Str {
  skipped_rules       | "some style rules are ignored, so check the drawing"
  left_out_background | "left out a background rectangle"
  ignored_clips       | "clips and masks are ignored, so what they hide is drawn"
}

pub fn parse(text: Str) -> Picture {
  claim if succeeds {
    every parse_document returned found { identical(result, found) }
  }

  body = text.trim_prefix("\u{feff}")
  if body.trim_start().starts_with("<") { return parse_document(body) }

  strokes = path_data.parse(body)
  Picture { owners: List.filled(strokes.size, 0), strokes, colorings: [coloring.of_bare_path] }
}

// Centers the picture, and scales its strokes and their widths to pixels.
pub fn Picture.scaled(self) -> Picture {
  // Each stroke stays with its shape, and each shape keeps its place and its colors.
  claim if succeeds {
    result.owners == @owners
      and identical(result.background, @background)
      and result.colorings.size == @colorings.size
      and every i, shape in result.colorings {
        identical(shape.fill, @colorings[i].fill)
          and identical(shape.line?.coat, @colorings[i].line?.coat)
      }
  }

  bounds = geometry.picture_bounds(@strokes)
  Picture {
    ..self,
    strokes: geometry.scale_to_picture(@strokes),
    colorings: @colorings.map(each => each.scaled(bounds)),
  }
}

// An element that shows, with at least one stroke. `fills_page` is for a plain rectangle with no
// frame.
data Shape { strokes: List<Stroke>, coloring: Coloring, is_clipped: Bool, fills_page: Bool }

fn compose(shown: [Shape], has_skipped_rules: Bool) -> Picture {
  // Every shape that shows is drawn, unless a background is mentioned. Then only the first is
  // missing, and that's one that fills the page behind some other.
  spec first = if result.notices.has(:left_out_background) { 1 } else { 0 }
  claim identical(result.strokes, shown[first..].flat_map(shape => shape.strokes))
  claim (first == 1) == (shown.size > 1 and shown[0].fills_page)

  // The others are mentioned just when they apply, and each notice comes once, in the table's
  // order. A clip counts on any shape that shows, whatever then becomes of that shape.
  claim result.notices.has(:skipped_rules) == has_skipped_rules
  claim result.notices.has(:ignored_clips) == shown.any(shape => shape.is_clipped)
  claim every i in 1..result.notices.size { Int(result.notices[i - 1]) < Int(result.notices[i]) }

  // The shapes keep their order and their colors, and only a background's fill becomes paper.
  claim identical(result.colorings, shown[first..].map(shape => shape.coloring))
  claim identical(result.owners, owners(shown[first..]))
  claim identical(result.background, if first == 1 { shown[0].coloring.fill } else { none })

  has_background = shown.size > 1 and shown[0].fills_page
  drawn = if has_background { shown[1..] } else { shown }
  var notices = List<Notice>()
  if has_skipped_rules { notices.push(:skipped_rules) }
  if has_background { notices.push(:left_out_background) }
  if shown.any(shape => shape.is_clipped) { notices.push(:ignored_clips) }
  Picture {
    strokes: drawn.flat_map(shape => shape.strokes),
    colorings: drawn.map(shape => shape.coloring),
    owners: owners(drawn),
    background: if has_background { shown[0].coloring.fill } else { none },
    notices,
  }
}

fn owners(drawn: [Shape]) -> List<Size> {
  // Each shape owns as many strokes as it has, and they come shape by shape.
  claim every i, shape in drawn { result.count_of(i) == shape.strokes.size }
  claim every owner in result { owner < drawn.size }
  claim every i in 1..result.size { result[i - 1] <= result[i] }

  var found = List<Size>()
  for i, shape in drawn { found.grow_by(shape.strokes.size, i) }
  found
}

// An element whose end tag is still to come. It has a scope if its children are drawn. That's
// boxed to keep the list compact, since a selector may search all of it for each element.
data OpenElement { tag: read Tag, marks: Set<Mark>, scope: Box<Scope>? }

// Returns whether what's in the element bears on the picture.
fn OpenElement.is_read(self) -> Bool { @scope is not none or sheets.is_applied(@tag) }

OpenElement is Ancestor {
  fn has_all(self, marks: [Mark]) -> Bool { marks.all(mark => @marks.has(mark)) }
}

fn parse_document(text: Str) -> Picture {
  // What's composed is what's returned, and no skipped rule is forgotten on the way.
  claim if succeeds {
    any compose returned found { identical(result, found) }
  }

  claim before compose(_, has_skipped_rules) {
    any sheets.gather returned gathered { has_skipped_rules == gathered.has_skipped_rules }
  }

  source = scan.new(text)
  entities = declared_entities(text)
  spans = xml_tokens.split(text)
  sheet = sheets.gather(spans)
  var open = List<OpenElement>(), shown = List<Shape>()
  for span in spans {
    offset = span.offset
    is_read = open.last()?.is_read() else true
    if is_read and span.token is :start(_) | :text and uses_entity(span.source, entities) {
      fail source.error_at(offset, "an XML entity can't be read, so write it out")
    }

    match span.token {
      :start(tag) => {
        marks = sheets.marks(span.written_name(), tag)
        element = Element(tag, sheet.declarations_for(marks, open))
        role = role_of(element, open) catch Unreadable(e) {
          fail source.error_at(offset, "<{tag.name}> {e.message}")
        }

        var scope: Box<Scope>? = none
        match take role {
          :group(inner) => scope = Box.of(inner)
          :shape(shape) => shown.push(shape)
          :nothing => {}
        }

        if not tag.is_self_closing { open.push(OpenElement { tag, marks, scope }) }
      }
      :end(name) => {
        if open.pop()?.tag.name != some(name) {
          fail source.error_at(offset, "unexpected </{name}>")
        }
      }
      :text | :cdata | :other => {}
    }
  }

  if open.last() is some(last) {
    fail source.error_at(text.size, "expected </{last.tag.name}>")
  }

  compose(shown, sheet.has_skipped_rules)
}

fn declared_entities(text: Str) -> Set<Text> {
  var names = Set<Text>()
  for declaration in text.split_text("<!ENTITY").list()[1..] {
    if declaration.words().first() is some(name) { names.add(name) }
  }

  names
}

// An entity may stand for a shape or a style. Editors also use them for namespaces, where they're
// harmless.
fn uses_entity(markup: Str, names: Set<Text>) -> Bool {
  markup.words().any(word => {
    not word.starts_with("xmlns")
      and word.split('&').list()[1..].any(rest => names.has(rest.cut(';').0))
  })
}

// What an element is to the picture. Only a group's children are drawn.
type Role = group(Scope) | shape(Shape) | nothing

fn role_of(element: Element, ancestors: [OpenElement]) -> Role {
  parent = ancestors.last() else return root_role(element)
  scope = parent.scope?.inherited_by(element) else return :nothing
  if local_name(element.tag.name) is "g" | "a" { return :group(scope) }

  :shape(Shape.of(element, scope) else return :nothing)
}

fn root_role(root: Element) -> Role {
  if local_name(root.tag.name) != "svg" { fail Unreadable { message: "isn't inside an <svg>" } }

  :group(Scope.of_root(root) else return :nothing)
}

// This is none for an element that has no outline, or paints nothing.
fn Shape.of(element: Element, scope: Scope) -> Shape? {
  outline = shapes.outline(element, scope.page)
  colored = try scope.coloring_of(element)
  if outline.is_empty() { return none }

  strokes = outline.map(line => Stroke { points: line.points.map(p => scope.transform.apply(p)) })
  fills_page = colored.line is none and is_page_cover(element, strokes[0], scope.page)
  Shape { strokes, coloring: colored, is_clipped: scope.is_clipped, fills_page }
}

// Returns whether an element is a plain rectangle whose outline goes around the whole page.
fn is_page_cover(element: Element, outline: Stroke, page: Page?) -> Bool {
  shapes.is_square_cornered(element) and page is some(known) and known.is_covered_by(outline)
}
