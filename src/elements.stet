// Looks up an element's properties, which may be in its attributes, its style or a sheet.
import html { Tag }
import ./css { Declaration }

// An element, with the CSS declarations that apply to it. Of two that are equally important, the
// later one wins.
pub data Element { tag: Tag, declarations: List<Declaration> }

// An element's own style comes after the sheets'.
pub fn Element.new(tag: Tag, from_sheets: [Declaration] = []) -> Element {
  Element { tag, declarations: from_sheets + css.parse_style(tag.get("style") else "") }
}

// This is none if the element leaves the property to its parent, or to SVG's default.
pub fn Element.own_value(self, name: Str) -> Text? {
  value = try @in_css_or_attribute(name)
  if sets_nothing(value) { none } else { value }
}

pub fn Element.own_value_in_lowercase(self, name: Str) -> Text? { @own_value(name)?.lower_ascii() }

// Most properties are inherited anyway. This is for one that isn't.
pub fn Element.says_inherit(self, name: Str) -> Bool {
  @in_css_or_attribute(name)?.lower_ascii() is some("inherit")
}

// A transform's syntax depends on where it's written.
pub type WrittenTransform = in_css(Text) | in_attribute(Text)

// In CSS, even a word such as "inherit" counts as a transform, so that it's refused.
pub fn Element.written_transform(self) -> WrittenTransform? {
  if @in_css("transform") is some(value) { return :in_css(value) }

  value = try @in_attribute("transform")
  if sets_nothing(value) { none } else { :in_attribute(value) }
}

// Returns the name of a property that would move or reshape the element in a way that isn't read.
pub fn Element.unread_geometry(self) -> Text? {
  for name in ["d", "rotate", "scale", "translate", "offset-path"] {
    if @in_css(name) is some(value) and value != "none" { return name }
  }

  none
}

fn sets_nothing(value: Str) -> Bool { value.lower_ascii() is "" | "inherit" | "unset" | "revert" }

fn Element.in_css_or_attribute(self, name: Str) -> Text? { @in_css(name) else @in_attribute(name) }

// Returns the last value that's important, or else the last of all.
fn Element.in_css(self, name: Str) -> Text? {
  important = @declarations.last_where(each => each.name == name and each.is_important)
  (important else @declarations.last_where(each => each.name == name))?.value
}

fn Element.in_attribute(self, name: Str) -> Text? { (try @tag.get(name)).trim() }
