// Splits an XML document into tags and text. HTML's tokenizer won't do for this, since it has rules
// of its own for names such as <p> and <title>. Only a tag's insides are read as HTML's are, so its
// names come in lowercase.
import html { Tag }
import scan { Scanner }
import html/scan as html_scan

// `other` is a comment, a declaration, a processing instruction, or a tag that's cut short.
pub type Token = start(Tag) | end(Text) | text | cdata | other

// A token, with where and how it's written.
pub data Span { token: Token, offset: Size, source: Str }

// Returns the text that a token stands for. Markup stands for none.
pub fn Span.characters(self) -> Text {
  match @token {
    :text => html.unescape(@source)
    :cdata => @source.trim_prefix("<![CDATA[").trim_suffix("]]>")
    :start(_) | :end(_) | :other => ""
  }
}

// Returns a start tag's name in its own case.
pub fn Span.written_name(self) -> Str { @source[1..@source.find_in(name_ends) else @source.size] }

const name_ends = ascii_set(" \t\r\n/>")

// Editors write <svg:path> as well as <path>.
pub fn local_name(name: Str) -> Str { name.cut(':').1 else name }

pub fn split(document: Str) -> List<Span> {
  var input = scan.new(document), spans = List<Span>()
  while not input.is_at_end() {
    offset = input.offset()
    token = read_token(edit input)
    spans.push(Span { token, offset, source: document[offset..input.offset()] })
  }

  spans
}

fn read_token(edit input: Scanner) -> Token {
  if input.eat("<![CDATA[") {
    skip_past(edit input, "]]>")
    return :cdata
  }

  if input.eat("<!--") {
    skip_past(edit input, "-->")
  } else if input.eat("<?") {
    skip_past(edit input, if input.rest.contains("?>") { "?>" } else { ">" })
  } else if input.eat("<!") {
    skip_declaration(edit input)
  } else if eat_before_name(edit input, "</") {
    if read_tag(edit input) is some(tag) { return :end(tag.name) }
  } else if eat_before_name(edit input, "<") {
    if read_tag(edit input) is some(tag) { return :start(tag) }
  } else {
    _ = input.next()
    _ = input.eat_until('<')
    return :text
  }

  :other
}

fn skip_past(edit input: Scanner, ending: Str) {
  _ = input.eat_until_text(ending)
  _ = input.eat(ending)
}

const declaration_stops = ascii_set("\"'[>")

// A doctype stops at its "[", so that the declarations in it are tokens of their own.
fn skip_declaration(edit input: Scanner) {
  loop {
    _ = input.eat_until_one_of(declaration_stops)
    match input.next() {
      some('"') => skip_past(edit input, "\"")
      some('\'') => skip_past(edit input, "'")
      else => return
    }
  }
}

fn eat_before_name(edit input: Scanner, opening: Str) -> Bool {
  input.rest.get(opening.size) is some('a'..='z' | 'A'..='Z' | '_' | 128..=255)
    and input.eat(opening)
}

// Reads from a tag's name to its end.
fn read_tag(edit input: Scanner) -> Tag? {
  source = input.rest
  var places = List<html_scan.Attribute>()
  found = html_scan.tag(source, 0, edit places)
  _ = input.eat(source[..found?.end else source.size])
  tag = try found
  Tag {
    name: html_scan.normalize_name(source[..tag.name_end]),
    attributes: places.map(
      place => (
        html_scan.normalize_name(source[place.name_start..place.name_end]),
        html.unescape_attribute(
          html_scan.normalize_text(source[place.value_start..place.value_end])
        ),
      )
    ),
    is_self_closing: tag.is_self_closing,
  }
}
