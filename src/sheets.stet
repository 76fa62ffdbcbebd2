// Gathers a document's style sheets, and finds the declarations that they give an element.
import html { Tag }
import html/css_syntax
import ./css_text
import ./selectors { Mark, Selector }
import ./styles { Declaration }
import ./xml_tokens { Span, local_name }

// All of a document's sheets, as one.
pub type Sheet {
  blocks: List<List<Declaration>> = [],  // each rule's declarations, in the document's order

  // Each is filed under a mark that its element has to have, or else under "*". So an element is
  // only tried against the few that might select it.
  entries: Map<Mark, List<Entry>> = Map(),
  pub readonly has_skipped_rules: Bool = false,
}

// One of a rule's selectors.
data Entry { selector: Selector, specificity: (Int, Int, Int), block: Size }

pub fn gather(spans: [Span]) -> Sheet {
  var sheet = Sheet { has_skipped_rules: spans.any(is_skipped_sheet) }
  for css in style_texts(spans) { sheet.add(css) }
  sheet
}

// Returns whether a tag opens a <style> that's meant for a screen.
pub fn is_applied(tag: Tag) -> Bool {
  local_name(tag.name) == "style"
    and (tag.get("media") else "").trim().lower_ascii() is "" | "all" | "screen"
}

// A sheet may be for other media, be linked, or be the value of an entity.
fn is_skipped_sheet(span: Span) -> Bool {
  if span.token is :start(tag) {
    if local_name(tag.name) == "style" { return not is_applied(tag) }

    relations = (tag.get("rel") else "").lower_ascii()
    return local_name(tag.name) == "link" and relations.words().has("stylesheet")
  }

  span.source.starts_with("<?xml-stylesheet")
    or (span.source.starts_with("<!ENTITY") and span.source.contains("<style"))
}

fn style_texts(spans: [Span]) -> List<Text> {
  // An element that's open has the index of its text, if it's a <style> that's applied.
  var texts = List<Text>(), open = List<Size?>()
  for span in spans {
    match span.token {
      :start(tag) if tag.is_self_closing => {}
      :start(tag) if is_applied(tag) => {
        open.push(texts.size)
        texts.push("")
      }
      :start(_) => open.push(none)
      :end(_) => _ = open.pop()
      :text | :cdata | :other => if open.last() is some(some(i)) { texts[i].add(span.characters()) }
    }
  }

  texts
}

const statement_ends = ascii_set("\{;")

fn Sheet.add(edit self, text: Str) {
  css = css_text.simplify(text)
  var rest = css_text.skip_blank(css)
  while not rest.is_empty() {
    // A rule such as @import has no block. A block that's left open ends with the sheet.
    end = css_syntax.find_outside(rest, if rest.starts_with("@") { statement_ends } else { "\{" })
    if rest.get(end) is some('{') {
      (block, after) = css_syntax.cut_outside(rest[end + 1..], "}")
      if not @add_rule(rest[..end], block) { @has_skipped_rules = true }
      rest = css_text.skip_blank(after else "")
    } else {
      @has_skipped_rules = true
      rest = css_text.skip_blank(rest[end..].trim_prefix(";"))
    }
  }
}

// Returns false, and adds none of it, if the rule has a selector that isn't read or a rule inside
// it.
fn Sheet.add_rule(edit self, heading: Str, block: Str) -> Bool {
  bare = css_syntax.strip_comments(heading)
  written = bare.split(',').list()
  parsed = written.filter_map(selectors.parse)
  if parsed.size < written.size or css_syntax.find_outside(block, "\{") < block.size {
    return false
  }

  for selector in take parsed {
    rarest = selector.subject().min_by(mark => @entries.get(mark)?.size else 0)
    key: Mark = rarest else "*"
    entry = Entry { specificity: selector.specificity(), selector, block: @blocks.size }
    @entries.get_or_insert(key, []).push(entry)
  }

  @blocks.push(styles.parse_declarations(block))
  true
}

// Returns an element's marks. Its name is passed as it's written, since case matters to a selector.
pub fn marks(written_name: Str, tag: Tag) -> Set<Mark> {
  var found = Set<Mark>()
  found.add("*")
  found.add(local_name(written_name))
  if tag.get("id") is some(id) { found.add("#{id}") }
  for class in (tag.get("class") else "").words() { found.add(".{class}") }
  found
}

// Returns the declarations for the path's last element, from the weakest rule to the strongest.
pub fn Sheet.declarations_for(self, path: [Set<Mark>]) -> List<Declaration> {
  require path.size > 0

  var matches = List<((Int, Int, Int), Size)>()
  for mark in path[path.size - 1] {
    for entry in @entries.get(mark) else continue {
      if entry.selector.selects(path) { matches.push((entry.specificity, entry.block)) }
    }
  }

  matches.sorted().flat_map(((_, block)) => @blocks[block])
}
