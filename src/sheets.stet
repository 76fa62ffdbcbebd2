// Gathers a document's style sheets, and finds the declarations that they give an element.
import html { Tag }
import ./css { Declaration, Rule }
import ./selectors { Ancestor, Mark, Selector }
import ./xml_tokens { Span, local_name }

// All of a document's sheets, as one.
pub type Sheet {
  blocks: List<List<Declaration>> = [],  // each rule's declarations, in the document's order

  // Each is filed under a mark that its element has to have, or else under "*". So an element is
  // only tried against the few that might select it.
  entries: Map<Mark, List<Entry>> = Map(),
  pub readonly has_skipped_rules: Bool = false,
}

// One of a rule's selectors.
data Entry { selector: Selector, specificity: (Int, Int, Int), block: Size }

pub fn gather(spans: [Span]) -> Sheet {
  var sheet = Sheet { has_skipped_rules: spans.any(is_skipped_sheet) }
  for text in style_texts(spans) {
    css.for_each_rule(text, statement => {
      is_added = statement is some(rule) and sheet.add(rule)
      if not is_added { sheet.has_skipped_rules = true }
    })
  }

  sheet
}

// Returns whether a tag opens a <style> that's meant for a screen.
pub fn is_applied(tag: Tag) -> Bool {
  local_name(tag.name) == "style"
    and (tag.get("media") else "").trim().lower_ascii() is "" | "all" | "screen"
}

// A sheet may be for other media, be linked, or be the value of an entity.
fn is_skipped_sheet(span: Span) -> Bool {
  if span.token is :start(tag) {
    if local_name(tag.name) == "style" { return not is_applied(tag) }

    relations = (tag.get("rel") else "").lower_ascii()
    return local_name(tag.name) == "link" and relations.words().has("stylesheet")
  }

  span.source.starts_with("<?xml-stylesheet")
    or (span.source.starts_with("<!ENTITY") and span.source.contains("<style"))
}

fn style_texts(spans: [Span]) -> List<Text> {
  // An element that's open has the index of its text, if it's a <style> that's applied.
  var texts = List<Text>(), open = List<Size?>()
  for span in spans {
    match span.token {
      :start(tag) if tag.is_self_closing => {}
      :start(tag) if is_applied(tag) => {
        open.push(texts.size)
        texts.push("")
      }
      :start(_) => open.push(none)
      :end(_) => _ = open.pop()
      :text | :cdata | :other => if open.last() is some(some(i)) { texts[i].add(span.characters()) }
    }
  }

  texts
}

// Returns false, and adds none of it, if the rule has a selector that isn't read.
fn Sheet.add(edit self, rule: Rule) -> Bool {
  written = rule.selectors.split(',').list()
  parsed = written.filter_map(selectors.parse)
  if parsed.size < written.size { return false }

  for selector in take parsed {
    rarest = selector.subject().min_by(mark => @entries.get(mark)?.size else 0)
    key: Mark = rarest else "*"
    entry = Entry { specificity: selector.specificity(), selector, block: @blocks.size }
    @entries.get_or_insert(key, []).push(entry)
  }

  @blocks.push(rule.declarations())
  true
}

// Returns an element's marks. Its name is passed as it's written, since case matters to a selector.
pub fn marks(written_name: Str, tag: Tag) -> Set<Mark> {
  var found = Set<Mark>()
  found.add(local_name(written_name))
  if tag.get("id") is some(id) { found.add("#{id}") }
  for class in (tag.get("class") else "").words() { found.add(".{class}") }
  found
}

// Returns the declarations for an element with these marks, from the weakest rule to the strongest.
pub fn Sheet.declarations_for<T: Ancestor>(
  self,
  own: Set<Mark>,
  ancestors: [T],
) -> List<Declaration> {
  var matches = List<((Int, Int, Int), Size)>()
  keys = own.keys() + ["*"]
  for key in keys {
    for entry in @entries.get(key) else continue {
      if entry.selector.selects(own, ancestors) { matches.push((entry.specificity, entry.block)) }
    }
  }

  matches.sorted().flat_map(((_, block)) => @blocks[block])
}
