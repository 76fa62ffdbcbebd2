// Reads CSS selectors, and says which elements they select.
import html/css_syntax

// One thing that a selector can ask of an element, written as in CSS: "path", "#id" or ".class".
pub type Mark = Text

// An element has to have all of these marks. `*` has none.
type Compound = List<Mark>

// Compounds that are joined by ">", each for a child of the one before.
type Run = List<Compound> where it.size > 0

// Each run is somewhere inside the one before.
pub type Selector { runs: List<Run> } where runs.size > 0

// This is none for a selector that has a mistake, or is of a kind that isn't read.
pub fn parse(text: Str) -> Selector? {
  var runs = List<Run>(), run = List<Compound>(), wants_child = false
  for word in text.replace(">", " > ").words() {
    if word == ">" {
      if wants_child or run.is_empty() { return none }
    } else {
      if not wants_child and not run.is_empty() { runs.push(replace(edit run, [])) }
      run.push(try parse_compound(word))
    }

    wants_child = word == ">"
  }

  if wants_child or run.is_empty() { return none }

  runs.push(run)
  Selector { runs }
}

fn parse_compound(word: Str) -> Compound? {
  var marks = List<Mark>(), rest = word.trim_prefix("*")
  while not rest.is_empty() {
    start = if rest[0] is '.' | '#' { 1 } else if rest == word { 0 } else { return none }
    end = start + css_syntax.name_size(rest[start..])
    if not is_plain_name(rest[start..end]) { return none }

    marks.push(rest[..end])
    rest = rest[end..]
  }

  marks
}

// CSS doesn't let a name begin like a number. Escapes aren't read.
fn is_plain_name(name: Str) -> Bool {
  name.trim_prefix("-").get(0) is some(first) and not first.is_digit() and not name.has('\\')
}

// The marks that the selected element itself has to have.
pub fn Selector.subject(self) -> List<Mark> {
  run = @runs[@runs.size - 1]
  run[run.size - 1]
}

// Counts the ids, the classes and the names.
pub fn Selector.specificity(self) -> (Int, Int, Int) {
  marks = @runs.flat_map(run => run.flat_map(compound => compound))
  ids = marks.count(mark => mark.starts_with("#"))
  classes = marks.count(mark => mark.starts_with("."))
  (ids, classes, marks.size - ids - classes)
}

// An element that's around the one in question.
pub trait Ancestor { has_all(self, marks: [Mark]) -> Bool }

// The element has these marks, and its ancestors go from the root down to its parent.
pub fn Selector.selects<T: Ancestor>(self, marks: Set<Mark>, ancestors: [T]) -> Bool {
  last = @runs[@runs.size - 1]
  (parents, subject) = (last[..last.size - 1], last[last.size - 1])
  if not subject.all(mark => marks.has(mark)) or not ends_with(ancestors, parents) { return false }

  var rest = ancestors[..ancestors.size - parents.size]
  for run in reverse @runs[..@runs.size - 1] {
    // The nearest place that fits leaves the most room for the other runs, so no other is tried.
    while not ends_with(rest, run) {
      if rest.is_empty() { return false }
      rest = rest[..rest.size - 1]
    }

    rest = rest[..rest.size - run.size]
  }

  true
}

fn ends_with<T: Ancestor>(ancestors: [T], run: [Compound]) -> Bool {
  if run.size > ancestors.size { return false }

  for i, ancestor in ancestors.last_items(run.size) {
    if not ancestor.has_all(run[i]) { return false }
  }

  true
}
