// Compares the reading of style sheets with a slow model of CSS, and with the same styles written
// in other ways.
import scan
import server/scenarios
import ./commands { expect_report, rule_notice }
import ./picture
import ./pictures { two_lines }

// With so few words, a selector often matches.
type Word = x | y
type Kind = g | a | line
type Words = List<Word> where it.size <= 2
data Compound { kind: Kind?, id: Word?, classes: Words, is_child: Bool }
type Selector = List<Compound> where 1 <= it.size <= 3
type Selectors = List<Selector> where 1 <= it.size <= 2
data Rule { selectors: Selectors, is_important: Bool }
type Rules = List<Rule> where it.size <= 8
type Own = absent | normal | important
data Node { kind: Kind, id: Word?, classes: Words, own: Own }
type Nodes = List<Node> where it.size <= 8

fn Compound.written(self) -> Text {
  name: Text = @kind?.name else "*"
  name + (@id.map(id => "#{id.name}") else "") + @classes.map(class => ".{class.name}").join("")
}

fn written_selector(selector: [Compound]) -> Text {
  var text = selector[0].written()
  for compound in selector[1..] {
    text.add((if compound.is_child { ">" } else { " " }) + compound.written())
  }

  text.replace("*.", ".")
}

// The path goes from the outermost node to the one in question, and leaves out the root.
fn selects(selector: [Compound], path: [Node]) -> Bool {
  (last, before) = (selector[selector.size - 1], selector[..selector.size - 1])
  node = path.last() else return before.is_empty() and last.written() == "*"
  if (last.kind is not none and last.kind != some(node.kind))
      or (last.id is not none and last.id != node.id)
      or not last.classes.all(class => node.classes.has(class)) {
    return false
  }

  if before.is_empty() { return true }
  if last.is_child { return selects(before, path[..path.size - 1]) }
  List.filled_by(path.size, size => size).any(size => selects(before, path[..size]))
}

// Each declaration is a shift of its own size, so a stroke's place shows which ones won.
fn shift(size: Int) -> Text { "matrix(1, 0, 0, 1, {size}, 0)" }

const by_attribute = 1
const by_style = 10
fn by_rule(index: Int) -> Int { 100 * 3.pow(index) }

fn priority(is_important: Bool) -> Str {
  if is_important { " !important" } else { "" }
}

fn winner(rules: [Rule], path: [Node]) -> Int {
  // Each has its level, its counts of ids, classes and names, and then a size that's greater if
  // it's later.
  var entries: List<(Int, Int, Int, Int, Int)> = [(0, 0, 0, 0, by_attribute)]
  match path.last()?.own {
    some(:normal) => entries.push((2, 0, 0, 0, by_style))
    some(:important) => entries.push((4, 0, 0, 0, by_style))
    else => {}
  }

  for index, rule in rules {
    for selector in rule.selectors.filter(selector => selects(selector, path)) {
      entries.push(
        (
          if rule.is_important { 3 } else { 1 },
          selector.count(compound => compound.id is not none),
          selector.sum(compound => compound.classes.size),
          selector.count(compound => compound.kind is not none),
          by_rule(index),
        )
      )
    }
  }

  (entries.max() else panic("the attribute is always there")).4
}

fn Node.attributes(self) -> Text {
  id = @id.map(id => " id='{id.name}'") else ""
  own = "style='transform: {shift(by_style)}{priority(@own is :important)}'"
  "transform='{shift(by_attribute)}'{id} class='{@classes.map(class => class.name).join("\t")}' "
    + if @own is :absent { "" } else { own }
}

test "the declaration that CSS's cascade picks is the one that's used" (
  rules: Rules,
  nodes: Nodes,
) {
  // Each node is inside all the groups before it.
  var body = ""
  var ending = ""
  var groups = List<Node>()
  var offset = winner(rules, [])
  var expected = List<F64>()
  for node in nodes {
    moved = offset + winner(rules, groups + [node])
    if node.kind is :line {
      body.add("<line x2='1' stroke='red' {node.attributes()}/>")
      expected.push(F64(moved))
    } else {
      body.add("<{node.kind.name} {node.attributes()}>")
      ending = "</{node.kind.name}>{ending}"
      groups.push(node)
      offset = moved
    }
  }

  var sheets: List<Text> = ["", ""]
  for index, rule in rules {
    selectors = rule.selectors.map(selector => written_selector(selector)).join(", ")
    declaration = "transform: {shift(by_rule(index))}{priority(rule.is_important)}"
    sheets[index * 2 / rules.size].add("{selectors} \{ {declaration} }\n")
  }

  root = "<svg transform='{shift(by_attribute)}'>"
  found =
    picture.parse("{root}<style>{sheets[0]}</style>{body}<style>{sheets[1]}</style>{ending}</svg>")
  expect found.strokes.map(line => line.start().x) == expected and found.notices == []
}

// Returns the strokes and the notices, or else the reason for a refusal.
fn outcome(body: Str) -> Text {
  found = picture.parse("<svg>{body}</svg>") catch scan.ParseError(e) { return e.message }
  "{found.strokes.map(line => line.points.map(p => (p.x, p.y)))} {found.notices.map(notice => notice.message)}"
}

test "a property does the same in an attribute, a style and a sheet" {
  (name, value, can_be_attribute) = each([
    ("display", "none", true),
    ("visibility", "hidden", true),
    ("opacity", "0", true),
    ("fill", "none", true),
    ("fill", "red", true),
    ("fill-opacity", "0", true),
    ("stroke", "red", true),
    ("stroke", "inherit", true),
    ("transform", "scale(2)", true),
    ("transform", "spin()", false),  // The attribute is refused too, in other words.
    ("transform-origin", "center", true),
    ("width", "9px", true),
    ("x", "2em", true),
    ("clip-path", "url(#c)", true),
    ("mask", "url(#m)", true),
    ("rotate", "9deg", false),
    ("d", "path(\"M0 0H9\")", false),
  ])
  paint = each("", "fill='none'")
  template = each(
    "<g {paint}><g @><rect width='4' height='3'/></g></g>",
    "<g {paint}><rect @ width='4' height='3' transform='scale(3)'/></g>",
    "<text @/>",
  )
  in_style = outcome(template.replace("@", "style='{name}: {value}'"))
  expect outcome("<style>.k \{ {name}: {value} }</style>" + template.replace("@", "class='k'"))
    == in_style
  expect not can_be_attribute or outcome(template.replace("@", "{name}='{value}'")) == in_style
}

const kept = "<line x2='1' stroke='red'/>"
const marked = "<g><line x2='2' stroke='red' class='k é-1' id='i'/></g>"

test "a sheet applies wherever it stands, and however it's written" {
  sheet = each(
    `<style>.k{display:none}</style>`,
    `<s:style type="text/css">g &gt; #i { DISPLAY : none; }</s:style>`,
    `<style><![CDATA[ svg>g>line.é-1.k#i{display:none} ]]></style>`,
    `<style>.<![CDATA[k{dis]]><!-- } -->play:none}</style>`,
    "<style>/* @x \{ */ .no, g\r\n* \{ font-family: '}'; display: none } /* end</style>",
    `<style/><style>.no{} .k{display:none</style>`,
  )
  placed = each("@", "<defs>@</defs>", "<g display='none'>@</g>", "<metadata><p>@</p></metadata>")
    .replace("@", sheet)
  expect outcome(each(placed + kept + marked, kept + marked + placed)) == outcome(kept)
}

test "outside a transform, a comment joins what's around it, and any ! is important" {
  sheet = each(
    `li/**/ne./* a */k { display: none }`,
    `.k { dis/**/play: no/**/ne }`,
    `.k { display: none !ie; display: inline }`,
    `.k { display: none; display: /* nothing */ }`,
  )
  expect outcome("<style>{sheet}</style>{kept}{marked}") == outcome(kept)
}

test "a sheet that doesn't name a shape leaves it as it is" {
  sheet = each(
    "<style/>",
    `<style>.K, #I, LINE, .i, #k, .k.no, svg > line.k, .k g { display: none; stroke: red }</style>`,
    `<style><!-- .k { display: none } --></style>`,
    `<!-- <style>.k { display: none }</style> <?xml-stylesheet href='a.css'?> -->`,
    `<style/><desc>.k { display: none }</desc><link rel='license'/>`,
  )
  body = kept + marked + "<line x2='3' fill='none'/>"
  expect outcome(sheet + body) == outcome(body)
}

const mention = "[\"some style rules are ignored, so check the drawing\"]"

test "a rule that isn't read is skipped whole and mentioned, and its neighbors still apply" {
  skipped = each(
    `@import url("a;b.css");`,
    `@font-face { font-family: "}" }`,
    `@media screen { a { fill: red } line { display: none } }`,
    `svg { line { display: none } }`,
    each([
      "line:first-child",
      "line, a:hover",
      "[x2]",
      "line[id='\{']",
      "g + line",
      "g ~ line",
      "*|line",
      "line,",
      "> line",
      "svg >",
      "svg > > line",
      "line.",
      "line, .1",
      "line, #-",
      "line*",
      `line, .\6b`,
      "",
    ]) + ` { display: none }`,
  )
  hiding = `.k { display: none }`
  sheet = each(skipped + hiding, hiding + skipped, skipped + hiding + skipped)
  expect outcome("<style>{sheet}</style>{kept}{marked}") == outcome(kept).replace("[]", mention)
}

test "a sheet for other media is skipped and mentioned, and the next one still applies" {
  (media, applies) = each([
    ("", true),
    (" ", true),
    ("all", true),
    (" Screen ", true),
    ("print", false),
    ("screen, print", false),
    ("screen and (min-width: 1px)", false),
    ("not all", false),
  ])
  sheets =
    "<style media='{media}'>.k \{ display: none }</style><style>.off \{ stroke: none }</style>"
  expect outcome("{sheets}{kept}{marked}<line x2='3' stroke='red' class='off'/>")
    == if applies { outcome(kept) } else { outcome(kept + marked).replace("[]", mention) }
}

test "nothing in a sheet for other media gets a picture refused" {
  sheet = each(
    `<style media='print'/>`,
    `<style media='print'>line{fill:&paint;}</style>`,
    `<style media='print'>line{rotate:9deg}</style>`,
  )
  found = picture.parse("<!DOCTYPE svg [<!ENTITY paint 'none'>]><svg>{sheet}{kept}</svg>")
  expect found.strokes.size == 1 and found.notices == [:skipped_rules]
}

test "a sheet that's somewhere else is mentioned" {
  (prolog, link) = each([
    ("<?xml-stylesheet type='text/css' href='a.css'?>", ""),
    ("", "<defs><h:link rel='alternate StyleSheet' href='a.css'/></defs>"),
    (
      `<!DOCTYPE svg [<!ENTITY sheet "<style>line{display:none}</style>">]>`,
      "<defs>&sheet;</defs>",
    ),
  ])
  found = picture.parse("{prolog}<svg>{link}{kept}</svg>")
  expect found.strokes.size == 1 and "{found.notices.map(notice => notice.message)}" == mention
}

test "an entity is refused in a sheet, as it is in a style" {
  entity = "<!DOCTYPE svg [<!ENTITY paint 'none'>]>"
  expect picture.parse(
    entity + `<svg><defs><style>line{fill:&paint;}</style></defs></svg>`
  ) fails scan.ParseError { message: "an XML entity can't be read, so write it out", .. }
}

const scraps: List<Text> = [
  "\{",
  "}",
  ";",
  ":",
  "@",
  ",",
  ">",
  " ",
  ".",
  "#",
  "*",
  "é",
  "-",
  "\\",
  "'",
  "(",
  "/*",
  "*/",
  "!",
  "k",
  "line",
  "color: red",
]

test "a jumbled sheet that hides nothing leaves the picture as it is" (picks: List<u8>) {
  css = picks.map(pick => scraps[Int(pick) % scraps.size]).join("")
  expect outcome("<style>{css}</style>{marked}").replace(mention, "[]") == outcome(marked)
}

// Only a ")" that isn't escaped ends an address with no quotes.
fn expect_address_to_hide_nothing(address: Str) {
  for url in ["url(a{address} )", "URL( /{address} )"] {
    written = url.replace("'", "&apos;")
    hiding = "background: {written}; display: /* ; */ none"
    for body in [
      "<style>.no \{ background:{written} } /* } */ .k \{ display: none }</style>{marked}",
      "<style>.k \{ {hiding} }</style>{marked}",
      "<g style='{hiding}'>{marked}</g>",
    ] {
      expect outcome(body + kept) == outcome(kept)
    }

    expect outcome("<style>@import {written}; .k \{ display: none }</style>{marked}{kept}")
      == outcome(kept).replace("[]", mention)
  }
}

test "nothing in an unquoted url() changes how the CSS after it is read" (picks: List<u8>) {
  pieces = scraps + ["[", "]", "\"", "url(", "\\a\\)"]
  expect_address_to_hide_nothing(picks.map(pick => pieces[Int(pick) % pieces.size]).join(""))
}

test "a bracket or a quote in an unquoted url() opens nothing" {
  expect_address_to_hide_nothing(each("[", "\{", "(", "'", "\"", "];}", "\\);display:block!"))
}

test "a comment or a string is still one beside a url(), or in what only looks like one" {
  value = each(
    `url(a)/* ; display: none; */`,
    `url("a);display:none;/*")`,
    `url( 'a' /* ); display: none; */ )`,
    `curl(/* ); display: none; */)`,
    `#url(/* ); display: none; */)`,
    `url (/* ); display: none; */)`,
    `"url(" /* ); display: none; */`,
    `/* url( */ a`,
  )
  expect outcome("<style>.k \{ background: {value}; transform: scale(2) }</style>{marked}")
    == outcome("<g transform='scale(2)'>{marked}</g>")
}

test "a layer that a class hides is left out" with scenarios {
  body = `<style type="text/css">.st0{display:none;}.st1{display:inline;}`
    + `.st2{fill:none;stroke:#000;}</style><g class="st0"><path class="st1 st2" d="M0 0L90 90"/></g>`
    + `<path class="st2" d="M10 10H20"/><path class="st2" d="M10 15H20"/>`
  expect_report(body, "epicycles: 2 strokes, 600 px of hops")
}

test "a line that only a class gives a stroke is drawn" with scenarios {
  body = `<rect class="box" x="5" y="5" width="80" height="80"/><g fill="none" stroke="none">`
    + `<path class="a" d="M10 10H20"/><path class="b" d="M10 12H20"/></g><defs><style>`
    + `<![CDATA[ /* ink */ .a, g .b { stroke: black } .box { fill: none } ]]></style></defs>`
  expect_report(body, "epicycles: 2 strokes, 240 px of hops")
}

test "a sheet's rules have CSS's priority" with scenarios {
  body = `<style>#a{display:inline} .x{display:none} .y{visibility:hidden !important}`
    + ` g.k > path{stroke:none}</style><g fill="none" stroke="black">`
    + `<path id="a" class="x" d="M10 10H20"/><path class="x" display="inline" d="M10 30H20"/>`
    + `<path class="x" style="display:inline" d="M10 11H20"/>`
    + `<path class="y" style="visibility:visible" d="M10 40H20"/>`
    + `<g class="k"><path d="M10 50H20"/></g></g>`
  expect_report(body, "epicycles: 2 strokes, 120 px of hops")
}

test "a rule still applies after a url() that has a /* in it" with scenarios {
  body = `<style>.b{background:url(img/*.png)} .a{display:none}</style>`
    + `<circle cx="50" cy="50" r="9"/><circle class="a" cx="50" cy="50" r="40"/>`
  expect_report(body, "epicycles: 1 stroke, 0 px of hops, 1 circle,")
}

test "a rule that's skipped is mentioned" with scenarios {
  body = `<style>@media print { path { display: none } }</style>` + two_lines
  expect_report(body, "{rule_notice}epicycles: 2 strokes, 600 px of hops")
}

test "a sheet for print is skipped, and that's mentioned" with scenarios {
  body = `<style media="print">path{display:none}</style>` + two_lines
  expect_report(body, "{rule_notice}epicycles: 2 strokes, 600 px of hops")
}
