import ./pictures { complaint }
import ./sketches { stroke }

fn strokes_of(text: Str) -> List<Stroke> { parse(text).strokes }

expect strokes_of("\u{feff} M0 0H1") == [stroke([(0, 0), (1, 0)])]

test "an editor's file is read, with its groups' transforms" {
  document = """
    \u{feff}<?xml version="1.0" encoding="UTF-8"?>
    <!DOCTYPE svg PUBLIC "-//W3C//DTD SVG 1.1//EN" "svg11.dtd">
    <svg viewBox="0 0 99 99" stroke="red">
      <title>Lines &amp; more</title>
      <!-- <path d="M9 9H0"/> -->
      <defs><g><path d="M8 8H0"/></g><text>unused</text></defs>
      <sodipodi:namedview id="view"/>
      <g transform="translate(10 20)">
        <a transform="scale(2)"><line x2="1" transform="translate(1)"/></a>
        <path d="M0 0V5"></path>
      </g>
      <line y2="7"/>
    </svg>
    """
  expect strokes_of(document)
    == [stroke([(12, 20), (14, 20)]), stroke([(10, 20), (10, 25)]), stroke([(0, 0), (0, 7)])]
}

test "only shapes that show are drawn" {
  (group, shape, count) = each([
    ("", "", 1),
    ("display='none'", "display='inline'", 0),
    ("", "display='inline' style='fill: red; display : none'", 0),
    ("visibility='hidden'", "", 0),
    ("visibility='hidden'", "visibility='visible'", 1),
    ("", "fill='none'", 0),
    ("fill='none' stroke='red'", "", 1),
    ("fill='none' stroke='red'", "stroke='none'", 0),
    ("fill='none'", "fill='inherit'", 0),
  ])
  expect strokes_of("<svg><g {group}><circle r='1' {shape}/></g></svg>").size == count
}

expect strokes_of("<svg><style>* \{ stroke: red }</style><circle r='1' fill='none'/></svg>").size
  == 1

test "a style may have comments and priorities" {
  expect strokes_of("<svg><circle r='1' style='fill: none; /* rim */ stroke: red'/></svg>").size
    == 1
  expect strokes_of("<svg><circle r='1' style='visibility: visible !important'/></svg>").size == 1
  expect strokes_of("<svg><circle r='1' style='display: none !important'/></svg>").size == 0
}

fn is_drawn(group: Str, shape: Str) -> Bool {
  strokes_of("<svg><g {group}><circle r='1' {shape}/></g></svg>").size == 1
}

// Each has a group's attributes, a property of a shape in it, and values that show and hide that.
const switches: List<(Text, Text, Text, Text)> = [
  ("", "display", "inline", "none"),
  ("", "display", "initial", "none"),
  ("", "visibility", "unset", "collapse"),
  ("visibility='hidden'", "visibility", "visible", "hidden"),
  ("visibility='hidden'", "visibility", "initial", "inherit"),
  ("", "fill", "url(#shade)", "none"),
  ("fill='none'", "fill", "initial", "unset"),
  ("fill='none'", "stroke", "currentColor", "revert"),
  ("fill='none' stroke='red'", "stroke", "unset", "initial"),
  ("", "opacity", "0.01", "0"),
  ("", "fill", "#0001", "transparent"),
  ("fill='none'", "stroke", "rgb(0, 0, 0)", "rgba(9, 9, 9, 0)"),
  ("", "fill-opacity", "1%", "0%"),
  ("fill-opacity='0'", "fill-opacity", "initial", "inherit"),
  ("fill='none' stroke='red' stroke-opacity='0'", "stroke-opacity", ".5", "-1"),
  ("fill='none' stroke='red'", "stroke-width", "0.01", "0"),
  ("fill='none' stroke='red' stroke-width='0mm'", "stroke-width", "initial", "inherit"),
  ("fill='currentColor'", "color", "reddish", "transparent"),
  ("fill='none' stroke='currentColor' color='#f000'", "color", "initial", "currentColor"),
]

test "the declaration that wins decides whether a shape is drawn, however it's spelled" {
  (group, name, showing, hiding) = each(switches)
  shows = each(true, false)
  (winner, loser) = if shows { (showing, hiding) } else { (hiding, showing) }
  expect is_drawn(group, "{name}=' {winner.upper_ascii()} '") == shows
  expect is_drawn(group, "{name}='{winner}' style='{name}: ; /* ;{name}: {loser}; */'") == shows
  for style in [
    "{name}:{loser};{name}:{winner}",
    "{name.upper_ascii()} :\n{winner.upper_ascii()};",
    "/* a */ {name}: /* b; c */ {winner} /* d */",
    "{name}: {winner}!important; {name}: {loser}",
    "{name}: {loser} !important; {name}: {winner} ! IMPORTANT",
    "{name}: {winner}; font-family: \"a;{name}:{loser};\"",
  ] {
    expect is_drawn(group, "{name}='{loser}' style='{style}'") == shows
  }
}

test "a shape is drawn just when its fill or its stroke can be seen" {
  (fill, fill_opacity) = (each("none", "red"), each(0, 1))
  (line, line_opacity) = (each("none", "red"), each(0, 1))
  paints = "fill='{fill}' stroke='{line}'"
  opacities = "fill-opacity='{fill_opacity}' stroke-opacity='{line_opacity}'"
  shows = (fill == "red" and fill_opacity == 1) or (line == "red" and line_opacity == 1)
  expect is_drawn(paints, opacities) == shows and is_drawn(opacities, paints) == shows
}

test "a <line> is drawn just when its stroke can be seen, since it's never filled" {
  (paint, count) = each([
    ("stroke='red'", 1),
    ("fill='red'", 0),
    ("stroke='red' stroke-width='0'", 0),
    ("stroke='currentColor' color='transparent'", 0),
  ])
  expect strokes_of("<svg><line x2='1' {paint}/></svg>").size == count
}

test "nothing shows in a group that's transparent or squashed flat" {
  group = each("opacity='0'", "transform='scale(0)'", "transform='matrix(1 2 2 4 0 0)'")
  expect not is_drawn(group, "opacity='1' visibility='visible' stroke='red'")
  expect is_drawn("transform='scale(-0.001 0.001)'", "")
}

test "an icon's transparent frame is left out" {
  expect strokes_of("<svg><rect width='24' height='24' opacity='0'/><path d='M2 2H9V9'/></svg>")
    == [stroke([(2, 2), (9, 2), (9, 9)])]
}

test "a clip or a mask is mentioned just when it's on or around a shape that shows" {
  name = each("clip-path", "mask", "mask-image")
  (value, clips) =
    each([("url(#c)", true), ("circle(1px)", true), ("NONE", false), ("initial", false)])
  clip = each("{name}='{value}'", "{name}='none' style='{name}: {value}'")
  (body, is_around_shape) = each([
    ("<circle r='1' {clip}/>", true),
    ("<g {clip}><a><circle r='1' {name}='none'/></a></g>", true),
    ("<circle r='1' {clip}/><circle r='2' {clip}/>", true),
    ("<g {clip}/>", false),
    ("<circle r='0' {clip}/>", false),
    ("<g {clip}><circle r='1' fill='none'/><circle r='1' display='none'/></g>", false),
    ("<defs><circle r='1' {clip}/></defs>", false),
  ])
  found = parse("<svg><clipPath id='c'><circle r='7'/></clipPath>{body}<path d='M0 0H1'/></svg>")
  expect found.notices == if clips and is_around_shape { [:ignored_clips] } else { [] }
  expect found.strokes == strokes_of("<svg>{body.replace(clip, "")}<path d='M0 0H1'/></svg>")
}

expect parse("<svg mask='url(#m)'><circle r='1'/></svg>").notices == [:ignored_clips]

test "a picture is refused if part of it would be lost" {
  expect complaint(parse, "<svg>\n <text>π</text></svg>")
    == "2:2 <text> can't be drawn, so convert it to paths first"
  expect complaint(parse, "<svg><path d='M0'/></svg>")
    == "1:6 <path> has a mistake in its outline: expected a number"
  expect complaint(parse, "<svg><g transform='spin()'/></svg>")
    == "1:6 <g> has a mistake in its transform: expected one of SVG's transforms"
  expect complaint(parse, "<svg><g transform='scale(2)' transform-origin='center'/></svg>")
    == "1:6 <g> has a transform-origin, which isn't supported"
  expect complaint(parse, "<svg><line x2='1'/><li") == "1:23 expected </svg>"
  expect complaint(parse, "<svg><g></svg>") == "1:9 unexpected </svg>"
  expect complaint(parse, "<html></html>") == "1:1 <html> isn't inside an <svg>"
}

test "text that only its visibility or its paint hides is refused" {
  hiding = each("visibility='hidden'", "fill='none'", "fill-opacity='0'")
  expect complaint(parse, "<svg><g {hiding}><text/></g></svg>").contains("<text> can't be drawn")
}

test "a shape with a namespace prefix is drawn" {
  document = "<svg xmlns:svg='http://www.w3.org/2000/svg'><circle r='1'/><svg:circle r='2'/></svg>"
  expect strokes_of(document).size == 2
}

// Each has an element's name, and its geometry as CSS would give it.
const measured: List<(Text, Text)> = [
  ("circle", "cx: 1px; cy: 2px; r: 3px"),
  ("ellipse", "cx: 1px; cy: 2px; rx: 3px; ry: 4px"),
  ("rect", "x: 1px; y: 2px; width: 8px; height: 9px; rx: 3px; ry: 4px"),
]

fn as_attributes(style: Str) -> Text { style.replace(": ", "='").replace(";", "'") + "'" }

fn each_shape() -> Text {
  others: List<Text> = [
    "path d='M0 0H5'",
    "line x2='5' stroke='red'",
    "polyline points='0 0 5 1'",
    "polygon points='0 0 5 1 2 2'",
  ]
  each(others + measured.map(((name, style)) => "{name} {as_attributes(style)}"))
}

test "a prefix changes nothing that's drawn or refused" {
  shape = each_shape()
  expect strokes_of("<s:svg><s:g><s:a><s:{shape}/></s:a></s:g><s:defs><{shape}/></s:defs></s:svg>")
    == strokes_of("<svg><{shape}/></svg>")
  expect complaint(parse, "<svg><s:use/></svg>").contains("can't be drawn")
}

test "a shape's measurements may be in its style" {
  (name, style) = each(measured)
  expect strokes_of("<svg><{name} r='7' rx='7' style='{style}'/></svg>")
    == strokes_of("<svg><{name} {as_attributes(style)}/></svg>")
  expect strokes_of("<svg><ellipse rx='7' ry='2' style='rx: auto'/></svg>")
    == strokes_of("<svg><circle r='2'/></svg>")
}

test "a style that would move or reshape a stroke is refused" {
  (name, value) = each([
    ("d", "path(\"M0 0V9\")"),
    ("rotate", "45deg"),
    ("scale", "2"),
    ("translate", "5px"),
    ("offset-path", "ray(9deg)"),
  ])
  expect complaint(parse, "<svg><path d='M0 0H5' style='{name}: {value}'/></svg>")
    == "1:6 <path> has {name} in its style, which isn't supported"
  expect is_drawn("", "style='{name}: none'")
}

expect complaint(parse, "<svg><g transform='scale(2)' style='transform-box: fill-box'/></svg>")
  == "1:6 <g> has a transform-box, which isn't supported"

test "an entity is refused wherever it could stand for part of the picture" {
  (body, is_refused) = each([
    ("&star;", true),  // HTML has an entity of this name too.
    ("<g> a&st0;b </g>", true),
    ("<circle r='1' style='&st0;'/>", true),
    ("<g fill='&st0;'/>", true),
    ("<g xmlns:x='&st0;' id='a&amp;b'>&#10;</g>", false),
    ("<title>&st0;</title><defs><g fill='&st0;'>&star;</g></defs>", false),
  ])
  declarations = "<!DOCTYPE svg [<!ENTITY st0 'a'><!ENTITY\tstar \"<circle r='1'/>\">]>"
  answer = complaint(parse, "{declarations}<svg xmlns='&st0;'>{body}</svg>")
  expect if is_refused {
    answer.ends_with("entity can't be read, so write it out")
  } else {
    answer == "none"
  }
}

test "an empty title or style may follow a paragraph in the metadata" {
  empty = each("<title/>", "<style/>")
  expect strokes_of("<svg><metadata><p>x</p></metadata>{empty}<circle r='1'/></svg>").size == 1
}

// HTML has a special rule for each of these names, and XML has none.
const special_names: List<Text> = [
  "p", "br", "title", "desc", "style", "script", "textarea", "plaintext", "iframe", "xmp", "math",
  "_note", "é",
]

test "a picture is drawn whatever elements its metadata has" {
  (first, second) = (each(special_names), each(special_names))
  aside = each(
    "<metadata><{first}>x</{first}></metadata><{second}/>",
    "<metadata><{first}><{second}/></{first}></metadata>",
    "<metadata><{first}/></metadata><{second}><![CDATA[ > </{second}> ]]><line x2='9'/></{second}>",
  )
  expect strokes_of("<svg stroke='red'>{aside}<line x2='1'/></svg>") == [stroke([(0, 0), (1, 0)])]
}

test "what XML doesn't count as markup isn't taken for it" {
  inner = each(">", "> <g>", "> </svg>", "> <line x2='9'/>", "]> <g>", "' > <g>")
  (prolog, aside) = each([
    ("", "<![CDATA[{inner}]]>"),
    ("", "<desc><![CDATA[{inner}]]></desc>"),
    ("", "<!--{inner}-->"),
    ("<?note {inner}?>", "<?note {inner}?>"),
    ("<!DOCTYPE svg [<!ENTITY unused \"{inner}\">]>", ""),
    ("<!DOCTYPE svg SYSTEM \"{inner}\" [<!--{inner}--><?note {inner}?>]>", ""),
  ])
  expect strokes_of("{prolog}<svg stroke='red'>{aside}<line x2='1'/></svg>")
    == [stroke([(0, 0), (1, 0)])]
}

const scraps: List<Text> = [
  "<", ">", "/>", "'", "é", "\r\n", "&", "&é;", "<!ENTITY é ", "<!--", "<![CDATA[", "]]>", "<g",
  "</g>", "<p>", "<style>", " style='", "/*", "fill:", "!", "\\", "<circle r='1'", "<?", "?>",
  "-->", "</",
]

// The positions that the tokenizer finds are used to cut the text.
test "jumbled markup is refused without a crash" (picks: List<u8>) {
  expect complaint(parse, "<svg>" + picks.map(pick => scraps[Int(pick) % scraps.size]).join(""))
    != "none"
}
