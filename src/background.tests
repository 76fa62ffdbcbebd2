// Tests which rectangles are left out as backgrounds, and that the rest of the picture isn't
// changed.
import scan
import server/scenarios { CommandResult, run_command }
import ./commands { background_notice, clip_notice, expect_report, with_tool }
import ./picture { Picture }
import ./pictures { two_lines }
import ./sketches { Sketch, stroke }

const page = "viewBox='0 0 100 50'"
const emblem = "<circle r='1' stroke='red'/>"

fn read(root: Str, body: Str) -> Picture { picture.parse("<svg {root}>{body}</svg>") }

fn messages(found: Picture) -> List<Text> { found.notices.map(notice => "{notice.message}") }

const mention = "left out a background rectangle"

// Either the backdrop goes and that's mentioned, or it's drawn and nothing is.
fn is_left_out(root: Str, backdrop: Str) -> Bool {
  (found, alone) = (read(root, backdrop + emblem), read(root, emblem))
  if messages(found) == [mention] {
    expect found.strokes == alone.strokes
    return true
  }

  expect found.notices == [] and found.strokes == read(root, backdrop).strokes + alone.strokes
  false
}

test "a background or a hidden layer changes none of a sketch's strokes" (sketch: Sketch) {
  lines = sketch.strokes().map(line => {
    "<polyline points='{line.points.map(p => "{p.x} {p.y}").join(" ")}'/>"
  })

  background = "<rect width='100%' height='100%' fill='white'/>"
  layer = "<style>.off \{ display: none }</style><g class='off'>{background}<text/>{emblem}</g>"
  for extra in [background, layer, layer + background, background + layer] {
    expect read(page, extra + lines.join("")).strokes == sketch.strokes()
  }
}

test "a rectangle is left out just when it covers the page, however it's turned and scaled" {
  // These are how far each side is beyond the page's edge, in thousandths.
  (left, top, right, bottom) = (each(-1..=1), each(-1..=1), each(-1..=1), each(-1..=1))
  (x0, y0) = (-10.0 - F64(left) / 1000.0, 20.0 - F64(top) / 1000.0)
  (x1, y1) = (90.0 + F64(right) / 1000.0, 70.0 + F64(bottom) / 1000.0)
  (transform, x, y, width, height) = each([
    ("none", x0, y0, x1 - x0, y1 - y0),
    ("translate({x0} {y0}) scale(0.3)", 0.0, 0.0, (x1 - x0) / 0.3, (y1 - y0) / 0.3),
    ("scale(-1 1)", -x1, y0, x1 - x0, y1 - y0),
    ("rotate(90)", y0, -x1, y1 - y0, x1 - x0),
  ])
  rect = "<rect x='{x}' y='{y}' width='{width}' height='{height}'/>"
  expect is_left_out("viewBox='-10,20 100,50'", "<g transform='{transform}'>{rect}</g>")
    == (left >= 0 and top >= 0 and right >= 0 and bottom >= 0)
}

test "a slanted rectangle has to cover the page's corners" {
  (side, covers) = each([(2.83, true), (2.82, false)])
  rect = "<rect x='{-side / 2.0}' y='{-side / 2.0}' width='{side}' height='{side}' transform='rotate(45)'/>"
  expect is_left_out("viewBox='-1 -1 2 2'", rect) == covers
}

test "a background has square corners and a fill, and shows no stroke" {
  (group, own, is_background) = each([
    ("", "fill='url(#shade)' opacity='0.5'", true),
    ("", "rx='0'", true),
    ("", "rx='5' ry='0'", true),
    ("", "ry='1'", false),
    ("", "stroke='white'", false),
    ("stroke='red'", "", false),
    ("stroke='red'", "stroke='none'", true),
    ("stroke='red'", "stroke='transparent'", true),
    ("stroke='red'", "style='stroke-opacity: 0'", true),
    ("stroke='currentColor'", "color='transparent'", true),
    ("fill='currentColor'", "color='transparent'", false),
    ("stroke-width='0px'", "stroke='red'", true),
    ("stroke-width='0'", "stroke='red' stroke-width='0.1mm'", false),
    ("stroke='red'", "fill='none'", false),
    ("stroke='red'", "fill='none' stroke-width='0'", false),
  ])
  expect is_left_out(page, "<g {group}><rect width='100' height='50' {own}/></g>") == is_background
}

test "a background that's clipped or masked is still left out, and both are mentioned" {
  clip = each("clip-path='url(#c)'", "mask='url(#m)'", "style='mask-image: url(#m)'")
  backdrop = each("<rect @ #/>", "<g @><a><rect #/></a></g>")
  found = read(page, backdrop.replace("#", "width='100' height='50'").replace("@", clip) + emblem)
  expect found.notices == [:left_out_background, :ignored_clips]
  expect found.strokes == read(page, emblem).strokes
}

expect not is_left_out(page, "<path d='M0 0H100V50H0Z'/>")

test "the page is the viewBox, or else the root's size in px" {
  (root, is_background) = each([
    ("{page} width='900' height='900'", true),
    ("viewBox='0 0 900 900' width='100' height='50'", false),
    ("{page} width='210mm' height='100%'", true),
    ("width='100px' height='50'", true),
    ("style='width: 100px; height: 50px'", true),
    ("viewBox='0 0 900' width='100' height='50'", true),
    ("width='101' height='50'", false),
    ("width='10mm' height='5mm'", false),
    ("width='100%' height='100%'", false),
    ("width='100'", false),
    ("viewBox='0 0 0 0'", false),
    ("", false),
    ("{page} transform='rotate(30) scale(0.5)'", true),  // This moves the page too.
  ])
  expect is_left_out(root, "<rect width='100' height='50'/>") == is_background
}

test "only the first shape that shows is a background, and only if another shows" {
  rect = "<rect width='100' height='50'/>"
  unseen = "<circle r='9' fill='none'/><circle r='0'/><path/><defs>{emblem}</defs>"
    + "<circle r='9' fill='none' stroke='red' stroke-width='0'/>"
  (body, count, notices) = each([
    (rect, 1, 0),
    (unseen + rect + unseen, 1, 0),
    (unseen + rect + emblem, 1, 1),
    (emblem + rect + emblem, 3, 0),
    (rect + rect + emblem, 2, 1),
  ])
  found = read(page, body)
  expect found.strokes.size == count and found.notices.size == notices
}

test "a rectangle may be measured in percent of the page" {
  root = each("viewBox='7 7 200 50'", "width='200' height='50px'")
  sizes = each(
    "x='7%' y='-10%' width='50%' height='20%'",
    "style='x: 7%; y: -5px; width: 50%; height: 20%'",
  )
  expect read(root, "<rect {sizes}/>").strokes
    == [stroke([(14, -5), (114, -5), (114, 5), (14, 5), (14, -5)])]
}

test "a percentage is refused anywhere else, or with no page" {
  (root, shape, attribute) = each([
    ("", "rect width='100%' height='9'", "width"),
    ("width='9cm' height='9cm'", "rect width='9' height='9' y='1%'", "y"),
    (page, "rect width='9px%' height='9'", "width"),
    (page, "rect width='9' height='9' rx='1%'", "rx"),
    (page, "circle r='1%'", "r"),
  ])
  _ = read(root, "<{shape}/>") catch scan.ParseError(e) {
    expect e.message.ends_with("needs a plain number for {attribute}")
    return
  }

  panic("expected a refusal")
}

test "a white rectangle behind the emblem is left out" with scenarios {
  side = each("100", "100%")
  body = "<rect width='{side}' height='{side}' fill='white'/>{two_lines}"
  expect_report(body, "{background_notice}epicycles: 2 strokes, 600 px of hops")
}

test "a stroke keeps the frame" with scenarios {
  body = "<rect width='100' height='100' fill='white' stroke='black'/>{two_lines}"
  expect_report(body, "epicycles: 3 strokes,")
}

test "a clip or a mask on the background is mentioned, and changes nothing else" with scenarios {
  rect = `<rect width="100" height="100" fill="navy"/>`
  (options, cut) = each([
    ("--paint", rect.replace("/>", ` clip-path="url(#c)"/>`)),
    ("", `<g mask="url(#m)">` + rect + "</g>"),
  ])
  opening =
    `<svg viewBox="0 0 100 100"><clipPath id="c"><circle cx="50" cy="50" r="45"/></clipPath>`
      + `<mask id="m"><circle cx="50" cy="50" r="45" fill="white"/></mask>`
  ending = `<path d="M30 70L50 25L70 70Z" fill="gold"/></svg>`
  with_tool(() => {
    plain = run_command(options, input: opening + rect + ending)
    report = plain.stderr.trim_prefix(background_notice)
    expect run_command(options, input: opening + cut + ending)
      == CommandResult { stdout: plain.stdout, stderr: background_notice + clip_notice + report }
  })
}
