// Tests how a picture's colors, opacities and widths are read.
import server/scenarios { run_command }
import ./commands { expect_report, refusal, with_tool }
import ./picture
import ./pictures { two_lines }

fn of_shape(group: Str, shape: Str) -> Coloring {
  [only] = picture.parse("<svg><g {group}><circle r='1' {shape}/></g></svg>").colorings
    else panic("expected one shape")
  only
}

fn described(coat: Coat?) -> Text {
  found = coat else return "none"
  "{found.color} {found.opacity.round_to(3)}" + if found.is_guess { "?" } else { "" }
}

test "a fill is CSS's color, at the product of its opacities" {
  (group, shape, expected) = each([
    ("", "", "#000000 1"),
    ("fill='Navy'", "", "#000080 1"),
    ("fill='navy'", "fill='inherit'", "#000080 1"),
    ("fill='navy'", "fill='initial'", "#000000 1"),
    ("fill='navy'", "fill='hsl(120, 100%, 50%)'", "#00ff00 1"),
    ("stroke='red'", "fill='none'", "none"),
    ("stroke='red'", "fill='transparent'", "none"),
    ("", "fill='currentColor'", "#000000 1"),
    ("color='red'", "fill='currentColor' color='currentColor'", "#ff0000 1"),
    ("color='red' fill='currentColor'", "color='blue'", "#0000ff 1"),
    ("color='red' fill='currentColor'", "color='initial'", "#000000 1"),
    ("color='transparent' stroke='red'", "fill='currentColor'", "none"),
    ("color='red'", "", "#000000 1"),
    (
      "opacity='0.5' fill-opacity='0.1'",
      "opacity='50%' fill-opacity='.8' fill='#f003'",
      "#ff0000 0.04",
    ),
    ("fill-opacity='0.3'", "stroke-opacity='0.5'", "#000000 0.3"),
    ("opacity='0.5'", "opacity='inherit'", "#000000 0.25"),
    ("opacity='0.5'", "opacity='unset'", "#000000 0.5"),
    ("opacity='0.5'", "opacity='2' fill-opacity='half'", "#000000 0.5"),
    ("fill='url(#g) red'", "opacity='0.5'", "#808080 0.5?"),
    ("fill='red'", "fill='var(--brand)'", "#808080 1?"),
    ("color='reddish'", "fill='currentColor'", "#808080 1?"),
    ("fill='url(#g)' color='reddish'", "fill='red'", "#ff0000 1"),
  ])
  expect described(of_shape(group, shape).fill) == expected
}

test "a stroke has a color and an opacity of its own" {
  (shape, expected) = each([
    ("", "none"),
    ("stroke='currentColor' stroke-opacity='0.4'", "#0000ff 0.2"),
    ("stroke='url(#g)'", "#808080 0.5?"),
    ("stroke='url(#g)' stroke-opacity='0'", "none"),
    ("stroke='url(#g)' stroke-width='0'", "none"),
  ])
  group = "color='blue' opacity='0.5' fill-opacity='0.1'"
  expect described(of_shape(group, shape).line?.coat) == expected
}

test "a width is a number or px, and grows by the square root of the area" {
  (group, shape, width, is_guess) = each([
    ("", "", 1.0, false),
    ("stroke-width='3'", "", 3.0, false),
    ("stroke-width='3'", "stroke-width='2.5PX'", 2.5, false),
    ("stroke-width='3'", "stroke-width='initial'", 1.0, false),
    ("stroke-width='3' transform='scale(2 -8)'", "transform='rotate(30) skewX(40)'", 12.0, false),
    ("transform='scale(1e200)'", "stroke-width='2e-200'", 2.0, false),
    (
      "stroke-width='3' transform='scale(2)'",
      "stroke-width='{each("2mm", "5%", "-2", "1e999")}'",
      2.0,
      true,
    ),
    ("stroke-width='thick'", "stroke-width='2'", 2.0, false),
  ])
  expect of_shape(group, "stroke='red' {shape}").line is some(line)
    and line.width.is_near(width, 1e-9)
    and line.coat.is_guess == is_guess
}

test "the ink is the stroke's color if that shows, or else the fill's, and is opaque" {
  (shape, expected) = each([
    ("stroke='#f008'", "#ff0000"),
    ("", "#0000ff"),
    ("stroke='red' stroke-width='0'", "#0000ff"),
    ("stroke='red' stroke-opacity='0'", "#0000ff"),
    ("stroke='currentColor' color='#f000'", "#0000ff"),
    ("fill='url(#g)'", "#808080"),
  ])
  expect "{of_shape("fill='#00f8' opacity='0.5'", shape).ink}" == expected
}

test "the fill rule is inherited" {
  expect not of_shape("", "").is_even_odd and of_shape("fill-rule='evenodd'", "").is_even_odd
  expect not of_shape("fill-rule='evenodd'", "fill-rule='{each("nonzero", "initial")}'").is_even_odd
}

test "paint is the same from an attribute, a style and a sheet" {
  (name, value) = each([
    ("fill", "gold"),
    ("stroke", "gold"),
    ("color", "gold"),
    ("fill-rule", "evenodd"),
    ("opacity", "0.5"),
    ("fill-opacity", "0.5"),
    ("stroke-opacity", "0.5"),
    ("stroke-width", "4px"),
  ])
  group = "stroke='currentColor'"
  expected = of_shape(group, "{name}='{value}'")
  expect expected != of_shape(group, "") and expected == of_shape(group, "style='{name}: {value}'")
  sheet = "<style>circle \{ {name}: {value} }</style>"
  expect picture.parse("<svg {group}>{sheet}<circle r='1'/></svg>").colorings == [expected]
}

test "each stroke knows its shape, and a background leaves only its fill" {
  found = picture.parse("""
    <svg viewBox='0 0 9 9' opacity='0.5'><rect width='9' height='9' fill='navy'/>
    <path d='M0 0H1M0 1H1' fill='red'/><circle r='1' fill='none'/>
    <line x2='1' fill='red' stroke='blue'/></svg>
    """)
  expect found.owners == [0, 0, 1] and described(found.background) == "#000080 0.5"
  expect found.colorings.map(shape => "{shape.ink} {described(shape.fill)}")
    == ["#ff0000 #ff0000 0.5", "#0000ff none"]
}

const unpainted = `<path d="M0 90H90" fill="none" stroke="red" stroke-width="0"/>`
  + `<g color="transparent"><circle cx="60" cy="60" r="20" fill="currentColor"/></g>`

test "a shape that paints nothing is left out, with or without --paint" with scenarios {
  options = each("", "--paint")
  with_tool(() => {
    run = run_command(options, input: "<svg>{two_lines}{unpainted}</svg>")
    expect run.exit_code == 0 and run.stderr.starts_with("epicycles: 2 strokes, 600 px of hops")
    expect run == run_command(options, input: "<svg>{two_lines}</svg>")
    expect run_command(options, input: "<svg>{unpainted}</svg>")
      == refusal("the picture has no strokes")
  })
}

test "a hidden circle and a <line> with only a fill are left out" with scenarios {
  body = `<path d="M10 10H20M10 13H20" fill="none" stroke="black"/>`
    + `<circle cx="60" cy="60" r="20" style="display: /* off */ none"/>`
    + `<line x1="0" y1="90" x2="90" y2="90" fill="red"/>`
  expect_report(body, "epicycles: 2 strokes, 360 px of hops")
}
