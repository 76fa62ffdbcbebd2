// Runs the real main with --paint, and looks at the colors in what it writes.
import server/scenarios { CommandResult, run_command }
import ./commands { played, with_tool }
import ./geometry { point }
import ./pictures { document, squares }
import ./player { Film, Rgb, rgb }

// A color may be off by its rounding to a byte.
fn is_about(found: Rgb?, expected: Rgb) -> Bool {
  found is some(color) and (color - expected).max_abs_component() <= 0.51
}

// The painting is finished as a loop ends, as the next begins, and with no animation.
const finished: List<F64?> = [1.0, 0.0, 0.05, none]

fn Film.ends_with(self, x: Int, y: Int, expected: Rgb) -> Bool {
  finished.all(time => is_about(@color_at(point(F64(x), F64(y)), time), expected))
}

const red_and_blue_lines = `<g fill="none" stroke-width="0.2"><path d="M10 10H20" stroke="red"/>`
  + `<path d="M10 15H20" stroke="#00f"/></g>`

test "a red line and a blue one are each 12 px wide, on white" with scenarios {
  with_tool(() => {
    film = played("--paint", document(red_and_blue_lines), "2 strokes, 600 px of hops")
    for (y, color) in [(-150, "red"), (150, "blue")] {
      expect [-5, 0, 5].all(away => film.ends_with(0, y + away, rgb(color)))
      expect [-7, 7].all(away => film.ends_with(0, y + away, rgb("white")))
    }
  })
}

test "a navy square has an open hole, and a gold square over its corner" with scenarios {
  with_tool(() => {
    film = played("--paint -z 6", document(squares), "3 strokes,")
    for (at, color) in [
      (-200, "navy"),
      (-75, "white"),
      (40, "navy"),
      (110, "gold"),
      (250, "gold"),
    ] {
      expect film.ends_with(at, at, rgb(color))
    }
  })
}

// The inner square is open, so the tour draws it backward from some of its corners.
test "a hole follows the fill rule, whichever way the pen goes round" with scenarios {
  (start, is_against, rule) = (each(0..4), each(true, false), each("nonzero", "evenodd"))
  corners: List<Text> = ["20 20", "60 20", "60 60", "20 60"]
  clockwise = corners[start..] + corners[..start]
  inner = (if is_against { clockwise.reversed() } else { clockwise }).join(" ")
  outer = each("M0 0H80V80H0Z", "M0 0H80V80H0")
  with_tool(() => {
    film = played("--paint -t 9", document("<path fill-rule='{rule}' d='{outer} M{inner}'/>"))
    is_open = is_against or rule == "evenodd"
    expect film.ends_with(0, 0, rgb(if is_open { "white" } else { "black" }))
    expect film.ends_with(0, 220, rgb("black"))
  })
}

test "a painting that falls short is still written, and is blobby" with scenarios {
  with_tool(() => {
    film = played("--paint -n 5", document(squares), "short of the", exit_code: 1)
    expect film.ends_with(0, -220, rgb("navy")) and film.ends_with(-295, -295, rgb("white"))
  })
}

const triangle = "d='M20 80L50 20L80 80Z'"

test "a half-transparent triangle is on its background's navy" with scenarios {
  body = `<style>.back{fill:navy} g{color:white} .mark{fill:currentColor}</style>`
    + `<rect class="back" width="100%" height="100%"/>`
    + "<g opacity='0.5'><path class='mark' {triangle}/></g>"
  with_tool(() => {
    film = played("--paint", document(body), "left out a background rectangle")
    expect film.ends_with(0, 0, rgb("navy").mix(rgb("white"), 0.5))
    expect film.ends_with(250, -250, rgb("navy"))
  })
}

const warning = "epicycles: some paint can't be read, so check the colors\n"

test "a gradient is painted gray, with a warning" with scenarios {
  body = `<linearGradient id="g"><stop stop-color="red"/><stop offset="1" stop-color="blue"/>`
    + "</linearGradient><path fill='url(#g)' {triangle}/>"
  with_tool(() => {
    film = played("--paint --paper black", document(body), warning)
    expect film.ends_with(0, 0, rgb("#808080")) and film.ends_with(250, -250, rgb("black"))
  })
}

test "the warning comes just when paint that can't be read gets painted" with scenarios {
  shaded = "<rect width='100' height='100' fill='url(#g)'/>"
  (options, before, attributes, warns) = each([
    ("--paint", "", "stroke='reddish'", true),
    ("--paint", "", "stroke='red' stroke-width='1mm'", true),
    ("--paint", "", "fill='currentColor' color='var(--a)'", true),
    ("--paint", shaded, "", true),
    ("--paint --paper red", shaded, "", false),
    ("", shaded, "fill='url(#g)'", false),
    ("--paint", "", "stroke-width='1mm' color='reddish'", false),
    ("--paint", "", "stroke='url(#g)' stroke-width='0'", false),
    ("--paint", "", "stroke='red' fill='url(#g)' fill-opacity='0'", false),
    ("--paint", "<circle r='9' fill='url(#g)' visibility='hidden'/>", "", false),
  ])
  with_tool(() => {
    run = run_command("-t 9 {options}", input: document("{before}<path {attributes} {triangle}/>"))
    expect run.exit_code == 0 and run.stderr.contains(warning) == warns
  })
}

test "the warning comes once, after the others and before the report" with scenarios {
  body = "<style>@a;</style><rect width='100' height='100' fill='url(#g)'/>"
    + "<g mask='url(#m)' fill='url(#g)' stroke='url(#g)'><circle r='1'/><circle r='2'/></g>"
  with_tool(() => {
    [rules, background, clips, report] =
      run_command("-t 9", input: document(body)).stderr.lines() else panic("expected four lines")
    expect run_command("-t 9 --paint", input: document(body)).stderr
      == "{rules}\n{background}\n{clips}\n{warning}{report}\n"
  })
}

test "a hover rule, a background, a mask and a gradient get a warning each" with scenarios {
  body = `<style>path:hover{stroke:red}</style><rect width="100" height="100" fill="navy"/>`
    + `<g mask="url(#m)"><path d="M10 10H20M10 15H20" fill="none" stroke="url(#g)"/></g>`
  warnings = commands.rule_notice + commands.background_notice + commands.clip_notice + warning
  with_tool(
    () => _ = played("--paint", document(body), "{warnings}epicycles: 2 strokes, 600 px of hops")
  )
}

test "a background changes only the paper, and --paper replaces it" with scenarios {
  background = "<rect width='100' height='100' fill='red' fill-opacity='0.2'/>"
  with_tool(() => {
    behind = document(background + squares)
    expect run_command("--paint -t 9 -z 2", input: behind).stdout
      == run_command("--paint -t 9 -z 2 --paper #fcc", input: document(squares)).stdout
    expect run_command("--paint -t 9 --paper White", input: behind).stdout
      == run_command("--paint -t 9", input: document(squares)).stdout
  })
}

test "the wheels, the pen and the lens's rim are light on dark paper, and dark on light"
    with scenarios {
  (paper, is_dark) = each([("white", false), ("gold", false), ("navy", true), ("#666", true)])
  with_tool(() => {
    film = played("--paint -t 9 -z 2 --paper {paper}", document(red_and_blue_lines))
    lens_rim = film.shapes[film.shapes.size - 1]
    for shape in film.stage.rims + film.stage.arms + film.stage.pens + [lens_rim] {
      brighter = (shape.stroke_color() - rgb(paper)).dot(rgb("white")) / 255.0
      expect if is_dark { brighter > 100.0 } else { brighter < -100.0 }
    }
  })
}

test "bare path data is painted as black lines 3.5 px wide, with no fill" with scenarios {
  side = each("1", "9000")
  with_tool(() => {
    film = played("--paint -t 0.2", "M0 0H{side}V{side}H0Z")
    expect film.ends_with(0, 299, rgb("black")) and film.ends_with(0, 298, rgb("white"))
    expect film.ends_with(0, 301, rgb("black")) and film.ends_with(0, 302, rgb("white"))
  })
}

test "an open stroke's fill is closed by an edge with no line on it" with scenarios {
  with_tool(() => {
    film = played(
      "--paint",
      document("<path d='M0 0V60H60V0' fill='gold' stroke='red' stroke-width='4'/>"),
    )
    expect film.ends_with(0, -297, rgb("gold")) and film.ends_with(0, -303, rgb("white"))
    expect film.ends_with(0, 285, rgb("red")) and film.ends_with(0, 315, rgb("red"))
  })
}

test "a lone circle, whose pen never lifts, is painted as its loop ends" with scenarios {
  with_tool(() => {
    film = played("--paint", document("<circle r='9' fill='navy'/>"))
    expect film.ends_with(0, 0, rgb("navy"))
    expect is_about(film.color_at(point(0.0, 0.0), 0.9999), rgb("white").mix(rgb("navy"), 0.16))
  })
}

test "a dot is painted, and so is a line of any width" with scenarios {
  shape = each(
    "d='M5 5Z' stroke-width='9'",
    "d='M0 0H1' stroke-width='1e308' transform='scale(9)'",
    "d='M0 0H1e-320'",
  )
  with_tool(() => {
    expect played("--paint -t 9", document("<path stroke='red' {shape}/>"))
      .ends_with(0, 4, rgb("red"))
  })
}

test "painting changes no tour, circle, report or exit code" with scenarios {
  options = each("-t 9", "-n 5", "-t 9 -o nowhere/out.svg")
  with_tool(() => {
    input = document(squares + red_and_blue_lines)
    (plain, run) =
      (run_command(options, input: input), run_command("--paint {options}", input: input))
    expect run == CommandResult { ..plain, stdout: run.stdout }
    if plain.stdout == "" { return }

    (before, after) = (player.load(plain.stdout).stage, player.load(run.stdout).stage)
    expect after.ink() == before.ink() and after.rotations() == before.rotations()
  })
}

test "paper that's unreadable, not opaque or without --paint is refused" with scenarios {
  options = each(
    "--paper black",
    "--paint --paper #ffffff80",
    "--paint --paper transparent",
    "--paint --paper currentColor",
    "--paint --paper blackish",
  )
  with_tool(() => {
    run = run_command(options, input: document(red_and_blue_lines))
    expect run.exit_code == 2 and run.stdout == "" and run.stderr.contains("--paper")
  })
}
