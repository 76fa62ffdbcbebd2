// These tests run the real main on a simulated machine.
import server/scenarios { CommandResult, read_file, run_command }
import ./commands { refusal, with_tool }
import ./geometry { Point, point }
import ./pictures { emblem, letter_t, two_lines }
import ./player
import ./sketches { distance_from, stroke }

test "the ink is within the tolerance of the strokes, and the strokes of the ink" with scenarios {
  with_tool(() => {
    run = run_command("t.path --tolerance 2")
    expect run.exit_code == 0

    strokes = [stroke([(-300, -300), (300, -300)]), stroke([(0, -200), (0, 300)])]
    lines = player.load(run.stdout).stage.ink()
    expect lines.size == 2
    for i, line in lines {
      expect line.points.all(p => distance_from(strokes[i], p) <= 2.0)
      expect strokes[i].points.all(p => distance_from(line, p) <= 2.0)
    }
  })
}

test "a file and standard input give the same animation, printed or saved" with scenarios {
  with_tool(() => {
    printed = run_command("-t 9 --loop-time 1m", input: letter_t)
    expect player.load(printed.stdout).durations.keys() == ["60s indefinite"]
    expect run_command("t.path -t 9 --loop-time 1m -o t.svg")
      == CommandResult { stderr: printed.stderr }
    expect read_file("t.svg") == printed.stdout
  })
}

test "a shortfall is reported, and the animation is still written" with scenarios {
  with_tool(() => {
    run = run_command("--max-circles 0 -t 290", input: "M0 0H1")
    expect run.exit_code == 1 and player.load(run.stdout).stage.lines.size == 1
    [summed_up, reported] = run.stderr.lines() else panic("expected two lines")
    expect summed_up.starts_with("epicycles: 1 stroke, 600 px of hops, 0 circles, within 300 px at")
    expect reported.starts_with("epicycles: short of the 290 px tolerance at ")
    expect reported.ends_with(" samples, by up to 10 px")
  })
}

test "the report's figures are those of the wheels that were written" with scenarios {
  with_tool(() => {
    run = run_command("t.path -t 5 -n 9")
    stage = player.load(run.stdout).stage
    strokes: List<Stroke> = [stroke([(-300, -300), (300, -300)]), stroke([(0, -200), (0, 300)])]
    targets = samples.sample(tour.join(strokes).route, 5.0).points
    misses = List.filled_by(targets.size, i => {
      geometry.distance(stage.pen_at(F64(i) / F64(targets.size)), targets[i])
    })

    worst = misses.max() else panic("there are samples")
    hops = (300.0.hypot(100.0) + 300.0.hypot(600.0)).round()
    expect run.exit_code == 1 and stage.rims.size == 9
    expect run.stderr == """
      epicycles: 2 strokes, {hops} px of hops, 9 circles, within {pixels(worst)} at all 512 samples
      epicycles: short of the 5 px tolerance at {misses.count(miss => miss > 5.0)} of 512 samples, by up to {pixels(worst - 5.0)}

      """
  })
}

// A thorough run damages this input, which is why it has a little of everything.
test "an SVG document is redrawn" with scenarios {
  document = """
    <svg><g transform="rotate(30 1 1)" style="stroke: red"><circle r="9"/>
    <rect width="4" height="3" rx="1"/><path d="M-5 0c0-2 1-2 2-2s1 1 2 0q1-1 2-1t2 0a1 2 9 0 1 2 1z"/></g></svg>
    """
  with_tool(() => {
    run = run_command("-t 20", input: document)
    expect run.exit_code == 0 and run.stderr.starts_with("epicycles: 3 strokes, ")
  })
}

// Expects a picture that's 100 units square to be drawn, with a report that begins like this.
fn expect_report(body: Str, beginning: Str) {
  with_tool(() => {
    run = run_command("-t 9", input: "<svg viewBox='0 0 100 100'>{body}</svg>")
    expect run.exit_code == 0 and run.stderr.starts_with(beginning)
  })
}

test "a layer that a class hides is left out" with scenarios {
  body = `<style type="text/css">.st0{display:none;}.st1{display:inline;}`
    + `.st2{fill:none;stroke:#000;}</style><g class="st0"><path class="st1 st2" d="M0 0L90 90"/></g>`
    + `<path class="st2" d="M10 10H20"/><path class="st2" d="M10 15H20"/>`
  expect_report(body, "epicycles: 2 strokes, 600 px of hops")
}

test "a line that only a class gives a stroke is drawn" with scenarios {
  body = `<rect class="box" x="5" y="5" width="80" height="80"/><g fill="none" stroke="none">`
    + `<path class="a" d="M10 10H20"/><path class="b" d="M10 12H20"/></g><defs><style>`
    + `<![CDATA[ /* ink */ .a, g .b { stroke: black } .box { fill: none } ]]></style></defs>`
  expect_report(body, "epicycles: 2 strokes, 240 px of hops")
}

test "a sheet's rules have CSS's priority" with scenarios {
  body = `<style>#a{display:inline} .x{display:none} .y{visibility:hidden !important}`
    + ` g.k > path{stroke:none}</style><g fill="none" stroke="black">`
    + `<path id="a" class="x" d="M10 10H20"/><path class="x" display="inline" d="M10 30H20"/>`
    + `<path class="x" style="display:inline" d="M10 11H20"/>`
    + `<path class="y" style="visibility:visible" d="M10 40H20"/>`
    + `<g class="k"><path d="M10 50H20"/></g></g>`
  expect_report(body, "epicycles: 2 strokes, 120 px of hops")
}

test "a rule still applies after a url() that has a /* in it" with scenarios {
  body = `<style>.b{background:url(img/*.png)} .a{display:none}</style>`
    + `<circle cx="50" cy="50" r="9"/><circle class="a" cx="50" cy="50" r="40"/>`
  expect_report(body, "epicycles: 1 stroke, 0 px of hops, 1 circle,")
}

const rule_notice = "epicycles: some style rules are ignored, so check the drawing\n"

test "a rule that's skipped is mentioned" with scenarios {
  body = `<style>@media print { path { display: none } }</style>` + two_lines
  expect_report(body, "{rule_notice}epicycles: 2 strokes, 600 px of hops")
}

test "a sheet for print is skipped, and that's mentioned" with scenarios {
  body = `<style media="print">path{display:none}</style>` + two_lines
  expect_report(body, "{rule_notice}epicycles: 2 strokes, 600 px of hops")
}

const unpainted = `<path d="M0 90H90" fill="none" stroke="red" stroke-width="0"/>`
  + `<g color="transparent"><circle cx="60" cy="60" r="20" fill="currentColor"/></g>`

test "a shape that paints nothing is left out, with or without --paint" with scenarios {
  options = each("", "--paint")
  with_tool(() => {
    run = run_command(options, input: "<svg>{two_lines}{unpainted}</svg>")
    expect run.exit_code == 0 and run.stderr.starts_with("epicycles: 2 strokes, 600 px of hops")
    expect run == run_command(options, input: "<svg>{two_lines}</svg>")
    expect run_command(options, input: "<svg>{unpainted}</svg>")
      == refusal("the picture has no strokes")
  })
}

const background_notice = "epicycles: left out a background rectangle\n"

test "a white rectangle behind the emblem is left out" with scenarios {
  side = each("100", "100%")
  body = "<rect width='{side}' height='{side}' fill='white'/>{two_lines}"
  expect_report(body, "{background_notice}epicycles: 2 strokes, 600 px of hops")
}

test "a stroke keeps the frame" with scenarios {
  body = "<rect width='100' height='100' fill='white' stroke='black'/>{two_lines}"
  expect_report(body, "epicycles: 3 strokes,")
}

const clip_notice = "epicycles: clips and masks are ignored, so what they hide is drawn\n"

test "a clip or a mask on the background is mentioned, and changes nothing else" with scenarios {
  rect = `<rect width="100" height="100" fill="navy"/>`
  (options, cut) = each([
    ("--paint", rect.replace("/>", ` clip-path="url(#c)"/>`)),
    ("", `<g mask="url(#m)">` + rect + "</g>"),
  ])
  opening =
    `<svg viewBox="0 0 100 100"><clipPath id="c"><circle cx="50" cy="50" r="45"/></clipPath>`
      + `<mask id="m"><circle cx="50" cy="50" r="45" fill="white"/></mask>`
  ending = `<path d="M30 70L50 25L70 70Z" fill="gold"/></svg>`
  with_tool(() => {
    plain = run_command(options, input: opening + rect + ending)
    report = plain.stderr.trim_prefix(background_notice)
    expect run_command(options, input: opening + cut + ending)
      == CommandResult { stdout: plain.stdout, stderr: background_notice + clip_notice + report }
  })
}

test "each notice comes once, in order, before the report or a failure" with scenarios {
  rect = "<rect width='100%' height='100%'/>"
  clipped = "<g mask='url(#m)'>{two_lines}{two_lines}</g>"
  document = "<svg width='9' height='9'>{rect}{clipped}<style>@a; @b;</style></svg>"
  notices = rule_notice + background_notice + clip_notice
  with_tool(() => {
    options = each("-t 9", "-n 2", "-t 9 -o nowhere/t.svg")
    plain = run_command(options, input: "<svg>{two_lines}{two_lines}</svg>")
    expect run_command(options, input: document)
      == CommandResult { ..plain, stderr: notices + plain.stderr }
  })
}

test "a skipped rule is mentioned even if there's nothing to draw" with scenarios {
  with_tool(() => {
    expect run_command("", input: "<svg><style>@a;</style></svg>") == CommandResult {
      exit_code: 2,
      stderr: "{rule_notice}epicycles: the picture has no strokes\n",
    }
  })
}

test "a clip is mentioned before the report, and changes nothing else" with scenarios {
  with_tool(() => {
    options = each("-t 9", "-n 2")
    plain = run_command("t.path {options}")
    expect run_command(options, input: "<svg><path clip-path='url(#c)' d='{letter_t}'/></svg>")
      == CommandResult { ..plain, stderr: clip_notice + plain.stderr }
  })
}

test "slowing for corners keeps the emblem's chain short" with scenarios {
  with_tool(() => {
    run = run_command("", input: emblem)
    expect run.exit_code == 0 and player.load(run.stdout).stage.rotations().size < 300
  })
}

test "the magnified view is there only if it's asked for" with scenarios {
  with_tool(() => {
    expect player.load(run_command("t.path -t 9").stdout).lens is none
    expect player.load(run_command("t.path -t 9 --zoom 12.5").stdout).lens is some(lens)
      and lens.lines[0].scale().is_near(12.5, 1e-9)
  })
}

test "a circle is drawn by one circle, and its ink has no gap" with scenarios {
  with_tool(() => {
    film = player.load(run_command("-t 0.1", input: "<svg><circle r='5'/></svg>").stdout)
    expect film.stage.rims is [rim] and rim.radius.is_near(300.0, 0.1)
    expect film.stage.ink() is [line] and line.start() == line.end()
  })
}

test "a lone dot needs no circles" with scenarios {
  with_tool(() => {
    run = run_command("", input: "M5 5Z")
    expect run.exit_code == 0
    expect run.stderr
      == "epicycles: 1 stroke, 0 px of hops, 0 circles, within 0 px at all 2 samples\n"
  })
}

// Expects two lines that are half their length apart, and run this way.
fn expect_parallel_lines(sheet: Str, lines: Str, way: Point) {
  input = "<svg viewBox='0 0 100 100'>{sheet}<g fill='none' stroke='black'>{lines}</g></svg>"
  with_tool(() => {
    run = run_command("", input: input)
    expect run.exit_code == 0 and run.stderr.starts_with("epicycles: 2 strokes, 600 px of hops")
    for line in player.load(run.stdout).stage.ink() {
      expect (line.end() - line.start()).dot(way).abs().is_near(600.0, 2.0)
    }
  })
}

test "a style's transform moves a line" with scenarios {
  lines = `<path d="M0 0H10"/><path d="M0 0H10" style="transform:translate(0, 5px)"/>`
  expect_parallel_lines("", lines, point(1.0, 0.0))
}

test "a sheet's transform turns a line, and replaces its attribute" with scenarios {
  sheet = `<style>.b{transform:translateX(5px) ROTATE(.25turn)}</style>`
  lines = `<path d="M0 0V10"/><path class="b" d="M0 0H10" transform="scale(9)"/>`
  expect_parallel_lines(sheet, lines, point(0.0, 1.0))
}

test "a CSS transform that can't be read is refused, with where it is" with scenarios {
  value = each("rotate(45)", "translate(50%, 0)")
  with_tool(() => {
    input = "<svg>\n  <rect width='30' height='30' style='transform:{value}'/></svg>"
    expect run_command("", input: input)
      == refusal("<rect> has a CSS transform that can't be read: `{value}`, on line 2, column 3")
  })
}

test "a picture that can't be used is refused" with scenarios {
  with_tool(() => {
    expect run_command("x") == refusal("\"x\": no such file or folder")
    expect run_command("", input: "") == refusal("the picture has no strokes")
    expect run_command("", input: "M0 0\nL1") == refusal("expected a number, on line 2, column 3")
    expect run_command("", input: "M0 0h1e308h1e308")
      == refusal("the picture's coordinates are too large to work with")
    expect run_command("t.path -o ./t.path") == refusal("--out would overwrite the picture")
    expect read_file("t.path") == letter_t
  })
}

const not_utf8 = "the picture is in UTF-16, so save it as UTF-8"

test "a UTF-16 file is refused, with what to do about it" with scenarios {
  with_tool(() => expect run_command("", input: [0xff, 0xfe, '<', 0]) == refusal(not_utf8))
}

// Encodes characters up to U+FFFF.
fn utf16(text: Str, is_big_endian: Bool) -> List<u8> {
  var bytes = List<u8>()
  for c in text.chars {
    if is_big_endian { bytes.put_be16(u16(Int(c))) } else { bytes.put_le16(u16(Int(c))) }
  }

  bytes
}

test "a picture with a byte order mark is drawn, or else its encoding is blamed" with scenarios {
  text = "\u{feff}" + each(letter_t, "<svg><title>π</title><circle r='1'/></svg>")
  encoded = utf16(text, is_big_endian: each(true, false))
  with_tool(() => {
    scenarios.write_file("wide.svg", encoded)
    expect run_command("wide.svg -o out.svg") == refusal(not_utf8) and read_file("out.svg") is none
    expect run_command("", input: encoded) == refusal(not_utf8)
    expect run_command("-t 9", input: text).exit_code == 0
  })
}

test "a title may be in an older encoding" with scenarios {
  document = concat(["<svg><title>", [0xff, 0xfe], "</title><circle r='1'/></svg>"])
  with_tool(() => expect run_command("-t 9", input: document).exit_code == 0)
}

test "an option that's out of range is refused" with scenarios {
  with_tool(() => {
    for (option, reason) in [
      ("-t -1", "can't be negative"),
      ("-t nan", "a number"),
      ("-n -1", "at least 0"),
      ("-z 0.5", "has to be at least 1"),
      ("-z inf", "a number"),
      ("--loop-time 0s", "has to be at least 1ms"),
    ] {
      run = run_command("t.path {option}")
      expect run.exit_code == 2 and run.stdout == "" and run.stderr.contains(reason)
    }
  })
}

test "an animation that can't be saved is an error" with scenarios {
  with_tool(() => {
    expect run_command("t.path -t 9 -o nowhere/t.svg").exit_code == 3
  })
}

expect pixels(0.0000001) == "0.001 px"
