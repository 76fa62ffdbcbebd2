// These tests run the real main on a simulated machine.
import server/scenarios { CommandResult, read_file, run_command }
import ./commands { background_notice, clip_notice, refusal, rule_notice, with_tool }
import ./pictures { document, emblem, letter_t, two_lines }
import ./player
import ./sketches { distance_from, stroke }

test "the ink is within the tolerance of the strokes, and the strokes of the ink" with scenarios {
  with_tool(() => {
    run = run_command("t.path --tolerance 2")
    expect run.exit_code == 0

    strokes = [stroke([(-300, -300), (300, -300)]), stroke([(0, -200), (0, 300)])]
    lines = player.load(run.stdout).stage.ink()
    expect lines.size == 2
    for i, line in lines {
      expect line.points.all(p => distance_from(strokes[i], p) <= 2.0)
      expect strokes[i].points.all(p => distance_from(line, p) <= 2.0)
    }
  })
}

test "a file and standard input give the same animation, printed or saved" with scenarios {
  with_tool(() => {
    printed = run_command("-t 9 --loop-time 1m", input: letter_t)
    expect player.load(printed.stdout).durations.keys() == ["60s indefinite"]
    expect run_command("t.path -t 9 --loop-time 1m -o t.svg")
      == CommandResult { stderr: printed.stderr }
    expect read_file("t.svg") == printed.stdout
  })
}

test "bare path data is saved, with only its report" with scenarios {
  (input, report) = each([
    ("M0 0H10 M0 4H10\n", "2 strokes, 480 px of hops"),
    ("M5 5Z\n", "1 stroke, 0 px of hops, 0 circles, within 0 px at all 2 samples"),
  ])
  with_tool(() => {
    run = run_command("-o out.svg", input: input)
    expect run.exit_code == 0 and run.stdout == "" and run.stderr.starts_with("epicycles: {report}")
    expect read_file("out.svg") is not none
  })
}

test "a shortfall is reported, and the animation is still written" with scenarios {
  with_tool(() => {
    run = run_command("--max-circles 0 -t 290", input: "M0 0H1")
    expect run.exit_code == 1 and player.load(run.stdout).stage.lines.size == 1
    [summed_up, reported] = run.stderr.lines() else panic("expected two lines")
    expect summed_up.starts_with("epicycles: 1 stroke, 600 px of hops, 0 circles, within 300 px at")
    expect reported.starts_with("epicycles: short of the 290 px tolerance at ")
    expect reported.ends_with(" samples, by up to 10 px")
  })
}

test "the report's figures are those of the wheels that were written" with scenarios {
  with_tool(() => {
    run = run_command("t.path -t 5 -n 9")
    stage = player.load(run.stdout).stage
    strokes: List<Stroke> = [stroke([(-300, -300), (300, -300)]), stroke([(0, -200), (0, 300)])]
    targets = samples.sample(tour.join(strokes).route, 5.0).points
    misses = List.filled_by(targets.size, i => {
      geometry.distance(stage.pen_at(F64(i) / F64(targets.size)), targets[i])
    })

    worst = misses.max() else panic("there are samples")
    hops = (300.0.hypot(100.0) + 300.0.hypot(600.0)).round()
    expect run.exit_code == 1 and stage.rims.size == 9
    expect run.stderr == """
      epicycles: 2 strokes, {hops} px of hops, 9 circles, within {pixels(worst)} at all 512 samples
      epicycles: short of the 5 px tolerance at {misses.count(miss => miss > 5.0)} of 512 samples, by up to {pixels(worst - 5.0)}

      """
  })
}

// A thorough run damages this input, which is why it has a little of everything.
test "an SVG document is redrawn" with scenarios {
  document = """
    <svg><g transform="rotate(30 1 1)" style="stroke: red"><circle r="9"/>
    <rect width="4" height="3" rx="1"/><path d="M-5 0c0-2 1-2 2-2s1 1 2 0q1-1 2-1t2 0a1 2 9 0 1 2 1z"/></g></svg>
    """
  with_tool(() => {
    run = run_command("-t 20", input: document)
    expect run.exit_code == 0 and run.stderr.starts_with("epicycles: 3 strokes, ")
  })
}

test "each notice comes once, in order, before the report or a failure" with scenarios {
  rect = "<rect width='100%' height='100%'/>"
  clipped = "<g mask='url(#m)'>{two_lines}{two_lines}</g>"
  document = "<svg width='9' height='9'>{rect}{clipped}<style>@a; @b;</style></svg>"
  notices = rule_notice + background_notice + clip_notice
  with_tool(() => {
    options = each("-t 9", "-n 2", "-t 9 -o nowhere/t.svg")
    plain = run_command(options, input: "<svg>{two_lines}{two_lines}</svg>")
    expect run_command(options, input: document)
      == CommandResult { ..plain, stderr: notices + plain.stderr }
  })
}

test "a skipped rule is mentioned even if there's nothing to draw" with scenarios {
  with_tool(() => {
    expect run_command("", input: "<svg><style>@a;</style></svg>") == CommandResult {
      exit_code: 2,
      stderr: "{rule_notice}epicycles: the picture has no strokes\n",
    }
  })
}

test "a clip is mentioned before the report, and changes nothing else" with scenarios {
  with_tool(() => {
    options = each("-t 9", "-n 2")
    plain = run_command("t.path {options}")
    expect run_command(options, input: "<svg><path clip-path='url(#c)' d='{letter_t}'/></svg>")
      == CommandResult { ..plain, stderr: clip_notice + plain.stderr }
  })
}

test "slowing for corners keeps the emblem's chain short" with scenarios {
  with_tool(() => {
    run = run_command("", input: emblem)
    expect run.exit_code == 0 and player.load(run.stdout).stage.rotations().size < 300
  })
}

test "the magnified view is there only if it's asked for" with scenarios {
  with_tool(() => {
    expect player.load(run_command("t.path -t 9").stdout).lens is none
    expect player.load(run_command("t.path -t 9 --zoom 12.5").stdout).lens is some(lens)
      and lens.lines[0].scale().is_near(12.5, 1e-9)
  })
}

test "a circle is drawn by one circle, and its ink has no gap" with scenarios {
  with_tool(() => {
    film = player.load(run_command("-t 0.1", input: "<svg><circle r='5'/></svg>").stdout)
    expect film.stage.rims is [rim] and rim.radius.is_near(300.0, 0.1)
    expect film.stage.ink() is [line] and line.start() == line.end()
  })
}

test "a lone dot needs no circles" with scenarios {
  with_tool(() => {
    run = run_command("", input: "M5 5Z")
    expect run.exit_code == 0
    expect run.stderr
      == "epicycles: 1 stroke, 0 px of hops, 0 circles, within 0 px at all 2 samples\n"
  })
}

test "a picture that can't be used is refused" with scenarios {
  with_tool(() => {
    expect run_command("x") == refusal("\"x\": no such file or folder")
    expect run_command("", input: "") == refusal("the picture has no strokes")
    expect run_command("", input: "M0 0\nL1") == refusal("expected a number, on line 2, column 3")
    expect run_command("", input: "M0 0h1e308h1e308")
      == refusal("the picture's coordinates are too large to work with")
    expect run_command("t.path -o ./t.path") == refusal("--out would overwrite the picture")
    expect read_file("t.path") == letter_t
  })
}

test "a run that fails leaves the picture as it was, and saves nothing" with scenarios {
  text = two_lines + "\n  <text x='10' y='40'>Math Club</text>"
  moved = `<rect width="30" height="30" style="transform:translate(5/**/px)"/>`
  (body, out, exit_code, reason) = each([
    (two_lines, "./a.svg", 2, "--out would overwrite the picture"),
    (two_lines, "nowhere/out.svg", 3, "couldn't write the animation"),
    (
      text,
      "out.svg",
      2,
      "<text> can't be drawn, so convert it to paths first, on line 2, column 3",
    ),
    (moved, "out.svg", 2, "<rect> has a CSS transform that can't be read: `translate(5 px)`"),
  ])
  with_tool(() => {
    scenarios.write_file("a.svg", document(body))
    run = run_command("a.svg -o {out}")
    expect run.exit_code == exit_code and run.stdout == "" and run.stderr.contains(reason)
    expect read_file("a.svg") == document(body) and read_file("out.svg") is none
  })
}

const not_utf8 = "the picture is in UTF-16, so save it as UTF-8"

test "a UTF-16 file is refused, with what to do about it" with scenarios {
  with_tool(() => expect run_command("", input: [0xff, 0xfe, '<', 0]) == refusal(not_utf8))
}

// Encodes characters up to U+FFFF.
fn utf16(text: Str, is_big_endian: Bool) -> List<u8> {
  var bytes = List<u8>()
  for c in text.chars {
    if is_big_endian { bytes.put_be16(u16(Int(c))) } else { bytes.put_le16(u16(Int(c))) }
  }

  bytes
}

test "a picture with a byte order mark is drawn, or else its encoding is blamed" with scenarios {
  text = "\u{feff}" + each(letter_t, "<svg><title>π</title><circle r='1'/></svg>")
  encoded = utf16(text, is_big_endian: each(true, false))
  with_tool(() => {
    scenarios.write_file("wide.svg", encoded)
    expect run_command("wide.svg -o out.svg") == refusal(not_utf8) and read_file("out.svg") is none
    expect run_command("", input: encoded) == refusal(not_utf8)
    expect run_command("-t 9", input: text).exit_code == 0
  })
}

test "a title may be in an older encoding" with scenarios {
  document = concat(["<svg><title>", [0xff, 0xfe], "</title><circle r='1'/></svg>"])
  with_tool(() => expect run_command("-t 9", input: document).exit_code == 0)
}

test "an option that's out of range is refused" with scenarios {
  with_tool(() => {
    for (option, reason) in [
      ("-t -1", "can't be negative"),
      ("-t nan", "a number"),
      ("-n -1", "at least 0"),
      ("-z 0.5", "has to be at least 1"),
      ("-z inf", "a number"),
      ("--loop-time 0s", "has to be at least 1ms"),
    ] {
      run = run_command("t.path {option}")
      expect run.exit_code == 2 and run.stdout == "" and run.stderr.contains(reason)
    }
  })
}

test "an animation that can't be saved is an error" with scenarios {
  with_tool(() => {
    expect run_command("t.path -t 9 -o nowhere/t.svg").exit_code == 3
  })
}

expect pixels(0.0000001) == "0.001 px"
