// Runs the real main with --hold, and plays what it writes.
import server/scenarios { CommandResult, run_command }
import ./commands { played, with_tool }
import ./geometry { distance, point }
import ./pictures { document, squares, two_lines }
import ./player { Film, rgb }

const circle = `<circle cx="50" cy="50" r="40"/>`

// Returns moments from the start of a hold, which is this much of the loop, to the loop's end.
fn moments_of(share: F64) -> List<F64> { List.filled_by(8, i => 1.0 - share * F64(7 - i) / 7.0) }

fn Film.is_inked_at(self, time: F64) -> Bool {
  @stage.lines.all(line => {
    line.shown_at(time) is some(shown)
      and shown >= line.length - 0.001
      and @strength(line, line.end_at(time), time) == 1.0
  })
}

test "two lines are whole for the second half of the loop, and then fade" with scenarios {
  with_tool(() => {
    film = played("--hold 10s", document(two_lines), "2 strokes, 600 px of hops")
    expect film.durations.keys() == ["20s indefinite"] and film.stage.lines.size == 2
    expect moments_of(0.5).all(time => film.is_inked_at(time)) and not film.is_inked_at(0.48)
    for guide in film.stage.guides {
      expect [0.0, 0.05, 0.15].map(time => film.strength(guide, guide.end_at(time), time))
        == [1.0, 1.0, 0.16]
    }
  })
}

test "painted squares are whole for the second half of the loop" with scenarios {
  with_tool(() => {
    film = played("--paint -z 6 --loop-time 8s --hold 4s", document(squares), "3 strokes,")
    expect film.durations.keys() == ["8s indefinite"]
    for time in moments_of(0.5) {
      for (at, color) in [(-200.0, "navy"), (-75.0, "white"), (110.0, "gold"), (250.0, "gold")] {
        expect film.color_at(point(at, at), time) == some(rgb(color))
      }

      expect film.views().all(view => view.lines.all(line => line.shown_at(time) is none))
    }
  })
}

// With no hold, the pen goes round a circle without lifting, and a dot has only two samples.
test "a lone loop or dot is painted just before even the shortest hold" with scenarios {
  shape = document(each(circle, "<path d='M5 5Z' stroke='black' stroke-width='9'/>"))
  (hold, share) = each([("1us", 5e-8), ("3s", 0.15), ("10s", 0.5)])
  with_tool(() => {
    film = played("--paint --hold {hold}", shape, "1 stroke, 0 px of hops")
    spot = point(0.0, 4.0)
    expect moments_of(share).all(time => film.color_at(spot, time) == some(rgb("black")))
    expect film.color_at(spot, 1.0 - share - 0.02) != some(rgb("black"))
  })
}

test "a drawing that falls short is held too" with scenarios {
  with_tool(() => {
    run = run_command("--hold 5s -n {each(0, 5)}", input: document(squares))
    film = player.load(run.stdout)
    expect run.exit_code == 1 and moments_of(0.25).all(time => film.is_inked_at(time))
  })
}

test "the wheels turn steadily through the hold, in view on the stage and in the lens"
    with scenarios {
  options = each("", "--paint", "--paint --paper navy")
  with_tool(() => {
    film = played("-t 3 -z 4 --hold 7s {options}", document(each(two_lines, circle)))
    for view in film.views() {
      expect view.rotations().size > 1
      for rotation in view.rotations() {
        turns = (rotation.value_at(1.0) - rotation.value_at(0.0)).x / 360.0
        expect rotation.times == [0.0, 1.0] and turns.is_near(turns.round(), 1e-11)
      }
    }

    lens = film.lens else panic("expected a lens")
    center = lens.pens[0].clips[0].start_at(none)
    for time in moments_of(0.35) {
      expect distance(lens.pen_at(time), center) < 0.1 * 4.0
      for i, arm in film.stage.arms {
        (now, earlier) = (arm.end_at(time), arm.end_at(time - 0.0001))
        expect now - arm.start_at(time) != earlier - arm.start_at(time - 0.0001)
        expect film.strength(arm, now, time) == 1.0
        expect film.strength(lens.arms[i], center, time) == 1.0
      }
    }
  })
}

test "a hold of 0s changes nothing" with scenarios {
  options = each("", "--paint -z 2 --loop-time 3s")
  with_tool(() => {
    for input in [circle, two_lines].map(document) {
      expect run_command("{options} --hold 0s", input: input) == run_command(options, input: input)
    }

    expect run_command("{options} --hold 0s", input: document(circle)).stderr
      == "epicycles: 1 stroke, 0 px of hops, 1 circle, within 0.003 px at all 1024 samples\n"
  })
}

test "a hold that's unreadable, negative or more than half the loop is refused" with scenarios {
  options = each(
    "--hold 10001ms",
    "--hold 5s --loop-time 8s",
    "--hold 501us --loop-time 1001us",
    "--hold soon",
    "--hold -1s",
  )
  with_tool(() => {
    run = run_command(options, input: document(two_lines))
    expect run == CommandResult { exit_code: 2, stderr: run.stderr }
    expect run.stderr.contains("--hold")
  })
}

test "a hold may be half of the shortest loop or of a very long one" with scenarios {
  options = each("--loop-time 1ms --hold 500us", "--loop-time 200000000h --hold 100000000h")
  with_tool(() => expect played(options, document(two_lines)).is_inked_at(0.5))
}
