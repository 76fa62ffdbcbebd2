// epicycles [FILE] [options]
import cli
import colors { Color }
import io
import system
import ./animation { Style }
import ./chain { Fit }
import ./fourier
import ./geometry { Stroke }
import ./hold { Hold }
import ./input
import ./painting { Painting }
import ./palette
import ./picture { Picture }
import ./samples { Samples }
import ./tour { Tour, Visit }

// Redraws a line picture with a chain of turning circles, as a looping SVG.
data Options {
  file: cli.FileOrDash?,  // an SVG file or bare path data, which is otherwise standard input
  out: cli.File?,  // save the animation here, and don't print it
  tolerance: Tolerance = 1.0,  // how far the pen may stray, on a picture that's 600 pixels across
  max_circles: Size?,  // use no more than this many, even if that falls short
  zoom: Zoom?,  // add a view that follows the pen, magnified this many times
  loop_time: LoopTime = 20s,  // how long one loop takes
  hold: HoldTime = 0s,  // keep the finished drawing on show for this much of each loop
  paint: Bool,  // paint each shape in its own colors once the pen has drawn it
  paper: Paper?,  // paint on this color, in place of white and the picture's background
}
  where paint or paper is none, "--paper needs --paint",
    hold <= loop_time / 2, "--hold can't be more than half the loop"

Options is cli.Cli {
  file as "FILE",
  out as "-o --out",
  tolerance as "-t --tolerance PIXELS",
  max_circles as "-n --max-circles",
  zoom as "-z --zoom TIMES",
  paper as "--paper COLOR"
}

type Tolerance = F64 where it >= 0.0, "can't be negative"
type Zoom = F64 where it >= 1.0, "has to be at least 1"
type LoopTime = Duration where it >= 1ms, "has to be at least 1ms"
type HoldTime = Duration where it >= 0s, "can't be negative"
type Paper = Color where it.alpha() == 255, "has to be opaque"

const fell_short: u8 = 1
const bad_input: u8 = 2
const output_lost: u8 = 3

data Failure { exit_code: u8, message: Text } where exit_code > fell_short

// Nothing is saved or printed but the animation, or the help.
claim never uses files except [files.read, write_animation]
claim never uses Stdout except [write_animation, cli.read, cli.report]

fn main() -> u8 {
  claim before redraw(options) {
    any cli.read<Options> returned asked { identical(options, asked) }
  }

  claim after cli.read<Options>(_, _, _, _, _) returned _ { redraw called }

  // The exit code is the redrawing's, and a failure never passes for success or a shortfall.
  claim every redraw returned exit_code { result == exit_code }
  claim if result == 0 { redraw returned 0 or cli.report returned 0 }
  claim if result == fell_short { redraw returned _ or cli.report returned _ }

  options = cli.read<Options>("epicycles") catch e { return cli.report(e) }
  redraw(options) catch failure { say(failure.exit_code, failure.message) }
}

fn redraw(options: Options) -> u8 {
  // The user's picture is drawn once, with the user's options.
  claim before read_picture(given) { identical(given, options) }
  claim before draw(found, given) {
    identical(given, options) and any read_picture returned read { identical(found, read) }
  }

  claim draw.calls.size <= 1 and write_animation.calls.size <= 1

  // That drawing is the one that's written, and the one that's reported.
  claim before write_animation(out, svg) {
    identical(out, options.out?.path()) and any draw returned drawing { svg == drawing.svg }
  }

  claim if succeeds {
    write_animation returned _ and any draw returned drawing {
      say(0, summary(drawing)) called
        and if drawing.fit.missed == 0 {
          result == 0
        } else {
          // A shortfall never passes for success.
          result == fell_short and say(fell_short, shortfall(drawing, options.tolerance)) called
        }
    }
  }

  found = read_picture(options) catch e { fail Failure { exit_code: bad_input, message: "{e}" } }
  drawing = draw(found, options)
  write_animation(options.out?.path(), drawing.svg)
  _ = say(0, summary(drawing))
  if drawing.fit.missed == 0 { return 0 }

  say(fell_short, shortfall(drawing, options.tolerance))
}

// What each step made of the picture.
data Drawing { route: List<Stroke>, sampled: Samples, fit: Fit, svg: Text }

fn draw(found: Picture, options: Options) -> Drawing {
  spec targets = result.sampled.points
  spec every_circle = chain.through(targets)
  spec allowed = options.max_circles else every_circle.circles.size
  spec kept = result.fit.chain

  // Each step works on what the one before it made, so the claims of each are about this picture.
  // None of them depends on the paint.
  claim identical(result.route, tour.join(found.strokes).route)
  claim identical(result.sampled, samples.sample(result.route, options.tolerance, hold_of(options)))
  claim identical(result.fit, every_circle.fit(targets, options.tolerance, allowed))
  claim result.svg == animation.render(result.fit, result.sampled.runs, Style {
    loop_time: options.loop_time,
    zoom: options.zoom,
    painting: plan_painting(found, tour.join(found.strokes).visits, options),
  })

  // Nothing is missed just when the circles in the animation meet the user's tolerance at every one
  // of this picture's samples. There are no more of them than the user allows.
  claim (result.fit.missed == 0)
    == kept.meets(kept.circles.size, fourier.clock_face(targets.size), targets, options.tolerance)

  claim if options.max_circles is some(most) { kept.circles.size <= most }

  // From each stroke's end to the loop's end is at least the user's hold.
  claim every run in result.sampled.runs {
    (targets.size - run.last) * options.loop_time.micros() >= targets.size * options.hold.micros()
  }

  Tour { visits, route } = tour.join(found.strokes)
  sampled = samples.sample(route, options.tolerance, hold_of(options))
  whole = chain.through(sampled.points)
  fit = whole.fit(sampled.points, options.tolerance, options.max_circles else whole.circles.size)
  style = Style {
    loop_time: options.loop_time,
    zoom: options.zoom,
    painting: plan_painting(found, visits, options),
  }

  Drawing { svg: animation.render(fit, sampled.runs, style), route, sampled, fit }
}

fn hold_of(options: Options) -> Hold { Hold { time: options.hold, loop_time: options.loop_time } }

fn plan_painting(found: Picture, visits: [Visit], options: Options) -> Painting? {
  claim (result is not none) == options.paint
  claim if result is some(planned) {
    identical(planned.colorings, found.colorings)
      and planned.passes == painting.passes(visits, found.owners)
      and if options.paper is some(paper) { planned.paper == paper }
  }

  if not options.paint { return none }

  Painting {
    paper: options.paper else palette.paper_under(found.background),
    colorings: found.colorings,
    passes: painting.passes(visits, found.owners),
  }
}

fn write_animation(out: Path?, svg: Str) {
  // The text goes whole to where it was sent, and nowhere else, or this fails.
  claim never uses files except [io.save_or_print]
  claim never uses Stdout except [io.save_or_print]
  claim succeeds == io.save_or_print returned _
  claim before io.save_or_print(path, _) { identical(path, out) }
  claim if succeeds and out is none { io.printed() == svg.bytes }

  io.save_or_print(out, add => add(svg)) catch e {
    fail Failure { exit_code: output_lost, message: "couldn't write the animation: {e}" }
  }
}

fn read_picture(options: Options) -> Picture {
  // The strokes are those of the file that was named, or else of standard input.
  claim before io.reader_or_stdin(path) { identical(path, options.file?.path()) }
  claim before io.open_stdin() { options.file?.path() is none }
  claim if succeeds {
    any io.Reader.read_all returned bytes {
      picture.parse(bytes.utf8_lossy()) returns parsed
        and identical(result.strokes, geometry.scale_to_picture(parsed.strokes))
        and identical(result, parsed.scaled())
    }
  }

  // All that the parser has to mention is said, even if the picture is then refused.
  claim after picture.parse(_) returned parsed { warn(parsed, options) called }

  contents = input.open(options.file?.path(), options.out?.path()).read_all()
  found = picture.parse(input.decode(contents))
  warn(found, options)
  found.scaled()
}

// The picture's own notices come first. Whether its paint needs a warning depends on the options.
fn warn(found: Picture, options: Options) {
  spec notices = found.notices
  claim say.calls.size == notices.size + if paints_a_guess(found, options) { 1 } else { 0 }
  claim before say(_, message) {
    message
      == if say.calls.size < notices.size { notices[say.calls.size].message } else { unread_paint }
  }

  for notice in found.notices { _ = say(0, notice.message) }
  if paints_a_guess(found, options) { _ = say(0, unread_paint) }
}

const unread_paint = "some paint can't be read, so check the colors"

// Returns whether a color or a width that couldn't be read will be painted.
fn paints_a_guess(found: Picture, options: Options) -> Bool {
  is_paper_guessed = options.paper is none and found.background?.is_guess is some(true)
  options.paint and (is_paper_guessed or found.colorings.any(each => each.has_guess()))
}

fn summary(drawing: Drawing) -> Text {
  (route, targets, fit) = (drawing.route, drawing.sampled.points, drawing.fit)
  strokes = route.size.with_noun("stroke", "strokes")
  circles = fit.chain.circles.size.with_noun("circle", "circles")
  hops = tour.hop_length(route).round()
  "{strokes}, {hops} px of hops, {circles}, within {pixels(fit.worst_miss(targets))} at all {targets.size} samples"
}

fn shortfall(drawing: Drawing, tolerance: F64) -> Text {
  (targets, fit) = (drawing.sampled.points, drawing.fit)
  excess = pixels(fit.worst_miss(targets) - tolerance)
  "short of the {tolerance} px tolerance at {fit.missed} of {targets.size} samples, by up to {excess}"
}

// This rounds up, so that a miss is never made to look smaller than it is.
fn pixels(length: F64) -> Text { "{(length * 1000.0).ceil() / 1000.0} px" }

fn say(exit_code: u8, message: Str) -> u8 {
  claim io.report(exit_code, "epicycles: {system.unquoted_line(message)}") called

  io.report(exit_code, "epicycles: {system.unquoted_line(message)}")
}
