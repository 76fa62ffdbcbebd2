// epicycles [FILE] [options]
import cli
import io
import scan
import system
import ./animation
import ./chain { Chain, Fit }
import ./geometry { Point, Stroke }
import ./picture
import ./samples
import ./tour

// Redraws a line picture with a chain of turning circles, as a looping SVG.
data Options {
  file: cli.FileOrDash?,       // an SVG file or bare path data, which is otherwise standard input
  out: cli.File?,              // save the animation here, and don't print it
  tolerance: Tolerance = 1.0,  // how far the pen may stray, on a picture that's 600 pixels across
  max_circles: Size?,          // use no more than this many, even if that falls short
  zoom: Zoom?,                 // add a view that follows the pen, magnified this many times
  loop_time: LoopTime = 20s,   // how long one loop takes
}

Options is cli.Cli {
  file as "FILE",
  out as "-o --out",
  tolerance as "-t --tolerance PIXELS",
  max_circles as "-n --max-circles",
  zoom as "-z --zoom TIMES"
}

type Tolerance = F64 where it >= 0.0, "can't be negative"
type Zoom = F64 where it >= 1.0, "has to be at least 1"
type LoopTime = Duration where it >= 1ms, "has to be at least 1ms"

const fell_short: u8 = 1
const bad_input: u8 = 2
const output_lost: u8 = 3

data Failure { exit_code: u8, message: Text }

fn main() -> u8 {
  options = cli.read<Options>("epicycles") catch e { return cli.report(e) }
  redraw(options) catch failure { say(failure.exit_code, failure.message) }
}

fn redraw(options: Options) -> u8 {
  // A shortfall never passes for success.
  claim if succeeds and result == 0 { Chain.fit returned Fit { missed: 0, .. } }

  route = tour.join(read_picture(options))
  sampled = samples.sample(route, options.tolerance)
  whole = chain.through(sampled.points)
  fit = whole.fit(sampled.points, options.tolerance, options.max_circles else whole.circles.size)

  style = animation.Style { loop_time: options.loop_time, zoom: options.zoom }
  svg = animation.render(fit, sampled.runs, style)
  io.save_or_print(options.out?.path(), add => add(svg)) catch e {
    fail Failure { exit_code: output_lost, message: "couldn't write the animation: {e}" }
  }

  _ = say(0, summary(route, sampled.points, fit))
  if fit.missed == 0 { return 0 }

  say(fell_short, shortfall(sampled.points, fit, options.tolerance))
}

fn read_picture(options: Options) -> List<Stroke> {
  source = options.file?.path()
  {
    if source is some(path) and options.out is some(out) and io.is_same_file(path, out.path()) {
      fail Failure { exit_code: bad_input, message: "--out would overwrite the picture" }
    }

    // Only ASCII matters to a picture, so its titles and comments may be in an older encoding.
    text = io.reader_or_stdin(source).read_all().utf8_lossy()
    geometry.scale_to_picture(picture.parse(text))
  } catch e {
    message: Text = match e {
      Failure(failure) => failure.message
      io.Error(error) => "{error}"
      scan.ParseError(error) => "{error}"
      geometry.Unusable(reason) => reason.message
    }

    fail Failure { exit_code: bad_input, message }
  }
}

fn summary(route: [Stroke], targets: [Point], fit: Fit) -> Text {
  strokes = route.size.with_noun("stroke", "strokes")
  circles = fit.chain.circles.size.with_noun("circle", "circles")
  hops = tour.hop_length(route).round()
  "{strokes}, {hops} px of hops, {circles}, within {pixels(fit.worst_miss(targets))} at all {targets.size} samples"
}

fn shortfall(targets: [Point], fit: Fit, tolerance: F64) -> Text {
  excess = pixels(fit.worst_miss(targets) - tolerance)
  "short of the {tolerance} px tolerance at {fit.missed} of {targets.size} samples, by up to {excess}"
}

// This rounds up, so that a miss is never made to look smaller than it is.
fn pixels(length: F64) -> Text { "{(length * 1000.0).ceil() / 1000.0} px" }

fn say(exit_code: u8, message: Str) -> u8 {
  io.report(exit_code, "epicycles: {system.unquoted_line(message)}")
}
