// Runs the real main on a simulated machine, for the other tests.
import server/scenarios { CommandResult, run_command }
import ./main
import ./pictures { document, letter_t }
import ./player { Film }

pub const rule_notice = "epicycles: some style rules are ignored, so check the drawing\n"
pub const background_notice = "epicycles: left out a background rectangle\n"
pub const clip_notice = "epicycles: clips and masks are ignored, so what they hide is drawn\n"

// The machine has one file, t.path.
pub fn with_tool(scene: fn()) {
  scenarios.run(main.main, autostart: false, files: [("t.path", letter_t)], scene)
}

// Returns the animation of a run whose report has this text in it.
pub fn played(options: Str, input: Str, report: Str = "", exit_code: Int = 0) -> Film {
  run = run_command(options, input: input)
  expect run.exit_code == exit_code and run.stderr.contains(report)
  player.load(run.stdout)
}

// Expects these shapes to be drawn, with a report that begins like this.
pub fn expect_report(body: Str, beginning: Str) {
  with_tool(() => {
    run = run_command("-t 9", input: document(body))
    expect run.exit_code == 0 and run.stderr.starts_with(beginning)
  })
}

pub fn refusal(message: Str) -> CommandResult {
  CommandResult { exit_code: 2, stderr: "epicycles: {message}\n" }
}
