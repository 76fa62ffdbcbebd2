// Runs the real main on a simulated machine, for the other tests.
import server/scenarios { CommandResult, run_command }
import ./main
import ./pictures { letter_t }
import ./player { Film }

// The machine has one file, t.path.
pub fn with_tool(scene: fn()) {
  scenarios.run(main.main, autostart: false, files: [("t.path", letter_t)], scene)
}

// Returns the animation of a run whose report has this text in it.
pub fn played(options: Str, input: Str, report: Str = "", exit_code: Int = 0) -> Film {
  run = run_command(options, input: input)
  expect run.exit_code == exit_code and run.stderr.contains(report)
  player.load(run.stdout)
}

pub fn refusal(message: Str) -> CommandResult {
  CommandResult { exit_code: 2, stderr: "epicycles: {message}\n" }
}
