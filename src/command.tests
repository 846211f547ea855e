// Helpers for the tests that run the real main, on a simulated machine. Each takes the text of an
// office, which the command knows as the file "in".
import server/scenarios { CommandResult, run_command }
import ./main

pub fn with_file(text: Str, scene: fn()) {
  scenarios.run(main.main, autostart: false, files: [("in", text)], scene)
}

pub fn run_on(text: Str, options: Str = "") -> CommandResult {
  var outcome = CommandResult {}
  with_file(text, () => { outcome = run_command("in {options}") })
  outcome
}

// The command prints just this report, and no error.
pub fn expect_report(text: Str, options: Str, exit_code: Int, stdout: Str) {
  expect run_on(text, options) == CommandResult { exit_code, stdout }
}

pub fn refusal(message: Str) -> CommandResult {
  CommandResult { exit_code: 2, stderr: "kagaj: {message}\n" }
}

// The file is refused with neither report, for a mistake on this line.
pub fn expect_refused(text: Str, line: Int, message: Str) {
  with_file(text, () => {
    expect run_command("in") == refusal("in:{line}: {message}")
    expect run_command("in --fewest") == refusal("in:{line}: {message}")
  })
}
