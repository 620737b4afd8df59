// The helpers for the tests in command/, which run the real main on a simulated machine.
import server/scenarios { CommandResult, read_file, run_command, write_file }

// Each test calls this once, and runs its commands and the checks below inside it.
pub fn with_tool(scene: fn()) { scenarios.run(main, autostart: false, scene) }

pub fn refused(message: Str) -> CommandResult {
  CommandResult { exit_code: 2, stderr: "arithmetic: {message}\n" }
}

// The sheet gets this report, both from a file and from standard input.
pub fn check_report(page: Str, options: Str, report: Str) {
  write_file("page.txt", page)
  expected = CommandResult { stdout: "{report}\n" }
  expect run_command("--sheet page.txt {options}") == expected
  expect run_command("--sheet - {options}", input: page) == expected
}

// The sheet's picture is the one that `alone` makes, and its report goes to standard error.
pub fn check_drawn(page: Str, options: Str, alone: Str) {
  (stdout, stderr) = (run_command(alone).stdout, run_command("--sheet - -t", input: page).stdout)
  expect stdout.starts_with("<svg ")
  expect run_command("--sheet - {options}", input: page) == CommandResult { stdout, stderr }
  expect run_command("--sheet - {options} -opage.svg", input: page) == CommandResult { stderr }
  expect read_file("page.svg") == stdout
}
