// What a run of the whole program prints, for tests to compare.
import json
import server/scenarios { CommandResult, run_command }
import ./report { Entry }

// A run that printed these lines, and nothing on standard error.
pub fn answer(exit_code: u8, lines: [Str]) -> CommandResult {
  CommandResult { exit_code, stdout: lines.join("\n") + "\n" }
}

// A run that failed as a whole.
pub fn failure(message: Str) -> CommandResult {
  CommandResult { exit_code: 2, stderr: "lockjudge: {message}\n" }
}

pub fn expect_report(command: Str, lines: [Str]) {
  expect run_command("{command} rules locks --container-only") == answer(0, lines)
}

// What a run that succeeds says of each lock, with `--json`.
pub fn findings(command: Str) -> List<Entry> {
  result = run_command("{command} --json")
  expect result.exit_code == 0
  result.stdout.lines().map(line => json.decode<Entry>(line))
}

// Each lock's verdict and name, as in "dead a.pid".
pub fn verdicts(options: Str = "") -> List<Text> {
  result = run_command("check rules locks {options}")
  expect result.exit_code == 0
  lines = result.stdout.lines()
  lines[..lines.size - 1].map(line => line.words().list()[..2].join(" "))
}
