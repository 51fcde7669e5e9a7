// Helpers for tests that run the command on a simulated machine, in the folder `lab`.
import server/scenarios { CommandResult, run_command }

// Runs a command that has to succeed, and returns what it prints.
pub fn vdisk(arguments: Str, input: [u8] = []) -> Text {
  outcome = run_command("lab {arguments}", input)
  expect outcome.exit_code == 0 and outcome.stderr == ""
  outcome.stdout
}

// Runs a command that has to be refused with this message, and to change nothing.
pub fn expect_refusal(arguments: Str, message: Str, input: [u8] = []) {
  before = scenarios.read_file_bytes("lab/catalog")
  expect run_command("lab {arguments}", input)
    == CommandResult { exit_code: 1, stderr: "vdisk: {message}\n" }
  expect scenarios.read_file_bytes("lab/catalog") == before
}

// The rows of `list` and of `map`, without their headings and with single spaces.
pub fn listed() -> List<Text> { vdisk("list").lines()[2..].map(row => squeezed(row)) }

pub fn mapped(arguments: Str) -> List<Text> {
  vdisk("map {arguments}").lines()[1..].map(row => squeezed(row))
}

fn squeezed(row: Str) -> Text { row.words().list().join(" ") }
