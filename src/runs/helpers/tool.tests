// Runs the tool, and words the results that tests expect of it.
import server/scenarios { CommandResult, Peers, run_command }
import ./site { Site }

with Peers = Site()

// Runs the tool on the folder "clips".
pub fn run_tool(options: Str = "") -> CommandResult { run_command("--out clips {options}") }

pub fn expect_already_complete(options: Str = "") {
  calls = Peers.calls
  expect run_tool(options) == CommandResult { stdout: "A: already complete\n" }
  expect Peers.calls == calls + 1  // That's the list of incidents.
}

// What each line of standard error is about.
pub fn reported_in(outcome: CommandResult) -> List<Text> {
  outcome.stderr.lines().map(line => "{line.trim_prefix("logclips: ").cut(':').0}")
}

// ## Results for incident A

pub fn complete_result(count: Int, ending: Str = "") -> CommandResult {
  CommandResult { stdout: "A: {count} records, complete{ending}\n" }
}

pub fn partial_result(summary: Str) -> CommandResult {
  CommandResult { exit_code: 1, stdout: "A: {summary}\n" }
}

pub fn failure(message: Str) -> CommandResult {
  CommandResult { exit_code: 1, stderr: "logclips: A: {message}\n" }
}

// ## Parts of lines

pub const has_lost = "partial, as the log has lost records that an earlier clip has"
pub const incident_changed = "; set aside its old clips, as the incident has changed"
pub const window_changed = "; set aside its old clips, as the window has changed"

pub fn goes_backward(id: Str, file: Str, offset: Int, seconds: Str) -> Text {
  "logclips: {id}: the log's timestamps go backward where no restart is listed, in {file} at byte offset {offset}, by {seconds} s (see --max-disorder)"
}
