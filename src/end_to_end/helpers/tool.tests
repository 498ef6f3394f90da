// Helpers that run the program, send it lines and read its answers.
import server/scenarios { CommandResult, HostProcess, run_command }
import ../../main

// The rules of a test that gives none of its own.
pub const season = """
  species walleye: daily 2, possession 3, slot 19.5-28
  species sauger: daily 3, possession 6
  group both = walleye + sauger: daily 3, possession 5
  """

// Runs the scene on a simulated machine that has the real main, and these rules in the file
// "rules".
pub fn with_tool(rules: Str = season, scene: fn()) {
  scenarios.run(main.main, autostart: false, files: [("rules", rules)], scene)
}

// How the program ends when it can't go on.
pub fn fatal(message: Str) -> CommandResult {
  CommandResult { exit_code: 2, stderr: "catch-ledger: {message}\n" }
}

// Types the lines, and returns the lines of the answers.
pub fn answers(input: Str) -> List<Text> {
  result = run_command("rules trip", input: input)
  expect result.stderr == ""
  expect result.exit_code == if result.stdout.contains("Refused") { 1 } else { 0 }
  result.stdout.lines().map(line => copy line)
}

// Leaves out the rows that say what remains under each rule.
pub fn without_rows(lines: [Text]) -> List<Text> {
  lines.filter(line => not line.contains(" today "))
}

// The lines that begin with "> " are typed, and the others are all that's printed.
pub fn expect_session(transcript: Str) {
  typed = transcript.lines().filter_map(line => line.strip_prefix("> "))
  expect answers(typed.join("\n")).join("\n")
    == transcript.lines().filter(line => not line.starts_with("> ")).join("\n")
}

// Sends the bytes down a pipe that stays open, and returns what's printed for them.
pub fn send(app: HostProcess, bytes: [u8]) -> Text {
  before = app.stdout().size
  app.type_bytes(bytes)
  scenarios.wait(1s)
  app.stdout()[before..]
}

pub const warning =
  "Warning: earlier entries have changed outside this session. Check the ledger.\n"
