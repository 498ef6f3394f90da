// Helpers that type at a simulated terminal, and read its screen.
import extra/tui
import server/scenarios { HostProcess, becomes_true, start_command }

pub fn screen(app: HostProcess) -> Text {
  var pane = tui.Pane.new(80, 24, 0)
  _ = pane.push(app.terminal_output().bytes)
  pane.frame(0).text()
}

// Types the keys, and waits for the screen to show the text.
pub fn press(app: HostProcess, keys: Str, expected: Str) {
  app.type_text(keys)
  expect becomes_true(1s, () => screen(app).contains(expected))
}

pub fn start_at_terminal(settings: Str = "") -> HostProcess {
  app = start_command("{settings} rules trip", has_terminal: true)
  press(app, "", "or 'help'.\n>")
  app
}

pub fn pasted(lines: [Str]) -> Text { "\u{1b}[200~{lines.join("\r")}\u{1b}[201~" }
