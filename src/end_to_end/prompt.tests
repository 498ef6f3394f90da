// Typing at a terminal, with its history, its editing keys and its pastes.
import server/scenarios { read_file, start_command, write_file }
import ./helpers/pane { pasted, press, start_at_terminal }
import ./helpers/saved { one_walleye }
import ./helpers/tool { answers, with_tool }

with scenarios

const up = "\u{1b}[A"
const erase_word = "\u{17}"

const edits: List<Text> = ["fix 1", "fix 2", "delete 1", "fix 1 sauger 14 kept", "status"]

test "at a terminal, earlier lines can be recalled and corrected" {
  with_tool(() => {
    write_file("trip", one_walleye)
    app = start_at_terminal()
    press(app, "{up}\r", "Logged #2: walleye 17.5 kept")
    press(app, "walleye 22 kept\r", "Refused: the slot protects")
    press(app, "{up}{erase_word}released\r", "Logged #3: walleye 22 released")
    press(app, "fix 1\r", "> fix 1 walleye 17.5 kept")
    press(app, "{erase_word}released\r", "Fixed #1: walleye 17.5 released")
    app.type_text("\u{4}")
    expect app.wait_for_exit(1s) == 0
  })
}

test "Ctrl-C drops the line, and a paste is taken a line at a time" {
  with_tool(() => {
    app = start_at_terminal()
    press(app, "walleye 15 kept\u{3}", "walleye 15 kept")
    press(
      app,
      "{pasted(["sauger 12 kept", "next day", "quit", "next day"])}\r",
      "Logged #2: next day",
    )
    expect app.wait_for_exit(1s) == 0
    expect answers("ledger")[..5]
      == ["Day 1", "  #1  sauger 12 kept", "  #2  next day", "", "Day 2"]
    expect answers("status")[0] == "Day 2"
  })
}

test "an entry that was brought back and then deleted isn't put in place of the next one" {
  with_tool(() => {
    _ = answers("walleye 22 released\nsauger 12 kept")
    app = start_at_terminal()
    press(app, "{pasted(["fix 1", "delete 1"])}\r", "Deleted #1")
    app.type_text("\rquit\r")
    expect app.wait_for_exit(1s) == 0
    expect answers("ledger")[1] == "  #1  sauger 12 kept"
  })
}

test "whatever was pasted, Enter by itself at the next prompt changes nothing" {
  var lines = List<Str>()
  for _ in 0..3 { lines.push(edits[each(0..edits.size)]) }
  with_tool(() => {
    _ = answers("walleye 22 released\nsauger 12 kept\nnext day")
    app = start_at_terminal()
    app.type_text("{pasted(lines)}\r")
    scenarios.wait(1s)
    before = read_file("trip")
    app.type_text("\rquit\r")
    expect app.wait_for_exit(1s) == 0
    expect read_file("trip") == before
  })
}

test "a dumb terminal gets plain lines" {
  with_tool(() => {
    app = start_command("TERM=dumb rules trip", has_terminal: true)
    press(app, "sauger 12 kept\r", "Logged #1: sauger 12 kept")
    app.type_text("quit\r")
    expect app.wait_for_exit(1s) == 0
  })
}
