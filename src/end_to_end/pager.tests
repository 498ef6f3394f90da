// Showing the ledger in the user's pager.
import exec { Script }
import server/scenarios { HostProcess, read_file, write_file }
import ./helpers/pane { press, screen, start_at_terminal }
import ./helpers/saved { one_walleye }
import ./helpers/tool { answers, warning, with_tool }

with scenarios

const one_walleye_ledger = """
  Day 1
    #1  walleye 17.5 kept

  What remains
    walleye  today 1 of 2, 1 left  possession 1 of 3, 2 left  may keep 1
    sauger   today 0 of 3, 3 left  possession 0 of 6, 6 left  may keep 2
    both     today 1 of 3, 2 left  possession 1 of 5, 4 left

  """

// The session still takes lines, and ends as usual.
fn expect_to_go_on(app: HostProcess) {
  press(app, "sauger 12 kept\r", "Logged #2: sauger 12 kept")
  app.type_text("quit\r")
  expect app.wait_for_exit(1s) == 0
}

test "the user's pager gets the whole trip, and the prompt waits for it" {
  (settings, pager) = each(("", "less"), ("PAGER=most", "most"))
  with_tool(() => {
    write_file("trip", one_walleye)
    Exec.register("sh", Script { steps: [:read_to_end, :sleep(1h)] })
    app = start_at_terminal(settings)
    app.type_text("ledger\r")
    scenarios.wait(59m)
    expect Exec.calls is [call] and call.join(" ").contains(pager)
    expect Exec.stdin_of(0) == one_walleye_ledger
    expect screen(app).trim_end().ends_with("> ledger")

    scenarios.wait(2m)
    expect screen(app).trim_end().ends_with("> ledger\n>")
    expect_to_go_on(app)
  })
}

test "if the pager fails, the ledger is printed and the session goes on" {
  (pager, message) = each(
    (Script { runnable: false }, "the pager didn't start"),
    (Script { code: 127 }, "the pager exited with 127"),
    (Script { code: 1, steps: [:read_until("#1")] }, "the pager exited with 1"),
    (Script { code: 1, steps: [:read_to_end] }, "the pager exited with 1"),
  )
  with_tool(() => {
    write_file("trip", one_walleye)
    Exec.register("sh", pager)
    app = start_at_terminal()
    press(app, "ledger\r", "> ledger\ncatch-ledger: {message}\n{one_walleye_ledger}>")
    expect read_file("trip") == one_walleye
    expect_to_go_on(app)
  })
}

test "an open pager doesn't hold up another session" {
  with_tool(() => {
    write_file("trip", one_walleye)
    Exec.register("sh", Script { steps: [:read_to_end, :sleep(1h)] })
    app = start_at_terminal()
    app.type_text("ledger\r")
    scenarios.wait(1s)
    expect answers("walleye 16 kept")[0] == "Logged #2: walleye 16 kept"
    expect screen(app).trim_end().ends_with("> ledger")

    scenarios.wait(1h)
    press(app, "walleye 15 kept\r", "Refused: the daily limit for walleye is 2.")
  })
}

test "the warning is on the screen before the pager opens, and isn't paged" {
  with_tool(() => {
    _ = answers("walleye 17.5 kept\nwalleye 16 kept")
    Exec.register("sh", Script { steps: [:read_to_end, :sleep(1h)] })
    app = start_at_terminal()
    write_file("trip", one_walleye)
    press(app, "ledger\r", "> ledger\n{warning.trim_end()}")
    scenarios.wait(2h)
    expect Exec.stdin_of(0) == one_walleye_ledger
    expect_to_go_on(app)
    expect screen(app).count("Warning") == 1
  })
}
