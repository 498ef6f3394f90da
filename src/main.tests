// These tests run the real main on a simulated machine.
import server/scenarios { CommandResult, run_command, write_file }

const season = """
  species walleye: daily 2, possession 3, slot 19.5-28
  species sauger: daily 3, possession 6
  group both = walleye + sauger: daily 3, possession 5
  """

fn with_tool(scene: fn()) {
  scenarios.run(main, autostart: false, files: [("rules", season)], scene)
}

fn fatal(message: Str) -> CommandResult {
  CommandResult { exit_code: 2, stderr: "catch-ledger: {message}\n" }
}

test "rules that can't be used stop the program" with scenarios {
  with_tool(() => {
    expect run_command("rules") == CommandResult {}
    expect run_command("x") == fatal("can't read the rules: \"x\": no such file or folder")

    write_file("rules", "")
    expect run_command("rules") == fatal("the rules name no species")

    write_file("rules", "species pike: daily three")
    expect run_command("rules") == fatal("line 1 of the rules: 'three' isn't a number of fish")
  })
}

// Types the lines, and returns the lines of the answers.
fn answers(input: Str) -> List<Text> {
  result = run_command("rules", input: input)
  expect result.stderr == ""
  expect result.exit_code == if result.stdout.contains("Refused") { 1 } else { 0 }
  result.stdout.lines().map(line => copy line)
}

test "each line is answered with what remains" with scenarios {
  with_tool(() => {
    expect answers("Walleye 17.5 kept\n\nwalleye 22 kept\ngave 1 walleye\nnext day") == [
      "Logged #1: walleye 17.5 kept",
      "  walleye  today 1 of 2, 1 left  possession 1 of 3, 2 left  may keep 1",
      "  both     today 1 of 3, 2 left  possession 1 of 5, 4 left",
      "Refused: the slot protects walleye from 19.5 to 28.",
      "  walleye  today 1 of 2, 1 left  possession 1 of 3, 2 left  may keep 1",
      "  both     today 1 of 3, 2 left  possession 1 of 5, 4 left",
      "Logged #2: gave 1 walleye",
      "  walleye  today 1 of 2, 1 left  possession 0 of 3, 3 left  may keep 1",
      "  both     today 1 of 3, 2 left  possession 0 of 5, 5 left",
      "Logged #3: next day",
      "Day 2",
      "  walleye  today 0 of 2, 2 left  possession 0 of 3, 3 left  may keep 2",
      "  sauger   today 0 of 3, 3 left  possession 0 of 6, 6 left  may keep 3",
      "  both     today 0 of 3, 3 left  possession 0 of 5, 5 left",
    ]
  })
}

test "a refusal says which rule" with scenarios {
  with_tool(() => {
    input = """
      pike 20 released
      ate 1 sauger
      walleye 15 kept
      walleye 15 kept
      walleye 15 kept
      sauger 12 kept
      sauger 12 kept
      next day
      walleye 15 kept
      walleye 15 kept
      sauger 12 kept
      sauger 12 kept
      """
    expect answers(input).filter(line => line.starts_with("Refused")) == [
      "Refused: the rules have no species 'pike'.",
      "Refused: you have 0 sauger in possession.",
      "Refused: the daily limit for walleye is 2.",
      "Refused: the daily limit for both is 3.",
      "Refused: the possession limit for walleye is 3.",
      "Refused: the possession limit for both is 5.",
    ]
  })
}

test "a line that makes no sense is refused, and quit ends the session" with scenarios {
  with_tool(() => {
    expect answers("walleye\nquit\nstatus")
      == ["Refused: expected a line such as 'walleye 17.5 kept'; 'help' lists the others."]
    expect run_command("rules", input: [0xff]).stdout == "Refused: that line isn't UTF-8 text.\n"
    expect answers("help")[0].starts_with("walleye 17.5 kept")
  })
}
