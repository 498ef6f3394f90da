// These tests run the real main on a simulated machine.
import server/scenarios { CommandResult, run_command, write_file }

const season = """
  species walleye: daily 2, possession 3, slot 19.5-28
  species sauger: daily 3, possession 6
  group both = walleye + sauger: daily 3, possession 5
  """

fn with_tool(scene: fn()) {
  scenarios.run(main, autostart: false, files: [("rules", season)], scene)
}

fn fatal(message: Str) -> CommandResult {
  CommandResult { exit_code: 2, stderr: "catch-ledger: {message}\n" }
}

test "rules that can't be used stop the program" with scenarios {
  with_tool(() => {
    expect run_command("rules") == CommandResult {}
    expect run_command("x") == fatal("can't read the rules: \"x\": no such file or folder")

    write_file("rules", "")
    expect run_command("rules") == fatal("the rules name no species")

    write_file("rules", "species pike: daily three")
    expect run_command("rules") == fatal("line 1 of the rules: 'three' isn't a number of fish")
  })
}
