// Loading the rules when the program starts. The other tests that run the real main are in
// end_to_end/, with a file for each subject.
import server/scenarios { CommandResult, read_file, run_command, write_file }
import ./end_to_end/helpers/saved { one_fish, one_walleye }
import ./end_to_end/helpers/tool { expect_session, fatal, with_tool }

with scenarios

test "rules that can't be used stop the program" {
  with_tool(() => {
    expect run_command("rules trip") == CommandResult {}
    expect run_command("x trip") == fatal("can't read the rules: \"x\": no such file or folder")
  })

  with_tool("", () => {
    expect run_command("rules trip") == fatal("the rules name no species")
  })

  with_tool("species pike: daily three", () => {
    expect run_command("rules trip") == fatal("line 1 of the rules: 'three' isn't a number of fish")
  })
}

test "a repeated size line stops the program" {
  rules = """
    species walleye: daily 4
    size walleye over 28: daily 1
    size walleye over 20: daily 2
    size Walleye over 28.0: possession 2
    """
  with_tool(rules, () => {
    expect run_command("rules trip", input: "status")
      == fatal("line 4 of the rules: 'walleye over 28' already has a rule")
  })
}

test "a size limit that's written as a species stops the program, even for a saved trip" {
  (rules, number) = each(
    ("species walleye: daily 4\nspecies walleye over 28: daily 1\n", 2),
    ("species Lake Trout  OVER 30.50 : daily 1\nspecies lake trout: daily 2\n", 1),
  )
  saved = each<Text?>(none, one_walleye, one_fish("walleye over 28"))
  with_tool(rules, () => {
    if saved is some(text) { write_file("trip", text) }
    expect run_command("rules trip", input: "walleye 29 kept\nwalleye 30 kept\n") == fatal(
      "line {number} of the rules: a species can't end with 'over' and a length; "
        + "a size limit begins with 'size'"
    )
    expect read_file("trip") == saved
  })
}

test "a species may have over elsewhere in its name, and a group may be named like a size limit" {
  rules = """
    species walleye: daily 4
    species over 28 club perch: daily 2
    species left over carp: daily 5
    group walleye over 28 = walleye: daily 3
    size walleye over 28: daily 1
    """
  session = """
    > left over carp 12 kept
    Logged #1: left over carp 12 kept
      left over carp  today 1 of 5, 4 left  possession 1, no limit  may keep 4
    > status
    Day 1
      walleye             today 0 of 4, 4 left  possession 0, no limit  may keep 3
      over 28 club perch  today 0 of 2, 2 left  possession 0, no limit  may keep 2
      left over carp      today 1 of 5, 4 left  possession 1, no limit  may keep 4
      walleye over 28     today 0 of 3, 3 left  possession 0, no limit
      walleye over 28     today 0 of 1, 1 left  possession 0, no limit
    """
  with_tool(rules, () => expect_session(session))
}
