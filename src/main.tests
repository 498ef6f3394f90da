// These tests run the real main on a simulated machine.
import server/scenarios {
  CommandResult, HostProcess, check_concurrent, read_file, run_command, start_command, write_file,
}
import ./model { DrawnSeason, DrawnSizes, Model, Step }
import ./end_to_end/helpers/requests { Request }
import ./end_to_end/helpers/saved { one_fish, one_walleye, saved_text, saved_trip }
import ./end_to_end/helpers/tool { answers, expect_session, fatal, send, warning, with_tool }

test "rules that can't be used stop the program" with scenarios {
  with_tool(() => {
    expect run_command("rules trip") == CommandResult {}
    expect run_command("x trip") == fatal("can't read the rules: \"x\": no such file or folder")
  })

  with_tool("", () => {
    expect run_command("rules trip") == fatal("the rules name no species")
  })

  with_tool("species pike: daily three", () => {
    expect run_command("rules trip") == fatal("line 1 of the rules: 'three' isn't a number of fish")
  })
}

test "two sessions can't both eat the same fish" with scenarios {
  other = each("gave walleye 17.5", "ate 1 walleye", "fix 1 walleye 16 kept", "cooler")
  with_tool(() => {
    write_file("trip", one_walleye)
    check_concurrent(
      "rules trip",
      "rules trip",
      first_input: "ate walleye 17.5",
      second_input: other,
    )
  })
}

test "two sessions can't both keep the last fish" with scenarios {
  other = each("walleye 15 kept", "ate 1 walleye", "next day", "status")
  with_tool(() => {
    write_file("trip", one_walleye)
    check_concurrent(
      "rules trip",
      "rules trip",
      first_input: "walleye 16 kept",
      second_input: other,
    )
  })
}

test "two sessions can't both insert the last fish, or insert it and keep it" with scenarios {
  other = each("insert 1 walleye 15 kept", "walleye 15 kept", "insert 1 next day", "delete 1")
  with_tool(() => {
    write_file("trip", one_walleye)
    check_concurrent(
      "rules trip",
      "rules trip",
      first_input: "insert 1 walleye 16 kept",
      second_input: other,
    )
  })
}

test "a repeated size line stops the program" with scenarios {
  rules = """
    species walleye: daily 4
    size walleye over 28: daily 1
    size walleye over 20: daily 2
    size Walleye over 28.0: possession 2
    """
  with_tool(rules, () => {
    expect run_command("rules trip", input: "status")
      == fatal("line 4 of the rules: 'walleye over 28' already has a rule")
  })
}

test "a size limit that's written as a species stops the program, even for a saved trip"
    with scenarios {
  (rules, number) = each(
    ("species walleye: daily 4\nspecies walleye over 28: daily 1\n", 2),
    ("species Lake Trout  OVER 30.50 : daily 1\nspecies lake trout: daily 2\n", 1),
  )
  saved = each<Text?>(none, one_walleye, one_fish("walleye over 28"))
  with_tool(rules, () => {
    if saved is some(text) { write_file("trip", text) }
    expect run_command("rules trip", input: "walleye 29 kept\nwalleye 30 kept\n") == fatal(
      "line {number} of the rules: a species can't end with 'over' and a length; "
        + "a size limit begins with 'size'"
    )
    expect read_file("trip") == saved
  })
}

test "a species may have over elsewhere in its name, and a group may be named like a size limit"
    with scenarios {
  rules = """
    species walleye: daily 4
    species over 28 club perch: daily 2
    species left over carp: daily 5
    group walleye over 28 = walleye: daily 3
    size walleye over 28: daily 1
    """
  session = """
    > left over carp 12 kept
    Logged #1: left over carp 12 kept
      left over carp  today 1 of 5, 4 left  possession 1, no limit  may keep 4
    > status
    Day 1
      walleye             today 0 of 4, 4 left  possession 0, no limit  may keep 3
      over 28 club perch  today 0 of 2, 2 left  possession 0, no limit  may keep 2
      left over carp      today 1 of 5, 4 left  possession 1, no limit  may keep 4
      walleye over 28     today 0 of 3, 3 left  possession 0, no limit
      walleye over 28     today 0 of 1, 1 left  possession 0, no limit
    """
  with_tool(rules, () => expect_session(session))
}

test "a session warns once if an older copy replaces its trip, and carries on from that copy"
    with scenarios {
  with_tool(() => {
    app = start_command("rules trip")
    _ = send(app, "walleye 15 kept\n")
    older = saved_text()
    _ = send(app, "walleye 16 kept\n")
    write_file("trip", older)
    expect send(app, "walleye 17 kept\n").starts_with("{warning}Logged #2: walleye 17 kept\n")
    expect send(app, "cooler\n") == "In the cooler\n  walleye: 15, 17\n"
    app.close_input()
    expect app.wait_for_exit(1s) == 0
    expect app.stderr() == ""
  })
}

// `restore` puts back any version that the trip's file has had.
type Turn = first(Request) | second(Request) | restore(version: u8)

// The saved entries, as a new session lists them.
fn saved_entries() -> List<Text> {
  answers("ledger").filter_map(row => row.cut('#').1.map(entry => copy entry))
}

// An open session, and what it should know.
data Watched { app: HostProcess, seen: List<Text>, has_refused: Bool = false }

// Apart from the warning, the session has to do what a new one does with a copy of the trip.
fn Watched.ask(edit self, request: Request) {
  has_changed = saved_entries().first_items(@seen.size) != @seen
  write_file("copy", saved_text())
  fresh = run_command("rules copy", input: request.line)

  warned = if has_changed and request.uses_trip { warning } else { "" }
  expect send(@app, "{request.line}\n") == "{warned}{fresh.stdout}"
  expect read_file("trip") == read_file("copy")
  if request.uses_trip { @seen = saved_entries() }
  if fresh.exit_code == 1 { @has_refused = true }
}

test "a session warns just when the entries that it last saw no longer begin the trip" (
  turns: List<Turn>,
) with scenarios {
  with_tool(() => {
    _ = answers("sauger 11 kept\nwalleye 15 kept")
    var versions: List<Text> = [saved_trip([]), one_walleye, saved_text()]
    var sessions =
      List.filled_by(2, _ => Watched { app: start_command("rules trip"), seen: saved_entries() })
    scenarios.wait(1s)
    for turn in turns {
      match turn {
        :first(request) => sessions[0].ask(request)
        :second(request) => sessions[1].ask(request)
        :restore(version) => write_file("trip", versions[Int(version) % versions.size])
      }

      versions.push_unique(saved_text())
    }

    for edit session in sessions {
      session.ask(:status)
      session.app.close_input()
      expect session.app.wait_for_exit(1s) == if session.has_refused { 1 } else { 0 }
    }
  })
}

fn check_against(expected: Model) {
  with_tool(expected.rules_text(), () => {
    expected.expect_answers(answers(expected.typed()))
    expected.expect_ledger(answers("ledger"))
  })
}

test "any trip is answered as the model says" (steps: List<Step>) with scenarios {
  check_against(Model(model.tight_season, steps))
}

test "any trip in any season is answered as the model says" (drawn: DrawnSeason, steps: List<Step>)
    with scenarios {
  check_against(Model(drawn.regulations(), steps))
}

test "any trip under size limits is answered as the model says" (steps: List<Step>) with scenarios {
  check_against(Model(model.sized_season, steps))
}

test "any trip under any size limits is answered as the model says" (
  drawn: DrawnSeason,
  sizes: DrawnSizes,
  steps: List<Step>,
) with scenarios {
  check_against(Model(sizes.added_to(drawn.regulations()), steps))
}
