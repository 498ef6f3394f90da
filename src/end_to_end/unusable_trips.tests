// A trip's file that's damaged, is lost or breaks the rules stops the program, and is left alone.
import server/scenarios { HostProcess, read_file, remove_file, run_command, write_file }
import ./helpers/pane { press, screen, start_at_terminal }
import ./helpers/saved { ate_one, kept, one_fish, one_walleye, saved_trip }
import ./helpers/tool { answers, fatal, season, with_tool }

with scenarios

// How a session comes to know that the trip has a fish.
type Sighting = at_start | own_entry | status | refusal

fn start_with_sighting(sighting: Sighting) -> HostProcess {
  if sighting is :at_start { write_file("trip", one_walleye) }
  app = start_at_terminal()
  if sighting is :status | :refusal { write_file("trip", one_walleye) }
  match sighting {
    :at_start => {}
    :own_entry => press(app, "walleye 17.5 kept\r", "Logged #1")
    :status => press(app, "status\r", "today 1 of 2")
    :refusal => press(app, "walleye 22 kept\r", "today 1 of 2")
  }

  app
}

test "a damaged trip stops the program, and isn't overwritten" {
  with_tool(() => {
    for damaged in ["", season, one_walleye[..30], one_fish("walleye", -17.5)] {
      write_file("trip", damaged)
      result = run_command("rules trip", input: "next day")
      expect result.exit_code == 2 and result.stdout == ""
      expect result.stderr.starts_with("catch-ledger: the trip's file is damaged, or isn't a trip")
      expect read_file("trip") == damaged
    }
  })
}

test "a trip isn't opened under rules that it breaks" {
  with_tool("species walleye: slot 17-18", () => {
    write_file("trip", one_walleye)
    expect run_command("rules trip") == fatal(
      "these rules don't fit the saved trip, since #1, walleye 17.5 kept, would break a rule: "
        + "the slot protects walleye from 17 to 18"
    )
  })
}

test "a trip with a misspelt species isn't opened, and isn't overwritten" {
  misspelt = one_fish("waleye")
  with_tool(() => {
    write_file("trip", misspelt)
    expect run_command("rules trip", input: "delete 1") == fatal(
      "these rules don't fit the saved trip, since #1, waleye 17.5 kept, would break a rule: "
        + "the rules have no species 'waleye'"
    )
    expect read_file("trip") == misspelt
  })
}

test "a saved trip that eats a fish that it never kept isn't opened" {
  with_tool(() => {
    write_file("trip", saved_trip([kept("walleye", 17.5), ate_one("walleye", 17)]))
    expect run_command("rules trip") == fatal(
      "these rules don't fit the saved trip, since #2, ate walleye 17, would break a rule: "
        + "you have no walleye of 17 in possession"
    )
  })
}

test "a trip that's spoiled during a session stops it, and isn't overwritten" {
  spoiled = each("", one_fish("walleye", 22.5), one_fish("waleye"))
  with_tool(() => {
    app = start_at_terminal()
    press(app, "sauger 12 kept\r", "Logged #1")
    write_file("trip", spoiled)
    app.type_text("next day\r")
    expect app.wait_for_exit(1s) == 2
    expect read_file("trip") == spoiled
  })
}

test "a trip that's moved away during a session doesn't start again with an empty bag" {
  with_tool(() => {
    app = start_at_terminal()
    press(app, "walleye 15 kept\rwalleye 16 kept\r", "may keep 0")
    remove_file("trip")
    app.type_text("walleye 17 kept\r")
    expect app.wait_for_exit(1s) == 2
    expect screen(app).contains("catch-ledger: the trip's file has been moved or deleted")
    expect read_file("trip") is none
  })
}

test "no line is answered or saved once the trip that a session has seen is lost" {
  sighting = each(Sighting.all)
  remains = each<Text?>(none, "", one_walleye[..30])
  line = each("sauger 12 kept", "next day", "fix 1", "delete 1", "status", "cooler", "ledger")
  with_tool(() => {
    app = start_with_sighting(sighting)
    if remains is some(text) { write_file("trip", text) } else { remove_file("trip") }
    app.type_text("{line}\r")
    expect app.wait_for_exit(1s) == 2
    expect screen(app).contains("> {line}\ncatch-ledger: the trip's file ")
    expect read_file("trip") == remains

    // Nothing else was lost, so the trip goes on once it's put back.
    write_file("trip", one_walleye)
    expect answers("walleye 16 kept")[0] == "Logged #2: walleye 16 kept"
  })
}

test "a damaged trip stops the program before any line is answered, even help" {
  with_tool(() => {
    write_file("trip", `{"entries":[{"caught":{"species":"walleye","length":17.5`)
    result = run_command("rules trip", input: "help\nwalleye 15 kept\n")
    expect result.exit_code == 2 and result.stdout == "" and result.stderr.contains("damaged")
  })
}
