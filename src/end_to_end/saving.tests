// Saving the trip, even when the disk or the power fails.
import file_details
import server/scenarios {
  CommandResult, check_all_or_nothing, power_loss, read_file, run_command, write_file,
}
import ./helpers/pane { press, start_at_terminal }
import ./helpers/saved { one_walleye }
import ./helpers/tool { answers, fatal, with_tool }

with scenarios

test "the trip goes on in a later session, and a refusal leaves its file alone" {
  with_tool(() => {
    _ = answers("status\nwalleye 22 kept")
    expect read_file("trip") is none

    _ = answers("walleye 17.5 kept\nwalleye 22 kept\nate 2 walleye")
    expect read_file("trip") == one_walleye
    expect answers("walleye 16 kept")[..2] == [
      "Logged #2: walleye 16 kept",
      "  walleye  today 2 of 2, 0 left  possession 2 of 3, 1 left  may keep 0",
    ]
  })
}

test "an entry that can't be saved isn't reported as logged" {
  with_tool(() => {
    expect run_command("rules nowhere/trip", input: "next day")
      == fatal("\"nowhere/trip\": no such file or folder")
  })
}

test "whatever fails, an entry is saved whole or not at all" {
  with_tool(() => {
    write_file("trip", one_walleye)
    check_all_or_nothing("rules trip", input: "walleye 16 kept")
  })
}

test "a line that was answered outlasts a power cut in the same session" {
  (line, answer, listed) = each(
    ("sauger 12 kept", "Logged #2", "  #1  walleye 17.5 kept\n  #2  sauger 12 kept"),
    ("fix 1 sauger 12 kept", "Fixed #1", "  #1  sauger 12 kept"),
    ("insert 1 sauger 12 kept", "Inserted #1", "  #1  sauger 12 kept\n  #2  walleye 17.5 kept"),
    ("delete 1", "Deleted #1", ""),
  )
  with_tool(() => {
    _ = answers("walleye 17.5 kept")
    press(start_at_terminal(), "{line}\r", answer)
    power_loss()
    expect answers("ledger").filter(row => row.contains("#")).join("\n") == listed
  })
}

test "a trip whose folder is missing or a broken link shows day 1, and stops at its first entry" {
  is_link = each(false, true)
  with_tool("species walleye: daily 4, possession 8, slot 19.5-28", () => {
    if is_link { file_details.make_symlink("missing", "away") }
    expect run_command("rules away/trip", input: "status\nwalleye 15 kept\nstatus\n")
      == CommandResult {
        ..fatal("\"away/trip\": no such file or folder"),
        stdout: "Day 1\n  walleye  today 0 of 4, 4 left  possession 0 of 8, 8 left  may keep 4\n",
      }
  })
}
