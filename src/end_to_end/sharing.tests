// Several sessions on one trip, and the warning that its entries have changed outside a session.
import server/scenarios {
  HostProcess, check_concurrent, read_file, run_command, start_command, write_file,
}
import ./helpers/requests { Request }
import ./helpers/saved { one_walleye, saved_text, saved_trip }
import ./helpers/tool { answers, send, warning, with_tool }

with scenarios

// Runs two sessions at once, on a trip that has one walleye and room for one more. The outcome has
// to be that of one line and then the other.
fn check_race(first: Str, second: Str) {
  with_tool(() => {
    write_file("trip", one_walleye)
    check_concurrent("rules trip", "rules trip", first_input: first, second_input: second)
  })
}

// `restore` puts back any version that the trip's file has had.
type Turn = first(Request) | second(Request) | restore(version: u8)

// The saved entries, as a new session lists them.
fn saved_entries() -> List<Text> {
  answers("ledger").filter_map(row => row.cut('#').1.map(entry => copy entry))
}

// An open session, and what it should know.
data Watched { app: HostProcess, seen: List<Text>, has_refused: Bool = false }

// Apart from the warning, the session has to do what a new one does with a copy of the trip.
fn Watched.ask(edit self, request: Request) {
  has_changed = saved_entries().first_items(@seen.size) != @seen
  write_file("copy", saved_text())
  fresh = run_command("rules copy", input: request.line)

  warned = if has_changed and request.uses_trip { warning } else { "" }
  expect send(@app, "{request.line}\n") == "{warned}{fresh.stdout}"
  expect read_file("trip") == read_file("copy")
  if request.uses_trip { @seen = saved_entries() }
  if fresh.exit_code == 1 { @has_refused = true }
}

test "two sessions can't both eat the same fish" {
  other = each("gave walleye 17.5", "ate 1 walleye", "fix 1 walleye 16 kept", "cooler")
  check_race("ate walleye 17.5", other)
}

test "two sessions can't both keep the last fish" {
  other = each("walleye 15 kept", "ate 1 walleye", "next day", "status")
  check_race("walleye 16 kept", other)
}

test "two sessions can't both insert the last fish, or insert it and keep it" {
  other = each("insert 1 walleye 15 kept", "walleye 15 kept", "insert 1 next day", "delete 1")
  check_race("insert 1 walleye 16 kept", other)
}

test "a session warns once if an older copy replaces its trip, and carries on from that copy" {
  with_tool(() => {
    app = start_command("rules trip")
    _ = send(app, "walleye 15 kept\n")
    older = saved_text()
    _ = send(app, "walleye 16 kept\n")
    write_file("trip", older)
    expect send(app, "walleye 17 kept\n").starts_with("{warning}Logged #2: walleye 17 kept\n")
    expect send(app, "cooler\n") == "In the cooler\n  walleye: 15, 17\n"
    app.close_input()
    expect app.wait_for_exit(1s) == 0
    expect app.stderr() == ""
  })
}

test "a session warns just when the entries that it last saw no longer begin the trip" (
  turns: List<Turn>,
) {
  with_tool(() => {
    _ = answers("sauger 11 kept\nwalleye 15 kept")
    var versions: List<Text> = [saved_trip([]), one_walleye, saved_text()]
    var sessions =
      List.filled_by(2, _ => Watched { app: start_command("rules trip"), seen: saved_entries() })
    scenarios.wait(1s)
    for turn in turns {
      match turn {
        :first(request) => sessions[0].ask(request)
        :second(request) => sessions[1].ask(request)
        :restore(version) => write_file("trip", versions[Int(version) % versions.size])
      }

      versions.push_unique(saved_text())
    }

    for edit session in sessions {
      session.ask(:status)
      session.app.close_input()
      expect session.app.wait_for_exit(1s) == if session.has_refused { 1 } else { 0 }
    }
  })
}
