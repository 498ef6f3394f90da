// A trip whose name is a symbolic link.
import file_details
import io
import server/scenarios { read_file, run_command, start_command, write_file }
import ./helpers/saved { one_walleye, saved_trip }
import ./helpers/tool { answers, fatal, send, with_tool }

with scenarios

const broken_link =
  "the trip's name is a symbolic link that leads to no file. Is its drive plugged in?"

// Makes "trip" lead to the target, through this many symbolic links.
fn link_trip(target: Path, links: Int) {
  names: List<Path> = ["trip", "second", "third"]
  for at in 1..links { file_details.make_symlink(names[at], names[at - 1]) }
  file_details.make_symlink(target, names[links - 1])
}

fn every_name() -> List<Text> { io.walk(".", _ => true).map(entry => entry.name) }

test "a link to a missing trip doesn't pass for a new trip" {
  with_tool(() => {
    write_file("drive/photo", "")
    file_details.make_symlink("drive/trip", "trip")
    expect run_command("rules trip", input: "status\nwalleye 15 kept") == fatal(broken_link)
    expect read_file("drive/trip") is none

    write_file("drive/trip", one_walleye)
    expect answers("walleye 15 kept")[0] == "Logged #2: walleye 15 kept"
  })
}

test "a link that leads to no file is never answered for, and nothing is created" {
  target = each<Path>("missing", "drive/missing", "away/trip", "drive/photo/trip", "trip")
  links = each(1..=3)
  input = each("", "help", "status", "walleye 15 kept")
  has_terminal = each(false, true)
  with_tool(() => {
    write_file("drive/photo", "")
    link_trip(target, links)
    before = every_name()
    result = run_command("rules trip", input: input, has_terminal: has_terminal)
    expect result.exit_code == 2
    expect (result.stdout + result.stderr).lines() == ["catch-ledger: {broken_link}"]
    expect every_name() == before
  })
}

test "nor does a session that began with a free name start a trip through such a link" {
  line = each("status", "walleye 15 kept")
  with_tool(() => {
    app = start_command("rules trip")
    expect send(app, "cooler\n") == "The cooler is empty.\n"
    link_trip("missing", 1)
    expect send(app, "{line}\n") == ""
    expect (app.exit_code(), app.stderr()) == (2, "catch-ledger: {broken_link}\n")
    expect read_file("missing") is none
  })
}

test "a trip is read and saved through any links that lead to it" {
  links = each(1..=3)
  with_tool(() => {
    write_file("drive/trip", one_walleye)
    link_trip("drive/trip", links)
    expect answers("delete 1")[0] == "Deleted #1: walleye 17.5 kept"
    expect read_file("drive/trip") == saved_trip([])
  })
}
