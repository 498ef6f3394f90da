// The command: its arguments, its files and its exit codes.
import cli
import io
import screen_io
import system
import terminal
import user
import ./input
import ./report
import ./rules { Rule }
import ./rules_file
import ./session { Session }
import ./trip_file { TripFile, Unusable }

// Only the function that saves a checked ledger writes a file. What the user's pager does is up to
// it.
claim never uses files except [files.read, TripFile.update, user.any_pager]

// Logs a fishing trip's catches, and refuses any that would break a limit.
data Options {
  rules: cli.File,  // the season's rules
  trip: cli.File,   // where the ledger is saved; the first entry creates it
}

Options is cli.Cli { rules as "RULES", trip as "TRIP" }

// A reason that the program can't go on.
type Fatal { message: Text }

fn load_rules(path: Path) -> List<Rule> {
  text = io.read_text(path) catch e { fail Fatal { message: "can't read the rules: {e}" } }
  rules_file.parse(text) catch mistake {
    fail Fatal {
      message: match mistake {
        :in_line(number, reason) => "line {number} of the rules: {reason}"
        :no_species => "the rules name no species"
      },
    }
  }
}

fn run(options: Options) -> u8 {
  var trip = TripFile.new(options.trip.path(), load_rules(options.rules.path()))
  ledger = trip.load()  // A trip that can't be used is reported before anything is typed.
  var session = Session.new(trip)
  if not Terminal.is_terminal(:input) {
    input.read_plain_lines(edit session)
    return if session.has_refused { 1 } else { 0 }
  }

  io.write_stdout(report.greeting(ledger))
  input.read_from_prompt(edit session, ledger.entries) catch terminal.NoTerminal(_) {
    input.read_plain_lines(edit session)
  }

  0
}

fn main() -> u8 {
  options = cli.read<Options>("catch-ledger") catch e { return cli.report(e) }
  run(options) catch failure {
    message = match failure {
      Fatal(fatal) => fatal.message
      Unusable(:gone) => "the trip's file has been moved or deleted. Put it back to carry on"
      Unusable(:broken_link) =>
        "the trip's name is a symbolic link that leads to no file. Is its drive plugged in?"
      Unusable(:damaged(why)) => "the trip's file is damaged, or isn't a trip: {why}"
      Unusable(:against_the_rules(conflict)) =>
        "these rules don't fit the saved trip, since {report.conflict(conflict)}"
      io.Error(e) => "{e}"
      system.FsError(e) => "can't use the terminal: {e}"
      screen_io.Interrupted(e) => "{e}"
    }

    io.report(2, "catch-ledger: {system.unquoted_line(message)}")
  }
}
