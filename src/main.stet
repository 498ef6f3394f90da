// The command: its arguments, its files and its exit codes.
import cli
import io
import system
import ./ledger { Ledger }
import ./rules { Rule }
import ./rules_file
import ./session { Session }

// Logs a fishing trip's catches, and refuses any that would break a limit.
data Options {
  rules: cli.File,  // the season's rules
}

Options is cli.Cli { rules as "RULES" }

// A reason that the program can't go on.
type Fatal { message: Text }

fn load_rules(path: Path) -> List<Rule> {
  text = io.read_text(path) catch e { fail Fatal { message: "can't read the rules: {e}" } }
  rules_file.parse(text) catch mistake {
    fail Fatal {
      message: match mistake {
        :in_line(number, reason) => "line {number} of the rules: {reason}"
        :no_species => "the rules name no species"
      },
    }
  }
}

fn read_lines(edit session: Session) {
  var input = io.stdin()
  while not session.is_over { session.answer(input.read_line() else break) }
}

fn run(options: Options) -> u8 {
  var session = Session.new(Ledger.new(load_rules(options.rules.path())))
  read_lines(edit session)
  if session.has_refused { 1 } else { 0 }
}

fn main() -> u8 {
  options = cli.read<Options>("catch-ledger") catch e { return cli.report(e) }
  run(options) catch failure {
    message = match failure {
      Fatal(fatal) => fatal.message
      io.Error(e) => "{e}"
    }

    io.report(2, "catch-ledger: {system.unquoted_line(message)}")
  }
}
