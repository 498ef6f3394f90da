// The command: its arguments, its files and its exit codes.
import cli
import io
import system
import ./rules { Rule }
import ./rules_file

// Logs a fishing trip's catches, and refuses any that would break a limit.
data Options {
  rules: cli.File,  // the season's rules
}

Options is cli.Cli { rules as "RULES" }

// A reason that the program can't go on.
type Fatal { message: Text }

fn load_rules(path: Path) -> List<Rule> {
  text = io.read_text(path) catch e { fail Fatal { message: "can't read the rules: {e}" } }
  rules_file.parse(text) catch mistake {
    fail Fatal {
      message: match mistake {
        :in_line(number, reason) => "line {number} of the rules: {reason}"
        :no_species => "the rules name no species"
      },
    }
  }
}

fn main() -> u8 {
  options = cli.read<Options>("catch-ledger") catch e { return cli.report(e) }
  _ = load_rules(options.rules.path()) catch e {
    return io.report(2, "catch-ledger: {system.unquoted_line(e.message)}")
  }

  0
}
