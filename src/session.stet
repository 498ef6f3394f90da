// Answers the angler's lines, one at a time.
import io
import unicode
import ./command { Misread }
import ./ledger { Ledger }
import ./report

pub type Session {
  ledger: Ledger,
  pub readonly is_over: Bool = false,
  pub readonly has_refused: Bool = false,
}

pub fn Session.new(take ledger: Ledger) -> Session { Session { ledger } }

pub fn Session.answer(edit self, line: [u8]) {
  text = line.utf8() else return @refuse(Misread.not_text.hint)
  if unicode.trim(text).is_empty() { return }
  typed = command.parse(text) catch misread { return @refuse(misread.hint) }
  match typed {
    :record(entry) => {
      @ledger.record(entry) catch refusal {
        return @refuse(report.reason(refusal), report.remaining(@ledger, entry.species()))
      }

      io.write_stdout(report.recorded(@ledger, entry))
    }
    :status => io.write_stdout(report.status(@ledger))
    :help => io.write_stdout(command.help)
    :quit => @is_over = true
  }
}

fn Session.refuse(edit self, reason: Str, remaining: Str = "") {
  @has_refused = true
  io.write_stdout("Refused: {reason}.\n{remaining}")
}
