// Answers the angler's lines, one at a time.
import io
import unicode
import ./command { Misread }
import ./entry { Entry }
import ./ledger { Ledger }
import ./report
import ./trip_file { TripFile }

pub type Session {
  trip: TripFile,
  pub readonly is_over: Bool = false,
  pub readonly has_refused: Bool = false,
}

pub fn Session.new(take trip: TripFile) -> Session { Session { trip } }

pub fn Session.answer(edit self, line: [u8]) {
  text = line.utf8() else return @refuse(Misread.not_text.hint)
  if unicode.trim(text).is_empty() { return }
  typed = command.parse(text) catch misread { return @refuse(misread.hint) }
  match typed {
    :record(entry) => {
      reply = @trip.update((edit ledger) => record(edit ledger, entry)) catch Refused(refused) {
        return @refuse(refused.reason, refused.remaining)
      }

      io.write_stdout(reply)
    }
    :status => io.write_stdout(report.status(@trip.load()))
    :help => io.write_stdout(command.help)
    :quit => @is_over = true
  }
}

type Refused { reason: Text, remaining: Text }

fn record(edit ledger: Ledger, entry: Entry) -> Text {
  ledger.record(entry) catch refusal {
    fail Refused {
      reason: report.reason(refusal),
      remaining: report.remaining(ledger, entry.species()),
    }
  }

  report.recorded(ledger, entry)
}

fn Session.refuse(edit self, reason: Str, remaining: Str = "") {
  @has_refused = true
  io.write_stdout("Refused: {reason}.\n{remaining}")
}
