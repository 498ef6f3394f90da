// Answers the angler's lines, one at a time.
import io
import unicode
import user
import ./command { Change, Command, Misread }
import ./entry { Entry }
import ./ledger { Ledger }
import ./report
import ./trip_file { TripFile }

const byte_order_mark = "\u{feff}"

pub type Session {
  trip: TripFile,
  recalled: Text? = none,
  pub readonly is_over: Bool = false,
  pub readonly has_refused: Bool = false,
}

pub fn Session.new(take trip: TripFile) -> Session { Session { trip } }

// Returns the line that the angler has just asked to edit, if any.
pub fn Session.take_recalled(edit self) -> Text? { @recalled.take() }

// Answers one line, which comes without its ending. A line that follows `quit` is ignored.
pub fn Session.answer(edit self, bytes: [u8]) {
  if @is_over { return }
  text = bytes.utf8() else return @refuse(Misread.not_text.hint)
  line = text.trim_prefix(byte_order_mark)
  if unicode.trim(line).is_empty() { return }
  @recalled = none  // This line may change or renumber the entry that was brought back.
  typed = command.parse(line, @trip.rules) catch misread { return @refuse(misread.hint) }
  @carry_out(typed) catch Refused(e) { @refuse(e.reason, e.remaining) }
}

fn Session.carry_out(edit self, typed: Command) {
  match typed {
    :change(change) => @say(@trip.update((edit ledger) => apply(edit ledger, change)))
    :recall(number) => {
      line = numbered(@trip.load(), number).line()
      @say("#{number} is: {line}\n")
      @recalled = "fix {number} {line}"
    }
    :status => @say(report.status(@trip.load()))
    :cooler => @say(report.cooler(@trip.load()))
    :ledger => {
      ledger = @trip.load()
      @warn_of_outside_change()
      page(report.whole_trip(ledger))
    }
    :help => @say(command.help)
    :quit => @is_over = true
  }
}

// A pager that's missing or broken shouldn't end the session, or hide the ledger.
fn page(text: Str) {
  user.any_pager(add => add(text)) catch e {
    io.print_error("catch-ledger: {e}")
    io.write_stdout(text)
  }
}

type Refused { reason: Text, remaining: Text = "" }

// Returns the answer to the change, or fails with Refused.
fn apply(edit ledger: Ledger, change: Change) -> Text {
  match change {
    :record(entry) => {
      ledger.record(entry) catch refusal { fail refused(report.reason(refusal), entry, ledger) }
      report.recorded(ledger, entry)
    }
    :amend(number, amendment) => {
      was = numbered(ledger, number)
      ledger.amend(number - 1, amendment) catch conflict {
        fail refused(report.conflict(conflict), conflict.entry, ledger)
      }

      report.amended(ledger, number, amendment, was)
    }
  }
}

fn refused(take reason: Text, blamed: Entry, ledger: Ledger) -> Refused {
  Refused { reason, remaining: report.remaining(ledger, blamed.species()) }
}

fn numbered(ledger: Ledger, number: Int) -> Entry {
  if not (1 <= number <= ledger.entries.size) {
    fail Refused { reason: "there's no entry #{number}" }
  }

  ledger.entries[number - 1]
}

fn Session.refuse(edit self, reason: Str, remaining: Str = "") {
  @has_refused = true
  @say("Refused: {reason}.\n{remaining}")
}

fn Session.say(edit self, answer: Str) {
  @warn_of_outside_change()
  io.write_stdout(answer)
}

fn Session.warn_of_outside_change(edit self) {
  if @trip.take_outside_change() {
    io.write_stdout(
      "Warning: earlier entries have changed outside this session. Check the ledger.\n"
    )
  }
}
