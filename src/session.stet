// Answers the angler's lines, one at a time.
import io
import unicode
import user
import ./command { Change, Misread }
import ./entry { Entry }
import ./ledger { Ledger }
import ./report
import ./trip_file { TripFile }

const byte_order_mark = "\u{feff}"

pub type Session {
  trip: TripFile,
  recalled: Text? = none,
  pub readonly is_over: Bool = false,
  pub readonly has_refused: Bool = false,
}

type Reply = printed(Text) | paged(Text) | silence

type Refused { reason: Text, remaining: Text = "" }

pub fn Session.new(take trip: TripFile) -> Session { Session { trip } }

// Returns the line that the angler has just asked to edit, if any.
pub fn Session.take_recalled(edit self) -> Text? { @recalled.take() }

// Answers one line, which comes without its ending. A line that follows `quit` is ignored.
pub fn Session.answer(edit self, bytes: [u8]) {
  if @is_over { return }
  reply = @carry_out(bytes) catch Refused(e) {
    @has_refused = true
    :printed(report.refused(e.reason, e.remaining))
  }

  if @trip.take_outside_change() { io.write_stdout(report.outside_change) }
  match reply {
    :printed(text) => io.write_stdout(text)
    :paged(text) => page(text)
    :silence => {}
  }
}

// Does what the line asks, or fails with Refused.
fn Session.carry_out(edit self, bytes: [u8]) -> Reply {
  line = bytes.utf8() else fail Refused { reason: Misread.not_text.hint }
  if is_blank(line) { return :silence }
  @recalled = none  // This line may change or renumber the entry that was brought back.
  typed = command.parse(line, @trip.rules) catch misread { fail Refused { reason: misread.hint } }
  match typed {
    :change(change) => :printed(@trip.update((edit ledger) => apply(edit ledger, change)))
    :recall(number) => {
      entry = numbered(@trip.load(), number)
      @recalled = "fix {number} {entry.line()}"
      :printed(report.recalled(number, entry))
    }
    :status => :printed(report.status(@trip.load()))
    :cooler => :printed(report.cooler(@trip.load()))
    :ledger => :paged(report.whole_trip(@trip.load()))
    :help => :printed(command.help)
    :quit => {
      @is_over = true
      :silence
    }
  }
}

// A piped file may begin with a byte-order mark and a blank line. The parser would drop the mark,
// but would then refuse the line for having no words.
fn is_blank(line: Str) -> Bool { unicode.trim(line.trim_prefix(byte_order_mark)).is_empty() }

// Returns the answer to the change, or fails with Refused.
fn apply(edit ledger: Ledger, change: Change) -> Text {
  match change {
    :record(entry) => {
      ledger.record(entry) catch refusal { fail refused(report.reason(refusal), entry, ledger) }
      report.recorded(ledger, entry)
    }
    :amend(number, amendment) => {
      was = numbered(ledger, number)
      ledger.amend(number - 1, amendment) catch conflict {
        fail refused(report.conflict(conflict), conflict.entry, ledger)
      }

      report.amended(ledger, number, amendment, was)
    }
  }
}

fn refused(take reason: Text, blamed: Entry, ledger: Ledger) -> Refused {
  Refused { reason, remaining: report.remaining(ledger, blamed.species()) }
}

fn numbered(ledger: Ledger, number: Int) -> Entry {
  if not (1 <= number <= ledger.entries.size) {
    fail Refused { reason: report.no_such_entry(number) }
  }

  ledger.entries[number - 1]
}

// A pager that's missing or broken shouldn't end the session, or hide the ledger.
fn page(text: Str) {
  user.any_pager(add => add(text)) catch e {
    io.print_error("catch-ledger: {e}")
    io.write_stdout(text)
  }
}
