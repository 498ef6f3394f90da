// Reads the angler's lines, from a terminal or from anything else.
import io
import screen_io
import terminal
import extra/prompt
import ./entry { Entry }
import ./session { Session }
import ./words { strip_line_ending }

// Reads lines with editing and history, which starts with the trip's entries. Fails with
// terminal.NoTerminal if the terminal can't be drawn on.
pub fn read_from_prompt(edit session: Session, entries: [Entry]) {
  var editor = prompt.Input.new("> ", entries.map(entry => entry.line()))
  while not session.is_over {
    if session.take_recalled() is some(line) { editor.set_text(line) }
    match terminal.prompt(screen => with screen_io.ScreenIo = screen { editor.read() }) {
      :text(typed) => {
        var last_line = List<u8>()
        answer_ended_lines(edit session, edit last_line, typed)  // A paste may hold several.
        session.answer(last_line)
      }
      :interrupted => {}
      :eof => break
    }
  }
}

pub fn read_plain_lines(edit session: Session) {
  var input = io.stdin(), last_line = List<u8>()
  while not session.is_over {
    answer_ended_lines(edit session, edit last_line, input.next() else break)
  }

  session.answer(last_line)
}

// Adds the bytes to `line`, and answers and clears it at each ending. Lines are cut before they're
// decoded, so that a bad byte spoils only its own. A CR can't wait to see whether an LF follows, so
// CR LF also ends a blank line, which gets no answer.
fn answer_ended_lines(edit session: Session, edit line: List<u8>, bytes: [u8]) {
  for byte in bytes {
    line.push(byte)
    if strip_line_ending(line) is some(ended) {
      session.answer(ended)
      line.clear()
    }
  }
}
