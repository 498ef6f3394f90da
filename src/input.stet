// Reads the angler's lines, from a terminal or from anything else.
import io
import screen_io
import terminal
import extra/prompt
import ./entry { Entry }
import ./session { Session }

// Reads lines with editing and history, which starts with the trip's entries. Fails with
// terminal.NoTerminal if the terminal can't be drawn on.
pub fn read_from_prompt(edit session: Session, entries: [Entry]) {
  var editor = prompt.Input.new("> ", entries.map(entry => entry.line()))
  while not session.is_over {
    if session.take_recalled() is some(line) { editor.set_text(line) }
    match terminal.prompt(screen => with screen_io.ScreenIo = screen { editor.read() }) {
      :text(typed) => session.answer(typed)
      :interrupted => {}
      :eof => break
    }
  }
}

pub fn read_plain_lines(edit session: Session) {
  var input = io.stdin()
  while not session.is_over { session.answer(input.read_line() else break) }
}
