// The line endings, names and numbers that the rules file and the angler's lines have in common.
import unicode
import ./rules { Length }

// Splits at everything that an editor may show as the end of a line. `Str.lines` knows only LF and
// CR LF, and would run the other lines together.
pub fn split_lines(text: Str) -> List<Str> {
  text.lines().flat_map(line => unicode.split_where(line, ends_a_line))
}

// Returns what's before the line ending that the bytes end with, if they end with one. That needn't
// be UTF-8.
pub fn strip_line_ending(bytes: [u8]) -> [u8]? {
  for size in 1..=3 {  // No ending has more bytes.
    at = bytes.size - size
    if bytes.decode_char(at) is some((char, width)) {
      return if width == size and ends_a_line(char) { bytes[..at] } else { none }
    }
  }

  none
}

fn ends_a_line(char: Char) -> Bool {
  char is '\n' | '\r' | '\u{b}' | '\u{c}' | '\u{85}' | '\u{2028}' | '\u{2029}'
}

// Returns a name, or a whole line, in the one spelling that's stored and compared: in lower case,
// with single spaces and straight apostrophes, and without invisible characters.
pub fn normalize(text: Str) -> Text {
  visible = unicode.split_where(text, is_ignored).join("")
  straight = visible.replace("’", "'").replace("‘", "'")
  unicode.words(unicode.name_key(straight)).join(" ")
}

// A mark that changes the direction of text can reorder what's shown, so it's left to be refused.
fn is_ignored(char: Char) -> Bool {
  unicode.is_default_ignorable(char) and not char.is_unsafe_to_print()
}

// Accepts only digits and a point, so that a slip such as 1e2 isn't read as a length.
pub fn parse_length(text: Str) -> Length? {
  if not text.bytes.all(byte => byte.is_digit() or byte == '.') { return none }
  Length.read(text)
}

// A length that a catch could have. A slot can also start at 0.
pub fn parse_fish_length(text: Str) -> Length? {
  length = try parse_length(text)
  if length > 0 { length } else { none }
}

pub fn length_text(length: Length) -> Text { length.text().without_trailing_zeros() }

expect normalize("  Lake \t TROUT ") == "lake trout"
expect normalize("lake\u{a0}trout") == "lake trout"  // as pasted from a web page
expect normalize("DORÉ") == normalize("dore\u{301}")
expect parse_length("17.125") == 17.125
expect parse_length(each("", ".", "-3", "1e2", "17in", "1.2.3", "17.0625")) is none
expect (length_text(20), length_text(17.5)) == ("20", "17.5")
