// Everything that Unicode says ends a line, for the tests of the rules file and of typed lines.
pub table Ending      | written: Str {
  lf                  | "\n"
  crlf                | "\r\n"
  cr                  | "\r"
  vertical_tab        | "\u{b}"
  form_feed           | "\u{c}"
  next_line           | "\u{85}"
  line_separator      | "\u{2028}"
  paragraph_separator | "\u{2029}"
}
