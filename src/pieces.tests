// Pieces of text that the other tests generate their input from.

pub table Typed   | text: Str {
  right_call      | "append /u N"
  wrong_call      | "create /a"
  right_bytes     | "10 fe; 27 06; 60 'N'"
  wrong_byte      | "10 00"
  command         | "hint"
  semicolon       | ";"
  space           | " "
  line_feed       | "\n"
  carriage_return | "\r"
  mark            | "\u{feff}"
}
