// Pieces of text that the other tests generate their input from. Each test draws on just a few of
// them, so that those often come together.

pub table Piece   | text: Str {
  right_call      | "append /u N"  // These two solve --seed 3 --calls 1.
  right_bytes     | "10 fe; 27 06; 60 'N'"
  wrong_call      | "create /a"
  wrong_byte      | "10 00"
  command         | "hint"
  semicolon       | ";"
  letter          | "x"
  hash            | "#"
  space           | " "
  no_break_space  | "\u{a0}"
  line_feed       | "\n"
  carriage_return | "\r"
  mark            | "\u{feff}"
  null            | "\u{0}"
  accented        | "\u{e0}"  // In UTF-8, this ends with the same byte as a no-break space.
  like_endings    | "\u{a0d}\u{d00}\u{100}\u{a00}\u{10a}"  // In UTF-16, these have the bytes of endings.
  surrogate_pair  | "\u{1f40a}"
}

// For splitting the prompt's input into lines.
pub type LinePiece = Piece where it is :letter | :line_feed | :carriage_return | :mark

// For answering a puzzle.
pub type AnswerPiece = Piece
  where it is :right_call | :right_bytes | :wrong_call | :wrong_byte | :command | :semicolon
    | :space | :line_feed | :carriage_return | :mark

// For reading a file in any encoding.
pub type FilePiece = Piece
  where it is :letter | :hash | :space | :no_break_space | :line_feed | :carriage_return | :null
    | :accented | :like_endings | :surrogate_pair
