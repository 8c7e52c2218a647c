// Undoes what an editor does to the characters that a person typed.

const byte_order_mark = "\u{feff}"
const no_break_space = "\u{a0}"

// Reads a line as UTF-8, leaves out the first line's byte-order mark, and makes no-break spaces
// plain. Line endings are left to the caller, since the prompt's differ from a file's.
pub fn as_typed(line: [u8], is_first: Bool) -> Text {
  bytes = if is_first { line.strip_prefix(byte_order_mark) else line } else { line }
  text = bytes.utf8_lossy()
  if text.contains(no_break_space) { text.replace(no_break_space, " ") } else { text }
}
