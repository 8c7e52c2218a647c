// Adds numbers and padding to the end of a text, without making a new text for each.

// Returns an empty text with room for most lines. Each size that a text grows through takes a page
// of the heap, and in so short a run a new page costs more than the writing does.
pub fn new_line() -> Text {
  var line = ""
  line.reserve(128)
  line
}

const hex_digits = "0123456789abcdef"

// Adds one digit, or two if the byte needs them.
pub fn add_hex(edit out: Text, byte: u8) {
  if byte >= 16 { out.push(hex_digits[byte / 16]) }
  out.push(hex_digits[byte % 16])
}

// Adds two digits for each byte, with spaces between the bytes.
pub fn add_hex_bytes(edit out: Text, bytes: [u8]) {
  for at, byte in bytes {
    if at > 0 { out.push(' ') }
    out.push(hex_digits[byte / 16])
    out.push(hex_digits[byte % 16])
  }
}

const spaces = "                                "

pub fn pad_to(edit out: Text, size: Size) {
  if out.size >= size { return }
  while out.size < size { out.add(spaces) }
  out.truncate(size)
}

test "they add what the prelude's functions return" (byte: u8, size: u8) {
  var out = ""
  add_hex(edit out, byte)
  add_hex_bytes(edit out, [byte, 1])
  pad_to(edit out, size)
  expect out == "{Int(byte).hex(1)}{Int(byte).hex(2)} 01".pad_end(size)
}
