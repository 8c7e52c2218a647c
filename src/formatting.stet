// Builds the texts that are printed most often. `add_hex` and `pad_to` add to the end of a text,
// which is quicker than the prelude's `hex` and `pad_end`. Code that seldom runs just uses those.

// Returns an empty text with room for most lines. Each size that a text grows through takes a page
// of the heap, and in so short a run a new page costs more than the writing does.
pub fn new_line() -> Text {
  var line = ""
  line.reserve(128)
  line
}

type HexWidth = Int where 1 <= it <= 2

const hex_digits = "0123456789abcdef"

// Adds what `byte.hex(width)` returns.
pub fn add_hex(edit out: Text, byte: u8, width: HexWidth) {
  if width == 2 or byte >= 16 { out.push(hex_digits[byte / 16]) }
  out.push(hex_digits[byte % 16])
}

const spaces = "                                "

// Pads as `pad_end` does, with many spaces at a time.
pub fn pad_to(edit out: Text, size: Size) {
  if out.size >= size { return }
  while out.size < size { out.add(spaces) }
  out.truncate(size)
}

// Returns what `produce` prints as one text, with no line feed after its last line.
pub fn gather_lines(produce: fn(fn(Str))) -> Text {
  var text = ""
  produce(line => text.add("{line}\n"))
  _ = text.pop()
  text
}

expect gather_lines(print => for line in ["a", "", "b\nc"] { print(line) }) == "a\n\nb\nc"

test "add_hex and pad_to add what the prelude's functions return" (byte: u8, size: u8) {
  var out = ""
  add_hex(edit out, byte, 1)
  add_hex(edit out, byte, 2)
  pad_to(edit out, size)
  expect out == "{Int(byte).hex(1)}{Int(byte).hex(2)}".pad_end(size)
}
