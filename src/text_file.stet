// Reads the lines of a problem set, or of a student's answers.
import io
import system
import ./editors

type ByteOrder = little_endian | big_endian

const broken_character: u16 = 0xfffd

// Passes `handle` each line that isn't blank or a comment, without its indentation or its ending.
// Lines are numbered from 1, counting those that are skipped. It fails as soon as the file turns
// out to have more than `max_bytes`.
pub fn each_line<E>(
  take reader: io.Reader,
  max_bytes: Size = system.no_limit,
  handle: fn(Int, Str) fails E,
) {
  var number = 0
  utf16 = utf16_order(edit reader)
  while read_to_line_feed(edit reader, utf16, max_bytes) is some(bytes) {
    // CR LF is one ending. Unlike at the prompt, any other carriage return ends a line by itself.
    text = editors.as_typed(bytes.strip_suffix("\r") else bytes, is_first: number == 0)
    for line in text.split('\r') {
      number += 1
      content = line.trim_start()
      if not content.is_blank() and not content.starts_with("#") { handle(number, content) }
    }
  }
}

// Returns none unless the file begins with a UTF-16 byte-order mark, which is left unread.
fn utf16_order(edit reader: io.Reader) -> ByteOrder? {
  _ = reader.fill(2)
  match reader.buffered() {
    [0xff, 0xfe, ..] => :little_endian
    [0xfe, 0xff, ..] => :big_endian
    else => none
  }
}

// Returns what comes before the next line feed, as UTF-8, or none at the end of the file.
fn read_to_line_feed(edit reader: io.Reader, utf16: ByteOrder?, max_bytes: Size) -> List<u8>? {
  order = utf16 else return reader.read_until('\n', max_bytes - reader.position())
  if reader.fill(1) == 0 { return none }
  var units = List<u16>()
  while reader.fill(2) > 0 {
    pair = reader.buffered().first_items(2)
    unit = (if order is :big_endian { pair.be16(0) } else { pair.le16(0) }) else broken_character
    reader.skip(pair.size)
    if reader.position() > max_bytes { fail io.Error { path: reader.name, reason: :too_large } }
    if unit == '\n' { break }
    units.push(unit)
  }

  Text.from_utf16(units).into_bytes()
}
