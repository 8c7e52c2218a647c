// The ways in which an editor or a shell may save a text, for the other tests.

pub type Encoding = utf8 | utf8_with_mark | utf16_little_endian | utf16_big_endian

pub fn Encoding.save(self, text: Str) -> List<u8> {
  marked = "\u{feff}{text}"
  match self {
    :utf8 => copy text.bytes
    :utf8_with_mark => copy marked.bytes
    :utf16_little_endian => marked.to_utf16().flat_map(unit => concat([unit.le_bytes()]))
    :utf16_big_endian => marked.to_utf16().flat_map(unit => concat([unit.be_bytes()]))
  }
}
