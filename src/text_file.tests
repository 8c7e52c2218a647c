import system { FakeDisk }
import ./pieces { FilePiece }
import ./saving { Encoding }

with Fs, Disk, FileInfo, FileControl = FakeDisk.new()

fn lines_in(contents: [u8]) -> List<Text> {
  Fs.files["lines.txt"] = contents
  var lines = List<Text>()
  each_line(io.reader("lines.txt"), (number, line) => lines.push("{number} {line}"))
  lines
}

test "blank lines and comments are skipped, but counted" {
  expect lines_in("# a\n\n \t\n\t b # c \n  # d\ne") == ["4 b # c ", "6 e"]
}

test "lines end as they do at the prompt, or with a bare carriage return" {
  ending = each("", "\n")
  expect lines_in("\u{feff}# a\r\nb\r\nc\r{ending}") == ["2 b", "3 c"]
  expect lines_in("a\rb\r\r{ending}") == ["1 a", "2 b"]
  expect lines_in("\u{feff}\u{feff}a\n\u{feff}b{ending}") == ["1 \u{feff}a", "2 \u{feff}b"]
}

test "a text has the same lines however it's saved" (pieces: List<FilePiece>, encoding: Encoding) {
  text = pieces.map(piece => piece.text).join("")
  plain = text.replace("\r\n", "\n").replace("\r", "\n").replace("\u{a0}", " ")
  var expected = List<Text>()
  for at, line in plain.split('\n').list() {
    if line.trim_start().get(0) is some(first) and first != '#' {
      expected.push("{at + 1} {line.trim_start()}")
    }
  }

  expect lines_in(encoding.save(text)) == expected
}

test "a character or an ending is read whole, wherever a read ends" {
  (encoding, padding) = (each(Encoding.all), " ".repeat(each(2040..2050) + each(0, 2046)))
  expect lines_in(encoding.save("{padding}\u{1f40a}\r\nb")) == ["1 \u{1f40a}", "2 b"]
}

test "half of a surrogate pair only spoils its own line" {
  (encoding, ending) =
    (each(Encoding.utf16_little_endian, :utf16_big_endian), each("\n", "\r", "\r\n"))
  var contents = encoding.save("a\u{1f40a}{ending}b")
  half = each(4, 6)
  contents.remove_range(half, half + 2)
  expect lines_in(contents) == ["1 a\u{fffd}", "2 b"]
}

test "UTF-16 that's cut off in a character only spoils its last line" {
  encoding = each(Encoding.utf16_little_endian, :utf16_big_endian)
  (start, contents) = (each("", "b"), encoding.save("a{each("\n", "\r", "\r\n")}"))
  last = encoding.save("{start}c")
  expect lines_in(contents + last[2..last.size - 1]) == ["1 a", "2 {start}\u{fffd}"]
}

test "bytes that aren't UTF-8 only spoil their own line" {
  expect lines_in(['#', 0xe9, '\n', 'a', 0xe9, '\n', 'b']) == ["2 a\u{fffd}", "3 b"]
}

test "a file may have just as many bytes as are allowed" {
  contents = each("abcd", "abc\n", "a\nb\n", "a\n#b", "\n\n\n\n")
  Fs.files["lines.txt"] = contents.bytes
  each_line(io.reader("lines.txt"), 4, (_, _) => {})
  expect each_line(io.reader("lines.txt"), each(0..4), (_, _) => {}) fails io.Error {
    reason: :too_large,
    ..,
  }
}

test "the limit counts the file's own bytes" (
  pieces: List<FilePiece>,
  encoding: Encoding,
  has_odd_byte: Bool,
) {
  var contents = encoding.save("x{pieces.map(piece => piece.text).join("")}")
  if has_odd_byte { contents.push('x') }
  Fs.files["lines.txt"] = contents
  each_line(io.reader("lines.txt"), contents.size, (_, _) => {})
  expect each_line(io.reader("lines.txt"), contents.size - 1, (_, _) => {}) fails io.Error {
    reason: :too_large,
    ..,
  }
}
