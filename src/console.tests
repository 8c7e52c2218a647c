import system { FakeDisk, FakeStdin, FakeStdout }
import ./pieces { LinePiece }

with Stdout = FakeStdout.new(), Fs, Disk, FileInfo, FileControl = FakeDisk.new()

// Returns the lines that are read from input that arrives a few bytes at a time.
fn lines_read(input: Str, read_size: Size) -> List<Text> {
  var keyboard = FakeStdin.new([]), lines = List<Text>()
  for at in 0..input.size by read_size {
    keyboard.after(Duration.from_ms(at + 1), input.bytes[at..].first_items(read_size))
  }

  with Stdin = edit keyboard {
    read_lines(Input.open(), line => {
      lines.push(line)
      true
    })
  }

  lines
}

type ReadSize = Int where 1 <= it <= 64

test "input has the same lines with or without its last line feed" (
  pieces: List<LinePiece>,
  read_size: ReadSize,
) {
  input = pieces.map(piece => piece.text).join("")
  ended = if input.is_empty() or input.ends_with("\n") { input } else { "{input}\n" }
  expected = ended.lines().map(line => copy line)
  expect lines_read(ended, read_size) == expected
  expect lines_read(input, read_size) == expected
}

test "only one carriage return and one byte-order mark are dropped" {
  (ending, read_size) = (each("", "\n"), each(1, 64))
  expect lines_read("\r{ending}", read_size) == [""]
  expect lines_read("x\r\r{ending}", read_size) == ["x\r"]
  expect lines_read("\u{feff}\u{feff}{ending}", read_size) == ["\u{feff}"]
}
