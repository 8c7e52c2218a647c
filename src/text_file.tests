import system { FakeDisk }

with Fs, Disk, FileInfo, FileControl = FakeDisk.new()

fn lines_in(contents: [u8]) -> List<Text> {
  Fs.files["lines.txt"] = contents
  var lines = List<Text>()
  each_line("lines.txt", (number, line) => lines.push("{number} {line}"))
  lines
}

test "blank lines and comments are skipped, but counted" {
  expect lines_in("# a\n\n \t\n\t b # c \n  # d\ne") == ["4 b # c ", "6 e"]
}

test "lines end as they do at the prompt" {
  ending = each("", "\n")
  expect lines_in("\u{feff}# a\r\nb\r\nc\r{ending}") == ["2 b", "3 c"]
  expect lines_in("a\rb\r\r{ending}") == ["1 a\rb\r"]
  expect lines_in("\u{feff}\u{feff}a\n\u{feff}b{ending}") == ["1 \u{feff}a", "2 \u{feff}b"]
}

test "bytes that aren't UTF-8 only spoil their own line" {
  expect lines_in(['#', 0xe9, '\n', 'a', 0xe9, '\n', 'b']) == ["2 a\u{fffd}", "3 b"]
}

test "a file may have just as many bytes as are allowed" {
  contents = each("abcd", "abc\n", "a\nb\n", "a\n#b", "\n\n\n\n")
  Fs.files["lines.txt"] = contents.bytes
  each_line("lines.txt", 4, (_, _) => {})
  expect each_line("lines.txt", each(0..4), (_, _) => {}) fails io.Error { reason: :too_large, .. }
}
