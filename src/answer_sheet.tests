import io
import system { FakeDisk }

with Fs, Disk, FileInfo, FileControl = FakeDisk.new()

fn report_on(contents: [u8]) -> Text {
  Fs.files["answers.txt"] = contents
  report(
    [Problem.parse("explain => create /a"), Problem.parse("predict => create /a")],
    "answers.txt",
  )
}

test "the last line for a puzzle counts, even if it's blank" {
  expect report_on("1: mkdir /a\n1: create /a") == "1 of 2\n  1 right\n  2 no answer"
  expect report_on("1: create /a\n1: ") == "0 of 2\n  1 no answer\n  2 no answer"
}

test "only the first colon ends the number" {
  expect report_on("02:00: c0; 24: 01 01; 44: 'a' 01") == "1 of 2\n  1 no answer\n  2 right"
}

test "a line is ignored unless it begins with a puzzle's number and a colon" {
  label = each("", ":", "1", "1.", "1 :", "+1:", "-1:", "0:", "3:", "18446744073709551617:")
  expect report_on("# Mine\n\n{label} create /a")
    == "0 of 2\n  1 no answer\n  2 no answer\n  line 3 ignored"
}

test "an answer can't add lines of its own to the marks" {
  expect report_on("1: \rb.txt:\u{1b}[A")
    == "0 of 2\n  1 refused: there's no call named `\u{fffd}b.txt:\u{fffd}[A`.\n  2 no answer"
}

test "a second carriage return spoils an answer, as at the prompt" {
  expect report_on("1: create /a\r\r\n").starts_with("0 of 2\n  1 refused: `/a\u{fffd}` isn't")
}

test "a file may have 4,000,000 bytes, and no more" {
  full = "1: create /a\n#".pad_end(4_000_000)
  expect report_on(full) == "1 of 2\n  1 right\n  2 no answer"
  expect report_on("{full}\n") fails io.Error { reason: :too_large, .. }
}
