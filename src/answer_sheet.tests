import io
import system { FakeDisk }
import ./saving { Encoding }

with Fs, Disk, FileInfo, FileControl = FakeDisk.new()

fn report_on(contents: [u8]) -> Text {
  Fs.files["answers.txt"] = contents
  report(
    [Problem.parse("explain => create /a"), Problem.parse("predict => create /a")],
    "answers.txt",
  )
}

test "the last line for a puzzle counts, unless it's blank" {
  marks = "1 of 2\n  1 right\n  2 no answer"
  expect report_on("1: mkdir /a\n1: create /a") == "{marks}\n  line 1 replaced by line 2"
  expect report_on("1: create /a\n1: ") == marks
}

// `puzzle` is the one that a line answers, and `is_silent` is whether it says nothing at all.
table Written | text: Str                       | puzzle: Int? | is_silent: Bool {
  empty       | ""                              | none         | true
  comment     | " # 1: mkdir /a"                | none         | true
  unfilled_1  | "1:"                            | none         | true
  unfilled_2  | "02: \t\u{200b}"                | none         | true
  name        | "Ann"                           | none         | false
  no_puzzle   | "3:"                            | none         | false
  right_1     | "1: create /a"                  | 1            | false
  longer_1    | " 01:create /b; rename /b /a"   | 1            | false
  wrong_1     | "1: ;"                          | 1            | false
  right_2     | "2: 00 c0; 24 01 01; 44 'a' 01" | 2            | false
  stray_2     | "2:30pm lab section"            | 2            | false
}

fn report_on_lines(lines: [Written]) -> Text { report_on(lines.map(line => line.text).join("\n")) }

test "each line that says anything is either marked or named" (lines: List<Written>) {
  whole = report_on_lines(lines)
  named = whole.lines().filter_map(line => (try line.strip_prefix("  line ")).cut(' ').0.to_int())
  for at, line in lines {
    if line.is_silent or named.has(at + 1) { continue }

    // It's marked if it gets the mark that it would get alone.
    mark =
      report_on(line.text).lines().first_where(each => each.starts_with("  {line.puzzle else 0} "))
    expect mark is some(alone) and not alone.ends_with("no answer") and whole.lines().has(alone)
  }
}

test "the last answers count, and the rest get their remarks in order" (lines: List<Written>) {
  var counted = List<Written>(), remarks = ""
  for at, line in lines {
    if line.is_silent { continue }
    last = lines.find_last_where(other => other.puzzle == line.puzzle) else panic("it's there")
    if line.puzzle is none {
      remarks.add("\n  line {at + 1} ignored")
    } else if last > at {
      remarks.add("\n  line {at + 1} replaced by line {last + 1}")
    } else {
      counted.push(line)
    }
  }

  expect report_on_lines(lines) == report_on_lines(counted) + remarks
}

test "the same text gets the same marks however it's saved" (
  lines: List<Written>,
  encoding: Encoding,
) {
  for ending in ["\n", "\r\n", "\r"] {
    text = lines.map(line => line.text).join(ending)
    expect report_on(encoding.save(text)) == report_on_lines(lines)
    expect report_on(encoding.save(text.replace(" ", "\u{a0}"))) == report_on_lines(lines)
  }
}

test "only the first colon ends the number" {
  expect report_on("02:00: c0; 24: 01 01; 44: 'a' 01") == "1 of 2\n  1 no answer\n  2 right"
}

test "a line is ignored unless it begins with a puzzle's number and a colon" {
  label = each("", ":", "1", "1.", "1 :", "+1:", "-1:", "0:", "3:", "18446744073709551617:")
  expect report_on("# Mine\n\n{label} create /a")
    == "0 of 2\n  1 no answer\n  2 no answer\n  line 3 ignored"
}

test "an answer can't add lines of its own to the marks" {
  expect report_on("1: \u{b}b.txt:\u{1b}[A")
    == "0 of 2\n  1 refused: there's no call named `\u{fffd}b.txt:\u{fffd}[A`.\n  2 no answer"
  expect report_on("1: \rb.txt:\u{1b}[A")
    == "0 of 2\n  1 no answer\n  2 no answer\n  line 2 ignored"
}

test "a second carriage return ends a blank line" {
  expect report_on("1: create /a\r\r\nAnn") == "1 of 2\n  1 right\n  2 no answer\n  line 3 ignored"
}

test "a file may have 4,000,000 bytes, and no more" {
  full = "1: create /a\n#".pad_end(4_000_000)
  expect report_on(full) == "1 of 2\n  1 right\n  2 no answer"
  expect report_on("{full}\n") fails io.Error { reason: :too_large, .. }
}
