// One student's file, whose lines are `K: ANSWER`.
import io
import ./mark
import ./problem { Problem }
import ./text_file

// `answers` has each puzzle's last answer. Every line but a blank answer is in `entries`, in order.
type Sheet { answers: List<Answer?>, entries: List<Entry> = [] }
type Answer { line_number: Int, text: Text }
type Entry { line_number: Int, puzzle: Int? }

// Marking a file can take over 30 times its size in memory, and running out would end the program.
// The limit is the same on every machine, so that the marks are too.
const max_bytes = 4_000_000

// Marks a file, and returns the lines that go after its name.
pub fn report(problems: [Problem], path: Path) -> Text {
  var sheet = Sheet { answers: List.filled(problems.size, none) }
  text_file.each_line(open_ordinary(path), max_bytes, (number, line) => sheet.add(number, line))

  marks =
    List.filled_by(problems.size, at => mark.judge(problems[at], sheet.answers[at]?.text else ""))
  var lines = "{marks.count(each => each is :right(_))} of {marks.size}"
  for at, each in marks { lines.add("\n  {at + 1} {each.text()}") }
  for entry in sheet.entries {
    if sheet.remark(entry) is some(remark) { lines.add("\n  line {entry.line_number} {remark}") }
  }

  lines
}

// Reading a pipe or a device could wait for ever, but opening one doesn't. This asks the open file
// and not its name, which could be replaced in between.
fn open_ordinary(path: Path) -> io.Reader {
  file = io.open(path)
  if file.stat().kind != :file { fail file.error(:not_file) }
  file.into_reader()
}

fn Sheet.add(edit self, line_number: Int, line: Str) {
  if line.cut(':') is (label, some(answer))
      and label.parse_digits(10) is some(puzzle)
      and 1 <= puzzle <= @answers.size {
    if answer.is_blank() { return }
    @answers[puzzle - 1] = Answer { line_number, text: answer }
    @entries.push(Entry { line_number, puzzle })
  } else {
    @entries.push(Entry { line_number, puzzle: none })
  }
}

// Says why a line isn't marked, or returns none if it is.
fn Sheet.remark(self, entry: Entry) -> Text? {
  puzzle = entry.puzzle else return "ignored"
  last = @answers[puzzle - 1] else panic("the entry was an answer to it")
  if last.line_number == entry.line_number { none } else { "replaced by line {last.line_number}" }
}
