// One student's file, whose lines are `K: ANSWER`.
import ./mark
import ./problem { Problem }
import ./text_file

// There's an answer for each puzzle, which is blank until a line gives one.
type Sheet { answers: List<Text>, ignored_lines: List<Int> = [] }

// Marking a file can take over 30 times its size in memory, and running out would end the program.
// The limit is the same on every machine, so that the marks are too.
const max_bytes = 4_000_000

// Marks a file, and returns the lines that go after its name.
pub fn report(problems: [Problem], path: Path) -> Text {
  var sheet = Sheet { answers: List.filled(problems.size, "") }
  text_file.each_line(path, max_bytes, (number, line) => sheet.add(number, line))

  marks = List.filled_by(problems.size, at => mark.judge(problems[at], sheet.answers[at]))
  var lines = "{marks.count(each => each is :right(_))} of {marks.size}"
  for at, each in marks { lines.add("\n  {at + 1} {each.text()}") }
  for number in sheet.ignored_lines { lines.add("\n  line {number} ignored") }
  lines
}

fn Sheet.add(edit self, line_number: Int, line: Str) {
  if line.cut(':') is (label, some(answer))
      and label.parse_digits(10) is some(puzzle)
      and 1 <= puzzle <= @answers.size {
    @answers[puzzle - 1] = answer
  } else {
    @ignored_lines.push(line_number)
  }
}
