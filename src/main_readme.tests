// README.md's session has to run as it's shown.
import server/scenarios { CommandResult, run_command }
import ./main { with_tool }

const readme: [u8] = embed "../README.md"

test "the session in README.md is what the program prints" with scenarios {
  text = readme.utf8() else panic("README.md is UTF-8")
  rest = text.cut_text("\n    $ tmp/main ").1 else panic("README.md has a session")
  lines = rest.lines()
  end = lines.find_where(line => line.starts_with("    Right!")) else panic("it's solved")

  // A piped session has the same replies, without the lines that were typed.
  var typed = "", stdout = ""
  for indented in lines[1..=end] {
    line = indented.trim_prefix("    ")
    if line.strip_prefix("> ") is some(words) {
      typed.add("{words}\n")
    } else {
      stdout.add("{line}\n")
    }
  }

  with_tool(() => {
    expect run_command(lines[0], input: typed) == CommandResult { stdout }
  })
}
