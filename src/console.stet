// Splits what a student types at the prompt into lines.
import ./editors
import ./own_output { Input }

// Passes each line to `handle`, without its ending, while that returns true. A line ends in LF or
// CR LF, and the last one doesn't need its LF.
pub fn read_lines(take input: Input, handle: fn(Str) -> Bool) {
  var line = List<u8>(), is_first = true
  input.read_chunks(chunk => {
    var rest = chunk
    while rest.find('\n') is some(end) {
      line.extend(rest[..end])
      wants_more = handle(line_text(line, is_first))
      line.clear()
      if not wants_more { return false }
      (rest, is_first) = (rest[end + 1..], false)
    }

    line.extend(rest)
    true
  })

  if not line.is_empty() { _ = handle(line_text(line, is_first)) }
}

fn line_text(line: [u8], is_first: Bool) -> Text {
  editors.as_typed(line.strip_suffix("\r") else line, is_first)
}
