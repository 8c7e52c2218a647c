// Reads the lines of a problem set, or of a student's answers.
import io
import ./console

// Passes `handle` each line that isn't blank or a comment, without its indentation or its ending.
// Lines are numbered from 1, counting those that are skipped.
pub fn each_line<E>(path: Path, handle: fn(Int, Str) fails E) {
  var reader = io.reader(path), number = 0

  // A Reader's own lines don't end quite as the prompt's do.
  while reader.read_until('\n') is some(bytes) {
    number += 1
    line = console.as_typed(bytes, number == 1).utf8_lossy()
    content = line.trim_start()
    if not content.is_blank() and not content.starts_with("#") { handle(number, content) }
  }
}
