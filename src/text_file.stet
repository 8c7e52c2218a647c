// Reads the lines of a problem set, or of a student's answers.
import io
import system
import ./console

// Passes `handle` each line that isn't blank or a comment, without its indentation or its ending.
// Lines are numbered from 1, counting those that are skipped. It fails as soon as the file turns
// out to have more than `max_bytes`.
pub fn each_line<E>(path: Path, max_bytes: Size = system.no_limit, handle: fn(Int, Str) fails E) {
  var reader = io.reader(path), number = 0

  // A Reader's own lines don't end quite as the prompt's do.
  while reader.read_until('\n', max_bytes - reader.position()) is some(bytes) {
    number += 1
    line = console.as_typed(bytes, number == 1).utf8_lossy()
    content = line.trim_start()
    if not content.is_blank() and not content.starts_with("#") { handle(number, content) }
  }
}
