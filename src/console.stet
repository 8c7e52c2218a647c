// Reads a student's lines, and writes out the replies only when it has to wait for more.
//
// It reads what an io.Reader would. But its buffer is on the stack, since setting up the heap for
// large blocks takes about a tenth of a whole session.
import io

const buffer_size = 1024
const byte_order_mark = "\u{feff}"

// Passes each line of standard input to `handle`, without its ending, while that returns true.
pub fn read_lines(handle: fn([u8]) -> Bool) {
  // A file is only read up to the size that it has now, in case the replies are being added to it.
  var unread = if Stdin.stat_file() is :ok(stat) { Int(stat.size) } else { Int.max_value() }
  var buffer = [u8(0); buffer_size], line = List<u8>(), is_first = true
  while unread > 0 {
    size = read_into(edit buffer[..min(unread, buffer_size)]) else break
    unread -= size

    var rest = buffer[..size]
    while rest.find('\n') is some(end) {
      line.extend(rest[..end])
      if line.last() == '\r' { _ = line.pop() }
      if not handle(without_mark(line, is_first)) { return }
      line.clear()
      (rest, is_first) = (rest[end + 1..], false)
    }

    line.extend(rest)
  }

  if not line.is_empty() { _ = handle(without_mark(line, is_first)) }
}

fn without_mark(line: [u8], is_first: Bool) -> [u8] {
  if is_first { line.strip_prefix(byte_order_mark) else line } else { line }
}

// Returns none at the end of the input.
fn read_into(edit buffer: [u8]) -> Int? {
  flush()
  match Stdin.read_into(edit buffer) {
    :ok(size) => size
    :closed => none
    :failed(reason) => fail io.Error { path: "standard input", reason }
    :timed_out | :canceled | :malformed => fail io.Error { path: "standard input", reason: :other }
  }
}

// Writes what's been printed so far, and fails if any of it was lost.
pub fn flush() {
  if Stdout.flush() is :failed(reason) { fail io.Error { path: "standard output", reason } }
}
