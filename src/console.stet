// Reads a student's lines, and writes out the replies only when it has to wait for more.
//
// Unlike an io.Reader's, its buffer is on the stack, since setting up the heap for large blocks
// takes about a tenth of a whole session.
import error
import io

const buffer_size = 1024
const byte_order_mark = "\u{feff}"
const no_break_space = "\u{a0}"

// Every puzzle is longer than this, and is written before the first read. So a shorter read isn't
// from the output, which saves a lookup that would add about a fifth to a whole session.
const suspect_size = 512

// Passes each line of standard input to `handle`, without its ending, while that returns true.
// A line ends in LF or CR LF, and the last one doesn't need its LF.
pub fn read_lines(handle: fn(Str) -> Bool) {
  // A file is only read up to the size that it has now, in case the replies are being added to it.
  // There's no such size for one that's partly read or open for writing, so that can't take them.
  file_size = if Stdin.stat_file() is :ok(stat) { Int(stat.size) } else { none }
  var unread = file_size else Int.max_value(), is_safe = file_size is not none
  var buffer = [u8(0); buffer_size], line = List<u8>(), is_first = true
  while unread > 0 {
    size = read_into(edit buffer[..min(unread, buffer_size)]) else break
    unread -= size
    if size >= suspect_size and not is_safe {
      if is_output_file() {
        fail error.other("standard input and output are the same file")
      }

      is_safe = true
    }

    var rest = buffer[..size]
    while rest.find('\n') is some(end) {
      line.extend(rest[..end])
      if not handle(as_typed(line, is_first)) { return }
      line.clear()
      (rest, is_first) = (rest[end + 1..], false)
    }

    line.extend(rest)
  }

  if not line.is_empty() { _ = handle(as_typed(line, is_first)) }
}

// Input that can't be looked up by name may still be fine to read.
fn is_output_file() -> Bool {
  (io.stat("/dev/stdin")?.kind == :file and io.is_same_file("/dev/stdin", "/dev/stdout")) catch _ {
    false
  }
}

// Undoes what an editor does. It leaves out a last carriage return and the first line's byte-order
// mark, and makes no-break spaces plain.
pub fn as_typed(line: [u8], is_first: Bool) -> Text {
  bytes = line.strip_suffix("\r") else line
  text =
    (if is_first { bytes.strip_prefix(byte_order_mark) else bytes } else { bytes }).utf8_lossy()
  if text.contains(no_break_space) { text.replace(no_break_space, " ") } else { text }
}

// Returns none at the end of the input.
fn read_into(edit buffer: [u8]) -> Int? {
  flush()
  match Stdin.read_into(edit buffer) {
    :ok(size) => size
    :closed => none
    :failed(reason) => fail io.Error { path: "standard input", reason }
    :timed_out | :canceled | :malformed => fail io.Error { path: "standard input", reason: :other }
  }
}

// Writes what's been printed so far, and fails if any of it was lost.
pub fn flush() {
  if Stdout.flush() is :failed(reason) { fail io.Error { path: "standard output", reason } }
}
