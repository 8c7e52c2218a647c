// Reads a student's lines, and writes out the replies only when it has to wait for more.
//
// Unlike an io.Reader's, its buffer is on the stack, since setting up the heap for large blocks
// takes about a tenth of a whole session.
import error
import io
import system { Stat }
import ./editors

const buffer_size = 1024

// Standard input. The replies may be going to the same file, and mustn't be read as lines.
pub type Input {
  read_ahead: List<u8> = [],
  unread: Int,    // the most that's left to read
  is_safe: Bool,  // whether that's known to have no replies in it
}

// This has to be called before anything is printed.
pub fn Input.open() -> Input {
  // A pipe has no size, and nor has a file that's partly read or open for writing.
  :ok(stat) = Stdin.stat_file() else return Input { unread: Int.max_value(), is_safe: false }

  // Replies might be added after the file's present end, or written over what's there. A short
  // file is quicker to read now than to look up.
  var input = Input { unread: stat.size, is_safe: true }
  if stat.size <= buffer_size or Output.find().is_at("/dev/stdin") {
    var buffer = [u8(0); buffer_size]
    while input.read(edit buffer) is some(size) { input.read_ahead.extend(buffer[..size]) }
  }

  input
}

// Passes each line to `handle`, without its ending, while that returns true. A line ends in LF or
// CR LF, and the last one doesn't need its LF.
pub fn Input.read_lines(take self, handle: fn(Str) -> Bool) {
  var buffer = [u8(0); buffer_size], line = List<u8>(), is_first = true
  read_ahead = replace(edit @read_ahead, [])
  var rest = read_ahead[..]
  loop {
    while rest.find('\n') is some(end) {
      line.extend(rest[..end])
      if not handle(line_text(line, is_first)) { return }
      line.clear()
      (rest, is_first) = (rest[end + 1..], false)
    }

    line.extend(rest)
    size = @read(edit buffer) else break
    rest = buffer[..size]
  }

  if not line.is_empty() { _ = handle(line_text(line, is_first)) }
}

fn line_text(line: [u8], is_first: Bool) -> Text {
  editors.as_typed(line.strip_suffix("\r") else line, is_first)
}

// Returns none at the end of the input. It fails if what it read may be replies.
fn Input.read(edit self, edit buffer: [u8; buffer_size]) -> Int? {
  if @unread == 0 { return none }
  size = try read_into(edit buffer[..min(@unread, buffer_size)])
  @unread -= size
  if not @is_safe and could_be_replies(buffer[..size]) {
    if Output.find().is_at("/dev/stdin") {
      fail error.other("standard input and output are the same file")
    }

    @is_safe = true
  }

  size
}

// What's written before a read ends with a prompt, which is an empty line. So a read that has any
// of it is full, or has that line. Other reads skip a lookup that adds a fifth to a whole session.
fn could_be_replies(bytes: [u8]) -> Bool {
  bytes.size == buffer_size or bytes.starts_with("\n") or bytes.contains("\n\n")
}

// The file or pipe that standard output goes to. What's sent to anything else can't be read back.
pub type Output { stat: Stat? }

pub fn Output.find() -> Output {
  stat = look_up("/dev/stdout")
  Output { stat: if stat?.kind is some(:file | :pipe) { stat } else { none } }
}

pub fn Output.is_at(self, path: Path) -> Bool {
  @stat is some(output) and look_up(path) is some(other) and output.is_same_file(other)
}

// A stream that can't be looked up by name may still be fine to use.
fn look_up(path: Path) -> Stat? {
  io.stat(path) catch _ { none }
}

// Returns none at the end of the input.
fn read_into(edit buffer: [u8]) -> Int? {
  flush()
  match Stdin.read_into(edit buffer) {
    :ok(size) => size
    :closed => none
    :failed(reason) => fail io.Error { path: "standard input", reason }
    :timed_out | :canceled | :malformed => fail io.Error { path: "standard input", reason: :other }
  }
}

// Writes what's been printed so far, and fails if any of it was lost.
pub fn flush() {
  if Stdout.flush() is :failed(reason) { fail io.Error { path: "standard output", reason } }
}
