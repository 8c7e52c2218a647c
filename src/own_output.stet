// Keeps the program from taking its own output for an answer, when both are in the same file:
//
//   play set 1 < ans >> ans    the file is only read up to the size that it had at the start
//   play set 1 < ans 1<> ans   it's read whole before anything is printed over it
//   play set 1 <> pipe >&0     the input has no size, so the program stops before it uses a reply
//   mark set ann bo >> bo      bo is marked before any marks are printed
import cli
import error
import io
import system { Stat }
import ./streams

const buffer_size = 1024

// Standard input, without any of the replies.
pub type Input { read_ahead: List<u8> = [], rest: Rest }

// What's known of the input that's yet to be read.
type Rest =
  | measured(Int)  // It has at most this many bytes, which were there before anything was printed.
  | unchecked      // It has no size, and the replies may be going to it.
  | separate       // It has no size, but the replies are going somewhere else.

// This has to be called before anything is printed, as main claims.
pub fn Input.open() -> Input {
  // A pipe has no size, and nor has a file that's partly read or open for writing.
  :ok(stat) = Stdin.stat_file() else return Input { rest: :unchecked }

  // A short file is quicker to read now than to look up.
  var input = Input { rest: :measured(stat.size) }
  if stat.size <= buffer_size or output_goes_to_input() {
    var buffer = [u8(0); buffer_size]
    while input.read(edit buffer) is some(size) { input.read_ahead.extend(buffer[..size]) }
  }

  input
}

// Passes the input to `handle` as it arrives, while that returns true.
pub fn Input.read_chunks(take self, handle: fn([u8]) -> Bool) {
  // Unlike an io.Reader's, this buffer is on the stack, since setting up the heap for large blocks
  // takes about a tenth of a whole session.
  var buffer = [u8(0); buffer_size]
  if not handle(@read_ahead) { return }
  while @read(edit buffer) is some(size) {
    if not handle(buffer[..size]) { return }
  }
}

// Returns none at the end of the input. It fails if what it read may be replies.
fn Input.read(edit self, edit buffer: [u8; buffer_size]) -> Int? {
  match @rest {
    :measured(0) => none
    :measured(unread) => {
      size = try streams.read_into(edit buffer[..min(unread, buffer_size)])
      @rest = :measured(unread - size)
      size
    }
    :unchecked => {
      size = try streams.read_into(edit buffer)
      if could_be_replies(buffer[..size]) {
        if output_goes_to_input() {
          fail error.other("standard input and output are the same file")
        }

        @rest = :separate
      }

      size
    }
    :separate => streams.read_into(edit buffer)
  }
}

// Returns what has to be printed before each line is read. Unless a person is typing, that's an
// empty line, which `could_be_replies` depends on.
pub fn prompt() -> Str {
  if Terminal.is_terminal(:input) { "\n> " } else { "\n" }
}

// What's written before a read ends with a prompt. So a read that has any of it is full, or has
// that empty line. Other reads skip a lookup that adds a fifth to a whole session.
fn could_be_replies(bytes: [u8]) -> Bool {
  bytes.size == buffer_size or bytes.starts_with("\n") or bytes.contains("\n\n")
}

// Prints a report on each file, in order. If they're going to one of the files, the report on that
// one is made before any is printed.
pub fn print_reports(files: [cli.File], report_on: fn(cli.File) -> Text) {
  output = Output.find()
  early = files.map(file => if output.is_at(file.path()) { some(report_on(file)) } else { none })
  for at, file in files { Console.print(early[at] else report_on(file)) }
}

fn output_goes_to_input() -> Bool { Output.find().is_at("/dev/stdin") }

// The file or pipe that standard output goes to. What's sent to anything else can't be read back.
type Output { stat: Stat? }

fn Output.find() -> Output {
  stat = look_up("/dev/stdout")
  Output { stat: if stat?.kind is some(:file | :pipe) { stat } else { none } }
}

fn Output.is_at(self, path: Path) -> Bool {
  @stat is some(output) and look_up(path) is some(other) and output.is_same_file(other)
}

// A stream that can't be looked up by name may still be fine to use.
fn look_up(path: Path) -> Stat? {
  io.stat(path) catch _ { none }
}
