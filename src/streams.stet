// Standard input and output as bytes. What's printed is only written out before a read, which may
// have to wait, and at the end.
import io

// Returns how many bytes it read, or none at the end of the input.
pub fn read_into(edit buffer: [u8]) -> Int? {
  flush()
  match Stdin.read_into(edit buffer) {
    :ok(size) => size
    :closed => none
    :failed(reason) => fail io.Error { path: "standard input", reason }
    :timed_out | :canceled | :malformed => fail io.Error { path: "standard input", reason: :other }
  }
}

// Writes what's been printed so far, and fails if any of it was lost.
pub fn flush() {
  if Stdout.flush() is :failed(reason) { fail io.Error { path: "standard output", reason } }
}
