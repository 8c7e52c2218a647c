// README.md's problem set, and its key.
import server/scenarios { CommandResult, run_command, write_file }

pub const set = """
  # Week 3: names and inodes
  explain --seed 3 --calls 1
  explain mkdir /a; mkdir /b; mkdir /a/c => rename /a/c /b/c
  predict => create /a; create /b; unlink /a; create /c

  """

pub const key = """
  1: append /u N
  2: rename /a/c /b/c
  3: 00 e0; 24 01 01 00 00; 28 01 01 00 00; 44 63 01; 46 62 02

  """

pub const full_marks = "3 of 3\n  1 right\n  2 right\n  3 right"

// Marks one file against the set, and checks what's printed after the file's name.
pub fn expect_marks(contents: [u8], marks: Str) {
  write_file("week3.txt", set)
  write_file("ann.txt", contents)
  expect run_command("mark week3.txt ann.txt") == CommandResult { stdout: "ann.txt: {marks}\n" }
}
