// Plays a seed's puzzle at the prompt.
import server/scenarios { run_command }
import ../main { replies_to, with_tool }
import ../samples { sample_in }

// Students pass seeds to each other, so a seed has to keep its puzzle.
test "a right answer exits with 0" with scenarios {
  with_tool(() => {
    result = run_command("explain --seed 3", input: "rmdir /p\r\nappend /z U; mkdir /b")
    expect result.exit_code == 0 and result.stderr == ""
    expect result.stdout.starts_with("Puzzle --seed 3 --calls 3\n")
    expect result.stdout.ends_with("Right! That's just what happened.\n")
  })
}

test "an answer that's cut short is explained, and exits with 1" with scenarios {
  with_tool(() => {
    result = run_command("explain --seed 3", input: "rmdir /p\n")
    expect result.exit_code == 1 and result.stdout.contains("Not solved. The first mismatch is at")
    expect run_command("explain --seed 3", input: "answer\n").exit_code == 1
  })
}

test "a prediction exits with 0 only if it's right" with scenarios {
  with_tool(() => {
    expect run_command("predict --seed 3 --calls 1", input: "00 00\n").exit_code == 1
    expect run_command("predict --seed 3 --calls 1", input: "10 fe; 27 06; 60 'N'\n").exit_code == 0
  })
}

test "the rules can be read before a puzzle or during one" with scenarios {
  with_tool(() => {
    result = run_command("rules")
    expect result.exit_code == 0 and result.stdout.contains("append PATH LETTER")
    expect result.stdout.contains("`mkdir -p PATH` is short for")
    expect run_command("predict", input: "help\nrules\n").stdout.contains(result.stdout)
  })
}

test "the sample is under the puzzle, and is shown again with it" with scenarios {
  with_tool(() => {
    sample = "Write them like `mkdir /a; create /a/b; append /a/b X`, or type `help`."
    result = run_command("explain --seed 3 --calls 1", input: "show\n")
    expect result.exit_code == 1 and result.stdout.lines().count(line => line == sample) == 2
  })
}

test "the sample's calls are made, unless its name is taken" with scenarios {
  with_tool(() => {
    typed = "{sample_in(run_command("explain --seed 3 --calls 1").stdout)}\n"
    mistake = """
      Not yet. The first mismatch is at 00, in block 0: the bit for inode 3.
      You have f8 (in use), and it should be e0 (free).
      create and mkdir take the lowest free inode. Losing its last name frees it.
      Your call 1, `mkdir /a`, last changed it.
      """
    expect replies_to("explain --seed 3 --calls 1", typed) == (1, "{mistake}\n\nNot solved.\n")

    refusal = "Nothing changed: `mkdir /a` isn't legal here: the new name is already taken."
    expect replies_to("explain --seed 10 --calls 3", typed) == (1, "{refusal}\n\nNot solved.\n")
  })
}
