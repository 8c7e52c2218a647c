#!/usr/bin/env python3
"""However a file is given to the built program, $PROGRAM, its replies are never read as input."""
import itertools
import os
import resource
import socket
import subprocess
from pathlib import Path

GAMES = ["explain", "predict"]
SEED = "--seed 3 --calls 1"
ANSWER = Path("ans")

# The program only asks where its input comes from once a read is full, or could hold a prompt.
SHORT, LONG = b"a name\nhint\n", b"a name\n" + b"hint\n" * 250

# This makes a drawing that's too large for the output's buffer, so part of it is written at once.
# That only shows with `--thorough`, since a quick build's buffer is larger.
LARGE_SETUP = (
    "mkdir -p /a/b/c/d/e; create /x; create /y; append /x A; append /x B; append /y C; append /y D; "
    "link /x /m; link /x /n; link /x /o; link /x /a/m; link /x /a/n; link /x /a/o; link /x /a/p; "
    "link /x /a/q"
)


def run(words, source=subprocess.DEVNULL, sink=subprocess.PIPE):
    command = [os.environ["PROGRAM"], *words.split()]
    return subprocess.run(command, stdin=source, stdout=sink, stderr=subprocess.PIPE, timeout=20)


def run_on_answer(words, typed, output, output_mode="ab", input_mode="rb", offset=0):
    """Runs with `typed` in the answer's file, and returns the result and what `output` then holds.

    An output mode of "ab" is the shell's `>>`, and "r+b" is its `1<>`.
    """
    ANSWER.write_bytes(typed)
    with open(ANSWER, input_mode, buffering=0) as source, open(output, output_mode) as sink:
        source.seek(offset)
        result = run(words, source, sink)
    return result, Path(output).read_bytes()


def expect_same_replies(words, typed):
    """Checks that what's written to the answer's file, in any way, is what another file gets."""
    expected, replies = run_on_answer(words, typed, "other", "wb")
    for mode, contents in [("ab", typed + replies), ("r+b", replies + typed[len(replies) :])]:
        result, written = run_on_answer(words, typed, ANSWER, mode)
        assert (result.returncode, written) == (expected.returncode, contents), (words, typed, mode)


def expect_stop(result, case):
    assert result.returncode == 2 and b"the same file" in result.stderr, case


def check_each_way_to_open_the_file():
    """The input's end is only known if the file is unread, and is only open for reading."""
    ANSWER.touch()
    os.link(ANSWER, "hard link")
    os.symlink(ANSWER, "soft link")
    for game, typed, mode in itertools.product(GAMES, [SHORT, LONG], ["rb", "r+b"]):
        for offset in [0, len(b"a name\n"), len(typed)]:
            words, opening = f"{game} {SEED}", dict(input_mode=mode, offset=offset)
            result, replies = run_on_answer(words, typed, "other", "wb", **opening)
            assert result.returncode == 1 and replies.endswith(b"Not solved.\n"), (game, opening)

            for output in [ANSWER, "hard link", "soft link"]:
                case = (game, len(typed), opening, output)
                result, written = run_on_answer(words, typed, output, **opening)
                if (mode, offset) == ("rb", 0):
                    assert result.returncode == 1 and written == typed + replies, case
                else:
                    expect_stop(result, case)
                    assert (typed + replies).startswith(written), case


def check_a_large_puzzle():
    Path("set").write_text(f"explain {LARGE_SETUP} => truncate /x\n")
    result, written = run_on_answer("play set 1", b"truncate /x", ANSWER)
    assert result.returncode == 0 and written.endswith(b"\n\nRight! That's just what happened.\n")


def check_puzzles_of_every_size():
    """These run from the smallest to some that are larger than LARGE_SETUP's."""
    steps = LARGE_SETUP.split("; ") + [f"link /y /a/b/{name}" for name in "mnopq"]
    lines = [
        f"{game} {'; '.join(steps[:count])} => {'unlink /x' if count > 1 else 'create /z'}"
        for game in GAMES
        for count in range(len(steps) + 1)
    ]
    Path("set").write_text("\n".join(lines))
    keys = [line.partition(b":")[2] for line in run("key set").stdout.splitlines()]
    assert len(keys) == len(lines)
    for number, key in enumerate(keys, 1):
        for typed in [key, key + b"\n", b"", b"hint\n", b"check\n" * 400 + key]:
            expect_same_replies(f"play set {number}", typed)


def check_marks():
    """Marks aren't read as answers either, though those of a file named 1 begin with "1:"."""
    Path("set").write_text("explain => create /a\n")
    Path("1").write_text("1: create /a\n")
    for count in [0, 1, 500]:
        expect_same_replies(f"mark set {'1 ' * count} ans 1 ans", b"1: create /a\n")


def check_reads_from_partway():
    """However much of the file has been read, none of what's then written over it is typed."""
    Path("set").write_text("explain => create /a\n")
    question = run("play set 1").stdout.removesuffix(b"Not solved.\n")

    # The last of these starts in the drawing, so its first read has no empty line.
    for left in [1, 2, 3, 100, 1023, 1024, 1025, len(question) - question.index(b"BEFORE")]:
        result, written = run_on_answer("play set 1", b"", ANSWER, "wb", offset=len(question) - left)
        expect_stop(result, left)
        assert written == question, left


def check_streams():
    """A pipe gives back what's written to it, but a socket or a device doesn't."""
    os.mkfifo("pipe")
    with open("pipe", "r+b", buffering=0) as pipe:
        expect_stop(run(f"explain {SEED}", pipe, pipe), "pipe")

    ours, theirs = socket.socketpair()
    ours.sendall(LONG + b"append /u N\n")
    assert run(f"explain {SEED}", theirs, theirs).returncode == 0
    with open(os.devnull, "r+b") as device:
        assert run(f"explain {SEED}", device, device).returncode == 1


# A program that did read its replies would never stop.
resource.setrlimit(resource.RLIMIT_FSIZE, (500_000, 500_000))

check_each_way_to_open_the_file()
check_a_large_puzzle()
check_puzzles_of_every_size()
check_marks()
check_reads_from_partway()
check_streams()
