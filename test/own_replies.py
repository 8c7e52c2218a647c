#!/usr/bin/env python3
"""However a file is given to the built program, $PROGRAM, its replies are never read as input."""
import itertools
import os
import resource
import socket
import subprocess
from pathlib import Path

# This is long enough for the program to ask where it comes from.
TYPED = b"a name\n" + b"hint\n" * 250

# A program that did read them would never stop.
resource.setrlimit(resource.RLIMIT_FSIZE, (500_000, 500_000))


def run(game, source, sink):
    command = [os.environ["PROGRAM"], game, "--seed", "3", "--calls", "1"]
    return subprocess.run(command, stdin=source, stdout=sink, stderr=subprocess.PIPE, timeout=20)


def run_on_files(game, mode, offset, output):
    Path("typed").write_bytes(TYPED)
    Path("other").write_bytes(TYPED)
    with open("typed", mode, buffering=0) as source, open(output, "ab") as sink:
        source.seek(offset)
        result = run(game, source, sink)
    return result, Path(output).read_bytes()


Path("typed").touch()
os.link("typed", "hard link")
os.symlink("typed", "soft link")
for case in itertools.product(["explain", "predict"], ["rb", "r+b"], [0, 7, len(TYPED)]):
    result, replies = run_on_files(*case, "other")
    assert result.returncode == 1 and replies.endswith(b"Not solved.\n"), case

    # It can only tell where the input ends if the file is unread, and is only open for reading.
    for output in ["typed", "hard link", "soft link"]:
        result, written = run_on_files(*case, output)
        if case[1:] == ("rb", 0):
            assert result.returncode == 1 and written == replies, (case, output)
        else:
            assert result.returncode == 2 and b"the same file" in result.stderr, (case, output)
            assert replies.startswith(written), (case, output)

# A socket or a device can be both input and output, since what's written isn't read back.
ours, theirs = socket.socketpair()
ours.sendall(TYPED + b"append /u N\n")
assert run("explain", theirs, theirs).returncode == 0
with open(os.devnull, "r+b") as device:
    assert run("explain", device, device).returncode == 1

# This puzzle's drawing is too large for the output's buffer, so part of it is written at once. That
# only shows with `--thorough`, since a quick build's buffer is larger.
SETUP = (
    "mkdir -p /a/b/c/d/e; create /x; create /y; append /x A; append /x B; append /y C; append /y D; "
    "link /x /m; link /x /n; link /x /o; link /x /a/m; link /x /a/n; link /x /a/o; link /x /a/p; "
    "link /x /a/q"
)


def shell(line):
    return subprocess.run(line, shell=True, capture_output=True, timeout=20)


Path("set").write_text(f"explain {SETUP} => truncate /x\n")
Path("ans").write_text("truncate /x")
assert shell('"$PROGRAM" play set 1 < ans >> ans').returncode == 0
assert Path("ans").read_text().endswith("\n\nRight! That's just what happened.\n")


def expect_same_replies(words, typed):
    """Checks that what's written to the answer's file, in any way, is what another file gets."""
    Path("ans").write_bytes(typed)
    expected = shell(f'"$PROGRAM" {words}')
    replies = expected.stdout
    for redirection, contents in [
        (">> ans", typed + replies),
        ("1<> ans", replies + typed[len(replies) :]),
    ]:
        Path("ans").write_bytes(typed)
        result = shell(f'exec "$PROGRAM" {words} {redirection}')
        case = (words, typed[:30], redirection)
        assert result.returncode == expected.returncode, case
        assert Path("ans").read_bytes() == contents, case


# These puzzles run from the smallest to some that are larger than that one.
steps = SETUP.split("; ") + [f"link /y /a/b/{name}" for name in "mnopq"]
lines = [
    f"{game} {'; '.join(steps[:count])} => {'unlink /x' if count > 1 else 'create /z'}"
    for game in ["explain", "predict"]
    for count in range(len(steps) + 1)
]
Path("set").write_text("\n".join(lines))
for number, line in enumerate(shell('"$PROGRAM" key set').stdout.splitlines(), 1):
    key = line.partition(b":")[2]
    for typed in [key, key + b"\n", b"", b"hint\n", b"check\n" * 400 + key]:
        expect_same_replies(f"play set {number} < ans", typed)
assert number == len(lines)

# Marks aren't read as answers either, though those of a file named 1 begin with "1:".
Path("set").write_text("explain => create /a\n")
Path("1").write_text("1: create /a\n")
for count in [0, 1, 500]:
    expect_same_replies(f"mark set {'1 ' * count} ans 1 ans", b"1: create /a\n")

# However much of the file has been read, none of what's then written over it is taken as typed.
size = len(shell('"$PROGRAM" play set 1 < /dev/null').stdout) - len(b"Not solved.\n")
for left in [1, 2, 3, 100, 1023, 1024, 1025]:
    with open("ans", "wb") as sink, open("ans", "rb", buffering=0) as source:
        source.seek(size - left)
        command = [os.environ["PROGRAM"], "play", "set", "1"]
        result = subprocess.run(command, stdin=source, stdout=sink, stderr=subprocess.PIPE, timeout=20)
    assert result.returncode == 2 and b"the same file" in result.stderr, left

# Unlike a socket, a pipe gives back what's written to it.
os.mkfifo("pipe")
result = shell('exec "$PROGRAM" play set 1 <> pipe >&0')
assert result.returncode == 2 and b"the same file" in result.stderr
