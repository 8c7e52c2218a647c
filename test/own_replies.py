#!/usr/bin/env python3
"""However a file is given to the built program, $PROGRAM, its replies are never read as input."""
import itertools
import os
import resource
import socket
import subprocess
from pathlib import Path

# This is long enough for the program to ask where it comes from.
TYPED = b"a name\n" + b"hint\n" * 200

# A program that did read them would never stop.
resource.setrlimit(resource.RLIMIT_FSIZE, (500_000, 500_000))


def run(game, source, sink):
    command = [os.environ["PROGRAM"], game, "--seed", "3", "--calls", "1"]
    return subprocess.run(command, stdin=source, stdout=sink, stderr=subprocess.PIPE, timeout=20)


def run_on_files(game, mode, offset, output):
    Path("typed").write_bytes(TYPED)
    Path("other").write_bytes(TYPED)
    with open("typed", mode, buffering=0) as source, open(output, "ab") as sink:
        source.seek(offset)
        result = run(game, source, sink)
    return result, Path(output).read_bytes()


Path("typed").touch()
os.link("typed", "hard link")
os.symlink("typed", "soft link")
for case in itertools.product(["explain", "predict"], ["rb", "r+b"], [0, 7, len(TYPED)]):
    result, replies = run_on_files(*case, "other")
    assert result.returncode == 1 and replies.endswith(b"Not solved.\n"), case

    # It can only tell where the input ends if the file is unread, and is only open for reading.
    for output in ["typed", "hard link", "soft link"]:
        result, written = run_on_files(*case, output)
        if case[1:] == ("rb", 0):
            assert result.returncode == 1 and written == replies, (case, output)
        else:
            assert result.returncode == 2 and b"the same file" in result.stderr, (case, output)
            assert replies.startswith(written), (case, output)

# A socket or a device can be both input and output, since what's written isn't read back.
ours, theirs = socket.socketpair()
ours.sendall(TYPED + b"append /u N\n")
assert run("explain", theirs, theirs).returncode == 0
with open(os.devnull, "r+b") as device:
    assert run("explain", device, device).returncode == 1

# This puzzle's drawing is too large for the output's buffer, so part of it is written at once.
SETUP = (
    "mkdir -p /a/b/c/d/e; create /x; create /y; append /x A; append /x B; append /y C; append /y D; "
    "link /x /m; link /x /n; link /x /o; link /x /a/m; link /x /a/n; link /x /a/o; link /x /a/p; "
    "link /x /a/q"
)


def shell(line):
    return subprocess.run(line, shell=True, capture_output=True, timeout=20)


Path("set").write_text(f"explain {SETUP} => truncate /x\n")
Path("ans").write_text("truncate /x")
assert shell('"$PROGRAM" play set 1 < ans >> ans').returncode == 0
assert Path("ans").read_text().endswith("\n\nRight! That's just what happened.\n")
