#!/usr/bin/env python3
"""Gives the built program, $PROGRAM, each kind of file. It only marks the ordinary ones."""
import os
import pty
import socket
import subprocess
from pathlib import Path

SET = b"explain => create /a\n"
ANSWER = b"1: create /a\n"
RIGHT, UNREADABLE = "1 of 1\n  1 right", "can't be read"


def run(*arguments, **options):
    command = [os.environ["PROGRAM"], *arguments]
    result = subprocess.run(command, capture_output=True, timeout=20, **options)
    assert result.stderr == b"", result.stderr
    return result.returncode, result.stdout.decode()


def expect(name, report, **options):
    """Marks a file between two others, which have to be marked as usual."""
    marks = f"ann.txt: {RIGHT}\n{name}: {report}\nbo.txt: {RIGHT}\n"
    code = 2 if report == UNREADABLE else 0
    assert run("mark", "set", "ann.txt", name, "bo.txt", **options) == (code, marks), name


Path("set").write_bytes(SET)
Path("ann.txt").write_bytes(ANSWER)
Path("bo.txt").write_bytes(ANSWER)

os.mkdir("folder")
os.mkfifo("pipe")
os.mkfifo("fed pipe")
os.write(os.open("fed pipe", os.O_RDWR), ANSWER)
socket.socket(socket.AF_UNIX).bind("socket")
terminal = os.ttyname(pty.openpty()[1])

# A symbolic link is judged by what it leads to.
for at, name in enumerate(
    ["ann.txt", os.devnull, "/dev/zero", terminal, "folder", "socket", "missing", "pipe", "fed pipe"]
):
    os.symlink(name, f"link {at}")
    os.symlink(f"link {at}", f"link to link {at}")
    for given in [name, f"link {at}", f"link to link {at}"]:
        expect(given, RIGHT if name == "ann.txt" else UNREADABLE)

# So is a descriptor's name, such as the shell passes for <(...).
source, sink = os.pipe()
os.write(sink, ANSWER)
os.close(sink)
for descriptor, report in [(source, UNREADABLE), (os.open("ann.txt", os.O_RDONLY), RIGHT)]:
    expect(f"/dev/fd/{descriptor}", report, pass_fds=[descriptor])
    expect("/dev/stdin", report, stdin=descriptor)

# A set may be a pipe.
for contents in [SET, SET.decode().encode("utf-16")]:
    assert run("mark", "/dev/stdin", "ann.txt", input=contents) == (0, f"ann.txt: {RIGHT}\n")
