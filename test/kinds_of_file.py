#!/usr/bin/env python3
"""Gives the built program, $PROGRAM, students' files that aren't ordinary files."""
import os
import subprocess
from pathlib import Path

SET = b"explain => create /a\n"
ANSWER = b"1: create /a\n"
RIGHT, UNREADABLE = "1 of 1\n  1 right", "can't be read"


def run(*arguments, **options):
    command = [os.environ["PROGRAM"], *arguments]
    result = subprocess.run(command, capture_output=True, timeout=20, **options)
    assert result.stderr == b"", result.stderr
    return result.returncode, result.stdout.decode()


def expect(name, report, **options):
    """Marks a file between two others, which have to be marked as usual."""
    marks = f"ann.txt: {RIGHT}\n{name}: {report}\nbo.txt: {RIGHT}\n"
    code = 2 if report == UNREADABLE else 0
    assert run("mark", "set", "ann.txt", name, "bo.txt", **options) == (code, marks), name


Path("set").write_bytes(SET)
Path("ann.txt").write_bytes(ANSWER)
Path("bo.txt").write_bytes(ANSWER)

os.mkfifo("pipe")
expect("pipe", UNREADABLE)
