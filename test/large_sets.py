#!/usr/bin/env python3
"""Gives the built program, $PROGRAM, a long set, a large class, and files that are meant to stop it."""
import os
import subprocess
from pathlib import Path


def run(*arguments):
    result = subprocess.run([os.environ["PROGRAM"], *arguments], capture_output=True, timeout=50)
    assert result.stderr == b"", result.stderr
    return result.returncode, result.stdout.decode()


def totals(marks):
    return [line for line in marks.splitlines() if not line.startswith(" ")]


games = ["explain", "predict"]
lines = [f"{games[n // 8 % 2]} --seed {n} --calls {n % 8 + 1}" for n in range(2000)]
lines.append("explain " + "mkdir /a; rmdir /a; " * 100_000 + "=> create /a")
Path("long").write_text("\n".join(lines))
Path("key").write_text(run("key", "long")[1])
code, marks = run("mark", "long", "key")
assert code == 0 and totals(marks) == ["key: 2001 of 2001"]
assert run("print", "long")[1].count(" of 2001\n") == 2001

Path("set").write_text("explain => create /a\npredict => create /a\n")
Path("good").write_text("1: create /a\n")
GOOD = "good: 1 of 2\n  1 right\n  2 no answer\n"
assert run("mark", "set", *["good"] * 5000) == (0, GOOD * 5000)

MANY = 200_000
for contents, total in [
    (b"1:" + b"mkdir /q; rmdir /q;" * MANY + b"create /a", 1),
    (b"1:" + b"mkdir /q; rmdir /q;" * MANY, 0),
    (b"2:" + b"0 0;" * MANY + b"00 c0; 24 01 01; 44 61 01", 1),
    (b"1: mkdir " + b"/a" * MANY, 0),
    (b"1: mkdir -p " + b"/a" * MANY, 0),
    (b"1:" + b"mkdir -p q;rmdir q;" * MANY + b"create /a", 1),
    (b"1: rmdir /a\n" * MANY + b"1: create /a", 1),
    (b"x\n" * MANY, 0),
    (b"1: rmdir /a\r" * MANY + b"1: create /a", 1),
    (("1: ;\r\n" * MANY + "1:\xa0create /a").encode("utf-16"), 1),
    (b"\xfe\xff" + b"\xd8" * MANY + b"\0", 0),
    (b"1:" + b"\xff\0" * MANY, 0),
]:
    Path("odd").write_bytes(contents)
    code, marks = run("mark", "set", "odd", "good")
    assert code == 0 and totals(marks)[0] == f"odd: {total} of 2" and marks.endswith(GOOD)

# The limit is on the whole file, however it's split into lines.
LIMIT = 4_000_000
for start, filler, end in [
    (b"1: create /a", b" ", b""),
    (b"1: create /a", b";", b"\r\n"),
    (b"\xef\xbb\xbf1: create /a", b"\n", b""),
    (b"#", b"\xff", b"\n1: create /a"),
]:
    for name, size in [("full", LIMIT), ("over", LIMIT + 1)]:
        Path(name).write_bytes(start.ljust(size - len(end), filler) + end)
    marks = "over: can't be read\n" + GOOD.replace("good", "full")
    assert run("mark", "set", "over", "full") == (2, marks)

# In UTF-16 it's still on the file's own bytes, though this text would take more as UTF-8.
for encoding in ["utf-16-le", "utf-16-be"]:
    full = "\ufeff1: create /a\n#".ljust(LIMIT // 2, "\u20ac").encode(encoding)
    Path("full").write_bytes(full)
    Path("over").write_bytes(full + b"#")
    assert run("mark", "set", "over", "full") == (2, marks)
