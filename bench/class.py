#!/usr/bin/env python3
"""Times a large class's `explain` sessions.

    bench/class.py record PROGRAM FOLDER [COUNT [FIRST_SEED]]
    bench/class.py time PROGRAM FOLDER

In each session a student makes one to six legal but mistaken calls, asks for the nudge and the full
hint after each, and then follows the hints to the end. `record` saves what they typed and were
told. `time` pipes each session to a process of its own, and fails if any reply has changed.
"""
import os
import pty
import random
import re
import subprocess
import sys
import time
from pathlib import Path
from string import ascii_lowercase, ascii_uppercase

PROMPT = b"\n> "
CALL_COUNTS = [3, 7, 4, 8, 5, 7, 6, 8]


def command(program, seed, calls):
    return [program, "explain", "--seed", str(seed), "--calls", str(calls)]


def run(arguments, typed):
    return subprocess.run(arguments, input=typed, stdout=subprocess.PIPE).stdout


class Student:
    def __init__(self, arguments, seed):
        self.rng, self.typed = random.Random(seed), []
        self.hidden = run(arguments, b"answer").decode().split("were: ")[1].strip().split("; ")
        self.keyboard, terminal = pty.openpty()
        self.process = subprocess.Popen(arguments, stdin=terminal, stdout=subprocess.PIPE)
        os.close(terminal)
        self.read_reply()

    def read_reply(self):
        reply = b""
        while not reply.endswith(PROMPT) and (chunk := self.process.stdout.read1()):
            reply += chunk
        self.is_done = b"Right!" in reply
        return reply.decode()

    def say(self, line):
        """Lines that only serve to find a legal mistake aren't recorded."""
        os.write(self.keyboard, line.encode() + b"\n")
        reply = self.read_reply()
        if line != "mine" and not reply.startswith("Nothing changed"):
            self.typed.append(line)
        return reply

    def hint(self):
        self.say("hint")
        return re.search(r"Try: (.*)", self.say("hint"))[1]

    def paths(self):
        """Returns the paths that are in use on the student's volume, and some new ones."""
        entries = {}
        for line in self.say("mine").splitlines():
            if found := re.search(r"directory, inode (\d)", line[:47]):
                names = entries[found[1]] = []
            elif found := re.search(r"([a-z]) -> inode (\d)", line[:47]):
                names.append(found.groups())
        old, new = [("", "0")], []
        for path, inode in old:
            if inode in entries:
                new.append(f"{path}/{self.rng.choice(ascii_lowercase)}")
                old += [(f"{path}/{name}", child) for name, child in entries[inode]]
        return [path or "/" for path, _ in old], new

    def mistake(self):
        """Returns a call that may or may not be legal."""
        choice = self.rng.choice
        old, new = self.paths()
        operands = dict(create=[new], mkdir=[new], append=[old, ascii_uppercase], truncate=[old])
        operands.update(link=[old, new], unlink=[old], rmdir=[old], rename=[old, new])
        kind = choice(["wrong order", "wrong operand", "stray"])
        verb, *words = choice(self.hidden).split()
        if kind == "wrong operand":
            at = self.rng.randrange(len(words))
            words[at] = choice(operands[verb][at])
        elif kind == "stray":
            verb = choice(list(operands))
            words = [choice(each) for each in operands[verb]]
        return " ".join([verb, *words])

    def play(self):
        right, mistakes_left = self.hidden[0], self.rng.randint(1, 6)
        while mistakes_left and not self.is_done:
            call = self.mistake()
            if call != right and not self.say(call).startswith("Nothing changed"):
                mistakes_left -= 1
                right = None if self.is_done else self.hint()
        while not self.is_done:
            self.say(right)
            right = None if self.is_done else self.hint()
        self.process.communicate()
        os.close(self.keyboard)
        return "".join(line + "\n" for line in self.typed).encode()


def record(program, folder, count=2000, first_seed=0):
    Path(folder).mkdir(parents=True)
    for seed in range(int(first_seed), int(first_seed) + int(count)):
        calls = CALL_COUNTS[seed % len(CALL_COUNTS)]
        arguments = command(program, seed, calls)
        typed = Student(arguments, seed).play()
        Path(folder, f"{seed}-{calls}.in").write_bytes(typed)
        Path(folder, f"{seed}-{calls}.out").write_bytes(run(arguments, typed))


def replay(program, folder):
    times = []
    for path in sorted(Path(folder).glob("*.in")):
        arguments, typed = command(program, *path.stem.split("-")), path.read_bytes()
        start = time.perf_counter()
        replies = run(arguments, typed)
        times.append(time.perf_counter() - start)
        assert replies == path.with_suffix(".out").read_bytes(), f"{path} got other replies"
    times.sort()
    median, slowest = 1000 * times[len(times) // 2], 1000 * times[-1]
    print(f"{len(times)} sessions in {sum(times):.2f} s")
    print(f"the median took {median:.2f} ms, and the slowest {slowest:.1f} ms")


{"record": record, "time": replay}[sys.argv[1]](*sys.argv[2:])
