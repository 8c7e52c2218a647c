#!/usr/bin/env python3
"""Plays the built program, $PROGRAM, at a terminal, as students who go astray and then follow hints."""
import os
import pty
import random
import re
import subprocess
import time

PROGRAM = os.environ["PROGRAM"]
PROMPT = b"\n> "
MAX_WAIT_SECONDS = 2.0

slowest_reply = 0.0


class Game:
    def __init__(self, mode, seed, calls):
        self.keyboard, terminal = pty.openpty()
        self.process = subprocess.Popen(
            [PROGRAM, mode, "--seed", str(seed), "--calls", str(calls)],
            stdin=terminal,
            stdout=subprocess.PIPE,
        )
        os.close(terminal)
        self.reply = self.read_reply()

    def read_reply(self):
        global slowest_reply
        start, reply = time.monotonic(), b""
        while not reply.endswith(PROMPT) and (chunk := self.process.stdout.read1()):
            reply += chunk
        slowest_reply = max(slowest_reply, time.monotonic() - start)
        return reply.decode()

    def say(self, line):
        os.write(self.keyboard, line.encode() + b"\n")
        self.reply = self.read_reply()
        return self.reply

    def is_solved(self):
        return "Right!" in self.reply

    def follow_hints(self):
        """Returns how many steps it took."""
        steps = 0
        while not self.is_solved():
            self.say("hint")
            step = re.search(r"Try: (.*)", self.say("hint"))[1]
            assert not self.say(step).startswith("Nothing changed"), self.reply
            steps += 1
            assert steps <= 100, "the hints are going round in circles"
        assert self.process.wait() == 0
        self.process.stdout.close()
        os.close(self.keyboard)
        return steps


def stray_call(rng, names):
    """Returns a call that may or may not be legal."""

    def path():
        return "".join("/" + rng.choice(names) for _ in range(rng.randint(1, 2)))

    verb = rng.choice("create mkdir append truncate link unlink rmdir rename".split())
    second = {"append": "Q", "link": path(), "rename": path()}.get(verb, "")
    return f"{verb} {path()} {second}"


for seed in range(25):
    for calls in range(1, 9):
        game = Game("explain", seed, calls)
        assert f"It takes {calls} call" in game.reply
        assert game.follow_hints() == calls

        rng, game = random.Random(seed), Game("explain", seed, calls)
        names = re.findall(r"([a-z]) -> inode", game.reply) + ["a"]
        for _ in range(rng.randrange(60)):
            if not game.is_solved():
                game.say(stray_call(rng, names))
        game.follow_hints()

        Game("predict", seed, calls).follow_hints()

print(f"the slowest reply took {slowest_reply:.3f} s")
assert slowest_reply < MAX_WAIT_SECONDS
