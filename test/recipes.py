#!/usr/bin/env python3
"""Runs README.md's recipes for consumers, just as they're written there."""
import itertools
import os
import pathlib
import subprocess

import readme

PROGRAM = os.environ["PROGRAM"]


def rowfeed(*arguments, script=""):
    return subprocess.run([PROGRAM, *arguments], input=script, check=True, capture_output=True, text=True).stdout


def paste(commands, setup):
    return subprocess.run(["sh", "-c", f"{setup}\n{commands}"], capture_output=True).returncode


REAL = 'rowfeed() { "$PROGRAM" "$@"; }'
START = readme.example("**To start a consumer,**")
NOBODY = "trimmed through 0\n"

rowfeed("init", "fund")
rowfeed("run", "fund", script="".join(f"put m{number} x\n" for number in range(1000)))
rowfeed("decode", "fund")

# The call numbered $broken prints only the first half of its answer, and fails.
FAULTY = """
rowfeed() {
  echo rowfeed >> steps
  [ "$(grep -c rowfeed steps)" -eq "$broken" ] || { "$PROGRAM" "$@"; return; }
  [ "$1" = ack ] || "$PROGRAM" "$@" > answer
  head -c "$(($(wc -c < answer) / 2))" answer
  echo failed >> steps
  return 3
}
load() { echo load >> steps; }
"""

# Whichever call of any recipe fails, nothing comes after it, and the recipe fails too.
recipes = readme.recipes_in("Consuming the feed")
assert len(recipes) >= 2
for commands in recipes:
    for broken in itertools.count(1):
        for name in ["steps", "answer"]:
            pathlib.Path(name).write_text("")
        code = paste(commands, f"broken={broken}{FAULTY}")
        steps = pathlib.Path("steps").read_text().split()
        if "failed" not in steps:
            assert code == 0 and broken > 1, commands
            break
        assert code == 3 and steps[-1] == "failed", (steps, commands)

rowfeed("forget", "fund", "payroll")
os.remove("start.txt")

# A limit on file size stands in for a full disk.
code = paste(START, f"{REAL}; ulimit -f 4")
assert rowfeed("consumers", "fund") == NOBODY
assert code == 3 and not os.path.exists("start.txt")

assert paste(START, REAL) == 0
assert pathlib.Path("start.txt").read_text() == rowfeed("snapshot", "fund")
assert rowfeed("consumers", "fund") == NOBODY + "payroll at 1000\n"
