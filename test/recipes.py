#!/usr/bin/env python3
"""Runs README.md's recipes for consumers, just as they're written there."""
import os
import pathlib
import subprocess

PROGRAM = os.environ["PROGRAM"]
README = (pathlib.Path(__file__).parent.parent / "README.md").read_text()


def rowfeed(*arguments, script=""):
    return subprocess.run([PROGRAM, *arguments], input=script, check=True, capture_output=True, text=True).stdout


def recipe(heading):
    return README.split(heading)[1].split("```sh\n")[1].split("```")[0]


def paste(commands, setup):
    return subprocess.run(["sh", "-c", f"{setup}\n{commands}"], capture_output=True).returncode


REAL = 'rowfeed() { "$PROGRAM" "$@"; }'
START = recipe("**To start a consumer,**")
NOBODY = "trimmed through 0\n"

rowfeed("init", "fund")
rowfeed("run", "fund", script="".join(f"put m{number} x\n" for number in range(1000)))
rowfeed("decode", "fund")

# A limit on file size stands in for a full disk.
code = paste(START, f"{REAL}; ulimit -f 4")
assert rowfeed("consumers", "fund") == NOBODY
assert code == 3 and not os.path.exists("start.txt")

assert paste(START, REAL) == 0
assert pathlib.Path("start.txt").read_text() == rowfeed("snapshot", "fund")
assert rowfeed("consumers", "fund") == NOBODY + "payroll at 1000\n"
