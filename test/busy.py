#!/usr/bin/env python3
"""Reads and decodes while the note of the last commit is rewritten, as by the fastest of writers."""
import os
import subprocess

PROGRAM = os.environ["PROGRAM"]

subprocess.run([PROGRAM, "init", "db"], check=True)
subprocess.run([PROGRAM, "run", "db"], input=b"put a 1\n", stdout=subprocess.DEVNULL, check=True)
note = os.open("db/store/last_commit", os.O_RDWR)
contents = os.read(note, 100)

for command, expected in [("scan", b"a 1\n"), ("decode", b"decoded through 1\n")] * 250:
    reader = subprocess.Popen([PROGRAM, command, "db"], stdout=subprocess.PIPE)
    while reader.poll() is None:
        os.pwrite(note, contents, 0)
    assert (reader.returncode, reader.communicate()[0]) == (0, expected)
