#!/usr/bin/env python3
"""Updates a million members in 1,000 transactions, and reads that in portions of 1,000 changes."""
import os
import subprocess
import zlib

PROGRAM = os.environ["PROGRAM"]


def rowfeed(*arguments, script=b""):
    return subprocess.run([PROGRAM, *arguments], input=script, check=True, stdout=subprocess.PIPE).stdout


def transaction(members, filler):
    return b"begin\n" + b"".join(b"put m%d %s\n" % (member, filler * 150) for member in members) + b"commit\n"


def processor_time():
    """Unlike the time on the clock, this hardly depends on what else the machine is doing."""
    return os.times().children_user + os.times().children_system


rowfeed("init", "db")
rowfeed("run", "db", script=transaction(range(1_000_000), b"x"))
rowfeed("decode", "db")
_, number, _, mark = rowfeed("snapshot", "db").partition(b"\n")[0].split()
rowfeed("run", "db", script=b"".join(transaction(range(first, 1_000_000, 1000), b"y") for first in range(1000)))
rowfeed("decode", "db")

began = processor_time()
whole = zlib.crc32(rowfeed("feed", "db", "--after", number, "--mark", mark))
time_for_whole = processor_time() - began

# They take about 5 times as long, which is mostly for starting the program.
deadline = processor_time() + 30 * time_for_whole
portions = checksum = 0
while portion := rowfeed("feed", "db", "--after", number, "--mark", mark, "--limit", "1000"):
    number, mark = portion[: portion.index(b",")].split(b":")[1], portion[-19:-3]
    portions, checksum = portions + 1, zlib.crc32(portion, checksum)
    assert processor_time() < deadline, f"only {portions} portions in 30 times one feed's time"

assert (portions, checksum) == (1000, whole)
