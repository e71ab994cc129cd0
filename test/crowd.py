#!/usr/bin/env python3
"""Makes 500 commits while 32 workers call `get` over and over."""
import os
import subprocess
import threading
from concurrent.futures import ThreadPoolExecutor

PROGRAM = os.environ["PROGRAM"]
WORKERS = 32
VALUE = "x" * 150


def rowfeed(*arguments, script=""):
    """The commits take a second or two. The limit leaves room for a slow and busy machine."""
    done = subprocess.run([PROGRAM, *arguments], input=script, capture_output=True, text=True, timeout=30)
    assert (done.returncode, done.stderr) == (0, ""), done
    return done.stdout


rowfeed("init", "db")
rowfeed("run", "db", script="begin\n" + "".join(f"put m{n} {VALUE}\n" for n in range(20000)) + "commit\n")
rowfeed("decode", "db")

started = threading.Barrier(WORKERS + 1, timeout=60)
finished = threading.Event()


def work():
    started.wait()
    while not finished.is_set():
        assert rowfeed("get", "db", "m1") == VALUE + "\n"


with ThreadPoolExecutor(WORKERS) as pool:
    workers = [pool.submit(work) for _ in range(WORKERS)]
    try:
        started.wait()
        finished.wait(0.5)  # So that their calls overlap.
        printed = rowfeed("run", "db", script="".join(f"put k {n}\n" for n in range(500)))
    finally:
        finished.set()

assert printed == "".join(f"committed {n}\n" for n in range(2, 502))
for worker in workers:
    worker.result()
