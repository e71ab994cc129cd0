#!/usr/bin/env python3
"""Kills real writers and following decoders at random moments, while a consumer reads the feed.
In the last rounds it also acknowledges what it has read, and trims are started and killed."""
import json
import os
import random
import subprocess
import time

PROGRAM = os.environ["PROGRAM"]
rng = random.Random(1)


def rowfeed(*arguments):
    return subprocess.run([PROGRAM, *arguments], check=True, capture_output=True, text=True).stdout


def edits(number):
    """The (key, value) pairs that transaction `number` puts, or deletes if the value is None."""
    own = random.Random(number)
    pairs = [("count", str(number))]
    for _ in range(4):
        value = None if own.random() < 0.2 else f"{number}:" + "x" * own.randrange(900)
        pairs.append((f"m{own.randrange(30)}", value))
    return pairs


def script(number):
    lines = ["begin", "put junk " + "j" * 700, "delete m1", "rollback", "begin"]
    lines += [f"delete {key}" if value is None else f"put {key} {value}" for key, value in edits(number)]
    return "\n".join(lines + [f"move m{number % 30}", "tidy", "commit", ""])


def committed():
    return int(rowfeed("status", "db").split()[2])


table = {}
seen = 0
mark = "0" * 16


def consume():
    """Every transaction changes the row "count", so each has to be in the feed exactly once."""
    global seen, mark
    for line in rowfeed("feed", "db", "--after", str(seen), "--mark", mark).splitlines():
        transaction = json.loads(line)
        seen += 1
        mark = transaction["mark"]
        assert transaction["transaction"] == seen, (transaction["transaction"], seen)
        before = dict(table)
        for key, value in edits(seen):
            if value is None:
                table.pop(key, None)
            else:
                table[key] = value
        expected = [(key, before.get(key), table.get(key)) for key in sorted({*before, *table})]
        found = [(each["key"], each["before"], each["after"]) for each in transaction["changes"]]
        assert found == [row for row in expected if row[1] != row[2]], seen


def trim():
    """It's asked to discard all that's decoded, and only the consumer holds it back."""
    assert rowfeed("ack", "db", "consumer", str(seen), mark) == f"consumer at {seen}\n"
    decoded = rowfeed("snapshot", "db").split()[1]
    trimmer = subprocess.Popen([PROGRAM, "trim", "db", decoded], stdout=subprocess.DEVNULL)
    time.sleep(rng.uniform(0, 0.02))
    trimmer.kill()
    assert trimmer.wait() in (0, -9)
    assert rowfeed("snapshot", "db", "--as-of", str(seen)) == f"through {seen} mark {mark}\n" + rows()


def rows():
    return "".join(f"{key} {table[key]}\n" for key in sorted(table))


rowfeed("init", "db", "--page-size", "256", "--segment-size", "4096")
for round_number in range(60):
    first = committed() + 1
    with open("script", "w") as file:
        file.writelines(script(number) for number in range(first, first + 300))

    with open("script") as statements, open("printed", "w") as printed:
        writer = subprocess.Popen([PROGRAM, "run", "db"], stdin=statements, stdout=printed)
    decoder = subprocess.Popen([PROGRAM, "decode", "db", "--follow"], stdout=subprocess.DEVNULL)
    try:
        for process in rng.sample([writer, decoder], 2):
            time.sleep(rng.uniform(0, 0.08))
            consume()
            if round_number >= 40:
                trim()
            process.kill()
    finally:
        writer.kill()
        decoder.kill()

    assert writer.wait() in (0, -9) and decoder.wait() == -9
    with open("printed") as printed:
        assert committed() >= first - 1 + printed.read().count("committed")

rowfeed("decode", "db")
consume()
assert seen == committed() > 0
assert rowfeed("scan", "db") == rows()
rowfeed("ack", "db", "consumer", str(seen), mark)
assert rowfeed("trim", "db", str(seen)) == f"trimmed through {seen}\n"
