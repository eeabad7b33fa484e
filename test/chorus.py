#!/usr/bin/env python3
"""Runs $PROGRAM on a day-long chorus of 50,000 sounds with known differences planted in it.

Three birds sing over each other, each in its own pitch range. The program has to find exactly the
planted groups, names and differences, whichever file comes first.
"""
import collections
import csv
import os
import random
import subprocess

TREE = "bird\n" + "".join(f"  family {n}\n    common {n}\n    rare {n}\n" for n in range(3))
KINDS = ["", "missed", "confusion", "specificity", "grouping", "timing"]


def marks(kind, at, band):
    """Returns each listener's (start, end, source) for one sound, and the name they agree on."""
    name, family = f"common {band}", f"family {band}"
    other, agreed = {
        "": ([(at + 0.1, at + 3.1, name)], name),
        "missed": ([], None),
        "confusion": ([(at, at + 3, f"rare {band}")], family),
        "specificity": ([(at, at + 3, family)], family),
        "grouping": ([(at + n * 0.7, at + n * 0.7 + 0.2, name) for n in range(5)], name),
        "timing": ([(at + 1, at + 4, name)], name),
    }[kind]
    return [[(at, at + 3, name)], other], agreed


def run(table, first, second):
    command = [os.environ["PROGRAM"], "tree", first, second, "--csv", table]
    output = subprocess.run(command, check=True, capture_output=True, text=True).stdout
    return list(csv.DictReader(output.splitlines()))


def found_groups(first, second):
    agreed = {row["group"]: row["source"] for row in run("agreed", first, second)}
    members = collections.defaultdict(list)
    for row in run("groups", first, second):
        members[row["group"], row["differences"]].append((row["listener"], int(row["line"])))
    return sorted((sorted(lines), kind, agreed.get(n)) for (n, kind), lines in members.items())


rng = random.Random(1)
files = {"ann": ["start,end,low,high,source"], "ben": ["start,end,low,high,source"]}
planted = []
for sound in rng.sample(range(50_000), 50_000):
    kind, band = rng.choice(KINDS), sound % 3
    sides, agreed = marks(kind, sound // 3 * 5 + rng.random(), band)
    rng.shuffle(sides)
    lines = []
    for listener, side in zip(files, sides):
        for start, end, source in side:
            files[listener].append(f"{start},{end},{band * 3000},{band * 3000 + 3000},{source}")
            lines.append((listener, len(files[listener])))
    planted.append((sorted(lines), kind, agreed))

for name, text in [("tree", TREE)] + [(name, "\n".join(rows)) for name, rows in files.items()]:
    with open(name, "w") as file:
        file.write(text)

assert found_groups("ann", "ben") == sorted(planted)
assert found_groups("ben", "ann") == sorted(planted)

counts = collections.Counter(kind for _, kind, _ in planted)
confused = sum(int(row["sounds"]) for row in run("confusions", "ann", "ben"))
assert confused == counts["confusion"] + counts["specificity"]

stretches = run("stretches", "ann", "ben")
assert sum(int(row["doubts"]) for row in stretches) == counts["missed"] + counts["confusion"]
assert all(float(row["end"]) - float(row["start"]) <= 30 for row in stretches)
