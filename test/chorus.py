#!/usr/bin/env python3
"""Runs $PROGRAM on two day-long choruses of 50,000 sounds, with known differences planted in them.

Three birds sing over each other: first each in its own pitch range, and then all in the same one.
The program has to find exactly the planted groups, names and differences, whichever file comes
first. With a verdict on every label, it has to give back each song that wasn't rejected, once.
With --accept, the confusions that agree on an accepted name have to be final, and no others.
"""
import collections
import csv
import os
import random
import subprocess

TREE = "bird\n" + "".join(f"  family {n}\n    common {n}\n    rare {n}\n" for n in range(3))
KINDS = ["", "missed", "confusion", "specificity", "grouping", "timing"]

# Each bird sings once in a bar of five seconds. `lines` has each label's listener and line.
Sound = collections.namedtuple("Sound", "bar at lines kind agreed")


def marks(kind, at, bird):
    """Returns each listener's (start, end, source) for one sound, and the name they agree on."""
    name, family = f"common {bird}", f"family {bird}"
    other, agreed = {
        "": ([(at + 0.1, at + 3.1, name)], name),
        "missed": ([], None),
        "confusion": ([(at, at + 3, f"rare {bird}")], family),
        "specificity": ([(at, at + 3, family)], family),
        "grouping": ([(at + n * 0.7, at + n * 0.7 + 0.2, name) for n in range(5)], name),
        "timing": ([(at + 1, at + 4, name)], name),
    }[kind]
    return [[(at, at + 3, name)], other], agreed


def plant(shares_pitch):
    """Writes the three files, and returns the sounds that are in them."""
    rng = random.Random(1)
    files = {"ann": ["start,end,low,high,source"], "ben": ["start,end,low,high,source"]}
    sounds = []
    for sound in rng.sample(range(50_000), 50_000):
        bar, bird = divmod(sound, 3)
        kind, at = rng.choice(KINDS), bar * 5 + rng.random()
        sides, agreed = marks(kind, at, bird)
        if shares_pitch and kind == "missed":
            # The listeners take turns by bar. Two birds' lone songs on much the same patch, one
            # from each listener, would be a confusion.
            if bar % 2:
                sides.reverse()
        else:
            rng.shuffle(sides)
        low = 0 if shares_pitch else bird * 3000
        lines = []
        for listener, side in zip(files, sides):
            for start, end, source in side:
                files[listener].append(f"{start},{end},{low},{low + 3000},{source}")
                lines.append((listener, len(files[listener])))
        sounds.append(Sound(bar, at, lines, kind, agreed))

    for name, text in [("tree", TREE)] + [(name, "\n".join(rows)) for name, rows in files.items()]:
        with open(name, "w") as file:
            file.write(text)
    return sounds


def join_missed_to_confusions(sounds):
    """In one pitch range, a song that one listener missed joins the nearest confusion over it."""
    confusions = collections.defaultdict(list)
    for n, sound in enumerate(sounds):
        if sound.kind == "confusion":
            confusions[sound.bar].append(n)

    groups = dict(enumerate(sounds))
    for n, sound in enumerate(sounds):
        if sound.kind == "missed" and confusions[sound.bar]:
            offset, nearest = min((abs(sounds[m].at - sound.at), m) for m in confusions[sound.bar])
            home = groups[nearest]
            timing = ", timing" if offset > 0.25 or "timing" in home.kind else ""
            groups[nearest] = home._replace(
                lines=home.lines + sound.lines, kind="confusion, grouping" + timing, agreed="bird"
            )
            del groups[n]
    return list(groups.values())


def run(table, first, second, *options):
    command = [os.environ["PROGRAM"], "tree", first, second, "--csv", table, *options]
    output = subprocess.run(command, check=True, capture_output=True, text=True).stdout
    return list(csv.DictReader(output.splitlines()))


def found_groups(first, second):
    agreed = {row["group"]: row["source"] for row in run("agreed", first, second)}
    members = collections.defaultdict(list)
    for row in run("groups", first, second):
        members[row["group"], row["differences"]].append((row["listener"], int(row["line"])))
    return sorted((sorted(lines), kind, agreed.get(n)) for (n, kind), lines in members.items())


def check_verdicts(sounds):
    """Rejects every tenth sound, and says that each of the others is the rare bird of family 0."""
    sound_at = {place: n for n, sound in enumerate(sounds) for place in sound.lines}
    labels = run("groups", "ann", "ben")
    kept = set()
    for row in labels:
        is_kept = sound_at[row["listener"], int(row["line"])] % 10 > 0
        row["verdict"] = "rare 0" if is_kept else "no"
        if is_kept:
            kept.add(int(row["group"]))
    with open("heard", "w") as file:
        writer = csv.DictWriter(file, labels[0].keys())
        writer.writeheader()
        writer.writerows(labels)

    sheet = run("doubts", "ann", "ben", "--verdicts", "heard")
    assert [row["verdict"] for row in sheet] == [
        "yes" if row["verdict"] == row["source"] else row["verdict"] for row in labels
    ]
    assert run("stretches", "ann", "ben", "--verdicts", "heard") == []

    final = run("final", "ann", "ben", "--verdicts", "heard")
    assert [int(row["group"]) for row in final] == sorted(kept)
    assert {(row["source"], row["basis"]) for row in final} == {("rare 0", "verdict")}
    assert run("final", "ben", "ann", "--verdicts", "heard") == final


def check_accepted(groups):
    """Accepts two of the three families, and then every bird."""
    for names in [["family 0", "family 2"], ["bird"]]:
        options = [word for name in names for word in ["--accept", name]]
        good = [
            group.agreed
            for group in groups
            if group.agreed
            and ("confusion" not in group.kind or group.agreed in names or "bird" in names)
        ]
        final = run("final", "ann", "ben", *options)
        assert sorted(row["source"] for row in final) == sorted(good)

        stretches = run("stretches", "ann", "ben", *options)
        assert sum(int(row["doubts"]) for row in stretches) == len(groups) - len(good)


for shares_pitch in [False, True]:
    sounds = plant(shares_pitch)
    groups = join_missed_to_confusions(sounds) if shares_pitch else sounds
    planted = sorted((sorted(group.lines), group.kind, group.agreed) for group in groups)
    assert found_groups("ann", "ben") == planted
    assert found_groups("ben", "ann") == planted

    # Each song that joined a confusion adds a pair of names to it.
    counts = collections.Counter(group.kind.split(",")[0] for group in groups)
    confused = sum(int(row["sounds"]) for row in run("confusions", "ann", "ben"))
    assert confused == counts["confusion"] + counts["specificity"] + len(sounds) - len(groups)

    stretches = run("stretches", "ann", "ben")
    assert sum(int(row["doubts"]) for row in stretches) == counts["missed"] + counts["confusion"]
    assert all(float(row["end"]) - float(row["start"]) <= 30 for row in stretches)

    check_accepted(groups)

    # In separate pitch ranges, each group is one song.
    if not shares_pitch:
        check_verdicts(sounds)
