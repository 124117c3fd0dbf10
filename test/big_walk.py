#!/usr/bin/env python3
"""big_walk.py [PHOTOGRAPHS [KILOBYTES]]

Counts a large made-up walk, and compares the result with a model of the rules in README.md.
"""
import collections
import csv
import datetime
import fractions
import hashlib
import os
import pathlib
import random
import subprocess
import sys
import time

sys.dont_write_bytecode = True
sys.path.insert(0, str(pathlib.Path(__file__).parent.parent / "example"))
import pretend

PHOTOGRAPHS = int(sys.argv[1]) if len(sys.argv) > 1 else 600
KILOBYTES = int(sys.argv[2]) if len(sys.argv) > 2 else 200
LATITUDES = {"Church Lane": 51.252, "Long Meadow": 51.258, "Beech Wood": 51.262, "(off the path)": 52}
LINEAGES = [
    ("Pieridae", "Pieris", "Pieris rapae"),
    ("Pieridae", "Pieris", "Pieris napi"),
    ("Pieridae", "Anthocharis", "Anthocharis cardamines"),
    ("Nymphalidae", "Aglais", "Aglais io"),
    ("Nymphalidae", "Aglais"),
]
OUT_OF_SEASON = "Anthocharis cardamines"  # in July


def expected_name(angles):
    """Each angle has a lineage from each identifier, which it gives a score of 0.9."""
    for count in range(1, min(len(angles), 3) + 1):
        opinions = [lineage for angle in angles[:count] for lineage in angle]
        enough = [
            lineage[:depth]
            for lineage in opinions
            for depth in range(1, len(lineage) + 1)
            if fractions.Fraction(9, 10) * sum(lineage[depth - 1] in other for other in opinions)
            >= fractions.Fraction(7, 10) * len(opinions)
        ]
        best = max(enough, key=len, default=("Unidentified",))
        if len(best) == 3:
            break
    return (best[1] if best[-1] == OUT_OF_SEASON else best[-1]), count


def make_walk(walk):
    """Returns the expected counts, and the number of calls that they should take."""
    rng, taken = random.Random(7), datetime.datetime(2026, 7, 18, 6)
    filler = rng.randbytes(KILOBYTES * 1000).replace(b"\xff", b"\xff\0")
    numbers = rng.sample(range(PHOTOGRAPHS), PHOTOGRAPHS)  # The file names are in no order.
    counts, calls = collections.Counter(), 0
    while numbers:
        stretch, truth = rng.choice(list(LATITUDES)), rng.choice(LINEAGES)
        angles = [
            [truth if rng.random() < 0.8 else rng.choice(LINEAGES) for _ in pretend.IDENTIFIERS]
            for _ in range(min(rng.randint(1, 8), len(numbers)))
        ]

        # Each is a burst of its own. They're shot in any order, and the first angle is the sharpest.
        for rank in rng.sample(range(len(angles)), len(angles)):
            taken += datetime.timedelta(seconds=rng.choice([2, 10]))
            sights = [lineage[-1] for lineage in angles[rank]]
            detail = filler + bytes(1000 * (8 - rank))
            jpeg = pretend.photograph(rng, taken, (LATITUDES[stretch], -0.31), sights, detail)
            (walk / f"{numbers.pop()}.jpg").write_bytes(jpeg)

        taken += datetime.timedelta(seconds=9)
        name, pictures = expected_name(angles)
        counts[stretch, name] += 1
        calls += pictures * len(pretend.IDENTIFIERS)
    return counts, calls


def fingerprints(walk):
    return {file: hashlib.sha256(file.read_bytes()).digest() for file in walk.glob("*.jpg")}


walk = pathlib.Path("walk")
walk.mkdir()
expected_counts, expected_calls = make_walk(walk)
originals = fingerprints(walk)

with pretend.identifiers(pathlib.Path("setup")) as calls:
    for run in ["first", "second"]:
        start = time.monotonic()
        subprocess.run([os.environ["PROGRAM"], "count", walk], check=True, stdout=subprocess.DEVNULL)
        print(f"{run} run: {expected_counts.total()} sightings in {time.monotonic() - start:.1f} s")

        with open(walk / "results/counts.csv", encoding="utf-8-sig") as file:
            counts = [((row["stretch"], row["name"]), int(row["count"])) for row in csv.DictReader(file)]
        assert sorted(counts) == sorted(expected_counts.items()), (counts, expected_counts)
        assert len(calls) == expected_calls, (len(calls), expected_calls)

assert (walk / "results/questions.html").read_text().count("<h2>") == 3
assert fingerprints(walk) == originals
