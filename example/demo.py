"""python3 example/demo.py PROGRAM FOLDER

Makes up a walk in FOLDER, and counts it with pretend identifiers.
"""
import datetime
import pathlib
import random
import subprocess
import sys

import pretend

# Each sighting has its minute and, for each photograph, what the three identifiers see.
SIGHTINGS = [
    (2, [["Peacock", "Aglais io", "Inachis io"]] * 4),
    (9, [["Small White", "Small White", "Green-veined White"]] * 3),
    (22, [["Meadow Brown"] * 3] * 6),
    (25, [["Meadow Brown", "Meadow Brown", "Gatekeeper"], ["Meadow Brown"] * 3]),
    (31, [["Orange-tip"] * 3] * 2),
    (38, [["Common Blue", "Holly Blue", "Polyommatus icarus"]]),
    (52, [["Brimstone"] * 3] * 3),
]

program, folder = sys.argv[1], pathlib.Path(sys.argv[2])
walk = folder / "walk"
walk.mkdir(parents=True, exist_ok=True)
rng, number = random.Random(1), 0
for minute, photographs in SIGHTINGS:
    for index, sights in enumerate(photographs):
        number += 1
        taken = datetime.datetime(2026, 7, 18, 10, minute, 2 * index)
        place = (51.25 + 0.014 * minute / 60, -0.31)
        (walk / f"IMG_{number:04}.JPG").write_bytes(pretend.photograph(rng, taken, place, sights))

with pretend.identifiers(folder / "setup"):
    sys.exit(subprocess.run([program, "count", walk, "--setup", folder / "setup"]).returncode)
