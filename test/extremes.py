#!/usr/bin/env python3
"""Makes each input very large in turn, to catch work that grows much faster than its input."""
import datetime
import json
import os
import pathlib
import random
import subprocess
import sys
import time

sys.dont_write_bytecode = True
sys.path.insert(0, str(pathlib.Path(__file__).parent.parent / "example"))
import pretend

MAX_SECONDS = 60  # Each walk takes a second or two.


def count(name, sightings=1, photographs_each=3, species=2, failing_runs=0):
    """The identifiers give every species the same score, so each sighting is counted as their genus.

    Before that, every picture fails in each of `failing_runs`.
    """
    names = [f"species{number}" for number in range(species)]
    body = json.dumps({"candidates": [{"name": f"Pieris {each}", "score": 0.5} for each in names]})

    class Undecided(pretend.Identifier):
        def do_POST(self):
            self.rfile.read(int(self.headers["content-length"]))
            self.wfile.write(f"HTTP/1.1 {status}\r\ncontent-length: {len(body)}\r\n\r\n{body}".encode())

    walk, setup, rng = pathlib.Path(name, "walk"), pathlib.Path(name, "setup"), random.Random(1)
    walk.mkdir(parents=True)
    for minute in range(sightings):
        taken = datetime.datetime(2026, 7, 18) + datetime.timedelta(minutes=minute)
        for shot in range(photographs_each):
            (walk / f"{minute}-{shot}.jpg").write_bytes(pretend.photograph(rng, taken, (51.252, -0.31), []))

    with pretend.identifiers(setup, Undecided):
        rows = "".join(f"Pieridae,Pieris,{each},01-01..12-31\n" for each in names)
        (setup / "species.csv").write_text("family,genus,species,season\n" + rows)
        start = time.monotonic()
        command = [os.environ["PROGRAM"], "count", walk, "--setup", setup]
        status = "500 Internal Server Error"
        for run in range(failing_runs):
            failed = subprocess.run(command, capture_output=True, text=True, timeout=MAX_SECONDS)
            named = len(pretend.IDENTIFIERS) * 5 if run > 0 else 0
            assert (failed.returncode, failed.stderr.count(".jpg")) == (1, named), failed.stderr

        status = "200 OK"
        subprocess.run(command, check=True, stdout=subprocess.DEVNULL, timeout=MAX_SECONDS)
        print(f"{name}: {time.monotonic() - start:.1f} s")

    counts = (walk / "results/counts.csv").read_text(encoding="utf-8-sig").splitlines()[1:]
    assert counts == [f"Church Lane,Pieris,,genus,{sightings}"], counts


count("many sightings", sightings=300)
count("many failures", sightings=300, failing_runs=2)
count("one long burst", photographs_each=2000)
count("long replies", sightings=5, species=5000)
