#!/usr/bin/env python3
"""big_walk.py [PHOTOGRAPHS [KILOBYTES]]

Counts a large made-up walk, and compares each sighting with a model of the rules in README.md and
NOTES.md. The model's arithmetic is exact, and no setting has its default.
"""
import collections
import csv
import dataclasses
import datetime
import functools
import hashlib
import json
import os
import pathlib
import random
import re
import subprocess
import sys
import time
from fractions import Fraction

sys.dont_write_bytecode = True
sys.path.insert(0, str(pathlib.Path(__file__).parent.parent / "example"))
import pretend

PHOTOGRAPHS = int(sys.argv[1]) if len(sys.argv) > 1 else 600
KILOBYTES = int(sys.argv[2]) if len(sys.argv) > 2 else 200
SETTINGS = {"support_percent": 62, "max_pause_seconds": 14, "max_pictures": 4, "max_questions": 12}
LATITUDES = {"Church Lane": 51.252, "Long Meadow": 51.258, "Beech Wood": 51.262, "(off the path)": 52}

# What each name supports. The first four are the butterflies that are really there.
LINEAGES = {
    "Pieris rapae": ("Pieridae", "Pieris", "Pieris rapae"),
    "Pieris napi": ("Pieridae", "Pieris", "Pieris napi"),
    "Orange-tip": ("Pieridae", "Anthocharis", "Anthocharis cardamines"),
    "Aglais io": ("Nymphalidae", "Aglais", "Aglais io"),
    "small white": ("Pieridae", "Pieris", "Pieris rapae"),
    "Pieris napi sabellicae": ("Pieridae", "Pieris", "Pieris napi"),
    "Pieris mannii": ("Pieridae", "Pieris"),
    "Aglais": ("Nymphalidae", "Aglais"),
    "Pieridae": ("Pieridae",),
    "Silver Y": (),
}

# The walk goes on for days, past the end of one season and into a gap in another.
DAYS = [datetime.date(2026, 6, 15), datetime.date(2026, 6, 16), datetime.date(2026, 7, 1)]
LAST_DAYS = {"Anthocharis cardamines": DAYS[0], "Pieris napi": datetime.date(2026, 6, 30)}


# ## The model

@dataclasses.dataclass(order=True)
class Photo:
    taken: datetime.datetime
    file: str
    stretch: str
    detail: int
    replies: list  # each identifier's (name, score) pairs, or None if it declines


answers = []  # Each is a file and an expert's name, and the oldest is first.
own_answers = []  # Each is a file and a lineage, which is None if the walker is unsure.


class Sighting:
    def __init__(self, photos):
        self.photos = sorted(photos)
        self.day, self.stretch = self.photos[0].taken.date(), self.photos[0].stretch
        best_first = sorted(self.photos, key=lambda photo: -photo.detail)
        self.files = [photo.file for photo in best_first]
        self.angles = [photo.replies for photo in best_first]

    def __repr__(self):
        return repr(self.photos)

    @property
    def expert_name(self):
        return next((name for file, name in reversed(answers) if file in self.files), None)

    @property
    def own_lineage(self):
        return next((lineage for file, lineage in reversed(own_answers) if file in self.files), None)

    @functools.cached_property
    def consensus(self):
        """The lineage that the identifiers reach, and how many pictures that takes."""
        for count in range(1, min(len(self.angles), SETTINGS["max_pictures"]) + 1):
            best = best_lineage(self.angles[:count])
            if len(best) == 3:
                break
        return best, count

    def is_out_of_season(self):
        best = self.own_lineage or self.consensus[0]
        return len(best) == 3 and self.day > LAST_DAYS.get(best[2], datetime.date.max)

    def is_settled_by_walker(self):
        return bool(self.own_lineage) and not self.expert_name and not self.is_out_of_season()

    def name(self):
        best = self.own_lineage or self.consensus[0]
        allowed = best[:2] if self.is_out_of_season() else best
        return self.expert_name or (allowed[-1] if allowed else "Unidentified")

    def ease(self):
        """It's 3 if nobody needs to be asked, and the lowest is asked about first."""
        if self.expert_name or self.is_settled_by_walker():
            return 3
        return -1 if self.is_out_of_season() else len(self.consensus[0])


def support(scores, group):
    exact = [(LINEAGES[name], Fraction(str(score))) for name, score in scores]
    given = sum(score for lineage, score in exact if lineage[: len(group)] == group)
    return Fraction(given) / max(sum(score for _, score in exact), 1)


def best_lineage(angles):
    voters = [[scores for scores in replies if scores is not None] for replies in zip(*angles)]
    voters = [opinions for opinions in voters if opinions]
    groups = {lineage[:depth] for lineage in LINEAGES.values() for depth in (1, 2, 3)}
    enough = [
        group
        for group in groups
        if len(voters) >= 2
        and mean([mean([support(scores, group) for scores in opinions]) for opinions in voters])
        >= Fraction(SETTINGS["support_percent"], 100)
    ]
    return max(enough, key=len, default=())


def mean(numbers):
    return sum(numbers) / len(numbers)


# ## The walk

def make_reply(rng, truth):
    """It may be declined, empty or mistaken, and its scores may add up to more than 1."""
    if rng.random() < 0.15:
        return rng.choice([None, None, []])
    leader = truth if rng.random() < 0.85 else rng.choice(list(LINEAGES))
    others = [(rng.choice(list(LINEAGES)), rng.uniform(0, 0.3)) for _ in range(rng.randrange(4))]
    scores = [(name, round(score, 6)) for name, score in [(leader, rng.uniform(0.6, 1)), *others]]
    return rng.sample(scores, len(scores))


def make_walk(walk):
    """Returns its sightings, in time order."""
    rng, sightings = random.Random(7), []
    filler = rng.randbytes(KILOBYTES * 1000).replace(b"\xff", b"\xff\0")
    numbers = rng.sample(range(PHOTOGRAPHS), PHOTOGRAPHS)  # The file names are in no order.
    pause, taken = SETTINGS["max_pause_seconds"], datetime.datetime.min
    while numbers:
        day = DAYS[len(DAYS) * (PHOTOGRAPHS - len(numbers)) // PHOTOGRAPHS]
        taken = max(taken, datetime.datetime.combine(day, datetime.time(6)))
        stretch, truth = rng.choice(list(LATITUDES)), rng.choice(list(LINEAGES)[:4])
        files = [f"{numbers.pop()}.jpg" for _ in range(min(rng.randint(1, 8), len(numbers)))]
        angles = [[make_reply(rng, truth) for _ in pretend.IDENTIFIERS] for _ in files]
        photos = []

        # Each is a burst of its own. They're shot in any order, and the first angle is the sharpest.
        for rank in rng.sample(range(len(files)), len(files)):
            taken += datetime.timedelta(seconds=rng.choice([2, pause]))
            detail = filler + bytes(1000 * (8 - rank))
            jpeg = pretend.photograph(rng, taken, (LATITUDES[stretch], -0.31), angles[rank], detail)
            (walk / files[rank]).write_bytes(jpeg)
            size = len(jpeg) - jpeg.index(b"\xff\xda")
            photos.append(Photo(taken, files[rank], stretch, size, angles[rank]))

        sightings.append(Sighting(photos))
        taken += datetime.timedelta(seconds=pause - 1)
    return sightings


# ## The comparison

def fingerprints(walk):
    return {file: hashlib.sha256(file.read_bytes()).digest() for file in walk.glob("*.jpg")}


def rows(name, *columns):
    with open(walk / "results" / name, encoding="utf-8-sig") as file:
        return [tuple(row[column] for column in columns) for row in csv.DictReader(file)]


def run(command, *arguments):
    return subprocess.run([os.environ["PROGRAM"], command, walk, *arguments], stdout=subprocess.PIPE, text=True)


def run_and_compare(command, *arguments):
    start = time.monotonic()
    done = run(command, *arguments)
    done.check_returncode()
    print(f"{command}: {len(sightings)} sightings in {time.monotonic() - start:.1f} s")

    listed = rows("sightings.csv", "date", "stretch", "name", "photographs")
    for row, seen in zip(listed, sightings, strict=True):
        assert row == (str(seen.day), seen.stretch, seen.name(), " | ".join(seen.files)), (row, seen)

    is_own = [row == ("the walker's own answer",) for row in rows("sightings.csv", "basis")]
    assert is_own == [seen.is_settled_by_walker() for seen in sightings]

    counts = collections.Counter((seen.stretch, seen.name()) for seen in sightings)
    struck_out = sum(counts.pop((stretch, "Not a butterfly"), 0) for stretch in LATITUDES)
    assert re.findall(r"Total +(\d+)", done.stdout) == [str(len(sightings) - struck_out)]
    assert re.findall(r"Not butterflies: (\d+)", done.stdout) == ([str(struck_out)] if struck_out else [])
    expected = sorted((stretch, name, str(count)) for (stretch, name), count in counts.items())
    assert sorted(rows("counts.csv", "stretch", "name", "count")) == expected, expected

    hard = sorted((seen for seen in sightings if seen.ease() < 3), key=Sighting.ease)
    asked = re.findall("<h2>(.*)</h2>", (walk / "results/questions.html").read_text())
    assert asked == [seen.files[0] for seen in hard[: SETTINGS["max_questions"]]], asked

    sections = (walk / "results/sightings.html").read_text().split("<section>")[1:]
    shown = [re.findall("<figcaption>(.*)<br>", section) for section in sections]
    assert shown == [[photo.file for photo in seen.photos] for seen in sightings]

    unnamed = [seen for seen in sightings if not seen.expert_name and not seen.own_lineage]
    sent.update(file for seen in unnamed for file in seen.files[: seen.consensus[1]])
    expected_calls = len(sent) * len(pretend.IDENTIFIERS)
    assert len(calls) == expected_calls, (len(calls), expected_calls)


def correct(command, files, old, new):
    """Returns the sightings, with those in `old` replaced by one for each list of photos in `new`."""
    earlier_calls = len(calls)
    assert run(command, *files).stdout and len(calls) == earlier_calls
    kept = [seen for seen in sightings if seen not in old]
    return sorted(kept + [Sighting(photos) for photos in new], key=lambda seen: seen.photos[0])


def answer_as_walker(file, name):
    lineages = LINEAGES | {"not a butterfly": ("Not a butterfly",), "unsure": None}
    own_answers.append((file, lineages[name]))
    run_and_compare("answer", file, name)


walk, settings = pathlib.Path("walk"), pathlib.Path("setup/settings.json")
walk.mkdir()
sightings, sent = make_walk(walk), set()
originals = fingerprints(walk)
assert {seen.ease() for seen in sightings} == {-1, 0, 1, 2, 3}, "the walk has every kind of sighting"

with pretend.identifiers(settings.parent) as calls:
    settings.write_text(json.dumps(json.loads(settings.read_text()) | SETTINGS))
    run_and_compare("count")
    run_and_compare("count")

    # An expert confirms one sighting from its worst picture, which leaves the others as they were.
    confirmed = min(sightings, key=Sighting.ease)
    answers.append((confirmed.files[-1], confirmed.consensus[0][-1]))
    run_and_compare("answer", confirmed.files[-1], confirmed.expert_name, "--by", "Ann")

    # Another is struck out.
    moth = max((seen for seen in sightings if seen is not confirmed), key=lambda seen: len(seen.files))
    answers.append((moth.files[0], "Not a butterfly"))
    run_and_compare("answer", moth.files[0], "not a butterfly", "--by", "Ann")

    # The walker names those two as well, and changes their mind about the first and last hard ones.
    hard = [seen for seen in sightings if seen.ease() < 3]
    answer_as_walker(confirmed.files[0], "Aglais io")
    answer_as_walker(moth.files[-1], "Orange-tip")
    for seen in [hard[0], hard[-1]]:
        for at, name in enumerate(["Pieridae", "not a butterfly", "small white", "unsure", "Orange-tip"]):
            answer_as_walker(seen.files[at % len(seen.files)], name)
    assert hard[0].is_settled_by_walker() and hard[-1].is_out_of_season()

    # The expert's two are split, and then others are joined and split at random.
    rng, history = random.Random(8), []
    for step in range(8):
        history.append(sightings)
        if step >= 2 and step % 2 == 0:
            one = rng.choice([seen for seen in sightings if seen.name() != "Not a butterfly"])
            other = rng.choice([
                seen for seen in sightings
                if seen is not one and seen.day == one.day and seen.name() != "Not a butterfly"
            ])
            files = [one.photos[0].file, other.photos[0].file]
            sightings = correct("join", files, [one, other], [one.photos + other.photos])
        else:
            long = [seen for seen in sightings if len(seen.photos) > 1]
            whole = next((seen for seen in [moth, confirmed] if seen in long), None) or rng.choice(long)
            at = rng.randrange(1, len(whole.photos))
            sightings = correct("split", [whole.photos[at].file], [whole], [whole.photos[:at], whole.photos[at:]])
        run_and_compare("count")

    while history:
        sightings = history.pop()
        run_and_compare("undo")

assert fingerprints(walk) == originals
