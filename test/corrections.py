#!/usr/bin/env python3
"""corrections.py [PHOTOGRAPHS]

Corrects a walk with the built program: one whose files have odd names, and then very large ones.
"""
import datetime
import hashlib
import html.parser
import json
import os
import pathlib
import random
import subprocess
import sys
import time
import urllib.parse

sys.dont_write_bytecode = True
EXAMPLE = pathlib.Path(__file__).parent.parent / "example"
sys.path.insert(0, str(EXAMPLE))
import pretend

PHOTOGRAPHS = int(sys.argv[1]) if len(sys.argv) > 1 else 3000
MAX_SECONDS = 60  # Each command takes about a second.
START = datetime.datetime(2026, 7, 18)
ODD_NAMES = [
    b"-x.jpg", b"white #2 100%.JPG", b"a b/c?d=%41.jpg", b"<i>\"&'.jpg", b"http:\\x.jpg",
    b"two\nlines.jpg", "é🦋.jpg".encode(), b"caf\xe9/\xff.jpg", b" ..;/x .jpg",
]


def shoot(walk, names):
    """They're two seconds apart, so they make one sighting."""
    drawing = pretend.drawing(random.Random(1))
    for number, name in enumerate(names):
        taken = START + datetime.timedelta(seconds=2 * number)
        metadata = pretend.segment(0xE1, pretend.exif(taken, 51.252, -0.31))
        (walk / name).parent.mkdir(parents=True, exist_ok=True)
        (walk / name).write_bytes(b"\xff\xd8" + metadata + drawing + b"%d\xff\xd9" % number)


def run(command, walk, *photos, options=()):
    """No identifier is asked, so the counts are unfinished."""
    start = time.monotonic()
    options = [*options, "--setup", EXAMPLE / "setup"] + (["--within", "0s"] if command == "count" else [])
    done = subprocess.run(
        [os.environ["PROGRAM"], command, *options, "--", walk, *photos],
        capture_output=True,
        timeout=MAX_SECONDS,
    )
    assert done.returncode == 1 and b"skipped" not in done.stderr, done
    return time.monotonic() - start


def shown(walk):
    """Follows the page's addresses as a browser would, and returns each sighting's files."""
    page, sightings = (walk / "results/sightings.html").absolute(), []

    class Reader(html.parser.HTMLParser):
        def handle_starttag(self, tag, attributes):
            if tag == "section":
                sightings.append([])
            elif tag == "a":
                self.link = dict(attributes)["href"]
            elif tag == "img":
                assert dict(attributes)["src"] == self.link
                address = urllib.parse.urlsplit(urllib.parse.urljoin(page.as_uri(), self.link))
                file = pathlib.Path(os.fsdecode(urllib.parse.unquote_to_bytes(address.path)))
                assert file.is_file(), self.link
                sightings[-1].append(str(file.relative_to(walk.absolute())))

    Reader().feed(page.read_text(encoding="utf-8"))
    return sightings


def digest_of(file):
    jpeg = file.read_bytes()
    return hashlib.sha256(jpeg[jpeg.index(b"\xff\xda") : -2]).hexdigest()


def odd_names():
    walk, moved = pathlib.Path("odd"), pathlib.Path("moved #1")
    names = [os.fsdecode(name) for name in ODD_NAMES]
    shoot(walk, names)
    for name in names[1:]:
        run("split", walk, name)
    run("join", walk, names[0], names[-2])
    walk.rename(moved)
    assert shown(moved) == [[names[0], names[-2]], *([name] for name in names[1:-2]), [names[-1]]]

    run("undo", moved)
    assert shown(moved) == [[name] for name in names]


def very_large():
    """One long sighting is split at every photograph, and every second one is joined to the first."""
    walk, names = pathlib.Path("large"), [f"{number}.jpg" for number in range(PHOTOGRAPHS)]
    shoot(walk, names)
    print(f"count: {run('count', walk):.1f} s")

    # Giving thousands of commands would take too long, so they're written as an older folder has them.
    pictures = [{"file": name, "digest": digest_of(walk / name)} for name in names]
    splits = [{"split": picture} for picture in pictures[1:-1]]
    joins = [{"join": [picture, pictures[0]]} for picture in pictures[2:-2:2]]
    (walk / "results/corrections.json").write_text(json.dumps({"all": splits + joins}))

    print(f"split: {run('split', walk, names[-1]):.1f} s")
    print(f"join: {run('join', walk, names[0], names[-2]):.1f} s")
    assert shown(walk) == [names[::2], *([name] for name in names[1::2])]

    print(f"undo: {run('undo', walk):.1f} s")
    assert len(shown(walk)) == PHOTOGRAPHS // 2 + 2


def halved():
    """One long sighting is halved again and again, and then loses every second photograph."""
    walk, names = pathlib.Path("halved"), [f"{number}.jpg" for number in range(PHOTOGRAPHS)]
    shoot(walk, names)
    middle = PHOTOGRAPHS // 2
    print(f"first split: {run('split', walk, names[middle]):.1f} s")
    print(f"unsure: {run('answer', walk, names[0], 'unsure', options=['--by', 'Ann']):.1f} s")

    # The rest of the splits are written as the program saved that one.
    file, digests = walk / "results/corrections.json", [digest_of(walk / name) for name in names]
    splits, parts = [], [(0, PHOTOGRAPHS)]
    for start, end in parts:
        if end - start >= 4:
            at = (start + end) // 2
            taken = START + datetime.timedelta(seconds=2 * at)
            splits.append({"split_by_sides": {
                "picture": {"file": names[at], "digest": digests[at]},
                "taken": f"{taken.isoformat()}.000Z",
                "earlier": digests[start:at],
                "later": digests[at:end],
            }})
            parts += [(start, at), (at, end)]
    assert json.loads(file.read_text()) == {"all": splits[:1]}
    file.write_text(json.dumps({"all": splits}))

    for name in names[::2]:
        (walk / name).unlink()
    print(f"{len(splits)} splits: {run('count', walk):.1f} s")
    left = [(start, end) for start, end in sorted(parts) if end - start < 4]
    assert shown(walk) == [names[start | 1 : end : 2] for start, end in left]


odd_names()
very_large()
halved()
