"""A pretend camera and pretend identifiers, for the demo and the test scripts."""
import contextlib
import http.server
import json
import pathlib
import shutil
import struct
import threading

IDENTIFIERS = ["alpha", "beta", "gamma"]
COLUMNS, ROWS = 48, 32  # The picture is made of flat blocks of 8 by 8 pixels.


def segment(marker, body):
    return bytes([0xFF, marker]) + struct.pack(">H", len(body) + 2) + body


def exif(taken, latitude, longitude):
    def directory(*entries):
        return struct.pack(">H", len(entries)) + b"".join(entries) + bytes(4)

    def entry(tag, kind, count, value):
        return struct.pack(">HHII", tag, kind, count, value)

    def side(tag, letter):
        return entry(tag, 2, 2, ord(letter) << 24)

    def degrees(angle):
        return struct.pack(">6I", round(abs(angle) * 1e6), 1_000_000, 0, 1, 0, 1)

    return (
        b"Exif\0\0MM\0*\0\0\0\x08"
        + directory(entry(0x8769, 4, 1, 38), entry(0x8825, 4, 1, 76))
        + directory(entry(0x9003, 2, 20, 56))
        + f"{taken:%Y:%m:%d %H:%M:%S}\0".encode()
        + directory(
            side(1, "NS"[latitude < 0]), entry(2, 5, 3, 130),
            side(3, "EW"[longitude < 0]), entry(4, 5, 3, 154),
        )
        + degrees(latitude)
        + degrees(longitude)
    )


def drawing(rng):
    """Returns the segments of a gray butterfly on grass that's different each time."""
    bits, previous = "", 0
    for row in range(ROWS):
        for column in range(COLUMNS):
            x, y = abs(column - 23.5), row - 15
            is_wing = (x - 9) ** 2 + (y + 4) ** 2 < 64 or (x - 6) ** 2 + (y - 7) ** 2 < 30
            is_dark = (x < 1 and -6 < y < 10) or (x - 11) ** 2 + (y + 5) ** 2 < 4
            level = -110 if is_dark else 110 if is_wing else rng.randrange(-60, -30)
            step, previous = level - previous, level
            size = abs(step).bit_length()
            value = f"{step if step > 0 else step + (1 << size) - 1:0{size}b}" if size else ""
            bits += f"{size:04b}{value}0"
    bits += "1" * (-len(bits) % 8)
    return (
        segment(0xDB, bytes([0] + [8] * 64))
        + segment(0xC0, struct.pack(">BHH", 8, ROWS * 8, COLUMNS * 8) + b"\1\1\x11\0")
        + segment(0xC4, bytes([0x00, 0, 0, 0, 12] + [0] * 12 + list(range(12))))
        + segment(0xC4, bytes([0x10, 1] + [0] * 15 + [0]))
        + segment(0xDA, b"\1\1\0\0\x3f\0")
        + int(bits, 2).to_bytes(len(bits) // 8, "big").replace(b"\xff", b"\xff\0")
    )


def photograph(rng, taken, place, sights, filler=b""):
    """`sights` has what each identifier will say, and goes in the file's comment.

    Each is a name, a list of (name, score) pairs, or None to decline the picture.
    """
    comment = segment(0xFE, json.dumps(sights).encode())
    metadata = segment(0xE1, exif(taken, *place))
    return b"\xff\xd8" + comment + metadata + drawing(rng) + filler + b"\xff\xd9"


class Identifier(http.server.BaseHTTPRequestHandler):
    protocol_version = "HTTP/1.1"

    def do_POST(self):
        jpeg = self.rfile.read(int(self.headers["content-length"]))
        sights = json.loads(jpeg[6 : 4 + int.from_bytes(jpeg[4:6], "big")])
        sight = sights[IDENTIFIERS.index(self.path[1:])]
        scores = [(sight, 0.9)] if isinstance(sight, str) else sight or []
        self.server.calls.append(self.path)
        candidates = [{"name": name, "score": score} for name, score in scores]
        body = json.dumps({"candidates": candidates}).encode()
        self.send_response(422 if sight is None else 200)
        if sight is None:
            self.send_header("connection", "close")  # The client drops it after a refused upload.
        self.send_header("content-length", len(body))
        self.end_headers()
        self.wfile.write(body)

    def log_message(self, *_):
        pass


@contextlib.contextmanager
def identifiers(setup, handler=Identifier):
    """Runs the identifiers, and makes a setup folder for them. Yields the list of their calls."""
    with http.server.ThreadingHTTPServer(("127.0.0.1", 0), handler) as server:
        server.calls = []
        shutil.copytree(pathlib.Path(__file__).parent / "setup", setup, dirs_exist_ok=True)
        settings = json.loads((setup / "settings.json").read_text())
        for service in settings["identifiers"]:
            service["url"] = f"http://127.0.0.1:{server.server_port}/{service['name']}"
        (setup / "settings.json").write_text(json.dumps(settings, indent=2))

        threading.Thread(target=server.serve_forever, daemon=True).start()
        try:
            yield server.calls
        finally:
            server.shutdown()
