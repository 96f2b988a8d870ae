#!/usr/bin/env python3
# Replaces an order with an album of 50 pictures of 2 MB each, over a line of a steady speed.
#
#     slow/slow_line.py PROGRAM MEGABITS_PER_SECOND
#
# It takes 6 minutes at 3 Mbit/s, and 36 at 0.5, which is the slowest line that has to work.
import http.server
import json
import os
import pathlib
import struct
import subprocess
import sys
import tempfile
import threading
import time

sys.dont_write_bytecode = True
sys.path.insert(0, str(pathlib.Path(__file__).resolve().parent.parent / "sample"))
import printer

PROGRAM, BYTES_PER_SECOND = os.path.abspath(sys.argv[1]), float(sys.argv[2]) * 10**6 / 8


class SlowLine:
    def __init__(self, stream):
        self.stream, self.readline, self.close = stream, stream.readline, stream.close

    def read(self, size):
        started, body = time.monotonic(), bytearray()
        while piece := self.stream.read(min(size - len(body), 16384)):
            body += piece
            time.sleep(max(started + len(body) / BYTES_PER_SECOND - time.monotonic(), 0))
        return body


class Handler(printer.Handler):
    def setup(self):
        super().setup()
        self.rfile = SlowLine(self.rfile)


def order(url, photos):
    header = b"\x89PNG\r\n\x1a\n" + struct.pack(">I4sIIBBBBB", 13, b"IHDR", 1000, 700, 8, 2, 0, 0, 0)
    for n in range(photos):
        pathlib.Path(f"photos/{n}.png").write_bytes(header + os.urandom(2 * 10**6))
    pathlib.Path("chapters/album.txt").write_text("Look." + "".join(f"\n\n[[show p{n}]]" for n in range(photos)))
    pathlib.Path("memoir.json").write_text(json.dumps({
        "id": "album", "title": "A Life in Pictures", "author": "Ruth Hale", "branches": [],
        "chapters": [{"id": "album", "title": "The Album", "readers": "everyone"}],
        "photos": [{"id": f"p{n}", "file": f"{n}.png", "readers": "everyone"} for n in range(photos)],
        "households": [{"id": "ann", "name": "Ann", "branches": [], "copies": 2, "address": ["12 Elm Street"]}],
    }))

    started = time.monotonic()
    settings = {**os.environ, "PRINTER_URL": url, "PRINTER_TOKEN": "placeholder-token"}
    subprocess.run([PROGRAM, "order"], env=settings, check=True)
    print(f"{photos} pictures: {time.monotonic() - started:.0f} s")


server = http.server.HTTPServer(("127.0.0.1", 0), Handler)
threading.Thread(target=server.serve_forever, daemon=True).start()
with tempfile.TemporaryDirectory() as folder:
    os.chdir(folder)
    os.mkdir("chapters")
    os.mkdir("photos")
    for photos in [0, 50]:
        order(f"http://127.0.0.1:{server.server_port}", photos)

assert [(placed["status"], placed["job"]["copies"]) for placed in printer.orders.values()] == [
    ("canceled", 2), ("queued", 2),
]
