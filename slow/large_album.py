#!/usr/bin/env python3
# Takes 20 households and 50 pictures of 2 MB each through every command of the built program, and
# checks that none of them holds 2 GB of memory.
# Run it in an empty folder, with the program's path in PROGRAM, a free port in PORT and that port's
# http address in URL, as for a script in test/.
import base64
import json
import os
import pathlib
import random
import resource
import shutil
import struct
import sys
import zlib

sys.dont_write_bytecode = True
sys.path.insert(0, str(pathlib.Path(__file__).resolve().parent.parent / "test"))
from harness import memoir, start_printer

HOUSEHOLDS, PHOTOS, WIDTH, HEIGHT = 20, 50, 1000, 700


def measured(*arguments):
    output = memoir(*arguments)
    peak = resource.getrusage(resource.RUSAGE_CHILDREN).ru_maxrss * (1 if sys.platform == "darwin" else 1024)
    print(f"  {peak // 10**6} MB at most so far")
    assert peak < 2 * 10**9
    return output


def chunk(kind, data):
    return struct.pack(">I", len(data)) + kind + data + struct.pack(">I", zlib.crc32(kind + data))


def take_pictures(seed):
    noise = random.Random(seed)
    for n in range(PHOTOS):
        rows = b"".join(b"\0" + noise.randbytes(WIDTH * 3) for _ in range(HEIGHT))
        pathlib.Path(f"photos/{n}.png").write_bytes(
            b"\x89PNG\r\n\x1a\n" + chunk(b"IHDR", struct.pack(">IIBBBBB", WIDTH, HEIGHT, 8, 2, 0, 0, 0))
            + chunk(b"IDAT", zlib.compress(rows, 0)) + chunk(b"IEND", b"")
        )


def check_pictures_in(path, numbers):
    parts = pathlib.Path(path).read_bytes().split(b'src="data:image/png;base64,')[1:]
    assert len(parts) == len(numbers)
    for n, part in zip(numbers, parts):
        assert base64.b64decode(part[:part.index(b'"')]) == pathlib.Path(f"photos/{n}.png").read_bytes()


if shutil.disk_usage(".").free < 4 * 10**9:
    sys.exit("the books need 4 GB of free disk")

os.mkdir("chapters")
os.mkdir("photos")
take_pictures(1)
pathlib.Path("chapters/album.txt").write_text(
    "\n\n".join(f"Look at [[photo p{n}]].\n\n[[show p{n}]] Day {n}." for n in range(PHOTOS))
)
pathlib.Path("memoir.json").write_text(json.dumps({
    "id": "album", "title": "A Life in Pictures", "author": "Ruth Hale", "branches": [],
    "chapters": [{"id": "album", "title": "The Album", "readers": "everyone"}],
    "photos": [{"id": f"p{n}", "file": f"{n}.png", "readers": "everyone"} for n in range(PHOTOS)],
    "title_photo": "p7",
    "households": [
        {"id": f"h{n}", "name": f"Cousin {n}", "branches": [], "copies": 1, "address": [f"{n} Elm Street"]}
        for n in range(HOUSEHOLDS)
    ],
}))

assert measured("build").count(": 1 chapter, 50 photographs, with a title picture\n") == HOUSEHOLDS
check_pictures_in("editions/h0.html", [7, *range(PHOTOS)])
shutil.rmtree("editions")

orders = start_printer()
measured("order")
assert [order["status"] for order in orders.values()] == ["queued"] * HOUSEHOLDS

# Every book reaches the press, and then every picture is changed.
for order in orders.values():
    order["status"] = "printing"

take_pictures(2)
assert measured("order", "--dry-run").count("nothing to do") == HOUSEHOLDS
assert measured("deliveries").count("earlier") == HOUSEHOLDS
assert measured("slips").count(".html: print 1 copy\n") == HOUSEHOLDS
check_pictures_in("slips/h0-P1.html", range(PHOTOS))
shutil.rmtree("slips")
