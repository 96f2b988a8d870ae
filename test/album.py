# Takes an album through every command of the built program, and limits the memory that each holds.
import base64
import json
import os
import pathlib
import random
import resource
import shutil
import struct
import sys
import zlib

from harness import memoir, start_printer

WIDTH, HEIGHT = 1000, 700
PICTURE_BYTES = WIDTH * HEIGHT * 3


def chunk(kind, data):
    return struct.pack(">I", len(data)) + kind + data + struct.pack(">I", zlib.crc32(kind + data))


def take_pictures(photos, seed):
    noise = random.Random(seed)
    for n in range(photos):
        rows = b"".join(b"\0" + noise.randbytes(WIDTH * 3) for _ in range(HEIGHT))
        pathlib.Path(f"photos/{n}.png").write_bytes(
            b"\x89PNG\r\n\x1a\n" + chunk(b"IHDR", struct.pack(">IIBBBBB", WIDTH, HEIGHT, 8, 2, 0, 0, 0))
            + chunk(b"IDAT", zlib.compress(rows, 0)) + chunk(b"IEND", b"")
        )


def check_pictures_in(path, numbers):
    parts = pathlib.Path(path).read_bytes().split(b'src="data:image/png;base64,')[1:]
    assert len(parts) == len(numbers)
    for n, part in zip(numbers, parts):
        assert base64.b64decode(part[:part.index(b'"')]) == pathlib.Path(f"photos/{n}.png").read_bytes()


def write_memoir(households, photos):
    os.mkdir("chapters")
    os.mkdir("photos")
    take_pictures(photos, seed=1)
    pathlib.Path("chapters/album.txt").write_text(
        "\n\n".join(f"Look at [[photo p{n}]].\n\n[[show p{n}]] Day {n}." for n in range(photos))
    )
    pathlib.Path("memoir.json").write_text(json.dumps({
        "id": "album", "title": "A Life in Pictures", "author": "Ruth Hale", "branches": [],
        "chapters": [{"id": "album", "title": "The Album", "readers": "everyone"}],
        "photos": [{"id": f"p{n}", "file": f"{n}.png", "readers": "everyone"} for n in range(photos)],
        "title_photo": "p1",
        "households": [
            {"id": f"h{n}", "name": f"Cousin {n}", "branches": [], "copies": 1, "address": [f"{n} Elm Street"]}
            for n in range(households)
        ],
    }))


def check_every_command(households, photos, max_bytes):
    def measured(*arguments):
        output = memoir(*arguments)
        peak = resource.getrusage(resource.RUSAGE_CHILDREN).ru_maxrss * (1 if sys.platform == "darwin" else 1024)
        print(f"  {peak // 10**6} MB at most so far")
        assert peak < max_bytes
        return output

    write_memoir(households, photos)
    assert measured("build").count(f": 1 chapter, {photos} photographs, with a title picture\n") == households
    check_pictures_in("editions/h0.html", [1, *range(photos)])
    shutil.rmtree("editions")

    orders = start_printer()
    measured("order")
    assert [order["status"] for order in orders.values()] == ["queued"] * households

    # Every book reaches the press, and then every picture is changed.
    for order in orders.values():
        order["status"] = "printing"

    take_pictures(photos, seed=2)
    assert measured("order", "--dry-run").count("nothing to do") == households
    assert measured("deliveries").count("earlier") == households
    assert measured("slips").count(".html: print 1 copy\n") == households
    check_pictures_in("slips/h0-P1.html", range(photos))
    shutil.rmtree("slips")
