#!/usr/bin/env python3
# Takes a long memoir for a large family through every command of the built program, over a real
# socket: 100 households, and 60 chapters with 240,000 words in all.
import json
import os
import pathlib
import subprocess
import sys
import time

sys.dont_write_bytecode = True
sys.path.insert(0, str(pathlib.Path(__file__).resolve().parent.parent / "sample"))
import printer

HOUSEHOLDS, CHAPTERS, BRANCHES = 100, 60, 5


def memoir(*arguments):
    settings = {**os.environ, "PRINTER_URL": os.environ["URL"], "PRINTER_TOKEN": "placeholder-token"}
    started = time.monotonic()
    run = subprocess.run([os.environ["PROGRAM"], *arguments], env=settings, stdout=subprocess.PIPE, text=True)
    print(f"{' '.join(arguments)}: {time.monotonic() - started:.1f} s")
    assert run.returncode == 0, run.stdout
    return run.stdout


# Chapters 1 to 5 are each for one branch, and the rest are for everyone.
def branch_of(chapter):
    return chapter - 1 if 1 <= chapter <= BRANCHES else None


def write_chapter(chapter, word):
    paragraphs = [
        f"marker{chapter}x {n} {(word + ' ') * 95}" + "{{See [[c%d]].}}" % ((chapter + n) % CHAPTERS)
        for n in range(40)
    ]
    pathlib.Path(f"chapters/c{chapter}.txt").write_text("\n\n".join(paragraphs))


os.mkdir("chapters")
for chapter in range(CHAPTERS):
    write_chapter(chapter, "geese")

pathlib.Path("memoir.json").write_text(json.dumps({
    "id": "large", "title": "A Long Life", "author": "Ruth Hale",
    "branches": [f"b{n}" for n in range(BRANCHES)],
    "chapters": [
        {"id": f"c{n}", "title": f"marker{n}x",
         "readers": "everyone" if branch_of(n) is None else {"branches": [f"b{branch_of(n)}"]}}
        for n in range(CHAPTERS)
    ],
    "households": [
        {"id": f"h{n}", "name": f"Cousin {n}", "branches": [f"b{n % BRANCHES}"], "copies": 1 + n % 3,
         "address": [f"{n} Elm Street"]}
        for n in range(HOUSEHOLDS)
    ],
}))

memoir("build")
for n in range(BRANCHES):
    html = pathlib.Path(f"editions/h{n}.html").read_text()
    for chapter in range(CHAPTERS):
        assert (f"marker{chapter}x" in html) == (branch_of(chapter) in (None, n)), (n, chapter)

printer.start(int(os.environ["PORT"]))
memoir("order")
assert len(printer.orders) == HOUSEHOLDS

# Half the books reach the press, and then the first branch's chapter is rewritten.
for order in printer.orders.values():
    if int(order["reference"][1:]) % 2 == 0:
        order["status"] = "printing"

write_chapter(1, "ducks")
assert memoir("order", "--dry-run").count("would cancel") == 10
memoir("order")
canceled = {order["reference"] for order in printer.orders.values() if order["status"] == "canceled"}
assert canceled == {f"h{n}" for n in range(5, HOUSEHOLDS, 10)}, canceled
for n in range(HOUSEHOLDS):
    standing = [
        order["job"]["copies"] for order in printer.orders.values()
        if order["reference"] == f"h{n}" and order["status"] in ("queued", "printing")
    ]
    assert standing == [1 + n % 3], (n, standing)

assert memoir("deliveries").count("earlier") == 10
memoir("slips")
assert {name.split("-")[0] for name in os.listdir("slips")} == {f"h{n}" for n in range(0, HOUSEHOLDS, 10)}
