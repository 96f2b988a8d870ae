#!/usr/bin/env python3
# Takes a long memoir for a large family through every command of the built program, over a real
# socket: 100 households, and 60 chapters with 240,000 words in all.
import json
import os
import pathlib
import sys

sys.dont_write_bytecode = True
from harness import memoir, start_printer

HOUSEHOLDS, CHAPTERS, BRANCHES = 100, 60, 5


# Chapters 1 to 5 are each for one branch, and the rest are for everyone.
def branch_of(chapter):
    return chapter - 1 if 1 <= chapter <= BRANCHES else None


def write_chapter(chapter, word):
    paragraphs = [
        f"marker{chapter}x {n} {(word + ' ') * 95}" + "{{See [[c%d]].}}" % ((chapter + n) % CHAPTERS)
        for n in range(40)
    ]
    pathlib.Path(f"chapters/c{chapter}.txt").write_text("\n\n".join(paragraphs))


os.mkdir("chapters")
for chapter in range(CHAPTERS):
    write_chapter(chapter, "geese")

pathlib.Path("memoir.json").write_text(json.dumps({
    "id": "large", "title": "A Long Life", "author": "Ruth Hale",
    "branches": [f"b{n}" for n in range(BRANCHES)],
    "chapters": [
        {"id": f"c{n}", "title": f"marker{n}x",
         "readers": "everyone" if branch_of(n) is None else {"branches": [f"b{branch_of(n)}"]}}
        for n in range(CHAPTERS)
    ],
    "households": [
        {"id": f"h{n}", "name": f"Cousin {n}", "branches": [f"b{n % BRANCHES}"], "copies": 1 + n % 3,
         "address": [f"{n} Elm Street"]}
        for n in range(HOUSEHOLDS)
    ],
}))

memoir("build")
for n in range(BRANCHES):
    html = pathlib.Path(f"editions/h{n}.html").read_text()
    for chapter in range(CHAPTERS):
        assert (f"marker{chapter}x" in html) == (branch_of(chapter) in (None, n)), (n, chapter)

orders = start_printer()
memoir("order")
assert len(orders) == HOUSEHOLDS

# Half the books reach the press, and then the first branch's chapter is rewritten.
for order in orders.values():
    if int(order["reference"][1:]) % 2 == 0:
        order["status"] = "printing"

write_chapter(1, "ducks")
assert memoir("order", "--dry-run").count("would cancel") == 10
memoir("order")
canceled = {order["reference"] for order in orders.values() if order["status"] == "canceled"}
assert canceled == {f"h{n}" for n in range(5, HOUSEHOLDS, 10)}, canceled
for n in range(HOUSEHOLDS):
    standing = [
        order["job"]["copies"] for order in orders.values()
        if order["reference"] == f"h{n}" and order["status"] in ("queued", "printing")
    ]
    assert standing == [1 + n % 3], (n, standing)

assert memoir("deliveries").count("earlier") == 10
memoir("slips")
assert {name.split("-")[0] for name in os.listdir("slips")} == {f"h{n}" for n in range(0, HOUSEHOLDS, 10)}
