# memoir
Assembles a different edition of a memoir for each household of a family, and orders it from a
printer once. After a revision, it replaces just the affected orders that haven't reached the press,
and writes correction slips for the books that have.

Build it with `stet build`, which writes tmp/main, and run that in the memoir's folder.

| Command | What it does |
|-|-|
| `build` | Writes each household's edition to editions/, to proofread in a browser. |
| `order` | Cancels outdated orders, uploads the books, waits for the printer's checks and orders what's missing. It's always safe to run again. `--wait 2h` waits longer than the usual 30 minutes. |
| `order --dry-run` | Only says what it would cancel and order. |
| `deliveries` | Lists the orders, how far each has got, and any copies that aren't ordered. |
| `slips` | Writes a correction slip to slips/ for each order that was printed as an earlier edition. |

All but `build` need `PRINTER_URL` and `PRINTER_TOKEN`, for a service with the API in
[PRINTER.md](PRINTER.md). The exit code is 0 when all is done, 1 when there's something for you to
put right, 2 for a wrong command or setting, and 3 when the work is unfinished and you should run it
again.

## Try it
This uses a stand-in printer, and changes a chapter of the sample after one book reaches the press.

    memoir=$PWD/tmp/main
    cp -R sample tmp/trial && cd tmp/trial
    python3 printer.py 8311 & sleep 1
    export PRINTER_URL=http://127.0.0.1:8311 PRINTER_TOKEN=anything
    "$memoir" build
    "$memoir" order
    curl -s -X POST $PRINTER_URL/orders/P1/print
    printf '\nWe reached Havana in June.\n' >> chapters/sea.txt
    "$memoir" order
    "$memoir" deliveries
    "$memoir" slips && cat slips/ann-P1.txt
    kill $!

## Writing a memoir
[memoir.json](sample/memoir.json) lists the family's branches, the chapters in order and the
households. Each chapter's `readers` is `"everyone"` or `{"branches": […]}`. Its text is in
chapters/ID.txt, with a blank line between paragraphs, and two marks:

    I left the farm in [[sea]].{{ How we lost it is told in [[quarrel]].}}

`[[sea]]` becomes "Chapter 3", or whatever that chapter's number is in the reader's book. The words
in `{{ }}` are an aside, which is left out for anyone who doesn't get every chapter that it cites.
Citing a withheld chapter outside an aside stops the program, which tells you where.

Keep receipts/, which has the text of each book as it was ordered. Slips can't be written without it.

## What's proved and what's tested
Proved:
- An assembled edition has exactly the chapters that its household may read, in order. Its chapters'
  words come from those chapters alone, and each cross-reference is to one of them. Looking a chapter
  up gives its position in that edition.
- An order is confirmed only if the printer's latest list for the household shows that every outdated
  order is canceled or at the press, that no cancellation is pending, and that the copies come to no
  more than were requested. Its receipt is saved first.
- An order is canceled only if that list shows that it's before the press, and is outdated or there
  are too many copies.
- A household counts as settled only if that list has exactly its copies, or more that have all
  reached the press.
- A dry run confirms and cancels nothing.

Those rest on the printer's list being complete and up to date.

Only tested:
- Reading memoir.json and the marks, that a sound memoir is assembled with no paragraph lost, and the
  layout of the book, with the numbers that it prints.
- The calls to the printer, and that a run which is killed, loses replies or overlaps another still
  ends with the right copies.
- The list of deliveries, the dry run's forecast and all of the slips, including that a slip never
  mentions a withheld chapter.

It has only run against stand-ins for a printer. The largest test has 100 households and 240,000 words.
