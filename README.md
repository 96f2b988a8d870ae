# memoir
This command is for someone who has written a memoir in which some chapters are meant only for certain
branches of the family. It assembles a different edition for each household, renumbers its chapters and
cross-references, and orders it from a printing service. After a revision, it replaces just the affected
orders that haven't reached the press, and writes correction slips for the books that have.

It makes three promises:
1. No edition contains or cites a chapter that's withheld from its reader.
2. Each household gets exactly the number of copies requested.
3. A replacement is ordered only after the printer confirms that the earlier order was canceled.

## Try it
Run these lines from the top of this project. They build the program, and order the sample memoir from
a stand-in printer, which needs Python 3.10 or later.

    stet build
    memoir=$PWD/tmp/main
    rm -rf tmp/trial && cp -R sample tmp/trial && cd tmp/trial
    python3 printer.py 8311 & sleep 1
    export PRINTER_URL=http://127.0.0.1:8311 PRINTER_TOKEN=anything
    "$memoir" order

The last one prints:

    ann: uploaded the book
    luis: uploaded the book
    ann: placed order P1 for 2 copies
    luis: placed order P2 for 1 copy
    ann: 2 copies ordered, as requested
    luis: 1 copy ordered, as requested

Now send Ann's book to the press, and revise a chapter. Luis's order is replaced, and Ann gets a slip.

    curl -s -X POST $PRINTER_URL/orders/P1/print
    printf '\nWe reached Havana in June.\n' >> chapters/sea.txt
    "$memoir" order
    "$memoir" deliveries
    "$memoir" slips && cat slips/ann-P1.txt
    kill $!

## The commands
Run the program in the memoir's folder. Every command but `build` needs `PRINTER_URL` and
`PRINTER_TOKEN`, for a service with the API in [PRINTER.md](PRINTER.md).

| Command | What it does |
|-|-|
| `build` | Writes each household's edition to editions/, to proofread in a browser. |
| `order` | Cancels outdated orders, uploads the books, waits for the printer's checks and orders what's missing. It's always safe to run again. |
| `order --wait 2h` | Waits longer than the usual 30 minutes. Time spent uploading doesn't count. |
| `order --dry-run` | Only says what it would cancel and order. |
| `deliveries` | Lists the orders, how far each has got, and any copies that aren't ordered. |
| `slips` | Writes a correction slip to slips/ for each order that was printed as an earlier edition. It's .html if it gives a picture, and otherwise .txt. |

The exit code is 0 when all is done, 1 when there's something for you to put right, 2 for a wrong command
or setting, and 3 when the work is unfinished and you should run it again. If a mistake in the memoir, or
an edit during the run, stops `order`, it warns you that any orders already placed may still be printed
as they are, even with a chapter that you've just withheld.

Keep all of receipts/, which has the text and the pictures of each book as it was ordered. Slips can't be
written without it. If a receipt isn't the book that was printed, `slips` says so, writes the other slips
and exits with 1.

## Writing a memoir
[memoir.json](sample/memoir.json) lists the family's branches, the chapters in order and the
households. Each chapter's `readers` is `"everyone"` or `{"branches": […]}`. Its text is in
chapters/ID.txt, with a blank line between paragraphs, and two marks:

    I left the farm in [[sea]].{{ How we lost it is told in [[quarrel]].}}

`[[sea]]` becomes "Chapter 3", or whatever that chapter's number is in the reader's book. The words
in `{{ }}` are an aside, which is left out for anyone who doesn't get every chapter that it cites. Put
the space before an aside inside it, as above, so that leaving it out leaves no gap.

These mistakes stop every command, which tells you where they are:
- Citing a withheld chapter outside an aside.
- A typed number, such as "Chapter 2" or "chapters 3", in a paragraph or a chapter's title, since
  each book is numbered differently.
- The title of a withheld chapter, as whole words, in a paragraph or a chapter's title that the
  household would get. It's fine if their book has a chapter with the same title.
- A chapter that would have no paragraph or photograph in some household's book.
- A chapter's file that isn't UTF-8 text. One with any NUL byte, as UTF-16 has, counts as that.

If a number or a title is innocent, list it in memoir.json just as the message quotes it, as in
`"plain_words": ["Chapter 11"]`. Wherever titles are compared, a straight quote is like its curly forms,
a hyphen like an en or em dash, and `…` like `...`. An accent is the same however it's encoded, and soft
hyphens and zero-width spaces are ignored.

### Photographs
Put each JPEG or PNG file directly in photos/, and list it in memoir.json, with `readers` as for a chapter:

    "photos": [{"id": "mule", "file": "mule.jpg", "readers": "everyone"}]

A paragraph that begins `[[show mule]]` prints it. The rest is its caption, which may be empty, and
follows the rules for paragraphs:

    [[show mule]] Our mule, in 1950.{{ Compare [[photo horse]].}}

`[[photo horse]]` becomes "Photograph 2", or whatever its number is in the reader's book. A household
gets a photograph only if it may see both that and the chapter that shows it. Otherwise the picture,
its caption and any aside that cites it are left out. Each book is still one file, with its pictures
inside, unaltered.

These are mistakes:
- Citing a photograph that's unknown, that no chapter shows, or outside an aside if it's withheld.
- Showing one that's unknown, or showing one twice, in an aside or after a paragraph's start.
- A picture that's missing, isn't a JPEG or PNG, or has no readable size. Only those that some
  household gets are read.
- "Photo 2" or "photographs 3", just as for "Chapter 2", if any photographs are listed.

`build` and `order` warn of a photograph that no chapter shows, of a picture whose longer side is under
900 pixels, and of each .txt file directly in chapters/ that memoir.json doesn't list. Changing a
picture's contents is a revision, and renaming its file isn't.

### A picture on the title page
To repeat a photograph on the title page, give its id in memoir.json, as in `"title_photo": "boat"`. It
has to be one that a chapter shows. Its picture goes between the title and your name, centered, in
proportion and at most 2.5 inches high, with no number or caption. A household that doesn't get the
photograph has a plain title page, and `build` says which books have the picture.

Adding, changing or removing the title picture replaces the affected orders that haven't reached the
press, but no slip speaks of it. If the photograph's own picture changes, a slip gives that once, under
its number.

## Limits
In the text and the pictures:
- Single marks, as in `{ See [quarrel]. }`, are printed as typed, for every reader of that chapter. So
  are "Ch. 3", "Chapter III", "chapter two" and a paraphrase such as "as I said of Walter".
- A withheld title isn't found with other capitals or punctuation, so "What Did Walter Do?" isn't
  noticed in "what did Walter do?". Nor is it found inside text without spaces, such as Chinese.
- The separators U+2028 and U+2029 don't end a paragraph.
- A picture's format and size come from its header, so damage further on isn't noticed. Its metadata
  goes to the printer with it.

In the orders and the slips:
- `order` in an old copy of the folder orders the old book, in place of the current one.
- A second volume needs its own `id` in memoir.json, or it's taken for a revision of the first.
- An upload has five minutes, plus 16 seconds for each MB, which is enough for a line of 0.5 Mbit/s. If
  four tries each run out of time, `order` goes on to the other households, and exits with 3.
- If the printer answers a cancellation with a 500, that cancellation waits for the next run.
- If a queued order's receipt is lost, it isn't saved again, so that order can't get a slip.
- The ids of chapters and photographs aren't printed, so an edit to just the ids in a receipt isn't noticed.
- Only `slips` removes a slip that gives a chapter which you've since withheld, so run it again before
  you send any.
- After you rename a chapter's or a photograph's id, any change to the book, even of its spacing or its
  title picture, brings on a slip that gives it as new.
- An order's id, which the printer chooses, can't have a slash.
- The program has only run against stand-ins for a printer. A real one will need its own client.

## What's proved and what's only tested
`stet prove` checks the proofs, and `stet test --scripts` runs the tests. `stet prove --list-claims` gives
every claim exactly, with the smaller ones that aren't described here.

### No edition contains or cites a withheld chapter
It's proved that an edition has exactly the chapters and photographs that its household may see, in order,
with no paragraph lost, repeated or moved. From their text it leaves out only the asides that cite something
withheld, and any paragraph that's then blank. Each cross-reference is to one of its own chapters or
photographs, and the number found for it is its number there. Changing a chapter or a photograph that's
withheld from a household changes nothing in that household's file, though the proof doesn't cover also
editing the asides that cite it. Each file that's built or uploaded is laid out from its own household's
edition, and each order is for that file, with that household's name and address.

It's also proved that no book is built, uploaded or ordered if the search finds a typed number or a
withheld title in it. The search itself is only tested. So are reading your files and their marks, and
laying an edition out as HTML. For these, the books of random memoirs are compared with a plain model's.

### Each household gets exactly its copies
An order is first a draft, which costs nothing, and is only printed once it's confirmed. It's proved that
`order` confirms one only if, in the printer's latest list, the household's copies come to no more than
were requested. It only reports success if a list from that run showed exactly each household's copies,
all confirmed. A dry run uploads, orders and cancels nothing.

These proofs are about one run, and trust the printer's list to be complete and up to date. That the
copies still come out right when a run is killed, loses replies or overlaps another is only tested.

### A replacement waits for the cancellation
It's proved that an order is confirmed only if that list shows that each of the household's outdated orders
is canceled or at the press, and that no cancellation is pending. An order is canceled only if the list shows
that it hasn't reached the press, and either it's outdated or its household has too many copies. Before
either step, `order` reads the memoir again, and goes on only if it's unchanged.

The URLs of the calls to the printer, and reading its replies, are only tested.

### Slips
It's proved that a slip is only made from a receipt that matches the printed file, and from that household's
current edition. Comparing the two finds each change to the words of the title page and of the current
chapters and captions, and each new or changed picture. A slip is the same whatever a withheld chapter or
photograph holds, now or as printed.

It's only tested that the comparison ignores spacing and nothing else, and that the slip gives every change
that was found, in the right words. Over random revisions, a model reader who has only the printed book and
the slip ends up with the current book.

### Everything else
The messages, the warnings, the exit codes, the list of deliveries, how long `order` waits and which old
files are removed are only tested. Scripts in test/ take the built program through a memoir with 100
households and 240,000 words, and check that it doesn't hold every book or every slip in memory at once.
Two more, in slow/, are run by hand. One has 20 households and 50 pictures of 2 MB, and the other orders
such an album over a slow line.

How a browser or the printer draws the pages is neither proved nor tested, so look at a print preview.
