# memoir
Assembles a different edition of a memoir for each household of a family, and orders it from a
printer once. After a revision, it replaces just the affected orders that haven't reached the press,
and writes correction slips for the books that have.

Build it with `stet build`, which writes tmp/main, and run that in the memoir's folder.

| Command | What it does |
|-|-|
| `build` | Writes each household's edition to editions/, to proofread in a browser. |
| `order` | Cancels outdated orders, uploads the books, waits for the printer's checks and orders what's missing. It's always safe to run again. `--wait 2h` waits longer than the usual 30 minutes. |
| `order --dry-run` | Only says what it would cancel and order. |
| `deliveries` | Lists the orders, how far each has got, and any copies that aren't ordered. |
| `slips` | Writes a correction slip to slips/ for each order that was printed as an earlier edition. |

All but `build` need `PRINTER_URL` and `PRINTER_TOKEN`, for a service with the API in
[PRINTER.md](PRINTER.md). The exit code is 0 when all is done, 1 when there's something for you to
put right, 2 for a wrong command or setting, and 3 when the work is unfinished and you should run it
again.

## Try it
This uses a stand-in printer, and changes a chapter of the sample after one book reaches the press.

    memoir=$PWD/tmp/main
    cp -R sample tmp/trial && cd tmp/trial
    python3 printer.py 8311 & sleep 1
    export PRINTER_URL=http://127.0.0.1:8311 PRINTER_TOKEN=anything
    "$memoir" build
    "$memoir" order
    curl -s -X POST $PRINTER_URL/orders/P1/print
    printf '\nWe reached Havana in June.\n' >> chapters/sea.txt
    "$memoir" order
    "$memoir" deliveries
    "$memoir" slips && cat slips/ann-P1.txt
    kill $!

## Writing a memoir
[memoir.json](sample/memoir.json) lists the family's branches, the chapters in order and the
households. Each chapter's `readers` is `"everyone"` or `{"branches": […]}`. Its text is in
chapters/ID.txt, with a blank line between paragraphs, and two marks:

    I left the farm in [[sea]].{{ How we lost it is told in [[quarrel]].}}

`[[sea]]` becomes "Chapter 3", or whatever that chapter's number is in the reader's book. The words
in `{{ }}` are an aside, which is left out for anyone who doesn't get every chapter that it cites.
Citing a withheld chapter outside an aside stops the program, which tells you where. Put the space
before an aside inside it, as above, so that leaving it out leaves no gap.

These are mistakes too, and stop every command:
- A typed number, such as "Chapter 2" or "chapters 3", since each book is numbered differently.
- The title of a withheld chapter, as whole words with the same capitals, in a paragraph that the
  household would get. It's fine if their book has a chapter with the same title.
- A chapter that would have no paragraph in some household's book.

If the words are innocent, list them in memoir.json just as the message quotes them, as in
`"plain_words": ["Chapter 11"]`. Numbers that are spelled out ("chapter two") and paraphrases ("as I
said of Walter") aren't noticed, so every reader gets those as you typed them.

`build` and `order` warn of each .txt file directly in chapters/ that memoir.json doesn't list.

Keep receipts/, which has the text of each book as it was ordered. Slips can't be written without it.
If a receipt isn't the book that was printed, `slips` says so, writes the other slips and exits with 1.
A chapter's id isn't printed, so an edit to just the ids in a receipt isn't noticed.

## What's proved and what's tested
Proved, of the books:
- The households, and who may read each chapter, are as they were decoded from memoir.json. No two
  chapters or households share an id.
- An edition has exactly the chapters that its household may read, in order, with no paragraph lost,
  repeated or moved. An aside that cites a withheld chapter goes whole, and nothing else goes but a
  paragraph that's then blank. Each cross-reference is to one of its chapters, and looking a chapter
  up gives its position in that edition.
- Every chapter of an edition has a paragraph that isn't blank.
- No book is built, uploaded or ordered if a search of any of its paragraphs finds a typed number or a
  withheld title. The search itself, and which titles it looks for, are only tested.
- An edition is refused only if it cites a withheld chapter outside an aside, has an empty chapter,
  has no chapters though copies are requested, or fails that search.
- Rewriting, moving, adding or removing a chapter that's withheld from a household changes nothing
  in that household's file, though a new title can make the search refuse it.
- Each file that's built or uploaded is laid out from its own household's edition. Each order that's
  drafted or confirmed has that file's digest, and that household's name and whole address.

Proved, of the orders:
- An order is drafted only after the printer has accepted its file.
- An order is confirmed only if the printer's latest list for the household shows that every outdated
  order is canceled or at the press, that no cancellation is pending, and that the copies come to no
  more than were requested. Its receipt is saved first.
- An order is canceled only if that list shows that it's before the press, and is outdated or there
  are too many copies without those that are being canceled. It's never canceled on behalf of another
  household, whatever the printer lists.
- Before each confirmation or cancellation, and before reporting success, `order` has read the memoir
  again since the printer's latest list, and found it unchanged. An edit made while a call is under
  way can't stop that call.
- `order` only reports success if, for every household, a list from that run showed exactly its
  copies, all confirmed, with nothing left to replace.
- `order` changes nothing at the printer if its first list lacks an order whose receipt was found,
  or has an uncanceled one for a household that's gone. `deliveries` and `slips` also fail if such
  an order is missing, and no slip is then changed.
- A dry run uploads, drafts, confirms and cancels nothing.

Those rest on the printer's list being complete and up to date, and each is about one run.

Proved, of the slips:
- Each order that the printer lists as printed from an earlier file is taken up, if its household is
  still in the memoir. Its slip is made from its own receipt and its own household's current edition,
  and is saved under its name.
- A slip is only made from a receipt that, laid out as a book, has the SHA-256 that the printer lists
  for that order's file.
- `slips` only reports success if every printed order is its household's current book, or has been
  compared with that book.
- A slip's text is the same whatever a withheld chapter's title and words are, now or as printed.
- Comparing the two editions finds any change to the title page, each new chapter and each new
  chapter title. The corrections that it lists turn each printed chapter's paragraphs into the
  current ones. The proof stops at that list, and takes the text of each paragraph as given. A chapter
  that was taken out isn't among the changes.

Only tested:
- Decoding memoir.json, finding each chapter's file, and reading its paragraphs and marks.
- Finding typed numbers and withheld titles, and letting `plain_words` through. Drawn paragraphs are
  compared with a plain model.
- Turning a paragraph into text, and the layout of the book, with the numbers that it prints. The
  books of drawn memoirs are compared with a plain model's.
- The wording of a slip. Over drawn revisions, a model reader who has only the printed book and the
  slip ends up with the current book, and is never told of a chapter that was taken out. It's also
  only tested that a slip leaves unchanged paragraphs alone, and that a receipt reads back as saved.
- Finding the receipts and unlisted chapters, and which files `build` and `slips` remove.
- The URLs of the calls to the printer, and reading its replies.
- That a run which is killed, loses replies or overlaps another still ends with the right copies, as
  does a drawn history of revisions, new requests, printings and cancellations.
- The list of deliveries, the dry run's forecast and the messages.

Checked at run time: a receipt that's read back only cites its own chapters.

It has only run against stand-ins for a printer. The largest test has 100 households and 240,000 words.
