# memoir
Assembles a different edition of a memoir for each household of a family, and orders it from a
printer once. After a revision, it replaces just the affected orders that haven't reached the press,
and writes correction slips for the books that have.

Build it with `stet build`, which writes tmp/main, and run that in the memoir's folder.

| Command | What it does |
|-|-|
| `build` | Writes each household's edition to editions/, to proofread in a browser. |
| `order` | Cancels outdated orders, uploads the books, waits for the printer's checks and orders what's missing. It's always safe to run again. `--wait 2h` waits longer than the usual 30 minutes. |
| `order --dry-run` | Only says what it would cancel and order. |
| `deliveries` | Lists the orders, how far each has got, and any copies that aren't ordered. |
| `slips` | Writes a correction slip to slips/ for each order that was printed as an earlier edition. It's .html if it gives a picture, and otherwise .txt. |

All but `build` need `PRINTER_URL` and `PRINTER_TOKEN`, for a service with the API in
[PRINTER.md](PRINTER.md). The exit code is 0 when all is done, 1 when there's something for you to
put right, 2 for a wrong command or setting, and 3 when the work is unfinished and you should run it
again.

If a mistake in the memoir, or an edit during the run, stops `order`, it warns you that any orders already
placed may still be printed as they are, even with a chapter that you've just withheld.

An upload has five minutes, plus as long as its book takes at 0.5 Mbit/s, which is 16 seconds for each
MB. A book with 50 pictures of 2 MB is 134 MB, and so has 41 minutes. If four tries each run out of time,
`order` goes on to the other households, and exits with 3. Time spent uploading doesn't count toward `--wait`.

## Try it
This uses a stand-in printer, and changes a chapter of the sample after one book reaches the press.

    memoir=$PWD/tmp/main
    cp -R sample tmp/trial && cd tmp/trial
    python3 printer.py 8311 & sleep 1
    export PRINTER_URL=http://127.0.0.1:8311 PRINTER_TOKEN=anything
    "$memoir" build
    "$memoir" order
    curl -s -X POST $PRINTER_URL/orders/P1/print
    printf '\nWe reached Havana in June.\n' >> chapters/sea.txt
    "$memoir" order
    "$memoir" deliveries
    "$memoir" slips && cat slips/ann-P1.txt
    kill $!

## Writing a memoir
[memoir.json](sample/memoir.json) lists the family's branches, the chapters in order and the
households. Each chapter's `readers` is `"everyone"` or `{"branches": […]}`. Its text is in
chapters/ID.txt, with a blank line between paragraphs, and two marks:

    I left the farm in [[sea]].{{ How we lost it is told in [[quarrel]].}}

`[[sea]]` becomes "Chapter 3", or whatever that chapter's number is in the reader's book. The words
in `{{ }}` are an aside, which is left out for anyone who doesn't get every chapter that it cites.
Citing a withheld chapter outside an aside stops the program, which tells you where. Put the space
before an aside inside it, as above, so that leaving it out leaves no gap.

These are mistakes too, and stop every command:
- A typed number, such as "Chapter 2" or "chapters 3", in a paragraph or a chapter's title, since
  each book is numbered differently.
- The title of a withheld chapter, as whole words with the same capitals, in a paragraph or a
  chapter's title that the household would get. It's fine if their book has a chapter with the same title.
- A chapter that would have no paragraph or photograph in some household's book.
- A chapter's file that isn't UTF-8 text. One with any NUL byte, as UTF-16 has, counts as that.

If the words are innocent, list them in memoir.json just as the message quotes them, as in
`"plain_words": ["Chapter 11"]`. Numbers that are spelled out ("chapter two") and paraphrases ("as I
said of Walter") aren't noticed, so every reader gets those as you typed them.

When a withheld title is compared with your text, with `plain_words` or with the reader's own titles,
soft hyphens and zero-width spaces are ignored, and these are alike, in any mixture:
- `'`, `‘` and `’`
- `"`, `“` and `”`
- hyphens, en dashes and em dashes
- `…` and `...`
- an accent, however it's encoded

Capitals and all other punctuation have to match. So the title "What Did Walter Do?" isn't noticed in
"what did Walter do?" or in "What Did Walter Do.", and every reader would get those.

`build` and `order` warn of each .txt file directly in chapters/ that memoir.json doesn't list.

A slip doesn't correct text that differs only in the kind or number of spaces between its words, or in
spaces at its ends, whether it's a paragraph, a caption, a title or the title page. It does correct words
that were joined or split. `order` still replaces a queued order if new spacing changes the book's file.

Keep all of receipts/, which has the text of each book as it was ordered, and in receipts/pictures/ one
copy of each picture that was. Slips can't be written without it. If a receipt isn't the book that was
printed, `slips` says so, writes the other slips and exits with 1. The ids of chapters and photographs
aren't printed, so an edit to just the ids in a receipt isn't noticed.

## Photographs
Put each JPEG or PNG file directly in photos/, and list it in memoir.json, with `readers` as for a chapter:

    "photos": [{"id": "mule", "file": "mule.jpg", "readers": "everyone"}]

A paragraph that begins `[[show mule]]` prints it. The rest is its caption, which may be empty, and
follows the rules for paragraphs:

    [[show mule]] Our mule, in 1950.{{ Compare [[photo horse]].}}

`[[photo horse]]` becomes "Photograph 2", or whatever its number is in the reader's book. A household
gets a photograph only if it may see both that and the chapter that shows it. Otherwise the picture,
its caption and any aside that cites it are left out. Each book is still one file, with its pictures
inside, unaltered.

These are mistakes:
- Citing a photograph that's unknown, that no chapter shows, or outside an aside if it's withheld.
- Showing one that's unknown, or showing one twice, in an aside or after a paragraph's start.
- A picture that's missing, isn't a JPEG or PNG, or has no readable size. Only those that some
  household gets are read.
- "Photo 2" or "photographs 3", just as for "Chapter 2", if any photographs are listed.

`build` and `order` warn of a photograph that no chapter shows, and of a picture whose longer side is
under 900 pixels. Changing a picture's contents is a revision, and renaming its file isn't.

## A picture on the title page
To repeat a photograph on the title page, give its id in memoir.json:

    "title_photo": "boat"

Its picture goes between the title and your name, centered, in proportion and at most 2.5 inches high,
with no number or caption. The photograph still appears in its chapter, and is counted once. It's a
mistake if no photograph has that id, or if no chapter shows it.

A household that doesn't get the photograph has no title picture, so to give everyone one, choose a
photograph for everyone in a chapter for everyone. `build` says which books have it:

    editions/ann.html: 3 chapters, 2 photographs, with a title picture

Adding, changing or removing the title picture is a revision, so `order` replaces the affected orders
that haven't reached the press. A printed book needs no correction for it, and no slip speaks of it. If
the photograph's own picture changes, a slip gives that once, under its number.

## Limits
In the text and the pictures:
- Single marks, as in `{ See [quarrel]. }`, are printed as typed, for every reader of that chapter. So
  are "Ch. 3" and "Chapter III".
- A withheld title isn't found inside text without spaces, such as Chinese.
- The separators U+2028 and U+2029 don't end a paragraph.
- A picture's format and size come from its header, so damage further on isn't noticed. Its metadata
  goes to the printer with it.

In the orders and the slips:
- `order` in an old copy of the folder orders the old book, in place of the current one.
- A second volume needs its own `id` in memoir.json, or it's taken for a revision of the first.
- If the printer answers a cancellation with a 500, that cancellation waits for the next run.
- If a queued order's receipt is lost, it isn't saved again, so that order can't get a slip.
- Only `slips` removes a slip that gives a chapter which you've since withheld, so run it again before
  you send any.
- An order's id, which the printer chooses, can't have a slash.
- The program has only run against stand-ins for a printer. A real one will need its own client.

## What's proved and what's tested
Here an *edition* is what a household's book says, and its *file* is that laid out as HTML. The proofs
don't show that your files are read rightly, that a book is laid out rightly or that a slip is worded
rightly. Those jobs are only tested.

Proved, of the books:
- The households, and who may see each chapter and photograph, are as they were read from
  memoir.json. No two chapters, no two photographs and no two households share an id.
- A chapter's text is only accepted if it has no NUL.
- An edition has exactly the chapters that its household may read, in order, with no paragraph lost,
  repeated or moved. From those it leaves out only a withheld photograph and its caption, the whole of
  an aside that cites something withheld, and a paragraph that's then blank.
- An edition has exactly the photographs that its household may see and that its chapters show, in
  order, each in its place and with its caption. It carries no other photograph's picture.
- A `title_photo` is only accepted if it's a listed photograph that a chapter shows.
- An edition has the title picture exactly if its household gets that photograph, and the choice
  changes nothing else in the edition. That the file is the same after its title page is only tested.
- Each cross-reference, in a paragraph or a caption, is to one of the edition's own chapters or
  photographs. The number found for it is its number in that edition.
- Every chapter of an edition has a photograph, or a paragraph that isn't blank.
- No book is built, uploaded or ordered if a search of its paragraphs, captions and chapter titles
  finds a typed number or a withheld title. The search itself is only tested.
- An edition is refused only if it cites something withheld outside an aside, has an empty chapter, has
  no chapters though copies are requested, or fails that search.
- Changing, moving, adding or removing a chapter or a photograph that's withheld from a household
  changes nothing in that household's file. The proof doesn't cover also editing the asides that cite
  it. A new title, or listing the first photograph, can still make the search refuse the book.
- Each file that's built or uploaded is laid out from its own household's edition. Each order that's
  drafted or confirmed is for that file, and has that household's name and whole address.

Proved, of the orders. An order is first a *draft*, which costs nothing, and is only printed once it's
*confirmed*. It's *outdated* if its file, name or address has since changed. Each rule is about one
run, and trusts the printer's list of orders to be complete and up to date.
- An order is drafted only after the printer has accepted its file.
- An upload's time limit is at least five minutes, and longer than its book takes at 0.5 Mbit/s.
- An order is confirmed only if the printer's latest list for the household shows that every outdated
  order is canceled or at the press, that no cancellation is pending, and that the copies come to no
  more than were requested. Its receipt is saved first.
- An order is canceled only if that list shows that it hasn't reached the press, and either it's
  outdated or its household has too many copies. Copies that are already being canceled don't count,
  and nor do another household's, whatever the printer lists.
- Before each confirmation or cancellation, and before reporting success, `order` reads the memoir and
  its pictures again, and goes on only if they're unchanged. An edit made after that can't stop the call.
- `order` only reports success if, for every household, a list from that run showed exactly its
  copies, all confirmed, with nothing left to replace.
- `order` changes nothing at the printer if its first list lacks an order whose receipt was found,
  or has an uncanceled one for a household that has left memoir.json. `deliveries` and `slips` also
  fail if a receipt's order is missing, and no slip is then changed.
- A dry run uploads, drafts, confirms and cancels nothing. The rules about success don't apply to it.

Proved, of the slips:
- `slips` tries each order that was printed as an earlier edition, if its household is still in the
  memoir. A slip is made from that order's receipt and that household's current edition, and is saved
  under that order's name.
- A slip is only made from a receipt that, laid out again, has the checksum of the file that was printed.
- `slips` only reports success if every printed order is its household's current book, or has been
  compared with that book.
- That comparison finds any change to the title page's words, each new chapter and each changed chapter
  title. Its corrections turn each printed chapter's paragraphs into the current ones. It passes over
  a chapter that was taken out. Here and in captions, text is compared once its spacing is taken away.
  That this takes away all of the spacing, and nothing else, is only tested.
- It also finds each new photograph, changed picture and changed caption. It gives a printed photograph
  its printed number, and a new one a number past the printed book's last.
- A slip is the same whatever a withheld chapter's title and words are, or a withheld photograph's
  picture and caption, now or as printed.
- A slip says the same whichever photograph is on the title page, if any, now or as printed. But if
  you've renamed a chapter's or a photograph's id, changing the title picture or the spacing can bring
  on a slip that gives it as new.

Only tested:
- Decoding memoir.json, finding each chapter's file, and reading its paragraphs and marks, with the
  refusal of a photograph that's unknown, misplaced or shown twice.
- Finding each picture's file, leaving alone those that nobody gets, reading its format and size, and
  the warnings.
- Finding typed numbers and withheld titles, and letting `plain_words` through. Random paragraphs, and
  titles in random spellings, are compared with a plain model.
- Turning a paragraph into text, and the layout of the book, with the numbers and pictures that it
  prints. The books of random memoirs are compared with a plain model's.
- That a slip is written whenever the comparison finds a change, gives every change, and words it
  rightly. Over random revisions, a model reader who has only the printed book and the slip ends up
  with the current book, and is never told of a chapter or a photograph that was taken out.
- That a slip leaves unchanged paragraphs alone, that new photographs are numbered in order, and that a
  receipt and its pictures read back as saved.
- Finding the receipts and unlisted chapters, and which files `build` and `slips` remove.
- The URLs of the calls to the printer, and reading its replies.
- That a run which is killed, loses replies or overlaps another still ends with the right copies, as
  does a random history of revisions, new requests, printings and cancellations.
- How long `order` waits, the list of deliveries, the dry run's forecast, the messages and the exit codes.

Checked at run time: a receipt that's read back only cites its own chapters and photographs, each of
its photographs has a place in it, any title picture is one of them, and each picture is the one that it
names.

One test has 100 households and 240,000 words.
Two more, in slow/, are run by hand. One has 20 households and 50 pictures of 2 MB, where no command took
over 0.6 GB of memory. The other has ordered such an album at 0.5 Mbit/s, in 36 minutes.

Neither proved nor tested: how a browser or the printer draws the pages. That a photograph is centered,
and shares a page with its caption, rests on src/photo_style.html. The title picture's size and place,
and that the title page stays one page, rest on src/title_picture_style.html. So look at a print preview.
