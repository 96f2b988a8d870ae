# Reviews

## 2027-01-07, at 73c9696
Four bugs, each on uncommon input. Every case starts from sample/, with its stand-in printer.

### Bugs, worst first
**1. A withheld chapter's title is printed if its apostrophes or accents are typed in certain ways.**
- Input: give `quarrel` one of these titles, and add the paragraph beside it to farm.txt.

  | Title | Paragraph |
  |-|-|
  | `The Summer of '69` | `I tell of it in The Summer of ‘69.` (U+2018, which "smart quotes" put after a space) |
  | `Walter's Father's Will` | `I tell of it in Walter’s Father's Will.` (one curly, one straight) |
  | `José and María` | `I tell of it in José and María.` (é as e and U+0301, í as U+00ED) |

- Right: exit 1, as it does for `’69` and for `Walter’s Father’s Will`. The chapter is withheld from
  Luis (NOTES.md, rules 1 and 7), and "a title is found with straight or curly apostrophes, and however
  its accents are encoded".
- Seen: `order` exits 0 with no warning, and Luis's queued book has the title.

**2. A chapter saved as UTF-16 with no byte-order mark gives its asides to everyone.**
- Input: farm.txt with the same words, encoded as UTF-16LE with no mark.
- Right: exit 1 with "it isn't UTF-8 text", as it does when the file has the mark, or else the usual
  books. SPEC.md says that no edition cites a chapter withheld from its reader.
- Seen: `order` exits 0 with no warning. Luis's queued book has
  `{{ How we came to lose it is told in [[quarrel]].}}`, with a NUL byte after each character. `[[sea]]`
  gets no number, and the two paragraphs are one.

**3. After a photograph's id is renamed, changing only the title picture gives printed books a slip.**
- Input: set up TICKET.md's case with real pictures, order, and ship both books. Rename the id `mule`
  to `jenny` in memoir.json and farm.txt. `slips` prints "No printed book needs a slip." Now change or
  remove `title_photo`, and run `slips` again.
- Right: the same answer. The ticket and README.md say that a printed book needs no correction for the
  title picture, and nothing else in these books differs from the current ones.
- Seen: two .html slips say "Add Photograph 3 to Chapter 1", with the picture and caption that the
  reader already has there as Photograph 1. Setting `title_photo` back to `boat` removes them.

**4. Changing a space to a no-break space is taken for a revision.**
- Input: order, and ship Ann's. In sea.txt, change the space in `of 1961` to U+00A0.
- Right: nothing to do. NOTES.md says that "changing its spaces isn't a revision" and, of the searches,
  that "a no-break space is a space". Even if the owner wants the new book, Ann has nothing to correct.
- Seen: `order` cancels and replaces Luis's order. Ann's slip says "In place of paragraph 1, read: I
  sailed in May of 1961, as second cook on a banana boat.", which is how her book reads already.

### For the owner to decide
README.md or NOTES.md names or allows most of these. Each was tried, and could hurt.

Privacy:
- Withholding a chapter that's cited outside an aside stops `order` before it cancels anything. The
  book that has the chapter stays queued for the press, and the message doesn't say so.
- A withheld title gets through with other capitals ("what Walter did"), without its closing "?", with
  curly double quotes for straight ones, with a soft hyphen, or in the memoir's own title. One entry in
  `plain_words` lets it through everywhere.
- If a withheld photograph and a public one name the same file, everyone gets the picture, with no warning.
- A picture's metadata goes to the printer. A PNG's text comment was inside the book.

Money and wrong books:
- A PNG that's cut off after 24 bytes is ordered with no warning, even as the title picture.
- "Ch. 3", "Chapter III", "Chapter three" and "Photo #2" are printed as typed, whatever the book's numbers.
- If receipts/ is lost and the memoir's id changes, books that have shipped are ordered again.
- An order that the author cancels at the printer is placed again by the next run.
- If the printer rejects a replacement, the household is left with no order. `order` does exit 1.
- If `title_photo` is withheld from a household, or from all, the only sign is the end of `build`'s line.
- `order --dry-run` says "nothing to do" and exits 0 where `order` reports too many printed copies, or
  a printed order with an earlier address.

Slips and files:
- A chapter whose id is renamed, even before the press, gets no slip until some other revision. That
  slip then gives it in full as a new chapter, though the reader has it.
- A new chapter that holds only a moved photograph is on the slip as a heading and "Read this after
  Chapter 3.", with nothing to read.
- `build` silently deletes a copy of a book that the author kept as editions/ann-2026.html.
- If receipts/pictures/ is lost, `slips` deletes the slips that it wrote earlier, and can't write them again.
- A spare `P1 copy.json` in receipts/ stops `order`, which asks whether the id or the account has changed.
- A picture that's a link to a file outside photos/ is refused, with advice meant for a programmer.
  Such a link at editions/notes.html stops `build` with exit 3.
- An order id with a slash, which PRINTER.md doesn't rule out, stops each `order` with exit 3.

### Tried, and right
- The ticket's case with real pictures, nine odd values of `title_photo`, and one that's withheld.
- 1,800 books of random memoirs against a model written for this review: who gets what, the numbers,
  the title picture, and the same bytes after the title page.
- Orders and receipts from the program before the ticket: none replaced, and the same slip.
- 60 histories of three runs at once, one killed, with failed replies and books reaching the press: never
  a copy too many, and exact at the end. Slow cancellations, a refused address, an edit during a run.
- Receipts cut short, edited and swapped, and a printed title picture that's since been deleted.
- HTML in the text, odd blank lines and line ends, a repeated JSON key, and odd JPEG headers.
- 30,000 paragraphs reversed (0.3 s), a 60 MB title picture, and the large album (23 s, 0.6 GB at most).

Not tried: how the pages are drawn, since there was no browser. Nobody has yet seen the title page.

## 2027-01-07, again, at 553f481
One more bug. The code hasn't changed, so the four above are still open. This review looked mostly at
the connection to the printer, the command line, slips and copies of the folder. Every case starts
from sample/, with a stand-in printer.

### Bug
**5. An album can't be ordered over a slow connection, and the attempt cancels the earlier order.**
- Input: keep only Ann's household, and order. Then show 50 photographs of 2 MB each in farm.txt, for
  everyone, which makes a book of 134 MB. Run `order`, with a printer that reads the upload steadily at
  375,000 bytes a second (3 Mbit/s, as from a slow home line) and answers once it has it all.
- Right: the upload ends after six minutes, and Ann gets her 2 copies. NOTES.md names an album of this
  size, no call to the printer stalls, and README.md says that exit 3 is for work that a new run should finish.
- Seen: `order` cancels P1. It then starts the upload four times, and drops it each time after 300 s,
  with 113 MB sent. After 20 minutes it says "can't upload the book: no response in time" and exits 3.
  Ann has no order, and no option gives an upload longer. Four lines before that speak of a timeout of
  "10 s by default". At 4 Mbit/s, a book of the same size is ordered in 274 s.

Like bug 4, and worth fixing with it: order, ship Ann's, and type a second space after "Going" in the
title `Going to Sea`. Luis's order is replaced, and all that Ann's slip corrects is "Its title is now
“Going to Sea”."

### For the owner to decide
Each was tried, and could hurt, though none plainly breaks a rule.

Privacy:
- If the printer answers one cancellation with a 500, that run never asks again, and only says so once
  every other household's wait is over. A book with a newly withheld chapter stays queued meanwhile.
  `order` does exit 3.
- `order` in an old copy of the folder cancels the current order, and orders the book with a chapter
  that has since been withheld. It exits 0, and doesn't say that the order it canceled has no receipt there.
- An aside typed with single marks, `{ See [quarrel]. }`, is printed for everyone with no warning. So
  is `[show x]` with its caption.
- A withheld title also gets through with an en dash for its hyphen, with "…" for its "...", with a
  zero-width space in it or after it in memoir.json, or inside a sentence in Chinese.
- After a chapter is withheld, `order` leaves a slip that gives it in slips/, and doesn't mention that
  slip. Only `slips` removes it.

Money and wrong books:
- A second volume, in its own folder but with the same `id`, cancels the first one's queued orders. It
  counts the first one's shipped books as its own: "ann: 2 copies ordered, as requested", with exit 0.
- A blank line made of two U+2028, or a U+2029, doesn't end a paragraph. After a withheld photograph's
  caption, the next paragraph is then silently left out of that household's book.
- `deliveries` calls a queued order "current" when its address has changed, or its household now asks
  for 0 copies.
- Asking for 1 copy, then 5, then 3 cancels both orders, though the first could have stayed.

Slips:
- If a queued order's receipt is lost, `order` exits 0, and neither warns nor saves it again, though the
  book is unchanged. The loss only shows after a revision, when no slip can be written.
- A .txt slip doesn't wrap a paragraph that has no spaces, as in Chinese.

### Tried, and right
- 460 slips from 240 random revisions, with odd text and repeated paragraphs, followed by a model reader
  written for this review. Two thirds of the books were ordered by the programs at e8a38e1 and 4eec6c1.
  No order was replaced on moving to today's program, and the slips of 4eec6c1 were the same.
- 1,000 random lists of earlier orders: the copies and the exit code were right, and `order` canceled
  and placed just what `--dry-run` had said.
- A printer that closes idle connections, refuses an upload before reading it, fails after acting, confirms
  late, redirects, answers 204, 429 or HTML, adds fields, or gives nine odd kinds of order id.
- Three signals during a confirmation, a receipt's picture that can't be written in full, and a picture
  replaced, renamed or deleted during an upload.
- Mistyped options, settings, `readers` and `copies`, odd file names, each folder as a link, and README.md's trial.
- 1,000 chapters, 500 photographs and 40 households (10 s at most). The large album with every upload
  failing (0.5 GB). 200 pictures of 5 MB, ten times the size that NOTES.md names (22 s, 4.7 GB).

Not tried: HTTPS, and again how the pages are drawn. Stet's screenshots need Chromium, which isn't here.
