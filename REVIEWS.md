# Reviews

## 2027-01-07, at 73c9696
Four bugs, each on uncommon input. Every case starts from sample/, with its stand-in printer.

### Bugs, worst first
**1. A withheld chapter's title is printed if its apostrophes or accents are typed in certain ways.**
- Input: give `quarrel` one of these titles, and add the paragraph beside it to farm.txt.

  | Title | Paragraph |
  |-|-|
  | `The Summer of '69` | `I tell of it in The Summer of ‘69.` (U+2018, which "smart quotes" put after a space) |
  | `Walter's Father's Will` | `I tell of it in Walter’s Father's Will.` (one curly, one straight) |
  | `José and María` | `I tell of it in José and María.` (é as e and U+0301, í as U+00ED) |

- Right: exit 1, as it does for `’69` and for `Walter’s Father’s Will`. The chapter is withheld from
  Luis (NOTES.md, rules 1 and 7), and "a title is found with straight or curly apostrophes, and however
  its accents are encoded".
- Seen: `order` exits 0 with no warning, and Luis's queued book has the title.

**2. A chapter saved as UTF-16 with no byte-order mark gives its asides to everyone.**
- Input: farm.txt with the same words, encoded as UTF-16LE with no mark.
- Right: exit 1 with "it isn't UTF-8 text", as it does when the file has the mark, or else the usual
  books. SPEC.md says that no edition cites a chapter withheld from its reader.
- Seen: `order` exits 0 with no warning. Luis's queued book has
  `{{ How we came to lose it is told in [[quarrel]].}}`, with a NUL byte after each character. `[[sea]]`
  gets no number, and the two paragraphs are one.

**3. After a photograph's id is renamed, changing only the title picture gives printed books a slip.**
- Input: set up TICKET.md's case with real pictures, order, and ship both books. Rename the id `mule`
  to `jenny` in memoir.json and farm.txt. `slips` prints "No printed book needs a slip." Now change or
  remove `title_photo`, and run `slips` again.
- Right: the same answer. The ticket and README.md say that a printed book needs no correction for the
  title picture, and nothing else in these books differs from the current ones.
- Seen: two .html slips say "Add Photograph 3 to Chapter 1", with the picture and caption that the
  reader already has there as Photograph 1. Setting `title_photo` back to `boat` removes them.

**4. Changing a space to a no-break space is taken for a revision.**
- Input: order, and ship Ann's. In sea.txt, change the space in `of 1961` to U+00A0.
- Right: nothing to do. NOTES.md says that "changing its spaces isn't a revision" and, of the searches,
  that "a no-break space is a space". Even if the owner wants the new book, Ann has nothing to correct.
- Seen: `order` cancels and replaces Luis's order. Ann's slip says "In place of paragraph 1, read: I
  sailed in May of 1961, as second cook on a banana boat.", which is how her book reads already.

### For the owner to decide
README.md or NOTES.md names or allows most of these. Each was tried, and could hurt.

Privacy:
- Withholding a chapter that's cited outside an aside stops `order` before it cancels anything. The
  book that has the chapter stays queued for the press, and the message doesn't say so.
- A withheld title gets through with other capitals ("what Walter did"), without its closing "?", with
  curly double quotes for straight ones, with a soft hyphen, or in the memoir's own title. One entry in
  `plain_words` lets it through everywhere.
- If a withheld photograph and a public one name the same file, everyone gets the picture, with no warning.
- A picture's metadata goes to the printer. A PNG's text comment was inside the book.

Money and wrong books:
- A PNG that's cut off after 24 bytes is ordered with no warning, even as the title picture.
- "Ch. 3", "Chapter III", "Chapter three" and "Photo #2" are printed as typed, whatever the book's numbers.
- If receipts/ is lost and the memoir's id changes, books that have shipped are ordered again.
- An order that the author cancels at the printer is placed again by the next run.
- If the printer rejects a replacement, the household is left with no order. `order` does exit 1.
- If `title_photo` is withheld from a household, or from all, the only sign is the end of `build`'s line.
- `order --dry-run` says "nothing to do" and exits 0 where `order` reports too many printed copies, or
  a printed order with an earlier address.

Slips and files:
- A chapter whose id is renamed, even before the press, gets no slip until some other revision. That
  slip then gives it in full as a new chapter, though the reader has it.
- A new chapter that holds only a moved photograph is on the slip as a heading and "Read this after
  Chapter 3.", with nothing to read.
- `build` silently deletes a copy of a book that the author kept as editions/ann-2026.html.
- If receipts/pictures/ is lost, `slips` deletes the slips that it wrote earlier, and can't write them again.
- A spare `P1 copy.json` in receipts/ stops `order`, which asks whether the id or the account has changed.
- A picture that's a link to a file outside photos/ is refused, with advice meant for a programmer.
  Such a link at editions/notes.html stops `build` with exit 3.
- An order id with a slash, which PRINTER.md doesn't rule out, stops each `order` with exit 3.

### Tried, and right
- The ticket's case with real pictures, nine odd values of `title_photo`, and one that's withheld.
- 1,800 books of random memoirs against a model written for this review: who gets what, the numbers,
  the title picture, and the same bytes after the title page.
- Orders and receipts from the program before the ticket: none replaced, and the same slip.
- 60 histories of three runs at once, one killed, with failed replies and books reaching the press: never
  a copy too many, and exact at the end. Slow cancellations, a refused address, an edit during a run.
- Receipts cut short, edited and swapped, and a printed title picture that's since been deleted.
- HTML in the text, odd blank lines and line ends, a repeated JSON key, and odd JPEG headers.
- 30,000 paragraphs reversed (0.3 s), a 60 MB title picture, and the large album (23 s, 0.6 GB at most).

Not tried: how the pages are drawn, since there was no browser. Nobody has yet seen the title page.
