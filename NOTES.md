# Notes

## Rules that must always hold
1. No book or slip contains or cites a chapter or a photograph that's withheld from its reader, even on
   the title page.
2. Each book has all the chapters and photographs meant for its reader, each numbered from 1, and every
   citation gives the number that its chapter or photograph has in that book.
3. No book has a typed number, or a withheld chapter's title, in a paragraph, a caption or a chapter's
   title. README.md says what counts as each, and what's let through.
4. Each household gets exactly the number of copies requested, however often a run is repeated or
   cut short.
5. A replacement is ordered only after the printer confirms that the earlier order was canceled.
6. An order that a revision doesn't affect is left alone, so a change to what's withheld from a
   household never replaces its order.
7. A book that's already printed is never ordered again. It gets a correction slip instead, even after
   its title picture is changed or removed.
8. No slip is written from a receipt that differs from the printed book.
9. No slip corrects only spacing, and none misses a changed word.
10. A title picture changes nothing in a book after its title page.
11. Every version of the program that accepts a memoir gives exactly the same books for it, so that an
    upgrade replaces no order, and earlier receipts still give slips.

## Other rules
### The memoir
- A household in two branches gets a chapter that's meant for either.
- A mistake in memoir.json or in any chapter stops every command, for every household. So does an aside
  that cites nothing, or a mark in a title, name or address.
- A book with no chapters is a mistake, unless its household has 0 copies. Such a household still has an
  edition, so an empty chapter or a withheld title in it is a mistake too.
- A photograph may have a chapter's id, or another photograph's file. Each has its own readers.
- A slash or a NUL in a photograph's `file` is a mistake, even if nobody gets that photograph.
- A title page with a picture starts higher up, and a long title shrinks the picture, so that the page
  doesn't run over and move the later pages' numbers.

### Typed numbers and withheld titles
- A typed number is a mistake even in a chapter, a title, a caption or an aside that nobody gets, or if
  it only forms once an aside is left out. The memoir's own title isn't searched.
- A typed number isn't found through a soft hyphen or a zero-width space.
- A word is a run of letters, digits and accents, so the title "Walter" is found in "Walter's". A
  no-break space is a space. A soft hyphen or a zero-width space at either end of a title still parts
  it from the next word. A title that has nothing else is only found as it stands.
- The zero-width spaces are U+200B, U+2060 and U+FEFF, and the hyphens are "-", U+2010 and U+2011.

### Orders
- A new name or address replaces an order, as a revision does. After the press, a new name gets a
  slip, and a new address is only reported.
- Rewrapping a paragraph or a caption, or changing its plain spaces or tabs, isn't a revision. Any other
  change of spacing replaces queued orders.
- More copies are a second order. Fewer cancel an order, and what's then missing is ordered again.
- An order that's canceled at the printer, by anyone, is placed again by the next run.
- A rejected book or address holds up only its own household. An outdated order is canceled before its
  replacement is uploaded, so that household has no order until it's mended.
- Printed copies can't be taken back. If there are more than are now requested, `order` exits with 1,
  and says to keep the household with `copies` set to the number printed.
- If a household with uncanceled orders has left memoir.json, `order` refuses to start, since it could
  order the same books twice. If any were printed, it gives the same advice. So does `slips`, which
  writes that household no slip and exits with 1.
- Every command but `build` refuses to start if the printer doesn't list an order that has a receipt.
- `order` follows both of those refusals with its line about orders already placed.
- `order` stops if the memoir is edited while it runs. It looks before each confirmation and
  cancellation, after each wait, and at the end.
- `order` and `deliveries` call a printed book an earlier edition even if only its title picture or its
  spacing differs, though it needs no slip.

### Slips
- A slip has all the changes since its book was printed, and says that it replaces any earlier one. The
  program doesn't remember which were sent, so if a revision is undone, nothing withdraws one that was.
- A slip uses the printed book's numbers. It gives a new chapter in full and cites it by its title, with
  a number if another new one has that title. New photographs are numbered on from the book's last.
- A slip gives photographs after its chapters. It names a new one's chapter, but no place in it, and
  moving one needs no correction. Paragraph numbers and quoted openings skip photographs.
- No slip mentions a printed chapter or photograph that has since been withheld or deleted. The author
  is told instead. One whose id has changed counts as one deleted and one new, so the reader gets it again.
- On a slip, a zero-width space at either end of a word is only spacing. Inside a word, or in place of
  the space between two, it needs a correction.
- A receipt is only checked if its order was printed as an earlier edition.

### Files and memory
- `build` removes from editions/ any other book that it laid out, if its name could be a household's
  id, as ann-old.html could.
- `slips` removes a listed order's slip that it didn't write this time, as when the receipt is wrong. An
  order never has both a .txt and an .html slip.
- Other files in those two folders are left alone, even if they show a chapter that's now withheld.
- A failure to write a file exits with 3, even if running again won't help until the author mends it.
- With 20 households and 50 pictures of 2 MB each, every command stays under 2 GB of memory.
