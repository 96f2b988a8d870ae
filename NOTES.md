# Notes

## Open questions
- Is it "a mistake in the memoir" when `order` refuses to start because a household has left
  memoir.json, or because the printer doesn't list an order, as after a change of the memoir's id? For
  now it is, so both get the line about orders already placed.

## Rules that must always hold
1. Nobody's book contains or cites a chapter that's withheld from them, and nor does their slip.
2. Each book has all the chapters meant for its reader, numbered from 1, and every cross-reference
   gives the number that the chapter has in that book.
3. Each household gets exactly the number of copies requested, however often a run is repeated or
   cut short.
4. A replacement is ordered only after the printer confirms that the earlier order was canceled.
5. An order that a revision doesn't affect is left alone.
6. A book that's already printed gets a correction slip, and is never ordered again.
7. Nobody's book has a typed number, or a withheld chapter's title, in a paragraph, a caption or a
   chapter's title, unless those words are in `plain_words` or that book has a chapter with the same
   title. A title counts in all the spellings that README.md lists. A photograph's number only counts
   if memoir.json lists any photographs.
8. No slip is written from a receipt that differs from the printed book.
9. A memoir that's still accepted gives exactly the same books as it did in earlier versions of the
   program, so that no order is replaced, and their receipts still give slips. One without
   `title_photo` gives exactly the same slips too, but for rule 14.
10. No book or slip shows or cites a photograph that's withheld from its reader, even on the title
    page, and changing its picture or caption never replaces their order.
11. Every citation of a photograph gives the number that it has in that reader's book.
12. A title picture changes nothing in a book after its title page.
13. A book that was printed with a title picture still gets its slips after that picture is changed or
    removed.
14. No slip corrects only spacing, and none misses a changed word.

## Other rules
The owner has settled these:
- The printer has the API in PRINTER.md, and its list of orders is taken to be complete and up to
  date. A real printer will need its own client.
- A household in two branches gets a chapter that's meant for either.
- Printed copies can't be taken back. If there are more than are now requested, or their household
  has left memoir.json, `order` exits with 1, and says to keep it with `copies` set to the number printed.
- No slip mentions a printed chapter that has since been withheld or deleted. The author is told
  instead. A chapter whose id has changed counts as one deleted and one new, so the slip gives it again
  in full, and the reader has both versions.
- The program doesn't remember which slips were sent. Each says that it replaces any earlier one, and
  if a revision is undone, nothing withdraws a slip that was sent.
- No slip mentions a printed photograph that has since been withheld or deleted. The author is told
  instead. Moving a photograph needs no correction.
- Printed photographs keep their printed numbers on a slip, and new ones are numbered on from the
  printed book's last. Paragraph numbers and quoted openings skip photographs.
- A slip that gives a picture is .html, and any other is .txt. An order never has both.
- Changing a picture's contents is a revision, and renaming its file isn't.
- With 20 households and 50 pictures of 2 MB each, every command stays under 2 GB of memory.
- A household that doesn't get the title photograph has a plain title page, and that's no mistake.

And the rest:
- A mistake in memoir.json or in any chapter stops every command, for every household. So does a
  book that would have no chapters, an aside that cites nothing, or a mark in a title, name or address.
- A household with 0 copies still has an edition, so an empty chapter or a withheld title in it is a
  mistake too.
- A typed number is a mistake even in a chapter, a title, a caption or an aside that nobody gets, or if
  it only forms once an aside is left out. The memoir's own title isn't searched.
- A word is a run of letters, digits and accents, so the title "Walter" is found in "Walter's". A
  no-break space is a space. A soft hyphen or a zero-width space at either end of a title still parts
  it from the next word. A title that has nothing else is only found as it stands.
- The zero-width spaces are U+200B, U+2060 and U+FEFF, and the hyphens are "-", U+2010 and U+2011.
- A typed number isn't found through a soft hyphen or a zero-width space, and its entry in
  `plain_words` has to be as the message quotes it.
- A photograph may have a chapter's id, or another photograph's file. Each has its own readers.
- A slash or a NUL in a photograph's `file` is a mistake, even if nobody gets that photograph.
- A picture's format and size come from its header, so damage further on isn't noticed. Its metadata
  goes to the printer with it.
- A title page with a picture starts higher up, and a long title shrinks the picture, so that the page
  doesn't run over and move the later pages' numbers.
- `order` and `deliveries` call a printed book an earlier edition even if only its title picture or its
  spacing differs, though it needs no slip.
- A rejected book or address holds up only its own household.
- An outdated order is canceled before its replacement is uploaded, so if the new book is rejected,
  the household has no order until that's mended.
- A new name or address replaces an order, as a revision does. After the press, a new name gets a
  slip, and a new address is only reported.
- More copies are a second order. Fewer cancel an order, and what's then missing is ordered again.
- An order that's canceled at the printer, by anyone, is placed again by the next run.
- `order` stops if the memoir is edited while it runs. It looks before each confirmation and
  cancellation, after each wait, and at the end.
- `order` refuses to start if a household with uncanceled orders has left memoir.json, since it could
  order the same books twice.
- Every command but `build` refuses to start if the printer doesn't list an order that has a receipt.
- A failure to write a file exits with 3, even if running again won't help until the author mends it.
- Rewrapping a paragraph or a caption, or changing its plain spaces or tabs, isn't a revision. Any other
  change of spacing replaces queued orders.
- On a slip, a zero-width space at either end of a word is only spacing. Inside a word, or in place of
  the space between two, it needs a correction.
- A slip has all the changes since its book was printed, in that book's chapter numbers. It gives a
  new chapter in full and cites it by its title, with a number if another new one has that title.
- A slip gives photographs after its chapters. It names a new one's chapter, but no place in it. A
  photograph whose id has changed counts as one deleted and one new.
- A receipt is only checked if its order was printed as an earlier edition. If it's wrong, any slip
  that an earlier run wrote for that order is removed.
- A household that has left memoir.json gets no slip. `slips` reports its printed orders, with the
  same advice as `order`, and exits with 1.
- `build` removes from editions/ any other book that it laid out, if its name could be a household's
  id, as ann-old.html could. `slips` removes a listed order's slip that it didn't write this time.
  Other files in those folders are left alone, even if they show a chapter that's now withheld.
