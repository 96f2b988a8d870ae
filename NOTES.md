# Notes

## Open questions
- **Which printer?** The spec names none, so the program assumes a small API of the usual shape:
  upload a file, wait for its check, make a draft order, confirm it. It takes the printer's list of
  orders to be complete and up to date. A real printer will need its own client.
- **What counts as citing a chapter?** Only a marked cross-reference. The program can't tell that
  plain words, such as "as I said about the farm", point to a withheld chapter. Even a typed
  "Chapter 2" or a withheld chapter's title is printed as it stands. It could refuse those two, but
  would then also refuse "Chapter 11 bankruptcy".
- **Is a household in two branches allowed a chapter that's meant for one of them?** It is here.
- **What if more copies are printed than are now requested?** They can't be taken back, so the
  program orders no more and reports the surplus. So a household with a printed book can't be
  removed, or set to 0 copies, without `order` exiting with 1 from then on.
- **Should a slip mention a printed chapter that has since been withheld?** It doesn't here, since
  that would cite it. The author is told instead. A chapter that's deleted from the memoir is treated
  the same way, so no slip tells a reader to skip it. So is one whose id has changed, which the slip
  then gives again in full, leaving the reader with both versions. A slip could say "Skip Chapter 2"
  where the id has left memoir.json, but that would also point at a chapter that was deleted to hide it.
- **Should the program remember which slips were sent?** It doesn't. A second slip repeats the first
  without saying that it replaces it, and if a revision is undone, nothing withdraws its slip.
- **Should a chapter whose every paragraph is a dropped aside be refused?** It's printed as a heading
  over an empty page.
- **Should a file in chapters/ that memoir.json doesn't list get a warning?** It's left out silently.

## Rules that must always hold
1. Nobody's book contains or cites a chapter that's withheld from them, and nor does their slip.
2. Each book has all the chapters meant for its reader, numbered from 1, and every cross-reference
   gives the number that the chapter has in that book.
3. Each household gets exactly the number of copies requested, however often a run is repeated or
   cut short.
4. A replacement is ordered only after the printer confirms that the earlier order was canceled.
5. An order that a revision doesn't affect is left alone.
6. A book that's already printed gets a correction slip, and is never ordered again.
7. Nobody's book has a typed chapter number, or a withheld chapter's title, in a paragraph, unless
   those words are in `plain_words` or that book has a chapter with the same title.
8. No slip is written from a receipt that differs from the printed book.
9. A memoir that's still accepted gives exactly the same books as it did in earlier versions of the
   program, so that no order is replaced, and their receipts still give slips.

## Other rules
- A mistake in memoir.json or in any chapter stops every command, for every household. So does a
  book that would have no chapters, an aside that cites nothing, or a mark in a title, name or address.
- A household with 0 copies still has an edition, so an empty chapter or a withheld title in it is a
  mistake too.
- A rejected book or address holds up only its own household.
- An outdated order is canceled before its replacement is uploaded, so if the new book is rejected,
  the household has no order until that's mended.
- A new name or address replaces an order, as a revision does. After the press, a new name gets a
  slip, and a new address is only reported.
- More copies are a second order. Fewer cancel an order, and what's then missing is ordered again.
- An order that's canceled at the printer, by anyone, is placed again by the next run.
- `order` stops if the memoir is edited while it runs. It looks before each confirmation and
  cancellation, after each wait, and at the end.
- `order` refuses to start if a household with uncanceled orders has left memoir.json, since it could
  order the same books twice.
- Every command but `build` refuses to start if the printer doesn't list an order that has a receipt.
- A failure to write a file exits with 3, even if running again won't help until the author mends it.
- Rewrapping a paragraph or changing its spaces isn't a revision.
- A slip has all the changes since its book was printed, in that book's chapter numbers. It gives a
  new chapter in full and cites it by its title, with a number if another new one has that title. It
  takes a chapter whose id has changed for a new one.
- A receipt is only checked if its order was printed as an earlier edition. If it's wrong, any slip
  that an earlier run wrote for that order is removed.
- A household that has left memoir.json gets no slip. `slips` reports its printed orders, and exits
  with 1.
- `build` removes from editions/ any other book that it laid out, if its name could be a household's
  id, as ann-old.html could. `slips` removes a listed order's slip that it didn't write this time.
  Other files in those folders are left alone, even if they show a chapter that's now withheld.
