# Notes

## Open questions
- **Which printer?** The spec names none, so the program assumes a small API of the usual shape:
  upload a file, wait for its check, make a draft order, confirm it. It takes the printer's list of
  orders to be complete and up to date. A real printer will need its own client.
- **What counts as citing a chapter?** Only a marked cross-reference. The program can't tell that
  plain words, such as "as I said about the farm", point to a withheld chapter.
- **Is a household in two branches allowed a chapter that's meant for one of them?** It is here.
- **What if more copies are printed than are now requested?** They can't be taken back, so the
  program orders no more and reports the surplus.
- **Should a slip mention a printed chapter that has since been withheld?** It doesn't here, since
  that would cite it. The author is told instead.

## Rules that must always hold
1. Nobody's book contains or cites a chapter that's withheld from them, and nor does their slip.
2. Each book has all the chapters meant for its reader, numbered from 1, and every cross-reference
   gives the number that the chapter has in that book.
3. Each household gets exactly the number of copies requested, however often a run is repeated or
   cut short.
4. A replacement is ordered only after the printer confirms that the earlier order was canceled.
5. An order that a revision doesn't affect is left alone.
6. A book that's already printed gets a correction slip, and is never ordered again.
