import ./sample

table Word | text: Text {
  a        | "a"
  b        | "b"
  c        | "c"
}

test "following the corrections turns the printed chapter into the current one" (
  before: List<Word>,
  after: List<Word>,
) {
  (printed, current) = (before.map(word => word.text), after.map(word => word.text))
  corrections = find_corrections(printed, current)
  var corrected = copy printed
  for correction in reverse corrections {
    corrected = corrected[..correction.printed.start]
      + current[correction.current.start..correction.current.end]
      + corrected[correction.printed.end..]
  }

  expect corrected == current
  expect corrections.is_empty() == (printed == current)
}

test "a correction leaves out the paragraphs that are the same" {
  expect find_corrections(["a", "b", "c"], ["a", "x", "y", "c"])
    == [Correction { printed: Run { start: 1, end: 2 }, current: Run { start: 1, end: 3 } }]
}

test "a citation that was only renumbered needs no correction" {
  (before, after) = (sample.unchanged(), sample.with_outline_edit(`["ortiz"]`, `["hale"]`))
  changes = between(
    edition.assemble(before, before.households[1]).edition,
    edition.assemble(after, after.households[1]).edition,
  )
  expect changes.chapters[1] is none
  expect changes.chapters[2] == Kept { printed_number: 2, is_retitled: false, corrections: [] }

  // The first paragraph gains an aside. The second cites the chapter that has moved.
  first = Run { start: 0, end: 1 }
  expect changes.chapters[0]?.corrections == [Correction { printed: first, current: first }]
}
