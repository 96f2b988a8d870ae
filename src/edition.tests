import ./chapter_text
import ./prose
import ./sample

fn for_ann(source: Memoir) -> Edition { assemble(source, source.households[0]).edition }
fn for_luis(source: Memoir) -> Edition { assemble(source, source.households[1]).edition }

fn Edition.lines(self) -> List<Text> {
  @chapters.flat_map(chapter => chapter.paragraphs.map(spans => prose.printed_text(self, spans)))
}

test "a household that may read everything gets every chapter and aside" {
  expect for_ann(sample.unchanged()).lines() == [
    "We kept geese. The will is in Chapter 2.",
    "I left in Chapter 3.",
    "Walter hid the will.",
    "I sailed in May.",
    "I missed the geese of Chapter 1.",
  ]
}

test "a withheld chapter goes, with the asides that cite it, and the rest are renumbered" {
  expect for_luis(sample.unchanged()).lines() == [
    "We kept geese.",
    "I left in Chapter 2.",
    "I sailed in May.",
    "I missed the geese of Chapter 1.",
  ]
}

test "a paragraph that was only an aside leaves no gap" {
  source = sample.with_chapter("sea", `{{See [[farm]] and [[quarrel]].}} ` + "\n\nThe end.")
  expect for_luis(source).chapters[1].paragraphs == [[:words("The end.")]]
}

test "a withheld chapter that's cited outside an aside is the author's to mend" {
  expect for_luis(sample.with_chapter("sea", "Calm.\n\nUnlike [[quarrel]].")) fails Mistake {
    message: "chapters/sea.txt, paragraph at line 3: "
      + `[[quarrel]] is withheld from luis, so put its mention in {{ and }}`,
  }
}

test "one shared branch is enough, and an empty list of branches means nobody" {
  expect for_luis(sample.with_outline_edit(`["ortiz"]`, `["ortiz", "hale"]`)).chapters.size == 3
  unfinished = sample.with_outline_edit(`{"branches": ["hale"]}`, `{"branches": []}`)
  expect for_ann(unfinished).chapters.size == 2
}

test "an empty book is refused" {
  expect for_luis(sample.with_outline_edit(`"everyone"`, `{"branches": ["hale"]}`)) fails Mistake {
    message: "no chapter is meant for luis, so that book would be empty",
  }
}

type Index = Int where 0 <= it < 4
data Drawn { is_withheld: Bool, cites: Index }

test "matches a simple model" (drawn: [Drawn; 4]) {
  var source = sample.unchanged(), expected = List<Text>()
  source.chapters.clear()
  for index, chapter in drawn {
    source.chapters.push(memoir.Chapter {
      id: "c{index}",
      title: "Title",
      readers: :branches([if chapter.is_withheld { "hale" } else { "ortiz" }]),
      paragraphs: chapter_text.parse("Text {index} \{\{see [[c{chapter.cites}]]}}"),
    })

    if chapter.is_withheld { continue }
    number = drawn[..chapter.cites].count(earlier => not earlier.is_withheld) + 1
    aside = if drawn[chapter.cites].is_withheld { "" } else { " see Chapter {number}" }
    expected.push("Text {index}{aside}")
  }

  if expected.is_empty() {
    expect for_luis(source) fails Mistake { .. }
  } else {
    expect for_luis(source).lines() == expected
  }
}
