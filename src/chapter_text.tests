fn plain(line: Int, text: Str) -> Paragraph {
  Paragraph { line, passages: [Passage { spans: [:words(text)] }] }
}

test "blank lines separate paragraphs, which know where they start" {
  expect parse("\nOne\ntwo.\n\n \n\nThree.\n") == [plain(2, "One two."), plain(7, "Three.")]
  expect parse(" \n").is_empty()
}

test "a file from a Windows editor reads the same" {
  expect parse("\u{feff}One\r\ntwo.\r\n\r\nThree.\r\n") == parse("One\ntwo.\n\nThree.")
}

test "a file from an older Mac, whose lines end with CR, reads the same" {
  expect parse("One\rtwo.\r\rThree.\r") == parse("One\ntwo.\n\nThree.")
}

test "the paragraphs and their line numbers don't depend on how lines end" (is_blank: List<Bool>) {
  lines = List.filled_by(is_blank.size, n => if is_blank[n] { "" } else { "Line {n}." })
  expect parse(lines.join(each("\r\n", "\r"))) == parse(lines.join("\n"))
}

test "citations and asides are picked out" {
  expect parse(`See [[farm]].{{ And [[ war ]].}}`)[0].passages == [
    Passage { spans: [:words("See "), :chapter("farm"), :words(".")] },
    Passage { spans: [:words(" And "), :chapter("war"), :words(".")], is_aside: true },
  ]
}

test "a citation that's half written is refused, so that its id can't be printed" {
  text = each("[[war]", "[war]]", "[[war", "[[a [[war]] ]]", "[[war\n\n]]", `[[wa{{r]]}}`)
  expect parse("Fine.\n\n{text}") fails BadMarkup { line: 3, reason: :unpaired_brackets }
}

test "an aside that's half written is refused" {
  text = each(`{{ [[war]] }`, `{ [[war]] }}`, `{{ {{ [[war]] }} }}`)
  expect parse(text) fails BadMarkup { line: 1, reason: :unpaired_braces }
}

test "an aside that cites nothing is refused" {
  expect parse(`{{Just between us.}}`) fails BadMarkup { line: 1, reason: :idle_aside }
}

test "a paragraph that begins by showing a photograph has the rest as its caption" {
  mark = each("[[show mule]]", "  [[ show\nmule ]]")
  expect parse(mark) == [Paragraph { line: 1, passages: [], shows: "mule" }]
  expect parse("{mark} Ours.") == [Paragraph { ..plain(1, " Ours."), shows: "mule" }]
}

test "a photograph can't be shown in an aside, or after a paragraph's start" {
  text = each(
    "See [[show mule]]",
    "One\n[[show mule]]",
    "[[farm]][[show mule]]",
    "[[show boat]] [[show mule]]",
    `{{[[show mule]]}}`,
    `{{[[farm]]}}[[show mule]]`,
  )
  expect parse("Fine.\n\n{text}") fails BadMarkup { line: 3, reason: :misplaced_photo("mule") }
}

test "an aside may cite just a photograph" {
  expect parse(`{{[[ photo  mule ]]}}`)[0].passages
    == [Passage { spans: [:photo("mule")], is_aside: true }]
}

test "a chapter may have a keyword for its id" {
  id = each("show", "showboat", "photo", "photos")
  expect parse("[[{id}]]") == [Paragraph { line: 1, passages: [Passage { spans: [:chapter(id)] }] }]
}

table Token     | text: Str {
  word          | "a"
  line_end      | "\n"
  open_bracket  | "["
  open_citation | "[["
  end_citation  | "]]"
  open_aside    | `{{`
  end_aside     | `}}`
}

test "no mark is ever left among the words" (tokens: List<Token>) {
  paragraphs = parse(tokens.map(token => token.text).join("")) catch BadMarkup(_) { return }
  for passage in paragraphs.flat_map(paragraph => paragraph.passages) {
    for span in passage.spans {
      if span is :words(text) {
        expect not ["[[", "]]", `{{`, `}}`].any(mark => text.contains(mark))
      }
    }
  }
}

type Stretch = words | citation | photo | aside

test "a paragraph's passages have all that was written, in order" (stretches: List<Stretch>) {
  var text = "Start"
  for index, stretch in stretches {
    text.add(match stretch {
      :words => " Word {index}."
      :citation => "[[c{index}]]"
      :photo => "[[photo p{index}]]"
      :aside => `{{` + " See [[c{index}]], {index}." + `}}`
    })
  }

  [paragraph] = parse(text) else panic("it has no blank line")
  passages = paragraph.passages.map(passage => {
    spans = passage.spans.map(span => match span {
      :words(words) => words
      :chapter(id) => "[[{id}]]"
      :photo(id) => "[[photo {id}]]"
    })

    if passage.is_aside { `{{` + spans.join("") + `}}` } else { spans.join("") }
  })

  expect passages.join("") == text
}
