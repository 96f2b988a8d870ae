import ./sample { illustrated_outline }

// Returns the mistake that an edit to memoir.json makes, or "none".
fn mistake_after(before: Str, after: Str, listed: Str = sample.outline) -> Text {
  expect listed.contains(before)
  sample.mistake_in(sample.chapter_source("sea"), listed: listed.replace(before, after)) else "none"
}

test "the chapters come in the listed order, with their readers" {
  chapters = sample.unchanged().chapters
  expect chapters.map(chapter => chapter.id) == ["farm", "quarrel", "sea"]
  expect chapters.map(chapter => chapter.readers) == [:everyone, :branches(["hale"]), :everyone]
}

test "a chapter has to say who may read it" {
  expect mistake_after(`, "readers": {"branches": ["hale"]}`, "").contains("chapters[1].readers")
  expect mistake_after(`"readers": {`, `"reader": {`).starts_with("memoir.json: line 6: ")
}

test "a syntax error gives its line once" {
  expect mistake_after(`"copies": 1,`, `"copies": 1`).count("line 11") == 1
}

test "a name that isn't allowed is given, with its own line once" {
  (before, after, name, line) = each(
    (`"copies": 1`, `"copys": 1`, "copys", 11),
    (`"copies": 1`, `"copies": 1, "copys": 1`, "copys", 11),
    (`"copies": 1`, "\"copys\":\n1", "copys", 11),
    (`"author"`, `"autor"`, "autor", 2),
    (`"author"`, `"écrivain"`, "écrivain", 2),
    (`{"branches"`, `{"families"`, "families", 6),
  )
  message = mistake_after(before, after)
  expect message.starts_with("memoir.json: line {line}: ")
  expect message.contains(name) and message.count("line ") == 1
}

test "a misspelled branch is refused" {
  expect mistake_after(`{"branches": ["hale"]}`, `{"branches": ["hail"]}`)
    == `memoir.json: the chapter quarrel names the branch hail, which isn't in "branches"`
  expect mistake_after(`["ortiz"]`, `["ortis"]`)
    == `memoir.json: the household luis names the branch ortis, which isn't in "branches"`
}

test "ids are distinct, and safe as file names" {
  expect mistake_after(`"sea"`, `"quarrel"`) == "memoir.json: two chapters have the id quarrel"
  expect mistake_after(`"luis"`, `"ann"`) == "memoir.json: two households have the id ann"
  expect mistake_after(`"luis"`, each(`"Ann"`, `"../x"`, `""`)).contains("must be lower-case")
}

test "a household needs an address and a possible number of copies" {
  expect mistake_after(`["9 Bay Rd"]`, each("[]", `[" "]`)).contains("households[1].address")
  expect mistake_after(`"copies": 1`, each(`"copies": -1`, `"copies": 1.5`))
    .contains("households[1].copies")
}

test "a title, a name or an address can't cite a chapter" {
  line = each("The Sea", "The Long Way", "Ruth Hale", "Luis", "9 Bay Rd")
  expect mistake_after(line, "After [[quarrel]]").contains("can't cite a chapter")
}

test "a title can't have an aside, which everyone would read" {
  expect mistake_after("The Sea", `The Sea{{, after Walter hid the will}}`)
    .contains("can't cite a chapter or have an aside")
}

test "a mistake in a chapter says where it is" {
  expect sample.with_chapter("sea", "Fine.\n\nSee [[fram]].") fails Mistake {
    message: "chapters/sea.txt, paragraph at line 3: no chapter has the id [[fram]]",
  }

  expect sample.with_chapter("sea", "See [[farm].") fails Mistake {
    message: "chapters/sea.txt, paragraph at line 1: [[ and ]] have to come in pairs, within a paragraph",
  }

  expect sample.with_chapter("sea", "\n") fails Mistake { message: "chapters/sea.txt is empty" }
}

// ## Photographs

test "photographs have distinct ids, though one may have a chapter's" {
  expect mistake_after(`"boat"`, `"will"`, illustrated_outline)
    == "memoir.json: two photographs have the id will"
  expect mistake_after(`"boat"`, `"Boat"`, illustrated_outline).contains("must be lower-case")
  expect mistake_after(`"boat"`, `"sea"`, illustrated_outline) == "none"
}

test "a photograph has to say who may see it, by branches that exist" {
  expect mistake_after(`png", "readers": "everyone"`, `png"`, illustrated_outline)
    .contains("photos[1].readers")
  expect mistake_after(
    `png", "readers": "everyone"`,
    `png", "readers": {"branches": ["x"]}`,
    illustrated_outline,
  ) == `memoir.json: the photograph boat names the branch x, which isn't in "branches"`
}

test "memoir.json can't give a photograph its picture" {
  message = mistake_after(`"boat.png"`, `"boat.png", "picture": null`, illustrated_outline)
  expect message.contains("photos[1].picture")
}

test "a photograph's file is directly in photos/" {
  file = each("", ".", "..", "../memoir.json", "old/boat.png", "/boat.png")
  expect mistake_after("boat.png", file, illustrated_outline)
    .contains("must name a file directly in photos/")
  expect mistake_after("boat.png", "The Boat, 1961..PNG", illustrated_outline) == "none"
}

test "a photograph that's unknown, misplaced, shown twice or cited unshown is named, with its place" {
  (text, problem) = each(
    ("[[show mule]]", "no photograph has the id mule"),
    (`{{[[quarrel]] [[photo mule]]}}`, "no photograph has the id mule"),
    (`{{[[photo boat]]}}`, "no chapter shows the photograph boat"),
    ("[[will]]", "no chapter has the id [[will]]"),
    ("[[show farm]]", "no photograph has the id farm"),
    ("See [[show boat]]", "[[show boat]] has to begin its paragraph, and can't be in an aside"),
    ("[[show will]] Again.", "the photograph will is already shown in chapters/farm.txt"),
  )
  expect sample.illustrated([("farm", "[[show will]]"), ("sea", "Fine.\n\n{text}")]) fails Mistake {
    message: "chapters/sea.txt, paragraph at line 3: {problem}",
  }
}

test "a title picture has to be a photograph that a chapter shows" {
  (id, problem) = each(
    ("mule", "no photograph has that id"),
    ("sea", "no photograph has that id"),
    ("Will", "no photograph has that id"),
    ("will.jpg", "no photograph has that id"),
    ("", "no photograph has that id"),
    ("boat", "no chapter shows that photograph"),
  )
  chapters: [(Str, Str)] = [("quarrel", "[[show will]]")]
  expect sample.illustrated(chapters, sample.outline_with_title_photo("will")).title_photo == "will"
  expect sample.illustrated(chapters, sample.outline_with_title_photo(id)) fails Mistake {
    message: "memoir.json: \"title_photo\" is “{id}”, but {problem}",
  }
}
