// A small memoir that several modules' tests share. Only Ann may read the second chapter.
import json
import ./book
import ./camera
import ./edition
import ./memoir { Memoir }
import ./picture

pub const outline: Str = """
  \{
    "id": "long-way", "title": "The Long Way", "author": "Ruth Hale",
    "branches": ["hale", "ortiz"],
    "chapters": [
      \{"id": "farm", "title": "The Farm", "readers": "everyone"},
      \{"id": "quarrel", "title": "The Quarrel", "readers": \{"branches": ["hale"]}},
      \{"id": "sea", "title": "The Sea", "readers": "everyone"}
    ],
    "households": [
      \{"id": "ann", "name": "Ann", "branches": ["hale"], "copies": 2, "address": ["1 Elm St"]},
      \{"id": "luis", "name": "Luis", "branches": ["ortiz"], "copies": 1, "address": ["9 Bay Rd"]}
    ]
  }
  """

pub table chapter_source(id: Str) -> Text {
  "farm"    => `We kept geese.{{ The will is in [[quarrel]].}}` + "\n\nI left in [[sea]]."
  "quarrel" => "Walter hid the will."
  else      => "I sailed in May.\n\nI missed the geese of [[farm]]."
}

// The sample, with one chapter rewritten.
pub fn with_chapter(id: Str, source: Str) -> Memoir {
  memoir.parse(outline, each_id => if each_id == id { source } else { chapter_source(each_id) })
}

// The sample, with an edit to memoir.json.
pub fn with_outline_edit(before: Str, after: Str) -> Memoir {
  expect outline.contains(before)
  memoir.parse(outline.replace(before, after), chapter_source)
}

pub fn unchanged() -> Memoir { memoir.parse(outline, chapter_source) }

// The same, with a photograph of the will that only Ann may see, and one of a boat for everyone.
pub const illustrated_outline: Text = outline.replace(
  `"households"`,
  """
    "photos": [
      \{"id": "will", "file": "will.jpg", "readers": \{"branches": ["hale"]}},
      \{"id": "boat", "file": "boat.png", "readers": "everyone"}
    ],
    "households"
    """,
)

pub fn outline_with_title_photo(id: Str) -> Text {
  illustrated_outline.replace(`"photos"`, "\"title_photo\": \"{id}\", \"photos\"")
}

pub fn picture_file(name: Str) -> List<u8> {
  if name.ends_with(".jpg") { camera.jpeg(name) } else { camera.png(name) }
}

// The sample with those photographs listed, and with these chapters rewritten.
pub fn illustrated(rewritten: [(Str, Str)], listed: Str = illustrated_outline) -> Memoir {
  parsed = memoir.parse(listed, id => {
    (_, source) = rewritten.first_where(chapter => chapter.0 == id) else return chapter_source(id)
    source
  })

  edition.with_pictures(parsed, name => picture.parse(picture_file(name)))
}

// Returns the mistake that stops the books, if the last chapter has this text.
pub fn mistake_in(sea: Str, plain_words: [Text] = [], listed: Str = outline) -> Text? {
  entry = if plain_words.is_empty() { "" } else { "\"plain_words\": {json.encode(plain_words)}, " }
  written = listed.replace(`"author"`, entry + `"author"`)
  _ = book.make_all(illustrated([("sea", sea)], written)) catch memoir.Mistake(mistake) {
    return mistake.message
  }

  none
}
