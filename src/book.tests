import ./manuscript { Album, Audience, Edits, Reader }
import ./memoir
import ./sample

// Returns the households whose files differ from the sample's.
fn affected_by(revised: Memoir) -> List<Text> {
  before = make_all(sample.unchanged()).map(book => book.digest)
  make_all(revised).filter(book => not before.has(book.digest)).map(book => book.household.id)
}

test "a book has a title page, its own contents and its own numbering" {
  expect make_all(sample.unchanged())[1].html().cut_text("</style>\n").1 == """
    <header>
    <h1>The Long Way</h1>
    <p>Ruth Hale</p>
    <p><i>For Luis</i></p>
    </header>
    <nav>
    <h2>Contents</h2>
    <ol>
    <li>The Farm</li>
    <li>The Sea</li>
    </ol>
    </nav>
    <section>
    <h2><small>Chapter 1</small> The Farm</h2>
    <p>We kept geese.</p>
    <p>I left in Chapter 2.</p>
    </section>
    <section>
    <h2><small>Chapter 2</small> The Sea</h2>
    <p>I sailed in May.</p>
    <p>I missed the geese of Chapter 1.</p>
    </section>

    """
}

test "a long chapter and a long paragraph are printed in full" {
  paragraphs = List.filled_by(300, n => "Day {n}.") + [List.filled_by(2000, n => "w{n}").join(" ")]
  html = make_all(sample.with_chapter("sea", paragraphs.join("\n\n")))[0].html()
  expect manuscript.visible_lines(html).last_items(paragraphs.size) == paragraphs
}

test "the author's words are never taken for markup" {
  book = make_all(sample.with_chapter("sea", "Salt & <b>rope</b>, señor."))[0]
  expect book.html().contains("<p>Salt &amp; &lt;b&gt;rope&lt;/b&gt;, señor.</p>")
}

table Token     | text: Str {
  word          | "farm"
  bracket       | "["
  brace         | "}"
  open_citation | "[["
  end_citation  | "]]"
  open_aside    | `{{`
  end_aside     | `}}`
}

test "a line of memoir.json is printed as it stands, unless it has a mark" (tokens: List<Token>) {
  line = "On " + tokens.map(token => token.text).join("")
  has_mark = ["[[", "]]", `{{`, `}}`].any(mark => line.contains(mark))
  place = each("The Sea", "The Long Way", "Ruth Hale", "Luis")
  source = sample.with_outline_edit(place, line) catch memoir.Mistake(_) {
    expect has_mark
    return
  }

  expect not has_mark and make_all(source)[1].html().contains(line)
}

test "a revision changes only the books that show it" {
  sea = sample.chapter_source("sea")
  expect affected_by(sample.with_chapter("sea", "I flew.")) == ["ann", "luis"]
  expect affected_by(sample.with_chapter("quarrel", "Walter lost the will.")) == ["ann"]
  expect affected_by(sample.with_outline_edit("The Quarrel", "The Will")) == ["ann"]
  expect affected_by(sample.with_chapter("sea", sea + ` {{See [[quarrel]].}}`)) == ["ann"]
  expect affected_by(sample.with_outline_edit(`["ortiz"]`, `["hale"]`)) == ["luis"]
  expect affected_by(sample.with_chapter("sea", sea.replace(" ", "  \n"))).is_empty()
}

test "from the author's files to the printer's, each book reads as the model says" (
  audiences: [Audience; 3],
  edits: Edits,
) {
  written = manuscript.first_draft(audiences).revised(edits)
  books = make_all(written.parsed())
  for reader in Reader.all {
    html = books[Int(reader)].html()
    expect manuscript.visible_lines(html) == written.volume_for(reader).lines()
    for slot in 0..4 {
      expect html.contains(manuscript.mark(slot)) == written.slots_for(reader).has(slot)
    }
  }
}

test "a memoir is refused just if a chapter would be empty for someone, even with no copies" (
  audiences: [Audience; 3],
  edits: Edits,
  short: manuscript.Slot,
  only: manuscript.Phrase,
) {
  var written = manuscript.first_draft(audiences).edited(edits)
  written.chapter(short).paragraphs = [[only]]
  written.copies = [each(0, 1); 2]
  mistakes = Reader.all.flat_map(reader => {
    written.empty_slots(reader).map(slot => {
      "chapters/c{slot}.txt would have no paragraph in the book for {reader.name}"
    })
  })

  _ = make_all(written.parsed()) catch memoir.Mistake(mistake) {
    expect mistakes.has(mistake.message)
    return
  }

  expect mistakes == []
}

// ## Photographs

// Returns the lines of Ann's book and of Luis's, from the last chapter's heading on.
fn last_chapters(sea: Str, quarrel: Str = "Walter hid the will.") -> List<List<Text>> {
  make_all(sample.illustrated([("quarrel", quarrel), ("sea", sea)])).map(book => {
    lines = manuscript.visible_lines(book.html())
    copy lines[
      (lines.find_last_where(line => line.ends_with(" The Sea")) else panic("no sea")) + 1..
    ]
  })
}

test "each book numbers its own photographs, and has them in their places" {
  expect last_chapters("[[show will]] The deed.\n\nCalm.\n\n[[show boat]]\n\nThe end.") == [
    ["Photograph 1. The deed.", "Calm.", "Photograph 2.", "The end."],
    ["Calm.", "Photograph 1.", "The end."],
  ]
}

test "a photograph for everyone is withheld with the chapter that shows it" {
  books = make_all(sample.illustrated([("quarrel", "[[show boat]] Our ship.")]))
  expect books[0].html().contains("Photograph 1. Our ship.")
  expect books[1].html() == make_all(sample.unchanged())[1].html()
}

test "a chapter isn't empty for a household that gets a photograph in it" {
  expect last_chapters("[[show boat]]") == [["Photograph 1."], ["Photograph 1."]]
  expect last_chapters("[[show will]] The deed.") fails memoir.Mistake {
    message: "chapters/sea.txt would have no paragraph in the book for luis",
  }
}

test "a caption is tailored as a paragraph is" {
  expect last_chapters(`[[show boat]] <My>  ship, in [[sea]].{{ See [[quarrel]].}}`) == [
    ["Photograph 1. &lt;My&gt; ship, in Chapter 3. See Chapter 2."],
    ["Photograph 1. &lt;My&gt; ship, in Chapter 2."],
  ]
}

test "a caption is searched for the households that get it, and no others" {
  (caption, quoted) = each(
    ("See [[quarrel]].", "[[quarrel]] is withheld from luis"),
    ("See The Quarrel.", "“The Quarrel” is the title"),
    (`See photo{{ [[quarrel]] or}} 2.`, "“photo 2” is a typed"),
  )
  listed = sample.illustrated_outline
  expect sample.mistake_in("Calm.\n\n[[show will]] {caption}", [], listed) is none
  for for_everyone in ["[[show boat]] {caption}", "{caption}"] {
    message = sample.mistake_in("[[show will]] {caption}\n\n{for_everyone}", [], listed)
    expect message?.starts_with("chapters/sea.txt, paragraph at line 3: {quoted}") == true
  }
}

test "a citation has the photograph's number in that book, and an aside goes with its photograph" {
  sea = `See [[photo boat]].{{ And [[photo will]].}}` + "\n\n[[show boat]] This is [[photo boat]]."
  expect last_chapters(sea, quarrel: "[[show will]]") == [
    ["See Photograph 2. And Photograph 1.", "Photograph 2. This is Photograph 2."],
    ["See Photograph 1.", "Photograph 1. This is Photograph 1."],
  ]
}

test "a withheld photograph that's cited outside an aside is the author's to mend" {
  id = each("will", "boat")
  expect last_chapters(
    "Calm.\n\nSee [[photo {id}]].",
    quarrel: "[[show {id}]]",
  ) fails memoir.Mistake {
    message: "chapters/sea.txt, paragraph at line 3: [[photo {id}]] is withheld from luis, "
      + `so put its mention in {{ and }}`,
  }
}

test "a photograph with a chapter's id isn't taken for that chapter" {
  outline = sample.illustrated_outline.replace(`"will"`, `"farm"`).replace(`"boat"`, `"quarrel"`)
  sea = "[[show farm]]\n\n[[show quarrel]]\n\n"
    + `[[photo quarrel]], [[farm]]{{, [[photo farm]]}}{{, [[quarrel]]}}.`
  expect make_all(sample.illustrated([("sea", sea)], outline))
      .map(book => manuscript.visible_lines(book.html()).last_items(1).join(""))
    == ["Photograph 2, Chapter 1, Photograph 1, Chapter 2.", "Photograph 1, Chapter 1."]
}

test "a picture is inside the book as it was in its file, above its caption" {
  books = make_all(sample.illustrated([("sea", "[[show will]] The deed.\n\n[[show boat]]")]))
  (will, boat) =
    (codec.base64(sample.picture_file("will.jpg")), codec.base64(sample.picture_file("boat.png")))
  expect books[0].html().cut_text(" The Sea</h2>\n").1 == """
    <figure><img alt="" src="data:image/jpeg;base64,{will}"><figcaption>Photograph 1. The deed.</figcaption></figure>
    <figure><img alt="" src="data:image/png;base64,{boat}"><figcaption>Photograph 2.</figcaption></figure>
    </section>

    """
  expect not books[1].html().contains(will)
}

test "two photographs may share a file, whoever gets the first" {
  readers = each(`["hale"]`, "[]")
  listed = sample.illustrated_outline.replace(
    `will.jpg", "readers": {"branches": ["hale"]`,
    `boat.png", "readers": {"branches": ` + readers,
  )
  books = make_all(sample.illustrated([("sea", "[[show will]]\n\n[[show boat]]")], listed))
  boat = codec.base64(sample.picture_file("boat.png"))
  expect manuscript.pictures_in(books[0].html())
    == List.filled(if readers == "[]" { 1 } else { 2 }, boat)
  expect manuscript.pictures_in(books[1].html()) == [boat]
}

test "each book has the photographs that the model says, and no trace of the others" (
  audiences: [Audience; 3],
  album: Album,
  edits: Edits,
) {
  written = manuscript.first_draft(audiences).illustrated(album).revised(edits)
  books = make_all(written.parsed())
  for reader in Reader.all {
    (html, expected) = (books[Int(reader)].html(), written.volume_for(reader))
    expect manuscript.visible_lines(html) == expected.lines()
    expect manuscript.pictures_in(html) == expected.plates.map(plate => plate.picture)

    withheld = [0, 1, 2, 3].filter(slot => not written.photos_for(reader).has(slot))
    expect not withheld.any(slot => html.contains(manuscript.photo_mark(slot)))
    expect make_all(written.retaken(withheld).parsed())[Int(reader)].html() == html
  }
}

// If a change of layout fails this test, it would replace the orders for books with photographs,
// and stop the slips for those that are printed.
test "a book with photographs keeps its layout" {
  books = make_all(sample.illustrated([("sea", "[[show will]] The deed.\n\n[[show boat]]")]))
  expect books[0].digest == "1702b47c0072be49558780d015e8f311bf45c0feeed835bab60c4620dc5e25c6"
}

// ## The title picture

// Returns Ann's book and Luis's, with these chapters rewritten.
fn titled_books(id: Str, rewritten: [(Str, Str)]) -> List<Book> {
  make_all(sample.illustrated(rewritten, sample.outline_with_title_photo(id)))
}

test "a title picture is between the title and the author, as it was in its file, with no caption" {
  html = titled_books("boat", [("sea", "[[show will]]\n\n[[show boat]] My ship.")])[0].html()
  boat = codec.base64(sample.picture_file("boat.png"))
  expect html.cut_text("<header>\n").1?.cut_text("\n</header>").0 == """
    <h1>The Long Way</h1>
    <img alt="" src="data:image/png;base64,{boat}">
    <p>Ruth Hale</p>
    <p><i>For Ann</i></p>
    """
  expect is_laid_out_as_book(html)
}

test "a title picture that's withheld, itself or with its chapter, changes nothing in that book" {
  (id, chapter) = each(("will", "sea"), ("boat", "quarrel"))
  text = "Calm.\n\n[[show {id}]]"
  books = titled_books(id, [(chapter, text)])
  expect books[0].html().count("<img") == 2
  expect books[1].html() == make_all(sample.with_chapter(chapter, "Calm."))[1].html()
}

test "each book has the title picture that the model says, and is the same after its title page" (
  audiences: [Audience; 3],
  album: Album,
  edits: Edits,
  slot: manuscript.Slot,
) {
  plain = manuscript.first_draft(audiences).illustrated(album).revised(edits)
  titled = plain.with_title_photo(slot)
  (plain_books, books) = (make_all(plain.parsed()), make_all(titled.parsed()))
  for reader in Reader.all {
    (plain_html, html) = (plain_books[Int(reader)].html(), books[Int(reader)].html())
    if titled.title_picture_for(reader) is some(expected) {
      (title_page, rest) = html.cut_text("</header>")
      expect manuscript.pictures_in(title_page) == [expected]
      expect manuscript.visible_lines(html) == titled.volume_for(reader).lines()
      expect rest == plain_html.cut_text("</header>").1
    } else {
      expect html == plain_html
    }
  }
}

// If a change of layout fails this test, it would replace the orders for books with a title
// picture, and stop the slips for those that are printed.
test "a book with a title picture keeps its layout" {
  books = titled_books("boat", [("sea", "[[show will]] The deed.\n\n[[show boat]]")])
  expect books[0].digest == "ab23cd7819e840dd01cdcea9c8053f6751850192e1a3d33f93dcaac6cb64e6b3"
}
