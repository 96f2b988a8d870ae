// The memoir as its author wrote it: the chapters and photographs, who may see each, and the
// households.
import json { Json }
import scan
import ./chapter_text { Paragraph }
import ./picture { Picture }
import ./typed_references { Search }

// An id names a file, so it's kept to what every file system tells apart.
pub type Id = Text where is_id(it), "must be lower-case letters, digits and hyphens"

pub fn is_id(text: Str) -> Bool {
  not text.is_empty() and text.bytes.all(byte => byte is 'a'..='z' | '0'..='9' | '-')
}

// A title or a name is printed as it stands, so everyone would see a citation's id or an aside.
type Line = Text
  where not it.is_blank(), "can't be blank",
    not chapter_text.has_mark(it), "can't cite a chapter or have an aside"

type Address = List<Line> where not it.is_empty(), "can't be empty"

pub type Readers = everyone | branches(List<Id>)

pub data Household { id: Id, name: Line, branches: List<Id>, copies: u32, address: Address }

// `readers` has no default, so that forgetting it can't publish a private chapter.
data Listing { id: Id, title: Line, readers: Readers }

// A NUL is left to `check_file_name`, since a `where` can't give the photograph's id.
type FileName = Text
  where it is not "" | "." | ".." and not it.has('/'), "must name a file directly in photos/"

// `edition.with_pictures` gives a photograph its picture, if some household gets it.
pub data Photo { id: Id, file: FileName, readers: Readers, picture: Picture? = none }

Photo is Json { skip picture }

// The contents of memoir.json.
data Outline {
  id: Id,
  title: Line,
  author: Line,
  branches: List<Id>,
  chapters: List<Listing>,
  photos: List<Photo> = [],
  title_photo: Text?,
  households: List<Household>,
  plain_words: List<Text> = [],
}

Outline is Json

pub data Chapter { id: Text, title: Text, readers: Readers, paragraphs: List<Paragraph> }

pub fn Chapter.shows(self, photo_id: Str) -> Bool {
  @paragraphs.any(paragraph => paragraph.shows == photo_id)
}

pub data Memoir {
  id: Text,
  title: Text,
  author: Text,
  chapters: List<Chapter>,
  photos: List<Photo>,
  title_photo: Text?,  // the id of the photograph to repeat on the title page
  households: List<Household>,
  search: Search,
}

// Something that the author has to put right.
pub data Mistake { message: Text }

pub fn mistake_in_chapter(id: Str, line: Int, message: Str) -> Mistake {
  Mistake { message: "chapters/{id}.txt, paragraph at line {line}: {message}" }
}

pub fn mistake_in_title(id: Str, message: Str) -> Mistake {
  mistake_in_outline("the title of the chapter {id}: {message}")
}

fn mistake_in_outline(message: Str) -> Mistake { Mistake { message: "memoir.json: {message}" } }

spec fn are_distinct(ids: [Text]) -> Bool {
  every later in 0..ids.size {
    every earlier in 0..later { ids[earlier] != ids[later] }
  }
}

fn check_distinct(kind: Str, ids: [Text]) {
  claim if succeeds { are_distinct(ids) }

  var seen = Set<Text>()
  for id in ids {
    if seen.has(id) { fail mistake_in_outline("two {kind} have the id {id}") }
    seen.add(id)
  }
}

fn Outline.check_branches(self, owner: Str, branches: [Id]) {
  if branches.first_where(branch => not @branches.has(branch)) is some(unknown) {
    fail mistake_in_outline("{owner} names the branch {unknown}, which isn't in \"branches\"")
  }
}

fn check_file_name(photo: Photo) {
  if photo.file.has('\0') {
    fail mistake_in_outline(
      "the \"file\" of the photograph {photo.id} has a NUL character, which no file's name can"
    )
  }
}

// An error's own text is meant for a log, and so leaves out any name that the author misspelled.
fn explain(error: json.Error, source: Str) -> Text {
  // A syntax error has no path, and its message gives the line already.
  if error.path.is_empty() { return "{error}" }

  // So does the reason for a name that isn't allowed.
  reason = "{error.reason}"
  if reason.starts_with("line ") and reason.cut_text(": ") is (line, some(rest)) {
    return "{line}: \"{error.path}\": {rest}"
  }

  place = error.offset.map(offset => "line {scan.position(source, offset).line}: ") else ""
  place + error.public_message()
}

fn parse_outline(source: Str) -> Outline {
  claim if succeeds { json.decode_strict<Outline>(source) == result }

  outline = json.decode_strict<Outline>(source) catch e {
    fail mistake_in_outline(explain(e, source))
  }

  check_distinct("chapters", outline.chapters.map(chapter => chapter.id))
  check_distinct("photographs", outline.photos.map(photo => photo.id))
  check_distinct("households", outline.households.map(household => household.id))
  for household in outline.households {
    outline.check_branches("the household {household.id}", household.branches)
  }

  for chapter in outline.chapters {
    if chapter.readers is :branches(branches) {
      outline.check_branches("the chapter {chapter.id}", branches)
    }
  }

  for photo in outline.photos {
    check_file_name(photo)
    if photo.readers is :branches(branches) {
      outline.check_branches("the photograph {photo.id}", branches)
    }
  }

  outline
}

// Each photograph is shown once at most, and only those that are shown are cited.
fn check_showings(chapters: [Chapter]) {
  var shown_in = Map<Text, Text>()
  for chapter in chapters {
    for paragraph in chapter.paragraphs {
      id = paragraph.shows else continue
      if shown_in.get(id) is some(earlier) {
        fail mistake_in_chapter(
          chapter.id,
          paragraph.line,
          "the photograph {id} is already shown in chapters/{earlier}.txt",
        )
      }

      shown_in[id] = chapter.id
    }
  }

  for chapter in chapters {
    for paragraph in chapter.paragraphs {
      for span in paragraph.passages.flat_map(passage => passage.spans) {
        if span is :photo(id) and not shown_in.has(id) {
          fail mistake_in_chapter(
            chapter.id,
            paragraph.line,
            "no chapter shows the photograph {id}",
          )
        }
      }
    }
  }
}

fn Outline.check_title_photo(self, chapters: [Chapter]) {
  claim succeeds
    == (@title_photo is not some(id)
      or ((any photo in @photos { photo.id == id })
        and any chapter in chapters { chapter.shows(id) }))

  id = @title_photo else return
  if not @photos.any(photo => photo.id == id) {
    fail mistake_in_outline("\"title_photo\" is “{id}”, but no photograph has that id")
  }

  if not chapters.any(chapter => chapter.shows(id)) {
    fail mistake_in_outline("\"title_photo\" is “{id}”, but no chapter shows that photograph")
  }
}

spec fn is_as_listed(chapter: Chapter, listing: Listing) -> Bool {
  chapter.id == listing.id and chapter.title == listing.title and chapter.readers == listing.readers
}

fn Outline.check_photo_id(self, id: Str, chapter_id: Str, line: Int) {
  if not @photos.any(photo => photo.id == id) {
    fail mistake_in_chapter(chapter_id, line, "no photograph has the id {id}")
  }
}

fn Outline.parse_chapter(self, listing: Listing, source: Str, search: Search) -> Chapter {
  claim if succeeds { chapter_text.parse(source) == result.paragraphs }
  claim if succeeds { is_as_listed(result, listing) }
  claim if succeeds { not source.has('\0') }

  // UTF-16 can pass for UTF-8 with a NUL inside each mark, which would give everyone the asides.
  if source.has('\0') {
    fail Mistake { message: "chapters/{listing.id}.txt: it isn't UTF-8 text" }
  }

  if search.find_number([:words(listing.title)]) is some(found) {
    fail mistake_in_title(listing.id, found.message_for_title())
  }

  paragraphs = chapter_text.parse(source) catch e {
    fail mistake_in_chapter(listing.id, e.line, e.reason.message())
  }

  if paragraphs.is_empty() {
    fail Mistake { message: "chapters/{listing.id}.txt is empty" }
  }

  for paragraph in paragraphs {
    if paragraph.shows is some(id) { @check_photo_id(id, listing.id, paragraph.line) }

    spans = paragraph.passages.flat_map(passage => passage.spans)
    for span in spans {
      if span is :photo(id) { @check_photo_id(id, listing.id, paragraph.line) }
      if span is :chapter(id) and not @chapters.any(chapter => chapter.id == id) {
        fail mistake_in_chapter(listing.id, paragraph.line, "no chapter has the id [[{id}]]")
      }
    }

    if search.find_number(spans) is some(found) {
      fail mistake_in_chapter(listing.id, paragraph.line, found.message_for_paragraph())
    }
  }

  Chapter { id: listing.id, title: listing.title, readers: listing.readers, paragraphs }
}

// `source` is the text of memoir.json, and `read_chapter` returns the text of the chapter with an
// id.
pub fn parse<E>(source: Str, read_chapter: fn(Str) -> Text fails E) -> Memoir {
  // The households, and who may see each chapter and photograph, are just as memoir.json lists
  // them.
  claim if succeeds {
    parse_outline(source) returns listed
      and result.households == listed.households
      and result.photos == listed.photos
      and result.chapters.size == listed.chapters.size
      and every index, listing in listed.chapters { is_as_listed(result.chapters[index], listing) }
  }

  // The title picture is the one that memoir.json names, and is a photograph that a chapter shows.
  claim if succeeds {
    parse_outline(source) returns listed and result.title_photo == listed.title_photo
  }

  claim if succeeds and result.title_photo is some(id) {
    (any photo in result.photos { photo.id == id })
      and any chapter in result.chapters { chapter.shows(id) }
  }

  // With a shared id, a citation could mean a withheld chapter, or two households share orders.
  claim if succeeds { are_distinct(result.chapters.map(chapter => chapter.id)) }
  claim if succeeds { are_distinct(result.photos.map(photo => photo.id)) }
  claim if succeeds {
    are_distinct(result.households.map(household => household.id))
  }

  // The search only lets through what memoir.json says to.
  claim if succeeds {
    parse_outline(source) returns listed
      and result.search.plain_words == listed.plain_words
      and result.search.has_photos == (listed.photos.size > 0)
  }

  // No chapter's title has a typed number.
  claim if succeeds {
    every chapter in result.chapters { result.search.find_number([:words(chapter.title)]) is none }
  }

  outline = parse_outline(source)
  search = Search { plain_words: outline.plain_words, has_photos: not outline.photos.is_empty() }
  chapters = outline.chapters.map(
    listing => outline.parse_chapter(listing, read_chapter(listing.id), search)
  )
  check_showings(chapters)
  outline.check_title_photo(chapters)
  Memoir {
    id: outline.id,
    title: outline.title,
    author: outline.author,
    chapters,
    photos: outline.photos,
    title_photo: outline.title_photo,
    households: outline.households,
    search,
  }
}
