// One household's version of the memoir. This module alone decides what a reader may see.
part edition_spec

import json { Json }
import ./chapter_text { Cited, Paragraph, Passage, Span }
import ./memoir { Household, Memoir, Mistake, Readers }
import ./picture { Picture }

// A citation keeps its id until it's printed, so editions can be compared whatever their
// numbering.
pub data Chapter { id: Text, title: Text, paragraphs: List<List<Span>> }

// `after` is how many of its chapter's paragraphs come before it. It names its picture by `digest`,
// since that's all that a receipt holds of one.
pub data Photo { id: Text, chapter_id: Text, after: Int, digest: Text, caption: List<Span> }

pub type Edition {
  pub readonly title: Text,
  pub readonly author: Text,
  pub readonly reader: Text,
  pub readonly chapters: List<Chapter>,
  pub readonly photos: List<Photo> = [],
  pub readonly title_photo: Text? = none,
  pub readonly pictures: List<Picture> = [],
}
  // An edition only cites its own chapters and photographs.
  // allow(slow-guard): reading a receipt scans one of those lists for each citation.
  claim every chapter in @chapters {
    every spans in chapter.paragraphs {
      every span in spans { is_within(span, @chapters, @photos) }
    }
  }

  // allow(slow-guard): as above.
  claim every photo in @photos {
    every span in photo.caption { is_within(span, @chapters, @photos) }
  }

  // Each photograph has a place in the book, so a receipt can't have one that isn't printed.
  // allow(slow-guard): as above, for each photograph.
  claim every photo in @photos {
    any chapter in @chapters {
      chapter.id == photo.chapter_id and 0 <= photo.after <= chapter.paragraphs.size
    }
  }

  // The title page only repeats one of the edition's own photographs.
  claim if @title_photo is some(id) {
    any photo in @photos { photo.id == id }
  }

// Pictures are large, and many receipts have the same ones, so they're saved apart.
pub Edition is Json {
  is_saved = true
  skip pictures
}

fn is_within(span: Span, chapters: [Chapter], photos: [Photo]) -> Bool {
  match span {
    :words(_) => true
    :chapter(id) => chapters.any(chapter => chapter.id == id)
    :photo(id) => photos.any(photo => photo.id == id)
  }
}

// Returns the number that a chapter has in this edition, or none if it isn't there.
pub fn Edition.number_of(self, id: Str) -> Int? {
  claim (result is none) == every chapter in @chapters { chapter.id != id }
  claim if result is some(number) {
    1 <= number <= @chapters.size and @chapters[number - 1].id == id
  }

  index = try @chapters.find_where(chapter => chapter.id == id)
  index + 1
}

// The same for a photograph.
pub fn Edition.number_of_photo(self, id: Str) -> Int? {
  claim (result is none) == every photo in @photos { photo.id != id }
  claim if result is some(number) { 1 <= number <= @photos.size and @photos[number - 1].id == id }

  index = try @photos.find_where(photo => photo.id == id)
  index + 1
}

pub fn Edition.picture_of(self, photo: Photo) -> read Picture {
  claim result.digest == photo.digest

  @pictures.first_where(found => found.digest == photo.digest)
    else panic("an edition has the pictures of its photographs")
}

pub fn Edition.title_picture(self) -> read Picture? {
  claim (result is none) == (@title_photo is none)
  claim if result is some(found) {
    any photo in @photos { @title_photo == photo.id and photo.digest == found.digest }
  }

  @picture_of(try @photos.first_where(photo => @title_photo == photo.id))
}

// Gives an edition that was read from a receipt its pictures again.
pub fn Edition.restore_pictures<E>(edit self, read_picture: fn(Str) -> Picture fails E) {
  @pictures = @photos.map(photo => read_picture(photo.digest))
}

pub fn Edition.number_cited(self, cited: Cited) -> Int {
  match cited {
    :chapter(id) => @number_of(id) else panic("an edition only cites its own chapters")
    :photo(id) => @number_of_photo(id) else panic("an edition only cites its own photographs")
  }
}

// ## Who gets what

// A photograph without its file's name or its readers, since neither may show in a book.
data IncludedPhoto { id: Text, picture: Picture? }

// The ids of the chapters that a household gets, and its photographs.
data Included { chapters: List<Text>, photos: List<IncludedPhoto> }

fn Included.has_photo(self, id: Text) -> Bool { @photos.any(photo => photo.id == id) }

fn Included.digest_of(self, id: Text) -> Text? {
  claim if result is some(digest) {
    any photo in @photos { photo.id == id and photo.picture?.digest == digest }
  }

  @photos.first_where(photo => photo.id == id)?.picture?.digest
}

fn Included.pictures(self) -> List<Picture> { @photos.filter_map(photo => photo.picture) }

pub fn may_read(household: Household, readers: Readers) -> Bool {
  match readers {
    :everyone => true
    :branches(branches) => branches.any(branch => household.branches.has(branch))
  }
}

fn may_see(household: Household, photo: memoir.Photo, source: Memoir) -> Bool {
  claim result == is_visible(photo, source, household)

  may_read(household, photo.readers) and source.chapters.any(chapter => {
    may_read(household, chapter.readers) and chapter.shows(photo.id)
  })
}

// A file that two photographs share is only read once.
fn picture_already_read(file: Str, photos: [memoir.Photo]) -> Picture? {
  claim if result is not none {
    any photo in photos { photo.file == file and photo.picture == result }
  }

  photos.first_where(photo => photo.file == file and photo.picture is not none)?.picture
}

// Reads the picture of each photograph that some household gets, and no other.
pub fn with_pictures<E>(source: Memoir, read_picture: fn(Str) -> Picture fails E) -> Memoir {
  claim if succeeds {
    result == Memoir { ..source, photos: result.photos }
      and result.photos.size == source.photos.size
      and every index, photo in result.photos {
        photo == memoir.Photo { ..source.photos[index], picture: photo.picture }
      }
  }

  claim if succeeds {
    every photo in result.photos {
      (photo.picture is not none)
        == any household in source.households { is_visible(photo, source, household) }
    }
  }

  var photos = List<memoir.Photo>()
  for photo in source.photos {
    var found: Picture? = none
    if source.households.any(household => may_see(household, photo, source)) {
      found = picture_already_read(photo.file, photos) else read_picture(photo.file)
    }

    photos.push(memoir.Photo { ..photo, picture: found })
  }

  Memoir { ..source, photos }
}

fn included_for(source: Memoir, household: Household) -> Included {
  claim result.chapters == readable_chapters(source, household).map(chapter => chapter.id)
  claim result.photos == visible_photos(source, household)
    .map(photo => IncludedPhoto { id: photo.id, picture: photo.picture })

  chapters = source.chapters.filter(chapter => may_read(household, chapter.readers))
  photos = source.photos.filter(photo => may_see(household, photo, source))
  Included {
    chapters: chapters.map(chapter => chapter.id),
    photos: photos.map(photo => IncludedPhoto { id: photo.id, picture: photo.picture }),
  }
}

// ## Tailoring the chapters

// Returns the mark of something that the passage cites and the edition lacks.
fn missing_citation(passage: Passage, included: Included) -> Text? {
  claim (result is none) == cites_only(passage.spans, included)

  for span in passage.spans {
    if span is :chapter(id) and not included.chapters.has(id) { return Cited.chapter(id).mark() }
    if span is :photo(id) and not included.has_photo(id) { return Cited.photo(id).mark() }
  }

  none
}

data CitesWithheld { line: Int, cited: Text }

// Leaves out each aside that cites something withheld. Any other such citation is a failure, since
// only the author can say how the sentence should read without it.
fn tailor_paragraph(paragraph: Paragraph, included: Included) -> List<Span> {
  claim if succeeds { cites_only(result, included) }
  claim if succeeds {
    every span in result { is_in_paragraph(span, paragraph) }
  }

  claim if succeeds { result == kept_spans(paragraph.passages, included) }
  claim succeeds == can_be_tailored(paragraph, included)

  var spans = List<Span>()
  for passage in paragraph.passages {
    if missing_citation(passage, included) is some(cited) {
      if not passage.is_aside { fail CitesWithheld { line: paragraph.line, cited } }
    } else {
      spans.extend(passage.spans)
    }
  }

  spans
}

fn is_blank(spans: [Span]) -> Bool { spans.all(span => span is :words(text) and text.is_blank()) }

// A chapter and its photographs, with the line where each paragraph and each caption starts.
data Tailored {
  chapter: Chapter,
  photos: List<Photo>,
  paragraph_lines: List<Int>,
  caption_lines: List<Int>,
}

fn tailor_chapter(source: memoir.Chapter, included: Included) -> Tailored {
  claim if succeeds {
    every spans in result.chapter.paragraphs { cites_only(spans, included) }
  }

  claim if succeeds { is_taken_from(result.chapter, source) }
  claim if succeeds { is_tailored_from(result.chapter, source, included) }
  claim if succeeds {
    result.photos.map(photo => photo.placed()) == photos_of(source, included)
  }

  claim if succeeds {
    every photo in result.photos {
      included.has_photo(photo.id)
        and photo.chapter_id == source.id
        and 0 <= photo.after <= result.chapter.paragraphs.size
        and cites_only(photo.caption, included)
    }
  }

  claim if succeeds {
    every wanted in included.photos {
      if source.shows(wanted.id) {
        any photo in result.photos { photo.id == wanted.id }
      }
    }
  }

  claim succeeds
    == every paragraph in drawn_on(source, included) { can_be_tailored(paragraph, included) }

  var paragraphs = List<List<Span>>(), photos = List<Photo>()
  var paragraph_lines = List<Int>(), caption_lines = List<Int>()
  for paragraph in source.paragraphs {
    if paragraph.shows is some(id) {
      if not included.has_photo(id) { continue }
      digest = included.digest_of(id) else panic("a picture is read if any household gets it")
      caption = tailor_paragraph(paragraph, included)
      photos.push(Photo { id, chapter_id: source.id, after: paragraphs.size, digest, caption })
      caption_lines.push(paragraph.line)
    } else {
      spans = tailor_paragraph(paragraph, included)
      if is_blank(spans) { continue }
      paragraphs.push(spans)
      paragraph_lines.push(paragraph.line)
    }
  }

  chapter = Chapter { id: source.id, title: source.title, paragraphs }
  Tailored { chapter, photos, paragraph_lines, caption_lines }
}

// Where an edition's paragraphs, chapter by chapter, and its captions start in the author's files.
// These aren't part of the Edition, since a photograph that's withheld from it moves them.
pub data Lines { paragraphs: List<List<Int>>, captions: List<Int> }

pub data Assembly { edition: Edition, lines: Lines }

pub fn assemble(source: Memoir, household: Household) -> Assembly {
  // It has the chapters that aren't withheld, all of them and in their order.
  claim if succeeds {
    result.edition.chapters.map(chapter => chapter.id)
      == source.chapters
        .filter(chapter => not is_withheld(chapter, household))
        .map(chapter => chapter.id)
  }

  // Nothing in it comes from a chapter that's withheld.
  claim if succeeds {
    every chapter in result.edition.chapters {
      any original in source.chapters {
        not is_withheld(original, household) and is_taken_from(chapter, original)
      }
    }
  }

  // It shows no photograph that's withheld, or that's only in a chapter that is.
  claim if succeeds {
    every photo in result.edition.photos {
      any listed in source.photos {
        listed.id == photo.id and is_visible(listed, source, household)
      }
    }
  }

  // Nor does it carry any picture but those of the photographs that the household may see.
  claim if succeeds {
    every found in result.edition.pictures {
      any listed in visible_photos(source, household) { listed.picture == found }
    }
  }

  // Its title page shows no photograph that's withheld, either.
  claim if succeeds and result.edition.title_photo is some(id) {
    any listed in source.photos { listed.id == id and is_visible(listed, source, household) }
  }

  // No paragraph or photograph is lost, repeated or moved, and each has all the words that this
  // reader may see.
  claim if succeeds { result.edition.is_for(household, source) }

  // No heading stands over an empty page.
  claim if succeeds {
    every chapter in result.edition.chapters {
      (any spans in chapter.paragraphs { says_something(spans) })
        or any photo in result.edition.photos { photo.chapter_id == chapter.id }
    }
  }

  // It's only refused if it or a chapter would be empty, or if it cites something withheld outside
  // an aside.
  claim succeeds == can_be_assembled(source, household)

  readable = source.chapters.filter(chapter => may_read(household, chapter.readers))
  if readable.is_empty() and household.copies > 0 {
    fail Mistake { message: "no chapter is meant for {household.id}, so that book would be empty" }
  }

  included = included_for(source, household)
  prove identical(readable, readable_chapters(source, household))

  var chapters = List<Chapter>(), photos = List<Photo>()
  var lines = Lines { paragraphs: [], captions: [] }
  for index, chapter in readable {
    invariant chapters.size == index
    invariant every at in 0..index { is_tailored_from(chapters[at], readable[at], included) }
    invariant every at in 0..index { is_taken_from(chapters[at], readable[at]) }

    // No chapter so far gave a reason to refuse the book.
    invariant every at in 0..index { can_be_printed(readable[at], included) }

    invariant every done in chapters {
      every spans in done.paragraphs { cites_only(spans, included) }
    }

    invariant photos.map(photo => photo.placed())
      == readable[..index].flat_map(done => photos_of(done, included))
    invariant every photo in photos {
      included.has_photo(photo.id) and cites_only(photo.caption, included)
    }

    invariant every photo in photos {
      any done in chapters {
        done.id == photo.chapter_id and 0 <= photo.after <= done.paragraphs.size
      }
    }

    // No chapter so far is empty.
    invariant every done in chapters {
      (any spans in done.paragraphs { says_something(spans) })
        or any photo in photos { photo.chapter_id == done.id }
    }

    invariant every at in 0..index {
      every wanted in included.photos {
        if readable[at].shows(wanted.id) {
          any photo in photos { photo.id == wanted.id }
        }
      }
    }

    Tailored { chapter: tailored, photos: shown, paragraph_lines, caption_lines } = tailor_chapter(
      chapter, included,
    ) catch e {
      fail memoir.mistake_in_chapter(
        chapter.id,
        e.line,
        "{e.cited} is withheld from {household.id}, so put its mention in \{\{ and }}",
      )
    }

    if tailored.paragraphs.is_empty() and shown.is_empty() {
      fail Mistake {
        message: "chapters/{chapter.id}.txt would have no paragraph in the book for {household.id}",
      }
    }

    // The chapter has a first paragraph or a first photograph, so it isn't empty.
    prove if tailored.paragraphs.first() is some(spans) { says_something(spans) }
    spec first_shown = shown.first()
    chapters.push(tailored)
    photos.append(shown)
    lines.paragraphs.push(paragraph_lines)
    lines.captions.append(caption_lines)
    prove if first_shown is some(photo) { photos.has(photo) and photo.chapter_id == chapter.id }
  }

  prove every wanted in included.photos {
    any photo in photos { photo.id == wanted.id }
  }

  prove photos.map(photo => photo.placed()) == readable_chapters(source, household)
    .flat_map(chapter => photos_of(chapter, included_for(source, household)))

  gets_title_photo = source.title_photo is some(id) and included.has_photo(id)
  assembled = Edition {
    title: source.title,
    author: source.author,
    reader: household.name,
    chapters,
    photos,
    title_photo: if gets_title_photo { source.title_photo } else { none },
    pictures: included.pictures(),
  }

  Assembly { edition: assembled, lines }
}
