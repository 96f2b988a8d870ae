// What an edition should hold, in the terms that `assemble`'s claims use, and what follows from
// those. None of this is run.
part of edition

spec fn shuts_out(readers: Readers, household: Household) -> Bool {
  readers is :branches(allowed) and every branch in household.branches { not allowed.has(branch) }
}

spec fn is_withheld(chapter: memoir.Chapter, household: Household) -> Bool {
  shuts_out(chapter.readers, household)
}

// The household may see both the photograph and a chapter that shows it.
spec fn is_visible(photo: memoir.Photo, source: Memoir, household: Household) -> Bool {
  not shuts_out(photo.readers, household) and any chapter in source.chapters {
    not is_withheld(chapter, household)
      and any paragraph in chapter.paragraphs { paragraph.shows == photo.id }
  }
}

// The chapter has the source's id and title, and no words but the source's.
spec fn is_taken_from(chapter: Chapter, source: memoir.Chapter) -> Bool {
  chapter.id == source.id and chapter.title == source.title and every spans in chapter.paragraphs {
    every span in spans {
      any paragraph in source.paragraphs { is_in_paragraph(span, paragraph) }
    }
  }
}

spec fn is_in_paragraph(span: Span, paragraph: Paragraph) -> Bool {
  any passage in paragraph.passages { passage.spans.has(span) }
}

spec fn cites_only(spans: [Span], included: Included) -> Bool {
  every span in spans {
    match span {
      :words(_) => true
      :chapter(id) => included.chapters.has(id)
      :photo(id) => included.has_photo(id)
    }
  }
}

spec fn readable_chapters(source: Memoir, household: Household) -> [memoir.Chapter] {
  source.chapters.filter(chapter => not is_withheld(chapter, household))
}

spec fn visible_photos(source: Memoir, household: Household) -> [memoir.Photo] {
  source.photos.filter(photo => is_visible(photo, source, household))
}

spec fn visible_title_photo(source: Memoir, household: Household) -> Text? {
  id = try source.title_photo
  if visible_photos(source, household).any(photo => photo.id == id) { id } else { none }
}

// Leaves out each withheld photograph with its caption, and the line numbers that those would move.
spec fn drawn_on(chapter: memoir.Chapter, included: Included) -> [Paragraph] {
  chapter.paragraphs
    .filter(paragraph => paragraph.shows is not some(id) or included.has_photo(id))
    .map(paragraph => Paragraph { ..paragraph, line: 0 })
}

// A passage that cites something missing goes whole, since its words are what the author would
// hide.
spec fn kept_spans(passages: [Passage], included: Included) -> [Span] {
  passages.filter(passage => cites_only(passage.spans, included)).flat_map(passage => passage.spans)
}

spec fn says_something(spans: [Span]) -> Bool {
  any span in spans { not (span is :words(text) and text.is_blank()) }
}

spec fn kept_paragraphs(paragraphs: [Paragraph], included: Included) -> [[Span]] {
  paragraphs
    .filter(paragraph => paragraph.shows is none)
    .map(paragraph => kept_spans(paragraph.passages, included))
    .filter(spans => says_something(spans))
}

spec data Placed { id: Text, chapter_id: Text, after: Int, digest: Text?, caption: [Span] }

spec fn Photo.placed(self) -> Placed {
  Placed { id: @id, chapter_id: @chapter_id, after: @after, digest: @digest, caption: @caption }
}

spec fn kept_photos(chapter_id: Text, paragraphs: [Paragraph], included: Included) -> [Placed] {
  last = paragraphs.last() else return []
  before = paragraphs[..paragraphs.size - 1]
  earlier = kept_photos(chapter_id, before, included)
  id = last.shows else return earlier
  after = kept_paragraphs(before, included).size
  caption = kept_spans(last.passages, included)
  earlier + [Placed { id, chapter_id, after, digest: included.digest_of(id), caption }]
}

spec fn photos_of(chapter: memoir.Chapter, included: Included) -> [Placed] {
  kept_photos(chapter.id, drawn_on(chapter, included), included)
}

// Only an aside cites something missing.
spec fn can_be_tailored(paragraph: Paragraph, included: Included) -> Bool {
  every passage in paragraph.passages { passage.is_aside or cites_only(passage.spans, included) }
}

spec fn can_be_printed(chapter: memoir.Chapter, included: Included) -> Bool {
  paragraphs = drawn_on(chapter, included)
  (kept_paragraphs(paragraphs, included).size > 0 or photos_of(chapter, included).size > 0)
    and every paragraph in paragraphs { can_be_tailored(paragraph, included) }
}

pub spec fn can_be_assembled(source: Memoir, household: Household) -> Bool {
  (household.copies == 0 or readable_chapters(source, household).size > 0)
    and every chapter in readable_chapters(source, household) {
      can_be_printed(chapter, included_for(source, household))
    }
}

spec fn is_tailored_from(chapter: Chapter, source: memoir.Chapter, included: Included) -> Bool {
  chapter.id == source.id
    and chapter.title == source.title
    and chapter.paragraphs == kept_paragraphs(drawn_on(source, included), included)
}

// This is the household's edition of the memoir, word for word.
pub spec fn Edition.is_for(self, household: Household, source: Memoir) -> Bool {
  opaque
  readable = readable_chapters(source, household)
  @title == source.title
    and @author == source.author
    and @reader == household.name
    and @title_photo == visible_title_photo(source, household)
    and @chapters.size == readable.size
    and every index, chapter in @chapters {
      is_tailored_from(chapter, readable[index], included_for(source, household))
    }
    and @pictures == included_for(source, household).pictures()
    and @photos.map(photo => photo.placed())
      == readable.flat_map(chapter => photos_of(chapter, included_for(source, household)))
}

// The two memoirs differ only in chapters and photographs that are withheld from the household.
// Those may have been changed in any way, moved, added, removed or chosen for the title page.
pub spec fn look_alike(one: Memoir, other: Memoir, household: Household) -> Bool {
  included = included_for(one, household)
  others = readable_chapters(other, household)
  one.title == other.title
    and one.author == other.author
    and visible_title_photo(one, household) == visible_title_photo(other, household)
    and included_for(other, household) == included
    and readable_chapters(one, household).size == others.size
    and every index, chapter in readable_chapters(one, household) {
      chapter.id == others[index].id
        and chapter.title == others[index].title
        and drawn_on(chapter, included) == drawn_on(others[index], included)
    }
}

pub proof fn withheld_content_leaves_no_trace(one: Memoir, other: Memoir, household: Household) {
  require look_alike(one, other, household)

  claim can_be_assembled(one, household) == can_be_assembled(other, household)
  claim if assemble(one, household) returns first and assemble(other, household) returns second {
    first.edition == second.edition
  }

  included = included_for(one, household)
  (ones, others) = (readable_chapters(one, household), readable_chapters(other, household))
  prove identical(included_for(other, household), included)

  prove every index, chapter in ones {
    photos_of(chapter, included) == photos_of(others[index], included)
  }

  prove ones.flat_map(chapter => photos_of(chapter, included))
    == others.flat_map(chapter => photos_of(chapter, included))
  if assemble(one, household) returns first and assemble(other, household) returns second {
    prove first.edition.photos.map(photo => photo.placed())
      == second.edition.photos.map(photo => photo.placed())
  }
}

pub spec fn differ_only_in_title_photo(one: Edition, other: Edition) -> Bool {
  (one.title, one.author, one.reader) == (other.title, other.author, other.reader)
    and one.chapters == other.chapters
    and one.photos == other.photos
    and one.pictures == other.pictures
}

pub proof fn title_photo_changes_nothing_else(source: Memoir, chosen: Text?, household: Household) {
  spec other = Memoir { ..source, title_photo: chosen }
  claim can_be_assembled(source, household) == can_be_assembled(other, household)
  claim if assemble(source, household) returns first and assemble(other, household) returns second {
    differ_only_in_title_photo(first.edition, second.edition)
  }

  included = included_for(source, household)
  (ones, others) = (readable_chapters(source, household), readable_chapters(other, household))
  prove identical(included_for(other, household), included)
  prove ones.flat_map(chapter => photos_of(chapter, included))
    == others.flat_map(chapter => photos_of(chapter, included))
  if assemble(source, household) returns first and assemble(other, household) returns second {
    prove first.edition.photos.map(photo => photo.placed())
      == second.edition.photos.map(photo => photo.placed())
  }
}
