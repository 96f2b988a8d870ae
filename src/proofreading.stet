// Takes a household's finished edition through the search for typed references. Searching the
// author's files isn't enough, since leaving out an aside brings other words together.
import ./chapter_text { Span }
import ./edition { Edition, Lines }
import ./memoir { Household, Memoir }
import ./prose { searched_text }
import ./typed_references { Title }

// The titles that the household's book mustn't have.
fn withheld_titles(source: Memoir, household: Household) -> List<Title> {
  var withheld = List<Title>()
  var allowed = source.search.plain_words.map(entry => typed_references.title_words(entry))
  for chapter in source.chapters {
    title = Title(chapter.id, chapter.title)
    if edition.may_read(household, chapter.readers) {
      allowed.push(title.words)
    } else {
      withheld.push(title)
    }
  }

  withheld.filter(title => not allowed.has(title.words))
}

spec fn passes_search(contents: Edition, spans: [Span], titles: [Title], source: Memoir) -> Bool {
  source.search.find_number(spans) is none
    and every title in titles { not title.is_in(searched_text(contents, spans)) }
}

pub spec fn has_no_typed_reference(
  contents: Edition,
  household: Household,
  source: Memoir,
) -> Bool {
  opaque
  titles = withheld_titles(source, household)
  (every photo in contents.photos { passes_search(contents, photo.caption, titles, source) })
    and every chapter in contents.chapters {
      (every title in titles { not title.is_in(chapter.title) })
        and every spans in chapter.paragraphs { passes_search(contents, spans, titles, source) }
    }
}

// Says what's wrong with a paragraph or a caption, if it has a typed number or one of these titles.
fn problem_with(
  contents: Edition,
  spans: [Span],
  titles: [Title],
  household: Household,
  source: Memoir,
) -> Text? {
  claim (result is none) == passes_search(contents, spans, titles, source)

  if source.search.find_number(spans) is some(found) { return found.message_for_paragraph() }

  found = try typed_references.find_title(searched_text(contents, spans), titles)
  found.message_for_paragraph(household.id)
}

pub fn check(contents: Edition, lines: Lines, household: Household, source: Memoir) {
  claim succeeds == has_no_typed_reference(contents, household, source)

  titles = withheld_titles(source, household)
  for index, chapter in contents.chapters {
    if typed_references.find_title(chapter.title, titles) is some(found) {
      fail memoir.mistake_in_title(chapter.id, found.message_for_title(household.id))
    }

    for at, spans in chapter.paragraphs {
      if problem_with(contents, spans, titles, household, source) is some(problem) {
        fail memoir.mistake_in_chapter(chapter.id, lines.paragraphs[index][at], problem)
      }
    }
  }

  for at, photo in contents.photos {
    if problem_with(contents, photo.caption, titles, household, source) is some(problem) {
      fail memoir.mistake_in_chapter(photo.chapter_id, lines.captions[at], problem)
    }
  }
}
