// One household's version of the memoir. This module alone decides what a reader may see.
import json { Json }
import ./chapter_text { Paragraph, Passage, Span }
import ./memoir { Household, Memoir, Mistake, Readers }
import ./typed_references { Title }

// A citation keeps its chapter's id until it's printed, so editions can be compared whatever their
// numbering.
pub data Chapter { id: Text, title: Text, paragraphs: List<List<Span>> }

pub type Edition {
  pub readonly title: Text,
  pub readonly author: Text,
  pub readonly reader: Text,
  pub readonly chapters: List<Chapter>,
}
  // An edition only cites its own chapters.
  // allow(slow-guard): reading a receipt scans the list of chapters once for each citation.
  claim every chapter in @chapters {
    every spans in chapter.paragraphs {
      every span in spans {
        if span is :citation(id) {
          any cited in @chapters { cited.id == id }
        }
      }
    }
  }

pub Edition is Json { is_saved = true }

spec fn is_withheld(chapter: memoir.Chapter, household: Household) -> Bool {
  chapter.readers is :branches(allowed)
    and every branch in household.branches { not allowed.has(branch) }
}

// The chapter has the source's id and title, and no words but the source's.
spec fn is_taken_from(chapter: Chapter, source: memoir.Chapter) -> Bool {
  chapter.id == source.id and chapter.title == source.title and every spans in chapter.paragraphs {
    every span in spans {
      any paragraph in source.paragraphs { is_in_paragraph(span, paragraph) }
    }
  }
}

spec fn is_in_paragraph(span: Span, paragraph: Paragraph) -> Bool {
  any passage in paragraph.passages { passage.spans.has(span) }
}

spec fn cites_only(spans: [Span], included: [Text]) -> Bool {
  every span in spans {
    if span is :citation(id) { included.has(id) }
  }
}

spec fn readable_chapters(source: Memoir, household: Household) -> [memoir.Chapter] {
  source.chapters.filter(chapter => not is_withheld(chapter, household))
}

spec fn readable_ids(source: Memoir, household: Household) -> [Text] {
  readable_chapters(source, household).map(chapter => chapter.id)
}

// A passage that cites a missing chapter goes whole, since its words are what the author would
// hide.
spec fn kept_spans(passages: [Passage], included: [Text]) -> [Span] {
  passages.filter(passage => cites_only(passage.spans, included)).flat_map(passage => passage.spans)
}

spec fn says_something(spans: [Span]) -> Bool {
  any span in spans { not (span is :words(text) and text.is_blank()) }
}

spec fn kept_paragraphs(paragraphs: [Paragraph], included: [Text]) -> [[Span]] {
  paragraphs
    .map(paragraph => kept_spans(paragraph.passages, included))
    .filter(spans => says_something(spans))
}

// Only an aside cites a missing chapter.
spec fn can_be_tailored(paragraph: Paragraph, included: [Text]) -> Bool {
  every passage in paragraph.passages { passage.is_aside or cites_only(passage.spans, included) }
}

spec fn is_tailored_from(chapter: Chapter, source: memoir.Chapter, included: [Text]) -> Bool {
  chapter.id == source.id
    and chapter.title == source.title
    and chapter.paragraphs == kept_paragraphs(source.paragraphs, included)
}

// This is the household's edition of the memoir, word for word.
pub spec fn Edition.is_for(self, household: Household, source: Memoir) -> Bool {
  readable = readable_chapters(source, household)
  @title == source.title
    and @author == source.author
    and @reader == household.name
    and @chapters.size == readable.size
    and every index, chapter in @chapters {
      is_tailored_from(chapter, readable[index], readable_ids(source, household))
    }
}

fn may_read(household: Household, readers: Readers) -> Bool {
  match readers {
    :everyone => true
    :branches(branches) => branches.any(branch => household.branches.has(branch))
  }
}

// Returns the id of a chapter that the passage cites and the edition lacks.
fn missing_citation(passage: Passage, included: [Text]) -> Text? {
  claim (result is none) == cites_only(passage.spans, included)

  for span in passage.spans {
    if span is :citation(id) and not included.has(id) { return id }
  }

  none
}

data CitesWithheld { line: Int, cited: Text }

// Leaves out each aside that cites a withheld chapter. Any other such citation is a failure, since
// only the author can say how the sentence should read without it.
fn tailor_paragraph(paragraph: Paragraph, included: [Text]) -> List<Span> {
  claim if succeeds { cites_only(result, included) }
  claim if succeeds {
    every span in result { is_in_paragraph(span, paragraph) }
  }

  claim if succeeds { result == kept_spans(paragraph.passages, included) }
  claim succeeds == can_be_tailored(paragraph, included)

  var spans = List<Span>()
  for passage in paragraph.passages {
    if missing_citation(passage, included) is some(cited) {
      if not passage.is_aside { fail CitesWithheld { line: paragraph.line, cited } }
    } else {
      spans.extend(passage.spans)
    }
  }

  spans
}

fn is_blank(spans: [Span]) -> Bool { spans.all(span => span is :words(text) and text.is_blank()) }

fn tailor_chapter(source: memoir.Chapter, included: [Text]) -> Chapter {
  claim if succeeds {
    every spans in result.paragraphs { cites_only(spans, included) }
  }

  claim if succeeds { is_taken_from(result, source) }
  claim if succeeds { is_tailored_from(result, source, included) }
  claim succeeds == every paragraph in source.paragraphs { can_be_tailored(paragraph, included) }

  var paragraphs = List<List<Span>>()
  for paragraph in source.paragraphs {
    spans = tailor_paragraph(paragraph, included)
    if not is_blank(spans) { paragraphs.push(spans) }
  }

  Chapter { id: source.id, title: source.title, paragraphs }
}

pub fn assemble(source: Memoir, household: Household) -> Edition {
  // It has the chapters that aren't withheld, all of them and in their order.
  claim if succeeds {
    result.chapters.map(chapter => chapter.id)
      == source.chapters
        .filter(chapter => not is_withheld(chapter, household))
        .map(chapter => chapter.id)
  }

  // Nothing in it comes from a chapter that's withheld.
  claim if succeeds {
    every chapter in result.chapters {
      any original in source.chapters {
        not is_withheld(original, household) and is_taken_from(chapter, original)
      }
    }
  }

  // No paragraph is lost, repeated or moved, and each has all the words that this reader may see.
  claim if succeeds { result.is_for(household, source) }

  // No heading stands over an empty page.
  claim if succeeds {
    every chapter in result.chapters {
      any spans in chapter.paragraphs { says_something(spans) }
    }
  }

  // It's only refused if it or a chapter would be empty, or if it cites a withheld chapter outside
  // an aside.
  claim succeeds
    == ((household.copies == 0 or readable_chapters(source, household).size > 0)
      and every chapter in readable_chapters(source, household) {
        kept_paragraphs(chapter.paragraphs, readable_ids(source, household)).size > 0
          and every paragraph in chapter.paragraphs {
            can_be_tailored(paragraph, readable_ids(source, household))
          }
      })

  readable = source.chapters.filter(chapter => may_read(household, chapter.readers))
  if readable.is_empty() and household.copies > 0 {
    fail Mistake { message: "no chapter is meant for {household.id}, so that book would be empty" }
  }

  included = readable.map(chapter => chapter.id)
  prove identical(readable, readable_chapters(source, household))
  prove included == readable_ids(source, household)

  var chapters = List<Chapter>()
  for index, chapter in readable {
    invariant chapters.size == index
    invariant every at in 0..index { is_tailored_from(chapters[at], readable[at], included) }
    invariant every at in 0..index { is_taken_from(chapters[at], readable[at]) }
    invariant every at in 0..index {
      every paragraph in readable[at].paragraphs { can_be_tailored(paragraph, included) }
    }

    tailored = tailor_chapter(chapter, included) catch e {
      fail memoir.mistake_in_chapter(
        chapter.id,
        e.line,
        "[[{e.cited}]] is withheld from {household.id}, so put its mention in \{\{ and }}",
      )
    }

    if tailored.paragraphs.is_empty() {
      fail Mistake {
        message: "chapters/{chapter.id}.txt would have no paragraph in the book for {household.id}",
      }
    }

    chapters.push(tailored)
  }

  Edition { title: source.title, author: source.author, reader: household.name, chapters }
}

// The two memoirs differ only in chapters that are withheld from the household. Those may have been
// rewritten, retitled, moved, added or removed.
pub spec fn look_alike(one: Memoir, other: Memoir, household: Household) -> Bool {
  one.title == other.title
    and one.author == other.author
    and readable_chapters(one, household) == readable_chapters(other, household)
}

pub proof fn withheld_chapters_leave_no_trace(one: Memoir, other: Memoir, household: Household) {
  require look_alike(one, other, household)

  claim if assemble(one, household) returns edition { assemble(other, household) == edition }
}

// Returns the number that a chapter has in this edition, or none if it isn't there.
pub fn Edition.number_of(self, id: Str) -> Int? {
  claim (result is none) == every chapter in @chapters { chapter.id != id }
  claim if result is some(number) {
    1 <= number <= @chapters.size and @chapters[number - 1].id == id
  }

  index = try @chapters.find_where(chapter => chapter.id == id)
  index + 1
}

// Writes a paragraph out, with `cite` wording each citation. Runs of spaces become one, so that
// rewrapping a paragraph, or adding an aside that this reader doesn't get, changes nothing.
pub fn paragraph_text(spans: [Span], cite: fn(Str) -> Text) -> Text {
  chapter_text.join(spans, cite).words().list().join(" ")
}

fn Edition.citation(self, id: Str) -> Text {
  number = @number_of(id) else panic("an edition only cites its own chapters")
  "Chapter {number}"
}

// Returns a paragraph of this edition as it's printed.
pub fn Edition.printed_text(self, spans: [Span]) -> Text {
  paragraph_text(spans, id => @citation(id))
}

// The same with its spaces as they were typed, which is much quicker, and does as well to search.
fn Edition.searched_text(self, spans: [Span]) -> Text {
  chapter_text.join(spans, id => @citation(id))
}

// Returns the line of a chapter's file where one of this edition's paragraphs starts.
fn Edition.line_of(self, spans: [Span], chapter_id: Str, source: Memoir) -> Int {
  included = @chapters.map(chapter => chapter.id)
  for chapter in source.chapters.filter(chapter => chapter.id == chapter_id) {
    for paragraph in chapter.paragraphs {
      kept = paragraph.passages.filter(passage => missing_citation(passage, included) is none)
      if kept.flat_map(passage => passage.spans) == spans { return paragraph.line }
    }
  }

  panic("an edition only has its memoir's paragraphs")
}

// The titles that the household's book mustn't have.
fn withheld_titles(source: Memoir, household: Household) -> List<Title> {
  var withheld = List<Title>(), allowed = copy source.plain_words
  for chapter in source.chapters {
    for title in typed_references.spellings(chapter.id, chapter.title) {
      if may_read(household, chapter.readers) {
        allowed.push(title.text())
      } else {
        withheld.push(title)
      }
    }
  }

  withheld.filter(title => not allowed.has(title.text()))
}

pub spec fn Edition.has_no_typed_reference(self, household: Household, source: Memoir) -> Bool {
  every chapter in @chapters {
    (every title in withheld_titles(source, household) { not title.is_in(chapter.title) })
      and every spans in chapter.paragraphs {
        source.find_typed_number(spans) is none
          and every title in withheld_titles(source, household) {
            not title.is_in(@searched_text(spans))
          }
      }
  }
}

fn withheld_title(found: Title, household: Household) -> Text {
  "“{found.text()}” is the title of a chapter that's withheld from {household.id}"
}

// This looks at the finished paragraphs, since leaving out an aside brings other words together.
pub fn Edition.check_typed_references(self, household: Household, source: Memoir) {
  claim succeeds == @has_no_typed_reference(household, source)

  titles = withheld_titles(source, household)
  for chapter in @chapters {
    if titles.first_where(title => title.is_in(chapter.title)) is some(found) {
      fail memoir.mistake_in_title(
        chapter.id,
        "{withheld_title(found, household)}, so reword it, {memoir.or_plain_words}",
      )
    }

    for spans in chapter.paragraphs {
      if source.find_typed_number(spans) is some(found) {
        fail memoir.typed_number(chapter.id, @line_of(spans, chapter.id, source), found)
      }

      text = @searched_text(spans)
      if titles.first_where(title => title.is_in(text)) is some(found) {
        fail memoir.mistake_in_chapter(
          chapter.id,
          @line_of(spans, chapter.id, source),
          "{withheld_title(found, household)}, "
            + "so put it in an aside that cites [[{found.chapter_id}]], {memoir.or_plain_words}",
        )
      }
    }
  }
}
