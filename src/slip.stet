// The wording of a correction slip. It's given the current edition, and never the printed one.
import unicode
import unicode/wrapping
import ./chapter_text { Span }
import ./changes { Changes, Correction, Kept, KeptPhoto }
import ./edition { Chapter, Edition, Photo }
import ./memoir { Household, Memoir }

const line_width = 72
const words_to_quote = 6

data Revision { current: read Edition, changes: read Changes }

// Titles that look the same on a slip have the same key.
fn title_key(chapter: Chapter) -> Text {
  unicode.name_key(unicode.words(chapter.title).list().join(" "))
}

// A new chapter goes by its title, so those that share one are numbered. This is empty otherwise.
fn Revision.tiebreak(self, index: Int) -> Text {
  key = title_key(@current.chapters[index])
  var namesakes = List<Int>()
  for other, chapter in @current.chapters {
    if @changes.chapters[other] is none and title_key(chapter) == key { namesakes.push(other) }
  }

  if namesakes.size > 1 { " (no. {namesakes.count(other => other <= index)})" } else { "" }
}

// Names a chapter of the current edition as the owner of the printed book knows it.
fn Revision.name_of(self, index: Int) -> Text {
  if @changes.chapters[index] is some(kept) { return "Chapter {kept.printed_number}" }
  "the new chapter{@tiebreak(index)} “{@current.chapters[index].title}”"
}

fn Revision.name_of_photo(self, index: Int) -> Text { "Photograph {@changes.photo_number(index)}" }

fn Revision.text_of(self, spans: [Span]) -> Text {
  edition.paragraph_text(spans, cited => {
    number = @current.number_cited(cited)
    match cited {
      :chapter(_) => @name_of(number - 1)
      :photo(_) => @name_of_photo(number - 1)
    }
  })
}

fn Revision.quoted(self, paragraphs: [List<Span>]) -> List<Text> {
  paragraphs.map(spans => wrapped(@text_of(spans), "    "))
}

fn wrapped(text: Str, indent: Str = "") -> Text {
  width = F64(line_width - indent.size)
  lines = wrapping.at_spaces(text, width, word => F64(unicode.display_width(word)))
  lines.map(line => "{indent}{line}").join("\n")
}

// Paragraphs are hard to count on a page, so this also quotes the unchanged one that comes before.
fn Revision.instruction(self, chapter: Chapter, correction: Correction) -> Text {
  Correction { printed, current } = correction
  opening = chapter.paragraphs.get(current.start - 1).map(spans => {
    @text_of(spans).words().list().first_items(words_to_quote).join(" ")
  })

  if printed.is_empty() {
    words = opening else return "At the start, add:"
    return "After paragraph {printed.start}, which begins “{words}”, add:"
  }

  numbers = if printed.end - printed.start == 1 {
    "paragraph {printed.end}"
  } else {
    "paragraphs {printed.start + 1} to {printed.end}"
  }

  landmark = opening.map(words => " (after the one that begins “{words}”)") else ""
  if current.is_empty() {
    "Leave out {numbers}{landmark}."
  } else {
    "In place of {numbers}{landmark}, read:"
  }
}

fn Revision.corrections(self, chapter: Chapter, kept: Kept) -> List<Text> {
  if not kept.is_retitled and kept.corrections.is_empty() { return [] }

  var blocks: List<Text> = ["CHAPTER {kept.printed_number}"]
  if kept.is_retitled { blocks.push(wrapped("Its title is now “{chapter.title}”.")) }
  for correction in kept.corrections {
    blocks.push(wrapped(@instruction(chapter, correction)))
    blocks += @quoted(chapter.paragraphs[correction.current.start..correction.current.end])
  }

  blocks
}

fn Revision.new_chapter(self, index: Int, chapter: Chapter) -> List<Text> {
  place = if index == 0 { "first" } else { "after {@name_of(index - 1)}" }
  heading: List<Text> = [
    wrapped("A NEW CHAPTER{@tiebreak(index)}: {chapter.title}"),
    wrapped("Read this {place}."),
  ]
  heading + @quoted(chapter.paragraphs)
}

fn Revision.photo_corrections(self, index: Int, photo: Photo, kept: KeptPhoto) -> List<Text> {
  if not kept.has_new_caption { return [] }

  (name, caption) = (@name_of_photo(index), @text_of(photo.caption))
  if caption.is_empty() { return [wrapped("{name} now has no caption.")] }
  [wrapped("{name} now has this caption:"), wrapped(caption, "    ")]
}

fn Revision.photos(self) -> List<Text> {
  var blocks = List<Text>()
  for index, photo in @current.photos {
    if @changes.photos[index] is some(kept) { blocks += @photo_corrections(index, photo, kept) }
  }

  if not blocks.is_empty() { blocks.insert(0, "PHOTOGRAPHS") }
  blocks
}

// Returns none if the owner of the printed book has nothing to correct.
pub fn write(current: Edition, differences: Changes) -> Text? {
  revision = Revision { current, changes: differences }
  var blocks = List<Text>()
  if differences.has_new_title_page {
    blocks.push(
      wrapped(
        "The title page now reads “{current.title}”, by {current.author}, for {current.reader}."
      )
    )
  }

  numbers = differences.chapters.filter_map(kept => kept?.printed_number)
  if not numbers.is_sorted() {
    blocks.push(
      wrapped("Read the chapters in this order: {numbers.map(number => "{number}").join(", ")}.")
    )
  }

  for index, chapter in current.chapters {
    blocks += if differences.chapters[index] is some(kept) {
      revision.corrections(chapter, kept)
    } else {
      revision.new_chapter(index, chapter)
    }
  }

  blocks += revision.photos()
  if blocks.is_empty() { return none }
  "Corrections to “{current.title}”\nFor {current.reader}\n"
    + "This slip replaces any earlier slip for this book.\n\n{blocks.join("\n\n")}\n"
}

// A slip is the same whatever a withheld chapter or photograph has now, and whatever it had when it
// was printed.
pub proof fn withheld_chapters_change_no_slip(
  household: Household,
  source: Memoir,
  printed: Edition,
  other_source: Memoir,
  other_printed: Edition,
) {
  require edition.look_alike(source, other_source, household)

  claim if edition.assemble(source, household) returns current
      and changes.differ_only_in_dropped(printed, other_printed, current) {
    other_current = edition.assemble(other_source, household)
    write(current, changes.between(printed, current))
      == write(other_current, changes.between(other_printed, other_current))
  }

  if edition.assemble(source, household) returns current
      and changes.differ_only_in_dropped(printed, other_printed, current) {
    changes.dropped_chapters_leave_no_trace(printed, other_printed, current)
  }
}
