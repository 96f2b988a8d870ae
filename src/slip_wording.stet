// The wording of a correction slip. It's given the current edition, and never the printed one.
import unicode
import ./chapter_text { Span }
import ./changes { Changes, Correction, Kept, KeptPhoto }
import ./edition { Chapter, Edition, Photo }
import ./memoir { Household, Memoir }
import ./prose
import ./slip_layout { Block, Slip }
import ./spacing

const words_to_quote = 6

data Revision { current: read Edition, changes: read Changes }

// Titles that look the same on a slip have the same key.
fn title_key(chapter: Chapter) -> Text { unicode.name_key(spacing.single_spaced(chapter.title)) }

// A new chapter goes by its title, so those that share one are numbered. This is empty otherwise.
fn Revision.tiebreak(self, index: Int) -> Text {
  key = title_key(@current.chapters[index])
  var namesakes = List<Int>()
  for other, chapter in @current.chapters {
    if @changes.chapters[other] is none and title_key(chapter) == key { namesakes.push(other) }
  }

  if namesakes.size > 1 { " (no. {namesakes.count(other => other <= index)})" } else { "" }
}

// Names a chapter of the current edition as the owner of the printed book knows it.
fn Revision.name_of(self, index: Int) -> Text {
  if @changes.chapters[index] is some(kept) { return "Chapter {kept.printed_number}" }
  "the new chapter{@tiebreak(index)} “{@current.chapters[index].title}”"
}

fn Revision.name_of_photo(self, index: Int) -> Text { "Photograph {@changes.photo_number(index)}" }

fn Revision.text_of(self, spans: [Span]) -> Text {
  prose.paragraph_text(spans, cited => {
    number = @current.number_cited(cited)
    match cited {
      :chapter(_) => @name_of(number - 1)
      :photo(_) => @name_of_photo(number - 1)
    }
  })
}

fn Revision.quoted(self, paragraphs: [List<Span>]) -> List<Block> {
  paragraphs.map(spans => Block.quotation(@text_of(spans)))
}

// Paragraphs are hard to count on a page, so this also quotes the unchanged one that comes before.
fn Revision.instruction(self, chapter: Chapter, correction: Correction) -> Text {
  Correction { printed, current } = correction
  opening = chapter.paragraphs.get(current.start - 1).map(spans => {
    @text_of(spans).words().list().first_items(words_to_quote).join(" ")
  })

  if printed.is_empty() {
    words = opening else return "At the start, add:"
    return "After paragraph {printed.start}, which begins “{words}”, add:"
  }

  numbers = if printed.end - printed.start == 1 {
    "paragraph {printed.end}"
  } else {
    "paragraphs {printed.start + 1} to {printed.end}"
  }

  landmark = opening.map(words => " (after the one that begins “{words}”)") else ""
  if current.is_empty() {
    "Leave out {numbers}{landmark}."
  } else {
    "In place of {numbers}{landmark}, read:"
  }
}

fn Revision.corrections(self, chapter: Chapter, kept: Kept) -> List<Block> {
  if not kept.is_retitled and kept.corrections.is_empty() { return [] }

  var blocks: List<Block> = [:note("CHAPTER {kept.printed_number}")]
  if kept.is_retitled { blocks.push(:note("Its title is now “{chapter.title}”.")) }
  for correction in kept.corrections {
    blocks.push(:note(@instruction(chapter, correction)))
    blocks += @quoted(chapter.paragraphs[correction.current.start..correction.current.end])
  }

  blocks
}

fn Revision.new_chapter(self, index: Int, chapter: Chapter) -> List<Block> {
  place = if index == 0 { "first" } else { "after {@name_of(index - 1)}" }
  heading: List<Block> = [
    :note("A NEW CHAPTER{@tiebreak(index)}: {chapter.title}"),
    :note("Read this {place}."),
  ]
  heading + @quoted(chapter.paragraphs)
}

fn Revision.photo_corrections(self, index: Int, photo: Photo, kept: KeptPhoto) -> List<Block> {
  (name, caption) = (@name_of_photo(index), @text_of(photo.caption))
  var blocks = List<Block>()
  if kept.has_new_picture {
    blocks += [
      :note("{name} now has this picture:"),
      :figure(@current.picture_of(photo), "{name}."),
    ]
  }

  if kept.has_new_caption {
    blocks += if caption.is_empty() {
      [:note("{name} now has no caption.")]
    } else {
      [:note("{name} now has this caption:"), :quotation(caption)]
    }
  }

  blocks
}

fn Revision.new_photo(self, index: Int, photo: Photo) -> List<Block> {
  name = @name_of_photo(index)
  chapter = @name_of(@current.number_cited(:chapter(photo.chapter_id)) - 1)
  caption = "{name}. {@text_of(photo.caption)}"
  [:note("Add {name} to {chapter}:"), :figure(@current.picture_of(photo), caption.trim_end())]
}

fn Revision.photos(self) -> List<Block> {
  var blocks = List<Block>()
  for index, photo in @current.photos {
    blocks += if @changes.photos[index] is some(kept) {
      @photo_corrections(index, photo, kept)
    } else {
      @new_photo(index, photo)
    }
  }

  if not blocks.is_empty() { blocks.insert(0, :note("PHOTOGRAPHS")) }
  blocks
}

// Returns none if the owner of the printed book has nothing to correct.
pub fn write(current: Edition, differences: Changes) -> Slip? {
  revision = Revision { current, changes: differences }
  var blocks = List<Block>()
  if differences.has_new_title_page {
    blocks.push(
      :note(
        "The title page now reads “{current.title}”, by {current.author}, for {current.reader}."
      )
    )
  }

  numbers = differences.chapters.filter_map(kept => kept?.printed_number)
  if not numbers.is_sorted() {
    blocks.push(
      :note("Read the chapters in this order: {numbers.map(number => "{number}").join(", ")}.")
    )
  }

  for index, chapter in current.chapters {
    blocks += if differences.chapters[index] is some(kept) {
      revision.corrections(chapter, kept)
    } else {
      revision.new_chapter(index, chapter)
    }
  }

  blocks += revision.photos()
  if blocks.is_empty() { return none }
  Slip {
    heading: [
      "Corrections to “{current.title}”",
      "For {current.reader}",
      "This slip replaces any earlier slip for this book.",
    ],
    blocks,
  }
}

// A slip is the same whatever a withheld chapter or photograph has now, and whatever it had when it
// was printed.
pub proof fn withheld_content_changes_no_slip(
  household: Household,
  source: Memoir,
  printed: Edition,
  other_source: Memoir,
  other_printed: Edition,
) {
  require edition.look_alike(source, other_source, household)

  claim if edition.assemble(source, household) returns current
      and edition.assemble(other_source, household) returns other_current
      and changes.differ_only_in_dropped(printed, other_printed, current.edition) {
    write(current.edition, changes.between(printed, current.edition))
      == write(other_current.edition, changes.between(other_printed, other_current.edition))
  }

  edition.withheld_content_leaves_no_trace(source, other_source, household)
  if edition.assemble(source, household) returns current
      and changes.differ_only_in_dropped(printed, other_printed, current.edition) {
    changes.dropped_content_leaves_no_trace(printed, other_printed, current.edition)
  }
}

// A slip is the same whatever the title picture is now, and whatever it was in the printed book.
pub proof fn title_photo_changes_no_slip(
  printed: Edition,
  current: Edition,
  other_printed: Edition,
  other_current: Edition,
) {
  require edition.differ_only_in_title_photo(printed, other_printed)
  require edition.differ_only_in_title_photo(current, other_current)

  claim changes.between(printed, current) == changes.between(other_printed, other_current)
  claim write(current, changes.between(printed, current))
    == write(other_current, changes.between(other_printed, other_current))
}
