// How the current edition differs from a printed one. The answer holds positions and no text, so
// nothing that's made from it can repeat words that have since been withheld.
import diff
import ./chapter_text { Span }
import ./edition { Chapter, Edition, Photo }
import ./spacing { wording }

// The paragraphs from `start` up to `end`, counting from 0.
pub data Run { start: Int, end: Int }

pub fn Run.is_empty(self) -> Bool { @start == @end }

// Paragraphs of the printed chapter, and those of the current one that take their place.
pub data Correction { printed: Run, current: Run }

pub data Kept { printed_number: Int, is_retitled: Bool, corrections: List<Correction> }

// A photograph that has only moved needs no correction, so this doesn't say where it is.
pub data KeptPhoto { printed_number: Int, has_new_picture: Bool, has_new_caption: Bool }

// The lists have an item for each current chapter or photograph, which is none if the printed book
// lacks it.
pub data Changes {
  has_new_title_page: Bool,
  chapters: List<Kept?>,
  photos: List<KeptPhoto?>,
  printed_photo_count: Int,
}

// Returns the number by which the owner of the printed book knows one of the current photographs.
pub fn Changes.photo_number(self, index: Int) -> Int {
  if @photos[index] is some(kept) { return kept.printed_number }
  @printed_photo_count + @photos[..index].count(kept => kept is none) + 1
}

// A citation is compared by what it means, since the printed numbers are still right
// for the printed book.
fn comparable(spans: [Span]) -> Text { wording(chapter_text.join(spans, cited => cited.mark())) }

fn comparable_paragraphs(chapter: Chapter) -> List<Text> {
  chapter.paragraphs.map(spans => comparable(spans))
}

spec fn Run.fits(self, paragraphs: [Text]) -> Bool { 0 <= @start <= @end <= paragraphs.size }

// What the printed paragraphs become when the corrections are followed. It's none if one of those
// is out of order, or names a paragraph that isn't there.
spec fn corrected(printed: [Text], corrections: [Correction], current: [Text]) -> [Text]? {
  last = corrections.last() else return printed
  if not (last.printed.fits(printed) and last.current.fits(current)) { return none }

  earlier =
    try corrected(printed[..last.printed.start], corrections[..corrections.size - 1], current)
  earlier + current[last.current.start..last.current.end] + printed[last.printed.end..]
}

fn add_gap(edit corrections: List<Correction>, printed: Run, current: Run) {
  if not (printed.is_empty() and current.is_empty()) {
    corrections.push(Correction { printed, current })
  }
}

fn find_corrections(printed: [Text], current: [Text]) -> List<Correction> {
  claim corrected(printed, result, current) == current

  var corrections = List<Correction>(), printed_start = 0, current_start = 0

  // Each gap between matching paragraphs is a correction, and the chapters' ends close the last.
  for change in diff.items(printed, current) {
    invariant corrected(printed[..printed_start], corrections, current) == current[..current_start]

    :same(printed_end, current_end) = change else continue

    // The diff only proposes. Passing over a wrong match could only make a correction longer.
    is_match = printed_start <= printed_end < printed.size
      and current_start <= current_end < current.size
      and printed[printed_end] == current[current_end]
    if not is_match { continue }

    add_gap(
      edit corrections,
      Run { start: printed_start, end: printed_end },
      Run { start: current_start, end: current_end },
    )
    (printed_start, current_start) = (printed_end + 1, current_end + 1)
  }

  add_gap(
    edit corrections,
    Run { start: printed_start, end: printed.size },
    Run { start: current_start, end: current.size },
  )
  corrections
}

// `kept` finds the chapter in the printed book, and has all that's needed to bring it up to date.
spec fn is_accounted_for(chapter: Chapter, kept: Kept?, printed: Edition) -> Bool {
  found = kept else return every original in printed.chapters { original.id != chapter.id }
  original = printed.chapters.get(found.printed_number - 1) else return false
  original.id == chapter.id
    and found.is_retitled == (wording(original.title) != wording(chapter.title))
    and corrected(
      comparable_paragraphs(original),
      found.corrections,
      comparable_paragraphs(chapter),
    ) == comparable_paragraphs(chapter)
}

fn compare_chapter(printed: Edition, chapter: Chapter) -> Kept? {
  claim is_accounted_for(chapter, result, printed)

  printed_number = try printed.number_of(chapter.id)
  original = printed.chapters[printed_number - 1]
  Kept {
    printed_number,
    is_retitled: wording(original.title) != wording(chapter.title),
    corrections: find_corrections(comparable_paragraphs(original), comparable_paragraphs(chapter)),
  }
}

spec fn is_photo_accounted_for(photo: Photo, kept: KeptPhoto?, printed: Edition) -> Bool {
  found = kept else return every original in printed.photos { original.id != photo.id }
  original = printed.photos.get(found.printed_number - 1) else return false
  original.id == photo.id
    and found.has_new_picture == (original.digest != photo.digest)
    and found.has_new_caption == (comparable(original.caption) != comparable(photo.caption))
}

fn compare_photo(printed: Edition, photo: Photo) -> KeptPhoto? {
  claim is_photo_accounted_for(photo, result, printed)

  printed_number = try printed.number_of_photo(photo.id)
  original = printed.photos[printed_number - 1]
  KeptPhoto {
    printed_number,
    has_new_picture: original.digest != photo.digest,
    has_new_caption: comparable(original.caption) != comparable(photo.caption),
  }
}

pub fn between(printed: Edition, current: Edition) -> Changes {
  claim result.has_new_title_page
    == ((wording(printed.title), wording(printed.author), wording(printed.reader))
      != (wording(current.title), wording(current.author), wording(current.reader)))

  claim result.chapters.size == current.chapters.size
  claim every index, chapter in current.chapters {
    is_accounted_for(chapter, result.chapters[index], printed)
  }

  claim result.photos.size == current.photos.size
  claim result.printed_photo_count == printed.photos.size
  claim every index, photo in current.photos {
    is_photo_accounted_for(photo, result.photos[index], printed)
  }

  Changes {
    has_new_title_page: wording(printed.title) != wording(current.title)
      or wording(printed.author) != wording(current.author)
      or wording(printed.reader) != wording(current.reader),
    chapters: current.chapters.map(chapter => compare_chapter(printed, chapter)),
    photos: current.photos.map(photo => compare_photo(printed, photo)),
    printed_photo_count: printed.photos.size,
  }
}

// A number on a slip never leads its reader to another photograph in the printed book.
pub proof fn photo_numbers_fit_the_printed_book(printed: Edition, current: Edition, index: Int) {
  require 0 <= index < current.photos.size

  claim if between(printed, current).photo_number(index) returns number {
    if printed.photos.any(original => original.id == current.photos[index].id) {
      1 <= number <= printed.photos.size
        and printed.photos[number - 1].id == current.photos[index].id
    } else {
      number > printed.photos.size
    }
  }
}

// The two printed editions differ only in chapters and photographs that the current one lacks.
pub spec fn differ_only_in_dropped(one: Edition, other: Edition, current: Edition) -> Bool {
  (one.title, one.author, one.reader) == (other.title, other.author, other.reader)
    and one.chapters.size == other.chapters.size
    and every index, chapter in one.chapters {
      chapter == other.chapters[index] or every kept in current.chapters {
        kept.id != chapter.id and kept.id != other.chapters[index].id
      }
    }
    and one.photos.size == other.photos.size
    and every index, photo in one.photos {
      photo == other.photos[index] or every kept in current.photos {
        kept.id != photo.id and kept.id != other.photos[index].id
      }
    }
}

pub proof fn dropped_content_leaves_no_trace(one: Edition, other: Edition, current: Edition) {
  require differ_only_in_dropped(one, other, current)

  claim between(one, current) == between(other, current)
}
