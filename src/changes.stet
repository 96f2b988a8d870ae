// How the current edition differs from a printed one. The answer holds positions and no text, so
// nothing that's made from it can repeat words that have since been withheld.
import diff
import ./edition { Chapter, Edition }

// The paragraphs from `start` up to `end`, counting from 0.
pub data Run { start: Int, end: Int }

pub fn Run.is_empty(self) -> Bool { @start == @end }

// Paragraphs of the printed chapter, and those of the current one that take their place.
pub data Correction { printed: Run, current: Run }

pub data Kept { printed_number: Int, is_retitled: Bool, corrections: List<Correction> }

// `chapters` has an item for each current chapter, which is none if the printed book lacks it.
pub data Changes { has_new_title_page: Bool, chapters: List<Kept?> }

// A citation is compared by the chapter that it means, since the printed numbers are still right
// for the printed book.
fn comparable_paragraphs(chapter: Chapter) -> List<Text> {
  chapter.paragraphs.map(spans => edition.paragraph_text(spans, id => "[[{id}]]"))
}

fn find_corrections(printed: [Text], current: [Text]) -> List<Correction> {
  var corrections = List<Correction>(), printed_start = 0, current_start = 0

  // Each gap between matching paragraphs is a correction, and the chapters' ends close the last.
  matches = diff.items(printed, current).filter_map(change => {
    if change is :same(before, after) { (Int(before), Int(after)) } else { none }
  })

  for (printed_end, current_end) in matches + [(printed.size, current.size)] {
    gap = Correction {
      printed: Run { start: printed_start, end: printed_end },
      current: Run { start: current_start, end: current_end },
    }

    if not (gap.printed.is_empty() and gap.current.is_empty()) { corrections.push(gap) }
    (printed_start, current_start) = (printed_end + 1, current_end + 1)
  }

  corrections
}

fn compare_chapter(printed: Edition, chapter: Chapter) -> Kept? {
  printed_number = try printed.number_of(chapter.id)
  original = printed.chapters[printed_number - 1]
  Kept {
    printed_number,
    is_retitled: original.title != chapter.title,
    corrections: find_corrections(comparable_paragraphs(original), comparable_paragraphs(chapter)),
  }
}

pub fn between(printed: Edition, current: Edition) -> Changes {
  Changes {
    has_new_title_page: printed.title != current.title
      or printed.author != current.author
      or printed.reader != current.reader,
    chapters: current.chapters.map(chapter => compare_chapter(printed, chapter)),
  }
}
