// An edition's paragraphs and captions as text, with words in place of each citation.
import ./chapter_text { Cited, Span }
import ./edition { Edition }
import ./spacing

// Returns what an edition calls a chapter or a photograph.
pub fn citation(contents: Edition, cited: Cited) -> Text {
  match cited {
    :chapter(_) => "Chapter {contents.number_cited(cited)}"
    :photo(_) => "Photograph {contents.number_cited(cited)}"
  }
}

// Writes a paragraph out, with `cite` wording each citation. Runs of spaces become one, so that
// adding an aside that this reader doesn't get changes nothing.
pub fn paragraph_text(spans: [Span], cite: fn(Cited) -> Text) -> Text {
  spacing.for_print(chapter_text.join(spans, cite))
}

// Returns a paragraph of an edition as it's printed.
pub fn printed_text(contents: Edition, spans: [Span]) -> Text {
  paragraph_text(spans, cited => citation(contents, cited))
}

// The same with its spaces as they were typed, which is much quicker, and does as well to search.
pub fn searched_text(contents: Edition, spans: [Span]) -> Text {
  chapter_text.join(spans, cited => citation(contents, cited))
}
