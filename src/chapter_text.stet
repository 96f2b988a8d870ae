// The text of a chapter, as the author writes it. Blank lines separate paragraphs, `[[farm]]` cites
// the chapter whose id is farm, and `{{…}}` marks an aside, which is left out of an edition that
// lacks a chapter that it cites.

pub type Span = words(Text) | citation(Text)

// Puts spans together, with `cite` wording each citation.
pub fn join(spans: [Span], cite: fn(Str) -> Text) -> Text {
  var text = ""
  for span in spans {
    match span {
      :words(words) => text.add(words)
      :citation(id) => text.add(cite(id))
    }
  }

  text
}

// A stretch of a paragraph that an edition has in full or not at all.
pub data Passage { spans: List<Span>, is_aside: Bool = false }

// `line` is where the paragraph starts in its file.
pub data Paragraph { line: Int, passages: List<Passage> }

pub table MarkupError | message: Str {
  unpaired_brackets   | "[[ and ]] have to come in pairs, within a paragraph"
  unpaired_braces     | "\{\{ and \}\} have to come in pairs, within a paragraph"
  idle_aside          | "an aside has to cite a chapter, or else everyone would read it"
}

pub data BadMarkup { line: Int, reason: MarkupError }

pub fn has_mark(text: Str) -> Bool {
  text.contains("[[") or text.contains("]]") or text.contains(`{{`) or text.contains(`}}`)
}

// Text between a pair of marks, or between one pair and the next.
data Piece { text: Str, is_enclosed: Bool }

// Returns none if a mark has no partner, or if one pair is inside another.
fn split_at_marks(text: Str, opening: Str, closing: Str) -> List<Piece>? {
  var pieces = List<Piece>()
  for index, part in text.split_text(opening).list() {
    var outside = part
    if index > 0 {
      (inside, after) = part.cut_text(closing)
      pieces.push(Piece { text: inside, is_enclosed: true })
      outside = try after
    }

    if outside.contains(closing) { return none }
    if not outside.is_empty() { pieces.push(Piece { text: outside, is_enclosed: false }) }
  }

  pieces
}

fn parse_passage(text: Str, is_aside: Bool) -> Passage {
  pieces = split_at_marks(text, "[[", "]]") else fail MarkupError.unpaired_brackets
  if is_aside and not pieces.any(piece => piece.is_enclosed) { fail MarkupError.idle_aside }

  spans = pieces.map(piece => {
    if piece.is_enclosed { Span.citation(piece.text.trim()) } else { Span.words(piece.text) }
  })

  Passage { spans, is_aside }
}

fn parse_passages(text: Str) -> List<Passage> {
  pieces = split_at_marks(text, `{{`, `}}`) else fail MarkupError.unpaired_braces
  pieces.map(piece => parse_passage(piece.text, piece.is_enclosed))
}

pub fn parse(source: Str) -> List<Paragraph> {
  var paragraphs = List<Paragraph>(), first_line = 1
  text = source.trim_prefix("\u{feff}").replace("\r\n", "\n").replace("\r", "\n")
  for lines in text.lines().split_where(line => line.is_blank()) {
    if not lines.is_empty() {
      passages = parse_passages(lines.join(" ")) catch reason {
        fail BadMarkup { line: first_line, reason }
      }

      paragraphs.push(Paragraph { line: first_line, passages })
    }

    first_line += lines.size + 1
  }

  paragraphs
}
