// The text of a chapter, as the author writes it. Blank lines separate paragraphs, `[[farm]]` cites
// the chapter whose id is farm, and `{{…}}` marks an aside, which is left out of an edition that
// lacks something that it cites. A paragraph that begins `[[show mule]]` prints a photograph, and
// `[[photo mule]]` cites it.
import json { Json }

// Words, or a citation of the chapter or the photograph that has this id.
pub type Span = words(Text) | chapter(Text) | photo(Text)

// Receipts have always saved a chapter's citation under this name.
pub Span is Json { chapter as "citation" }

// What a citation is of. A chapter and a photograph may have the same id.
pub type Cited = chapter(Str) | photo(Str)

// The citation as the author writes it.
pub fn Cited.mark(self) -> Text {
  match self {
    :chapter(id) => "[[{id}]]"
    :photo(id) => "[[photo {id}]]"
  }
}

// Puts spans together, with `cite` wording each citation.
pub fn join(spans: [Span], cite: fn(Cited) -> Text) -> Text {
  var text = ""
  for span in spans {
    match span {
      :words(words) => text.add(words)
      :chapter(id) => text.add(cite(:chapter(id)))
      :photo(id) => text.add(cite(:photo(id)))
    }
  }

  text
}

// A stretch of a paragraph that an edition has in full or not at all.
pub data Passage { spans: List<Span>, is_aside: Bool = false }

// `line` is where the paragraph starts in its file. If it shows a photograph, its passages are the
// caption.
pub data Paragraph { line: Int, passages: List<Passage>, shows: Text? = none }

pub type MarkupError = unpaired_brackets | unpaired_braces | idle_aside | misplaced_photo(Text)

pub fn MarkupError.message(self) -> Text {
  match self {
    :unpaired_brackets => "[[ and ]] have to come in pairs, within a paragraph"
    :unpaired_braces => "\{\{ and \}\} have to come in pairs, within a paragraph"
    :idle_aside => "an aside has to cite a chapter or a photograph, or else everyone would read it"
    :misplaced_photo(id) => "[[show {id}]] has to begin its paragraph, and can't be in an aside"
  }
}

pub data BadMarkup { line: Int, reason: MarkupError }

pub fn has_mark(text: Str) -> Bool {
  text.contains("[[") or text.contains("]]") or text.contains(`{{`) or text.contains(`}}`)
}

// Text between a pair of marks, or between one pair and the next.
data Piece { text: Str, is_enclosed: Bool }

// Returns none if a mark has no partner, or if one pair is inside another.
fn split_at_marks(text: Str, opening: Str, closing: Str) -> List<Piece>? {
  var pieces = List<Piece>()
  for index, part in text.split_text(opening).list() {
    var outside = part
    if index > 0 {
      (inside, after) = part.cut_text(closing)
      pieces.push(Piece { text: inside, is_enclosed: true })
      outside = try after
    }

    if outside.contains(closing) { return none }
    if not outside.is_empty() { pieces.push(Piece { text: outside, is_enclosed: false }) }
  }

  pieces
}

// Returns the id in a mark such as "show mule". The keyword alone could be a chapter's id.
fn id_after(keyword: Str, mark: Str) -> Text? {
  words = mark.words().list()
  if words.size > 1 and words[0] == keyword { words[1..].join(" ") } else { none }
}

fn parse_mark(mark: Str) -> Span {
  if id_after("show", mark) is some(id) { fail MarkupError.misplaced_photo(id) }
  if id_after("photo", mark) is some(id) { :photo(id) } else { :chapter(mark.trim()) }
}

fn parse_passage(text: Str, is_aside: Bool) -> Passage {
  pieces = split_at_marks(text, "[[", "]]") else fail MarkupError.unpaired_brackets
  if is_aside and not pieces.any(piece => piece.is_enclosed) { fail MarkupError.idle_aside }

  spans = pieces.map(piece => {
    if piece.is_enclosed { parse_mark(piece.text) } else { Span.words(piece.text) }
  })

  Passage { spans, is_aside }
}

fn parse_passages(text: Str) -> List<Passage> {
  pieces = split_at_marks(text, `{{`, `}}`) else fail MarkupError.unpaired_braces
  pieces.map(piece => parse_passage(piece.text, piece.is_enclosed))
}

// If a paragraph begins by showing a photograph, returns its id and its caption.
fn split_caption(text: Str) -> (Text, Str)? {
  (before, some(rest)) = text.cut_text("[[") else return none
  (mark, some(caption)) = rest.cut_text("]]") else return none
  if before.is_blank() { (try id_after("show", mark), caption) } else { none }
}

fn parse_paragraph(line: Int, text: Str) -> Paragraph {
  (id, caption) = split_caption(text) else return Paragraph { line, passages: parse_passages(text) }
  Paragraph { line, passages: parse_passages(caption), shows: id }
}

pub fn parse(source: Str) -> List<Paragraph> {
  var paragraphs = List<Paragraph>(), first_line = 1
  text = source.trim_prefix("\u{feff}").replace("\r\n", "\n").replace("\r", "\n")
  for lines in text.lines().split_where(line => line.is_blank()) {
    if not lines.is_empty() {
      paragraph = parse_paragraph(first_line, lines.join(" ")) catch reason {
        fail BadMarkup { line: first_line, reason }
      }

      paragraphs.push(paragraph)
    }

    first_line += lines.size + 1
  }

  paragraphs
}
