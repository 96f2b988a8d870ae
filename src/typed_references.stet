// Finds where the author has referred to a chapter in plain words, which no edition can renumber or
// leave out. Any run of spaces counts as one, and `plain_words` has the finds that are innocent.
import unicode
import ./chapter_text { Span }

// A letter, a digit or an accent.
fn is_in_word(char: Char?) -> Bool {
  char is some(found) and unicode.category(found).label[0] is 'L' | 'N' | 'M'
}

fn is_inside_word(text: Str, at: Int) -> Bool {
  var before = text[..at], after = text[at..]
  is_in_word(before.next_back()) and is_in_word(after.next_char())
}

// Returns each place where `opening` begins, other than in the middle of a word.
fn places_of(opening: Str, text: Str) -> List<Int> {
  require not opening.is_empty()

  var places = List<Int>(), from = 0
  while text.bytes[from..].find_bytes(opening) is some(offset) {
    at = from + offset
    if not is_inside_word(text, at) { places.push(at) }
    from = at + 1
  }

  places
}

// Returns the first words such as "Chapter 2" that are typed in a paragraph.
pub fn find_number(spans: [Span], plain_words: [Text]) -> Text? {
  var text = ""
  for span in spans {
    text.add(if span is :words(words) { words } else { "[[]]" })
  }

  lower = text.lower_ascii()
  for at in places_of("chapter", lower) {
    end = at + if lower[at..].starts_with("chapters") { "chapters".size } else { "chapter".size }
    (spaces, rest) = unicode.split_prefix_where(text[end..], char => char.is_space())
    (digits, _) = unicode.split_prefix_where(rest, unicode.is_digit)
    if spaces.is_empty() or digits.is_empty() { continue }

    found = "{text[at..end]} {digits}"
    if not plain_words.has(found) { return found }
  }

  none
}
