// The three ways to collapse spaces. Each leaves one plain space between words and none at the
// ends, and each takes more characters for spacing than the one before it.
import unicode

// For what's printed. Only ASCII spacing goes, so that rewrapping a paragraph changes nothing, and
// a no-break space still does its job. This is part of a book's layout, so book.stet's warning
// about changing that applies.
pub fn for_print(text: Str) -> Text { text.words().list().join(" ") }

// For a title that's looked for, quoted or told from another. Every kind of space goes, since they
// all look alike.
pub fn single_spaced(text: Str) -> Text { unicode.words(text).join(" ") }

// For deciding what a slip corrects. A zero-width space at either end of a word goes too. One alone
// doesn't part two words, since they'd be printed as one.
pub fn wording(text: Str) -> Text {
  var words = List<Str>()
  for typed in unicode.words(text) {
    word = unicode.trim_where(typed, is_zero_width_space)
    if not word.is_empty() { words.push(word) }
  }

  words.join(" ")
}

pub fn is_zero_width_space(char: Char) -> Bool { char is '\u{200b}' | '\u{2060}' | '\u{feff}' }
