// Finds where the author has referred to a chapter or a photograph in plain words, which no edition
// can renumber or leave out. Any run of spaces counts as one, and `plain_words` has the finds that
// are innocent.
import unicode
import ./chapter_text { Span }

// A letter, a digit or an accent. A footnote's raised number is no part of its word.
fn is_in_word(char: Char?) -> Bool {
  char is some(found) and (unicode.is_digit(found) or unicode.category(found).label[0] is 'L' | 'M')
}

fn is_inside_word(text: Str, at: Int) -> Bool {
  var before = text[..at], after = text[at..]
  is_in_word(before.next_back()) and is_in_word(after.next_char())
}

// Returns each place where `opening` begins, other than in the middle of a word.
fn places_of(opening: Str, text: Str) -> List<Int> {
  require not opening.is_empty()

  var places = List<Int>(), from = 0
  while text.bytes[from..].find_bytes(opening) is some(offset) {
    at = from + offset
    if not is_inside_word(text, at) { places.push(at) }
    from = at + 1
  }

  places
}

// Returns none unless the text begins with a space.
fn after_spaces(text: Str) -> Str? {
  (spaces, rest) = unicode.split_prefix_where(text, char => char.is_space())
  if spaces.is_empty() { none } else { rest }
}

// The words that a number mustn't follow, nor their plurals.
pub table Noun | means: Str   | opening_mark: Str {
  chapter      | "chapter"    | "[["
  photo        | "photograph" | "[[photo"
  photograph   | "photograph" | "[[photo"
}

pub data TypedNumber { noun: Noun, words: Text }

// Finds words such as "Chapter 2" that are typed in a paragraph.
pub fn find_number(spans: [Span], plain_words: [Text], has_photos: Bool) -> TypedNumber? {
  text = chapter_text.join(spans, _ => "[[]]")
  lower = text.lower_ascii()
  for noun in Noun.all {
    if noun is not :chapter and not has_photos { continue }
    for at in places_of(noun.name, lower) {
      var end = at + noun.name.size
      if lower.get(end) == 's' { end += 1 }
      rest = after_spaces(text[end..]) else continue
      (digits, _) = unicode.split_prefix_where(rest, unicode.is_digit)
      if digits.is_empty() { continue }

      words = "{text[at..end]} {digits}"
      if not plain_words.has(words) { return TypedNumber { noun, words } }
    }
  }

  none
}

// One way to type a chapter's title.
pub data Title { chapter_id: Text, words: List<Text> }

// An apostrophe or an accent can be typed in two ways, which read the same.
pub fn spellings(chapter_id: Str, title: Str) -> List<Title> {
  var titles = List<Title>()
  for text in ["{title}", title.replace("’", "'"), title.replace("'", "’")] {
    for form in [text, unicode.nfc(text), unicode.nfd(text)] {
      titles.push_unique(Title { chapter_id, words: unicode.words(form).map(word => "{word}") })
    }
  }

  titles
}

pub fn Title.text(self) -> Text { @words.join(" ") }

// Whether the text has the title as whole words, with the same capitals.
pub fn Title.is_in(self, text: Str) -> Bool {
  // This rules out nearly every paragraph quickly.
  if not @words.all(word => text.contains(word)) { return false }

  first = @words.first() else panic("a title isn't blank")
  places_of(first, text).any(at => {
    var rest = text[at + first.size..]
    for word in @words[1..] {
      rest = after_spaces(rest)?.strip_prefix(word) else return false
    }

    not is_inside_word(text, text.size - rest.size)
  })
}
