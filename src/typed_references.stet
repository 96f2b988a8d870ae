// Finds where the author has referred to a chapter or a photograph in plain words, which no edition
// can renumber or leave out, and says how to mend that. Any run of spaces counts as one.
import unicode
import ./chapter_text { Span }
import ./spacing { single_spaced }

const or_plain_words: Str = `or add those words to "plain_words" in memoir.json`

// What memoir.json says about the search.
pub data Search {
  plain_words: List<Text>,  // These may look like a reference, but aren't one.
  has_photos: Bool,         // Without any, "Photo 2" isn't a reference.
}

// ## Words

// A letter, a digit or an accent. A footnote's raised number is no part of its word.
fn is_in_word(char: Char?) -> Bool {
  char is some(found) and (unicode.is_digit(found) or unicode.category(found).label[0] is 'L' | 'M')
}

fn is_inside_word(text: Str, at: Int) -> Bool {
  var before = text[..at], after = text[at..]
  is_in_word(before.next_back()) and is_in_word(after.next_char())
}

// Returns each place where `opening` begins.
fn places_of(opening: Str, text: Str) -> List<Int> {
  require not opening.is_empty()

  var places = List<Int>(), from = 0
  while text.bytes[from..].find_bytes(opening) is some(offset) {
    at = from + offset
    places.push(at)
    from = at + 1
  }

  places
}

// Returns none unless the text begins with a space.
fn after_spaces(text: Str) -> Str? {
  (spaces, rest) = unicode.split_prefix_where(text, char => char.is_space())
  if spaces.is_empty() { none } else { rest }
}

// ## Typed numbers

// The words that a number mustn't follow, nor their plurals.
table Noun   | means: Str   | opening_mark: Str {
  chapter    | "chapter"    | "[["
  photo      | "photograph" | "[[photo"
  photograph | "photograph" | "[[photo"
}

pub type TypedNumber { noun: Noun, words: Text }

pub fn TypedNumber.message_for_paragraph(self) -> Text {
  "“{@words}” is a typed {@noun.means} number, so cite the {@noun.means} with "
    + "{@noun.opening_mark} and ]], {or_plain_words}"
}

pub fn TypedNumber.message_for_title(self) -> Text {
  "“{@words}” is a typed number, so reword it, {or_plain_words}"
}

// Finds words such as "Chapter 2" that are typed in a paragraph.
pub fn Search.find_number(self, spans: [Span]) -> TypedNumber? {
  text = chapter_text.join(spans, _ => "[[]]")
  lower = text.lower_ascii()
  for noun in Noun.all {
    if noun is not :chapter and not @has_photos { continue }
    for at in places_of(noun.name, lower) {
      if is_inside_word(lower, at) { continue }
      var end = at + noun.name.size
      if lower.get(end) == 's' { end += 1 }
      rest = after_spaces(text[end..]) else continue
      (digits, _) = unicode.split_prefix_where(rest, unicode.is_digit)
      if digits.is_empty() { continue }

      words = "{text[at..end]} {digits}"
      if not @plain_words.has(words) { return TypedNumber { noun, words } }
    }
  }

  none
}

// ## Withheld titles

fn is_ignored(char: Char) -> Bool { char == '\u{ad}' or spacing.is_zero_width_space(char) }

// Gives one spelling to all the ways of typing a title that read the same.
fn respell(text: Str) -> Text {
  if text.is_ascii() { return text }

  var respelled = ""
  for char in text.chars {
    match char {
      '‘' | '’' => respelled.add("'")
      '“' | '”' => respelled.add("\"")
      '\u{2010}' | '\u{2011}' | '–' | '—' => respelled.add("-")
      '…' => respelled.add("...")
      else => if not is_ignored(char) { respelled.push_char(char) }
    }
  }

  unicode.nfd(respelled)
}

// For each offset in the respelled text, returns where its character is in the typed one.
fn origins_in(typed: Str) -> List<Int> {
  var origins = List<Int>()
  for (at, char) in unicode.char_indices(typed) {
    origins.grow_by(if char.utf8_size() == 1 { 1 } else { respell("{char}").size }, at)
  }

  origins + [typed.size]
}

// Whether a title may start or end at this offset in the respelled text.
fn is_word_edge(at: Int, respelled: Str, typed: Str, origins: [Int]) -> Bool {
  if not is_inside_word(respelled, at) { return true }

  // Respelling parts a letter from its accent, and a title can't stop between them.
  splits_a_character = origins[at - 1] == origins[at]
  if splits_a_character { return false }

  // It also joins two words that had only an ignored character between them. They still count as
  // two.
  not is_inside_word(typed, origins[at])
}

// Two titles are the same if these are.
pub fn title_words(title: Str) -> List<Text> { unicode.words(respell(title)).map(word => "{word}") }

pub type Title { chapter_id: Text, text: Text, pub readonly words: List<Text> }

pub fn Title.new(chapter_id: Str, text: Str) -> Title {
  Title { chapter_id, text: single_spaced(text), words: title_words(text) }
}

// Returns the start and the end of each stretch that has these words, with spaces between them.
fn stretches_of(words: [Text], text: Str) -> List<(Int, Int)> {
  require not words.is_empty()

  // This rules out nearly every paragraph quickly.
  if not words.all(word => text.contains(word)) { return [] }

  places_of(words[0], text).filter_map(start => {
    var rest = text[start + words[0].size..]
    for word in words[1..] { rest = try after_spaces(rest)?.strip_prefix(word) }
    (start, text.size - rest.size)
  })
}

// If the text has the title as whole words, with the same capitals, returns them as they're typed.
fn Title.find_in(self, typed: Str, respelled: Str) -> Text? {
  // If all of a title would be ignored, it's looked for as it stands.
  if @words.is_empty() {
    return if single_spaced(typed).contains(@text) { @text } else { none }
  }

  stretches = stretches_of(@words, respelled)
  if stretches.is_empty() { return none }

  origins = origins_in(typed)
  for (start, end) in stretches {
    if not [start, end].all(at => is_word_edge(at, respelled, typed, origins)) { continue }

    // A title that has just some of the dots of a "…" can't be quoted as it's typed.
    found = single_spaced(unicode.trim_where(typed[origins[start]..origins[end]], is_ignored))
    return if title_words(found) == @words { found } else { @words.join(" ") }
  }

  none
}

pub spec fn Title.is_in(self, text: Str) -> Bool { @find_in(text, respell(text)) is not none }

pub type TypedTitle { chapter_id: Text, words: Text }

fn TypedTitle.message(self, household: Str, remedy: Str) -> Text {
  "“{@words}” is the title of a chapter that's withheld from {household}, "
    + "so {remedy}, {or_plain_words}"
}

pub fn TypedTitle.message_for_paragraph(self, household: Str) -> Text {
  @message(household, "put it in an aside that cites [[{@chapter_id}]]")
}

pub fn TypedTitle.message_for_title(self, household: Str) -> Text {
  @message(household, "reword it")
}

pub fn find_title(text: Str, titles: [Title]) -> TypedTitle? {
  claim (result is none) == every title in titles { not title.is_in(text) }

  if titles.is_empty() { return none }

  respelled = respell(text)
  for title in titles {
    if title.find_in(text, respelled) is some(words) {
      return TypedTitle { chapter_id: title.chapter_id, words }
    }
  }

  none
}
