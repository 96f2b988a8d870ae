// Drawn paragraphs go from the author's files to the books, and a plain model says which should be
// refused. The model shares no code with the program.
import json
import sim
import ./book
import ./memoir
import ./sample { mistake_in }

table Token  | text: Str {
  chapter    | " Chapter"
  plural     | "chapterS "
  the        | " The"
  quarrel    | "Quarrel"
  spaced     | " Quarrel"
  lower_case | " quarrel"
  number     | " 2"
  digit      | "1"
  letter     | "é"
  comma      | ","
  wrapped    | "\n3"
  wide_space | "\t\u{a0} "
}

// An aside cites the quarrel between its tokens, so only Ann gets it.
type Stretch = typed(Token, Token) | citation | aside(Token?, Token?)
type Stretches = List<Stretch> where it.size <= 5

fn joined(stretches: [Stretch], farm: Str, quarrel: Str, aside: fn(Str) -> Text) -> Text {
  parts = stretches.map(stretch => match stretch {
    :typed(one, other) => "{one.text}{other.text}"
    :citation => "{farm}"
    :aside(one, other) => aside("{one?.text else ""}{quarrel}{other?.text else ""}")
  })

  "So,{parts.join("")}"
}

// The paragraph as the author writes it.
fn source_of(stretches: [Stretch]) -> Text {
  joined(stretches, "[[farm]]", "[[quarrel]]", words => `{{` + words + `}}`)
}

// Splits text into words, single spaces and punctuation.
fn pieces_of(text: Str) -> List<Text> {
  var pieces = List<Text>(), was_in_word = false
  for char in text.chars {
    is_in_word = not char.is_space() and char is not ',' | '.'
    if char.is_space() {
      if pieces.last() != " " { pieces.push(" ") }
    } else if is_in_word and was_in_word {
      pieces[pieces.size - 1].push_char(char)
    } else {
      pieces.push("{char}")
    }

    was_in_word = is_in_word
  }

  pieces
}

// The chapter numbers that are typed in Ann's book or in Luis's.
fn typed_numbers(stretches: [Stretch]) -> List<Text> {
  var numbers = List<Text>()
  for has_asides in [true, false] {
    pieces = pieces_of(joined(stretches, ".", ".", words => if has_asides { words } else { "" }))
    for at in 0..pieces.size {
      [word, " ", next, ..] = pieces[at..] else continue
      digits = next[..next.bytes.find_where(byte => not byte.is_digit()) else next.size]
      if word.lower_ascii() is "chapter" | "chapters" and not digits.is_empty() {
        numbers.push("{word} {digits}")
      }
    }
  }

  numbers
}

table Heading | text: Str {
  plain       | "The Quarrel"
  one_word    | "Quarrel"
  repeated    | " The  The"
  numbered    | "Chapter 1"
  shared      | "The"
}

// The quarrel's title, if it's in Luis's book. He has a chapter of his own that's called "The".
fn typed_titles(stretches: [Stretch], title: Heading) -> List<Text> {
  printed = pieces_of(joined(stretches, "Chapter 1", "", _ => ""))
  wanted = pieces_of(title.text.trim())
  for at in 0..printed.size {
    if printed[at..].first_items(wanted.size) == wanted and title is not :shared {
      return [wanted.join("")]
    }
  }

  []
}

// The author lets the words through one find at a time, so each has to be found. `mistake_despite`
// returns the mistake that's left with these entries in plain_words.
fn expect_finds_in(stretches: [Stretch], title: Heading, mistake_despite: fn([Text]) -> Text?) {
  var left = typed_numbers(stretches) + typed_titles(stretches, title), plain_words = List<Text>()
  if title is :numbered { left.push(title.text) }
  while mistake_despite(plain_words) is some(message) {
    found = left.find_where(words => message.contains("“{words}”")) else panic("{message}")
    plain_words.push(left[found])
    left.retain(words => not plain_words.has(words))
  }

  expect left == []
}

fn Heading.outline(self) -> Text {
  sample.outline.replace("The Quarrel", @text).replace("The Farm", "The")
}

test "a paragraph is refused just if a book would have a typed number or a withheld title" (
  paragraphs: [Stretches; 20],
  title: Heading,
) {
  for stretches in paragraphs {
    sea = source_of(stretches)
    expect_finds_in(stretches, title, plain_words => mistake_in(sea, plain_words, title.outline()))
  }
}

type Pairs = List<(Token, Token)> where it.size <= 3

test "a chapter's title is searched just as a paragraph is" (titles: [Pairs; 20], title: Heading) {
  for pairs in titles {
    stretches = pairs.map(((one, other)) => Stretch.typed(one, other))
    retitled = title.outline().replace(`"The Sea"`, json.quote(source_of(stretches)))
    expect_finds_in(stretches, title, plain_words => mistake_in("Calm.", plain_words, retitled))
  }
}

// ## Drawn spellings

// What a reader sees, and the ways to type it, with a | between them.
table Glyph   | is_letter: Bool | ways: Str {
  apostrophe  | false           | "'|‘|’"
  quote       | false           | "\"|“|”"
  dash        | false           | "-|\u{2010}|\u{2011}|–|—"
  ellipsis    | false           | "…|..."
  comma       | false           | ","
  space       | false           | " |\u{a0}|  "
  unseen      | false           | "\u{ad}|\u{200b}|\u{2060}|\u{feff}"
  small       | true            | "e"
  capital     | true            | "E"
  accent      | true            | "é|e\u{301}"
  two_accents | true            | "\u{1ec7}|\u{ea}\u{323}|\u{1eb9}\u{302}|e\u{323}\u{302}|e\u{302}\u{323}"
}

type Glyphs = List<Glyph> where it.size <= 4

// Each glyph is typed in a way that's drawn for it alone.
fn typed_somehow(glyphs: [Glyph]) -> Text {
  var text = ""
  for glyph in glyphs {
    ways = glyph.ways.split('|').list()
    text.add(ways[Sim.below(ways.size)])
  }

  text
}

fn words_seen(glyphs: [Glyph]) -> List<List<Glyph>> {
  var words: List<List<Glyph>> = [[]]
  for glyph in glyphs.filter(glyph => glyph is not :unseen) {
    if glyph is :space { words.push([]) } else { words[words.size - 1].push(glyph) }
  }

  words.filter(word => not word.is_empty())
}

fn shows_title(paragraph: [Glyph], title: [Glyph]) -> Bool {
  edges = List.filled_by(paragraph.size + 1, at => at).filter(at => {
    paragraph.get(at - 1)?.is_letter != true or paragraph.get(at)?.is_letter != true
  })

  edges.any(start => edges.any(end => {
    start < end and words_seen(paragraph[start..end]) == words_seen(title)
  }))
}

// A paragraph that has a title, perhaps with one more glyph in the middle of it.
data Mention { before: Glyphs, title: Glyphs, extra: Glyph?, after: Glyphs }

test "a withheld title is refused just if a reader would see it, however each glyph is typed" (
  mentions: [Mention; 20],
) {
  for Mention { before, title, extra, after } in mentions {
    if words_seen(title).is_empty() { continue }

    var paragraph = before + title + after
    if extra is some(glyph) { paragraph.insert(before.size + title.size / 2, glyph) }
    sea = "So; {typed_somehow(paragraph)}"
    outline = sample.outline.replace(`"The Quarrel"`, json.quote(typed_somehow(title)))
    expect (mistake_in(sea, listed: outline) is not none) == shows_title(paragraph, title)

    retitled = outline.replace(`"The Sea"`, json.quote(sea))
    expect (mistake_in("Calm.", listed: retitled) is not none) == shows_title(paragraph, title)

    // Both exceptions hold in any spelling too.
    expect mistake_in(sea, [typed_somehow(title + [:unseen])], outline) is none
    shared = outline.replace(`"The Farm"`, json.quote(typed_somehow(title + [:unseen])))
    expect mistake_in(sea, listed: shared) is none
  }
}

// ## Examples

// Returns the words that the mistake quotes.
fn found_in(sea: Str, quarrel_title: Str = "What Walter Did", plain_words: [Text] = []) -> Text? {
  message = try mistake_in(sea, plain_words, sample.outline.replace("The Quarrel", quarrel_title))
  quoted = message.cut_text("“").1 else panic("{message}")
  quoted.cut_text("”").0
}

expect found_in("As I told in Chapter 2, What Walter Did, it was hard.") == "Chapter 2"
expect found_in("See—chapters\u{a0}12–14.") == "chapters 12"
expect found_in(`See chapter{{ [[quarrel]] or}} 1.`) == "chapter 1"
expect found_in(`See chapter {{2, or [[quarrel]]}}.`) == "chapter 2"
expect found_in("Chapter 11 and Chapter 1.", plain_words: ["Chapter 11"]) == "Chapter 1"
expect found_in("A new chapter began in 1961. Subchapter 5, chapter two, chapter [[farm]].") is none

expect found_in("What Walter Didn't, and _What Walter Did_.") == "What Walter Did"
expect found_in(`What {{[[quarrel]] says }}Walter Did.`) == "What Walter Did"
expect found_in("It was What Walter Did¹.") == "What Walter Did"
expect found_in("Oslo Oslo", "lo Oslo") is none
expect found_in("SoNo No No", "No No") == "No No"
expect found_in("So…And Then?He left.", "…And Then?") == "…And Then?"
expect found_in("I never forgot what Walter did, or What Walter Didn't.") is none
expect found_in(`I left.{{ See [[quarrel]], What Walter Did.}}`) is none

test "a title is found however its apostrophes and accents are typed" {
  spellings = ["Zoë’s Day", "Zoë's Day", "Zoe\u{308}’s Day", "Zoe\u{308}'s Day"]
  (typed, title) = (each(spellings), each(spellings))
  expect found_in("See {typed}.", title) == typed
  expect found_in("See {typed}.", title, [typed]) is none
}

test "a title is found in any mixture of spellings, and is quoted as it was typed" {
  (title, typed) = each(
    ("The Summer of '69", "The Summer of ‘69"),
    ("Walter's Father's Will", "Walter’s Father's Will"),
    ("José and María", "Jose\u{301} and María"),
    ("José's and María's Will", "Jose\u{301}’s and María's Will"),
    ("The \\\"Hale-Ortiz\\\" Quarrel...\u{200b}", "The “Hale–Ortiz” Quar\u{ad}rel…"),
  )
  outline = sample.outline.replace("The Quarrel", title)
  expect mistake_in("I tell of it in {typed} and nowhere else.", listed: outline)
    == "chapters/sea.txt, paragraph at line 1: “{typed}” is the title of a chapter that's withheld "
      + "from luis, so put it in an aside that cites [[quarrel]], "
      + `or add those words to "plain_words" in memoir.json`
}

test "one entry in plain_words lets a title through in all its spellings" {
  sea = "We sang The Summer of ‘69, or was it The Summer of ’69?"
  expect found_in(sea, "The Summer of '69", ["The Summer of '69"]) is none
}

expect found_in("In the summer of ‘69, and The Summer of ‘691.", "The Summer of '69") is none

// What's ignored or respelled can still stand between the title and another word.
expect found_in("See\u{200b}What Walter Did\u{ad}n't.") == "What Walter Did"
expect found_in("Truth≠What Walter Did.") == "What Walter Did"

// The message has to quote words that plain_words would accept.
expect found_in("As for Walter Jr…", "Walter Jr.") == "Walter Jr."

test "a title that's nothing but a soft hyphen is only found as it stands" {
  expect found_in("Calm.", "\u{ad}") is none
  expect found_in("Be\u{ad}calmed.", "\u{ad}") == "\u{ad}"
}

test "every kind of space is blank, so no title can be only spaces" {
  for code in 0..=0xffff {
    char = Char.of(u32(code)) else continue
    if char.is_space() { expect "{char}".is_blank() }
  }
}

test "a withheld title is no mistake in a book that has its own chapter of that title" {
  outline = sample.outline.replace(
    `"chapters": [`,
    `"chapters": [{"id": "gentler", "title": "The Quarrel", "readers": {"branches": ["ortiz"]}},`,
  )
  expect mistake_in("I left because of The Quarrel.", listed: outline) is none
  expect mistake_in("Calm.", listed: outline.replace("The Sea", "After The Quarrel")) is none
}

test "a number is refused even where no book would have it" {
  unread = sample.outline.replace(`{"branches": ["hale"]}`, `{"branches": []}`)
  message = mistake_in(`I left.{{ See [[quarrel]] and Chapter 1.}}`, listed: unread)
  expect message?.contains("“Chapter 1” is a typed chapter number") == true

  in_title = mistake_in("Calm.", listed: unread.replace("The Quarrel", "More on Chapter 1"))
  expect in_title?.contains("the title of the chapter quarrel: “Chapter 1”") == true
}

test "the line is the file's, even after a paragraph that the book leaves out" {
  message = mistake_in(`{{See [[quarrel]].}}` + "\n\nCalm\nseas.\n\nThe Quarrel.\n\nThe end.")
  expect message?.starts_with("chapters/sea.txt, paragraph at line 6: ") == true
}

test "the line is the file's, among photographs and after a chapter that the book leaves out" {
  (caption, paragraph, line) = each(("The Quarrel.", "Calm.", 3), ("Calm.", "The Quarrel.", 5))
  source = sample.illustrated(
    [("farm", "[[show will]]"), ("sea", "Ahoy.\n\n[[show boat]] {caption}\n\n{paragraph}")],
    sample.illustrated_outline.replace(
      `jpg", "readers": {"branches": ["hale"]}`,
      `jpg", "readers": "everyone"`,
    ),
  )
  expect book.make_all(source) fails memoir.Mistake {
    message: "chapters/sea.txt, paragraph at line {line}: “The Quarrel” is the title of a chapter "
      + "that's withheld from luis, so put it in an aside that cites [[quarrel]], "
      + `or add those words to "plain_words" in memoir.json`,
  }
}

test "a photograph's number is found as a chapter's is, if any photographs are listed" {
  noun = each("photo", "Photos", "PHOTOGRAPH", "photographs")
  sea = each("See {noun} 2.", "See—{noun}\n\u{a0}2–4.", "See {noun}" + `{{ [[quarrel]] or}} 2.`)
  expect mistake_in(sea) is none
  expect mistake_in(sea, ["{noun} 2"], sample.illustrated_outline) is none
  expect mistake_in(sea, listed: sample.illustrated_outline)
    == "chapters/sea.txt, paragraph at line 1: “{noun} 2” is a typed photograph number, so cite "
      + `the photograph with [[photo and ]], or add those words to "plain_words" in memoir.json`
}

test "a photograph's number is found in a title" {
  outline = sample.illustrated_outline.replace("The Sea", "On Photo 2")
  expect mistake_in("Calm.", listed: outline)?.contains("chapter sea: “Photo 2”") == true
}

test "other words about photographs aren't taken for a number" {
  sea = "A telephoto 200, photography 101, photo two, photo2, a photo in 1961."
  expect mistake_in(sea, listed: sample.illustrated_outline) is none
}
