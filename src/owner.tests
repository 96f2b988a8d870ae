// The owner of a printed book, who corrects it by reading a slip and knows nothing else.
import ./manuscript { Plate, Section, Volume }

// `name` is how a slip refers to the chapter, as in "Chapter 2" or "the new chapter “Home”".
data Entry { name: Text, section: Section }

// An instruction, and the indented paragraphs or the picture and caption that follow it.
data Instruction { words: Text, quoted: List<Text> = [], picture: Text = "" }

fn instructions_on_page(slip: Str) -> List<Instruction> {
  var instructions = List<Instruction>()
  for line in slip.lines() {
    if blanks_in(line, "<p>*</p>") is some([words]) { instructions.push(Instruction { words }) }
    edit last = instructions.last() else continue
    if blanks_in(line, "<blockquote>*</blockquote>") is some([words]) { last.quoted.push(words) }
    if blanks_in(line, `<figure>*;base64,*"><figcaption>*</figcaption></figure>`)
        is some([_, picture, words]) {
      last.picture = picture
      last.quoted.push(words)
    }
  }

  expect instructions.any(instruction => not instruction.picture.is_empty())
  instructions
}

fn instructions_in(slip: Str) -> List<Instruction> {
  if slip.starts_with("<!doctype html>") { return instructions_on_page(slip) }

  var instructions = List<Instruction>()
  for block in slip.split_text("\n\n") {
    words = block.words().list().join(" ")
    if block.starts_with("    ") {
      instructions[instructions.size - 1].quoted.push(words)
    } else {
      instructions.push(Instruction { words })
    }
  }

  instructions
}

// Returns what stands in each * of the pattern, or none if the text doesn't fit it.
fn blanks_in(text: Str, pattern: Str) -> List<Text>? {
  parts = pattern.split('*').list()
  var rest = try text.strip_prefix(parts[0]), blanks = List<Text>()
  for part in parts[1..] {
    (blank, after) = rest.cut_text(part)
    blanks.push(blank)
    rest = try after
  }

  if rest.is_empty() { blanks } else { none }
}

fn number(text: Str) -> Int { text.to_int() else panic("{text} isn't a number") }

// Returns the printed paragraphs that an instruction replaces, as a start and an end that count
// from 0, and checks that its landmark is there to be found.
fn paragraphs_named(instruction: Instruction, printed: [Text]) -> (Int, Int) {
  words = instruction.words
  expect instruction.quoted.is_empty() == words.starts_with("Leave out")
  if words == "At the start, add:" { return (0, 0) }
  if blanks_in(words, "After paragraph *, which begins “*”, add:") is some([after, opening]) {
    expect begins_with(printed[number(after) - 1], opening)
    return (number(after), number(after))
  }

  blanks = blanks_in(words, "In place of *, read:") else blanks_in(words, "Leave out *.")
  some([place]) = blanks else panic("can't follow: {words}")
  numbers = place.cut_text(" (").0.words().filter_map(word => word.to_int())
  (start, end) = (numbers[0] - 1, numbers[numbers.size - 1])
  if start > 0 {
    some([_, opening]) =
      blanks_in(place, "* (after the one that begins “*”)") else panic("no landmark: {words}")
    expect begins_with(printed[start - 1], opening)
  }

  (start, end)
}

fn begins_with(paragraph: Str, opening: Str) -> Bool {
  not opening.is_empty() and paragraph.starts_with(opening)
}

fn position_of(entries: [Entry], name: Str) -> Int {
  entries.find_where(entry => entry.name == name) else panic("the book has no {name}")
}

// Gives each citation the number that its chapter now has.
fn renumbered(paragraph: Str, entries: [Entry]) -> Text {
  var text = "{paragraph}"
  for index, cited in entries { text = text.replace(cited.name, "<{index + 1}>") }
  expect not text.contains("Chapter")
  text.replace("<", "Chapter ").replace(">", "")
}

fn follow_for_photo(instruction: Instruction, edit plates: List<Plate>, entries: [Entry]) {
  Instruction { words, quoted, picture } = instruction
  if blanks_in(words, "Add Photograph * to *:") is some([new_number, chapter]) {
    expect number(new_number) == plates.size + 1
    caption = quoted[0].strip_prefix("Photograph {new_number}.") else panic("no number: {quoted}")
    chapter_number = position_of(entries, chapter) + 1
    return plates.push(Plate { picture, caption: caption.trim(), chapter_number, after: 0 })
  }

  (name, some(news)) = words.cut_text(" now has ") else panic("can't follow: {words}")
  edit plate = plates[number(name.trim_prefix("Photograph ")) - 1]
  expect not plate.picture.is_empty()
  before = copy plate
  match news {
    "this picture:" => plate.picture = picture
    "this caption:" => plate.caption = quoted[0]
    "no caption." => plate.caption = ""
    else => panic("can't follow: {words}")
  }

  expect plate != before
}

// Returns the corrected book. It leaves out the chapters whose printed numbers are in `dropped`,
// and blanks the photographs in `dropped_photos`, since a slip has to be silent about those.
pub fn follow(slip: Str, printed: Volume, dropped: [Int], dropped_photos: [Int] = []) -> Volume {
  var volume = copy printed, entries = List<Entry>()
  for index, section in printed.sections {
    if not dropped.has(index + 1) { entries.push(Entry { name: "Chapter {index + 1}", section }) }
  }

  for index in dropped_photos.map(dropped_number => dropped_number - 1) {
    volume.plates[index] = Plate { ..printed.plates[index], picture: "", caption: "" }
  }

  // `growth` is how far the corrections so far have moved the open chapter's later paragraphs.
  var open_chapter = 0, growth = 0, new_title = "", new_name = "", is_at_photos = false
  for instruction in instructions_in(slip) {
    words = instruction.words
    if words.starts_with("Corrections to ") or words.is_empty() { continue }
    if words == "PHOTOGRAPHS" {
      is_at_photos = true
    } else if is_at_photos {
      follow_for_photo(instruction, edit volume.plates, entries)
    } else if blanks_in(words, "The title page now reads “*”, by *, for *.")
        is some([title, author, reader]) {
      volume = Volume { ..volume, title, author, reader }
    } else if blanks_in(words, "Read the chapters in this order: *.") is some([numbers]) {
      entries = numbers.split_text(", ").map(n => entries[position_of(entries, "Chapter {n}")])
    } else if words.strip_prefix("A NEW CHAPTER") is some(heading) {
      (tiebreak, some(title)) = heading.cut_text(": ") else panic("no title: {words}")
      (new_title, new_name) = (title, "the new chapter{tiebreak} “{title}”")
    } else if words.strip_prefix("Read this ")?.strip_suffix(".") is some(place) {
      at = if place == "first" { 0 } else { position_of(entries, place.trim_prefix("after ")) + 1 }
      section = Section { title: new_title, paragraphs: instruction.quoted }
      entries.insert(at, Entry { name: new_name, section })
    } else if words.strip_prefix("CHAPTER ") is some(heading) {
      (open_chapter, growth) = (number(heading), 0)
    } else {
      edit section = entries[position_of(entries, "Chapter {open_chapter}")].section
      if blanks_in(words, "Its title is now “*”.") is some([title]) {
        expect title != section.title
        section.title = title
        continue
      }

      (start, end) = paragraphs_named(instruction, printed.sections[open_chapter - 1].paragraphs)
      expect section.paragraphs[start + growth..end + growth] != instruction.quoted
      section.paragraphs = section.paragraphs[..start + growth]
        + instruction.quoted
        + section.paragraphs[end + growth..]
      growth += instruction.quoted.size - (end - start)
    }
  }

  volume.sections = entries.map(entry => Section {
    title: entry.section.title,
    paragraphs: entry.section.paragraphs.map(paragraph => renumbered(paragraph, entries)),
  })

  for edit plate in volume.plates { plate.caption = renumbered(plate.caption, entries) }
  volume
}
