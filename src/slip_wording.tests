import codec
import sim
import ./manuscript { Album, Audience, Edits, Manuscript, PhotoChange, Reader }
import ./owner
import ./sample

const ann = 0
const luis = 1

fn slip_between(original: Memoir, revised: Memoir, household: Int) -> Text? {
  printed = edition.assemble(original, original.households[household]).edition
  current = edition.assemble(revised, revised.households[household]).edition
  write(current, changes.between(printed, current))?.contents()
}

// Returns the slip without its heading. The book was printed from the sample, unless that's given.
fn slip_for(household: Int, revised: Memoir, printed: Memoir = sample.unchanged()) -> Text? {
  text = try slip_between(printed, revised, household)
  text.cut_text("\n\n").1?.trim_end()
}

test "a revision to a withheld chapter makes no slip" {
  expect slip_for(luis, sample.with_chapter("quarrel", "Walter lost the will.")) is none
}

test "a correction has the reader's own chapter numbers" {
  revised = sample.with_chapter("sea", "I sailed in May.\n\nI missed the mule of [[farm]].")
  expect slip_for(luis, revised) == """
    CHAPTER 2

    In place of paragraph 2 (after the one that begins “I sailed in May.”),
    read:

        I missed the mule of Chapter 1.
    """
}

test "paragraphs can be added and left out" {
  sea = sample.chapter_source("sea")
  expect slip_for(ann, sample.with_chapter("sea", "Ahoy.\n\n{sea}"))
    == "CHAPTER 3\n\nAt the start, add:\n\n    Ahoy."
  expect slip_for(ann, sample.with_chapter("sea", "{sea}\n\nAhoy."))
    == "CHAPTER 3\n\nAfter paragraph 2, which begins “I missed the geese of Chapter”, add:\n\n    Ahoy."
  expect slip_for(ann, sample.with_chapter("sea", "I missed the geese of [[farm]]."))
    == "CHAPTER 3\n\nLeave out paragraph 1."
  expect slip_for(ann, sample.with_chapter("sea", "Ahoy."))
    == "CHAPTER 3\n\nIn place of paragraphs 1 to 2, read:\n\n    Ahoy."
}

test "the smallest change at the end of a long paragraph gets a correction" {
  opening = "I sailed on. ".repeat(200)
  ending = each("señor.", "Señor!", "Senor.", "Señor", "Se ñor.", "Señor. [[farm]]")
  printed = sample.with_chapter("sea", "{opening}Señor.")
  revised = sample.with_chapter("sea", opening + ending)
  expect slip_between(printed, revised, ann)?.contains("In place of paragraph 1, read:") == true
}

test "a new chapter is given in full, and cited by its title" {
  expect slip_for(luis, sample.with_outline_edit(`["ortiz"]`, `["hale"]`)) == """
    CHAPTER 1

    In place of paragraph 1, read:

        We kept geese. The will is in the new chapter “The Quarrel”.

    A NEW CHAPTER: The Quarrel

    Read this after Chapter 1.

        Walter hid the will.
    """
}

test "new chapters that share a title can be told apart" {
  var revised = sample.unchanged()
  for (id, text) in [("out", "Answered in [[home]]."), ("home", "This answers [[out]].")] {
    revised.chapters.push(memoir.Chapter {
      id,
      title: "Letters",
      readers: :everyone,
      paragraphs: chapter_text.parse(text),
    })
  }

  expect slip_for(luis, revised) == """
    A NEW CHAPTER (no. 1): Letters

    Read this after Chapter 2.

        Answered in the new chapter (no. 2) “Letters”.

    A NEW CHAPTER (no. 2): Letters

    Read this after the new chapter (no. 1) “Letters”.

        This answers the new chapter (no. 1) “Letters”.
    """
}

test "a chapter that's withheld after printing isn't mentioned, and the rest keep their printed numbers" {
  var revised = sample.with_chapter("farm", "We kept ducks until [[sea]].\n\nI left in [[sea]].")
  revised.chapters[1].readers = :branches([])
  expect slip_for(ann, revised)
    == "CHAPTER 1\n\nIn place of paragraph 1, read:\n\n    We kept ducks until Chapter 3."
}

test "new titles and a new order are noted" {
  expect slip_for(luis, sample.with_outline_edit("The Sea", "Afloat"))
    == "CHAPTER 2\n\nIts title is now “Afloat”."
  expect slip_for(luis, sample.with_outline_edit("Ruth", "Ruby"))
    == "The title page now reads “The Long Way”, by Ruby Hale, for Luis."
  expect slip_for(luis, sample.with_outline_edit("Long Way", "Way Home"))
    == "The title page now reads “The Way Home”, by Ruth Hale, for Luis."
  expect slip_for(luis, sample.with_outline_edit("Luis", "Lou"))
    == "The title page now reads “The Long Way”, by Ruth Hale, for Lou."

  var reordered = sample.unchanged()
  reordered.chapters.swap(0, 2)
  expect slip_for(ann, reordered) == "Read the chapters in this order: 3, 2, 1."
}

// ## Photographs

// The sample with its photographs listed, and with this text for its last chapter.
fn at_sea(source: Str) -> Memoir { sample.illustrated([("sea", source)]) }

test "paragraph numbers and quoted openings skip photographs" {
  opening = "[[show will]] The deed.\n\nCalm.\n\n[[show boat]] My ship.\n\n"
  expect slip_for(ann, at_sea("{opening}Snow."), printed: at_sea("{opening}Rain."))
    == "CHAPTER 3\n\nIn place of paragraph 2 (after the one that begins “Calm.”), read:\n\n    Snow."
}

test "a photograph that has moved needs no correction, and keeps its printed number" {
  printed = "[[show will]] Like [[photo boat]].\n\nSee [[photo will]].\n\n[[show boat]]"
  moved = "[[show boat]]\n\n[[show will]] Like  [[photo boat]].\n\nSee [[photo will]]."
  expect slip_for(ann, at_sea(moved), printed: at_sea(printed)) is none
  expect slip_for(ann, at_sea(moved + "\n\nAnd [[photo boat]]."), printed: at_sea(printed))
    == "CHAPTER 3\n\nAfter paragraph 1, which begins “See Photograph 1.”, add:\n\n    And Photograph 2."
}

test "a caption can be changed or taken away" {
  printed = "[[show will]] The deed.\n\n[[show boat]] My ship."
  expect slip_for(ann, at_sea("[[show will]]\n\n[[show boat]] Our ship."), printed: at_sea(printed))
    == """
      PHOTOGRAPHS

      Photograph 1 now has no caption.

      Photograph 2 now has this caption:

          Our ship.
      """
}

test "a photograph that's deleted isn't mentioned" {
  expect slip_for(
    ann,
    at_sea("[[show boat]]"),
    printed: at_sea("[[show will]] The deed.\n\n[[show boat]]"),
  ) is none
}

test "a new photograph is numbered on from the printed book's last, and given with its chapter" {
  printed = at_sea("Calm.\n\n[[show will]]")
  revised = at_sea("[[show boat]] <My> ship.\n\nCalm.\n\nSee [[photo boat]].")
  boat = codec.base64(sample.picture_file("boat.png"))
  expect slip_between(printed, revised, ann)?.cut_text("</style>\n<header>\n").1 == """
    <div>Corrections to “The Long Way”</div>
    <div>For Ann</div>
    <div>This slip replaces any earlier slip for this book.</div>
    </header>
    <p>CHAPTER 3</p>
    <p>After paragraph 1, which begins “Calm.”, add:</p>
    <blockquote>See Photograph 2.</blockquote>
    <p>PHOTOGRAPHS</p>
    <p>Add Photograph 2 to Chapter 3:</p>
    <figure><img alt="" src="data:image/png;base64,{boat}"><figcaption>Photograph 2. &lt;My&gt; ship.</figcaption></figure>

    """
}

test "a new chapter may have nothing but a photograph" {
  chapters: [(Str, Str)] = [("quarrel", "[[show boat]]")]
  shared = sample.illustrated_outline.replace(`["ortiz"]`, `["hale"]`)
  html = slip_between(sample.illustrated(chapters), sample.illustrated(chapters, shared), luis)
  expect manuscript.visible_lines(html else "").last_items(5) == [
    "A NEW CHAPTER: The Quarrel",
    "Read this after Chapter 1.",
    "PHOTOGRAPHS",
    "Add Photograph 1 to the new chapter “The Quarrel”:",
    "Photograph 1.",
  ]
}

// ## Drawn revisions

fn drawn_slip(before: Manuscript, after: Manuscript, reader: Reader) -> Text? {
  slip_between(before.parsed(), after.parsed(), Int(reader))
}

test "following a slip turns the printed book into the current one" (
  audiences: [Audience; 3],
  earlier: Edits,
  revision: Edits,
) {
  before = manuscript.first_draft(audiences).revised(earlier)
  after = before.revised(revision)
  for reader in Reader.all {
    (printed, current) = (before.volume_for(reader), after.volume_for(reader))
    text = drawn_slip(before, after, reader)
    expect owner.follow(text else "", printed, before.dropped_by(after, reader)) == current
    expect (text else "").lines().all(line => line.char_count() <= 72)
    if printed == current { expect text is none }
  }
}

test "a slip with several new chapters can be followed, whatever their titles" (
  audiences: [Audience; 3],
  revision: Edits,
) {
  before = Manuscript { ..manuscript.first_draft(audiences), has_marked_titles: false }
  after = before.revised(revision + [:share(1, :both), :share(2, :both), :share(3, :both)])
  for reader in Reader.all {
    expect owner.follow(drawn_slip(before, after, reader) else "", before.volume_for(reader), [])
      == after.volume_for(reader)
  }
}

// Gives each of these chapters another title and other words.
fn rewritten(written: Manuscript, slots: [Int]) -> Manuscript {
  written.revised(slots.flat_map(slot => [:retitle(slot, :rope), :insert(slot, 0, [:long(:mule)])]))
}

test "a slip has no trace of a chapter that's withheld, even if that was printed" (
  audiences: [Audience; 3],
  revision: Edits,
  withdrawn: manuscript.Slot,
) {
  before = manuscript.first_draft(audiences)
  after = before.revised(revision + [:share(withdrawn, :nobody)])
  for reader in Reader.all {
    withheld = [0, 1, 2, 3].filter(slot => not after.slots_for(reader).has(slot))
    text = drawn_slip(before, after, reader)
    expect not withheld.any(slot => (text else "").contains(manuscript.mark(slot)))
    expect drawn_slip(rewritten(before, withheld), after, reader) == text
    expect drawn_slip(before, rewritten(after, withheld), reader) == text
  }
}

test "following a slip gives the current photographs, and it has no trace of those withheld" (
  audiences: [Audience; 3],
  album: Album,
  photo_changes: [PhotoChange; 4],
  revision: Edits,
) {
  before = manuscript.first_draft(audiences).illustrated(album).revised([])
  after = before.with_photo_changes(photo_changes).revised(revision)
  for reader in Reader.all {
    (printed, current) = (before.volume_for(reader), after.volume_for(reader))
    withheld = [0, 1, 2, 3].filter(slot => not after.photos_for(reader).has(slot))
    dropped = withheld.filter_map(slot => (try before.photos_for(reader).find(slot)) + 1)
    text = drawn_slip(before, after, reader) else ""
    corrected = owner.follow(text, printed, before.dropped_by(after, reader), dropped)
    expect corrected.unnumbered() == current.unnumbered()
    if printed.unnumbered() == current.unnumbered() { expect text.is_empty() }

    // The new photographs come in the current order, each with its chapter.
    added = current.plates.filter(plate => {
      slot = after.photos_for(reader)[current.plates.find(plate) else panic("it's one of them")]
      not before.photos_for(reader).has(slot)
    })

    expect corrected.plates[printed.plates.size..].map(
      plate => (plate.picture, plate.chapter_number)
    ) == added.map(plate => (plate.picture, plate.chapter_number))

    expect not dropped.any(number => text.words().list().join(" ").contains("Photograph {number}"))
    expect not withheld.any(slot => text.contains(manuscript.photo_mark(slot)))
    expect (drawn_slip(before.retaken(withheld), after.retaken(withheld), reader) else "") == text
  }
}

test "a slip is the same whatever the title picture is, now or as printed" (
  audiences: [Audience; 3],
  album: Album,
  photo_changes: [PhotoChange; 4],
  revision: Edits,
  slots: [manuscript.Slot; 2],
) {
  before = manuscript.first_draft(audiences).illustrated(album).revised([])
  after = before.with_photo_changes(photo_changes).revised(revision)
  for reader in Reader.all {
    expect drawn_slip(before.with_title_photo(slots[0]), after.with_title_photo(slots[1]), reader)
      == drawn_slip(before, after, reader)
  }
}

// ## Spacing

const gaps: List<Text> = [
  " ",
  "  ",
  "\t",
  "\u{a0}",
  " \u{a0} ",
  "\u{2009}",
  "\u{3000}",
  " \u{200b}",
]

fn with_drawn_gaps(text: Str) -> Text {
  text.char_list().map(char => if char == ' ' { sim.one_of(gaps) } else { "{char}" }).join("")
}

fn respaced_line(text: Str) -> Text { with_drawn_gaps(" {text} ") }

// The same words, with other spaces between and around them.
fn respaced(take source: Memoir) -> Memoir {
  source.title = respaced_line(source.title)
  source.author = respaced_line(source.author)
  for edit household in source.households { household.name = respaced_line(household.name) }
  for edit chapter in source.chapters {
    chapter.title = respaced_line(chapter.title)
    for edit paragraph in chapter.paragraphs {
      margin = chapter_text.Passage { spans: [:words(" ")] }
      paragraph.passages = [margin] + paragraph.passages + [margin]
      for edit passage in paragraph.passages {
        for edit span in passage.spans {
          if edit span is :words(text) { text = with_drawn_gaps(text) }
        }
      }
    }
  }

  source
}

test "a slip has the same corrections however either edition is spaced" (
  audiences: [Audience; 3],
  album: Album,
  photo_changes: [PhotoChange; 4],
  revision: Edits,
) {
  written = manuscript.first_draft(audiences).illustrated(album).revised([])
  before = written.parsed()
  after = written.with_photo_changes(photo_changes).revised(revision).parsed()
  for reader in [ann, luis] {
    expect slip_between(respaced(before), respaced(before), reader) is none
    expect slip_between(respaced(before), after, reader) == slip_between(before, after, reader)

    editions = [before, after, respaced(after)].map(
      source => edition.assemble(source, source.households[reader]).edition
    )
    expect changes.between(editions[0], editions[2]) == changes.between(editions[0], editions[1])
  }
}

test "joining, splitting or respelling words needs a correction, wherever they are" {
  changed = each("It'sso", "It's s o", "It's s\u{a0}o", "It's\u{200b}so", "It 'sso", "It’s so")
  place = each("Calm", "My ship", "The Sea", "The Long Way", "Ruth Hale", "Ann")
  memoirs = ["It's so", changed].map(
    words => sample.illustrated(
      [("sea", "Calm\n\n[[show boat]] My ship".replace(place, words))],
      sample.illustrated_outline.replace(place, words),
    )
  )

  expect slip_between(memoirs[0], memoirs[1], ann)?.contains(changed) == true
}
