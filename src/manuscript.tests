// Memoirs for tests to draw, with a plain model of what each reader should find in their book. The
// model shares no code with the program, which only gets the files that the author would write.
import ./memoir { Memoir }

// A chapter's id is "c" and its slot.
pub type Slot = Int where 0 <= it < 4
pub type Place = Int where 0 <= it < 5
pub type Word = geese | mule | rope
pub type Reader = ann | luis

pub table Audience | readers: Str                      | may_read: [Bool; 2] {
  everyone         | `"everyone"`                      | [true, true]
  hale             | `{"branches": ["hale"]}`          | [true, false]
  ortiz            | `{"branches": ["ortiz"]}`         | [false, true]
  both             | `{"branches": ["ortiz", "hale"]}` | [true, true]
  nobody           | `{"branches": []}`                | [false, false]
}

pub type Phrase = word(Word) | long(Word) | cite(Slot) | aside(Slot, Slot)
pub type Phrases = List<Phrase> where 1 <= it.size <= 3

pub data Sketch { slot: Slot, title: Word, audience: Audience, paragraphs: List<Phrases> }

// `front` varies the memoir's title, its author and the readers' names, in that order.
pub data Manuscript {
  front: [Word; 3],
  chapters: List<Sketch>,
  copies: [Int; 2] = [2, 1],
  has_marked_titles: Bool = true,  // Without their marks, two titles can be the same.
}

pub type Edit =
  | insert(Slot, Place, Phrases)
  | rewrite(Slot, Place, Phrases)
  | remove(Slot, Place)
  | retitle(Slot, Word)
  | share(Slot, Audience)
  | move(Slot, Slot)
  | change_front(Place, Word)

pub type Edits = List<Edit> where it.size <= 10

// The first chapter is always for everyone, so that no book is empty.
pub fn first_draft(audiences: [Audience; 3]) -> Manuscript {
  Manuscript {
    front: [:geese; 3],
    chapters: List.filled_by(4, slot => Sketch {
      slot,
      title: :geese,
      audience: if slot == 0 { :everyone } else { audiences[slot - 1] },
      paragraphs: [
        [:long(:geese)],
        [:cite((slot + 1) % 4), :word(:mule)],
        [:aside((slot + 2) % 4, (slot + 3) % 4)],
        [:word(:rope)],
      ],
    }),
  }
}

pub fn Manuscript.chapter(self, slot: Int) -> edit Sketch {
  @chapters.first_where(chapter => chapter.slot == slot) else panic("every slot has a chapter")
}

fn Manuscript.apply(edit self, change: Edit) {
  match change {
    :insert(slot, place, phrases) => {
      edit paragraphs = @chapter(slot).paragraphs
      paragraphs.insert(place % (paragraphs.size + 1), phrases)
    }
    :rewrite(slot, place, phrases) => {
      edit paragraphs = @chapter(slot).paragraphs
      paragraphs[place % paragraphs.size] = phrases
    }
    :remove(slot, place) => {
      edit paragraphs = @chapter(slot).paragraphs
      if paragraphs.size > 1 { _ = paragraphs.remove(place % paragraphs.size) }
    }
    :retitle(slot, word) => @chapter(slot).title = word
    :share(slot, audience) => if slot > 0 { @chapter(slot).audience = audience }
    :move(from, to) => {
      moved = @chapters.remove(from)
      @chapters.insert(to, moved)
    }
    :change_front(place, word) => @front[place % 3] = word
  }
}

// This may leave a chapter with nothing but asides that one of its readers doesn't get.
pub fn Manuscript.edited(self, edits: [Edit]) -> Manuscript {
  var edited = copy self
  for change in edits { edited.apply(change) }
  edited
}

// Here the author then adds a paragraph to any such chapter, so that the memoir can be printed.
pub fn Manuscript.revised(self, edits: [Edit]) -> Manuscript {
  edited = @edited(edits)
  empty = Reader.all.flat_map(reader => edited.empty_slots(reader))
  edited.edited(empty.map(slot => Edit.insert(slot, 0, [:word(:rope)])))
}

// ## The author's files

// Each word and title has the mark of its chapter, and an aside has those of the chapters it cites.
pub fn mark(slot: Int) -> Text { "#{slot}" }

fn Manuscript.heading(self, chapter: Sketch) -> Text {
  "On {chapter.title.name}" + if @has_marked_titles { mark(chapter.slot) } else { "" }
}

fn Sketch.wording(self, phrase: Phrase, cite: fn(Int) -> Text) -> Text {
  match phrase {
    :word(word) => "{word.name}{mark(@slot)}"
    :long(word) => List.filled_by(14, n => "{word.name}{n}{mark(@slot)}").join(" ")
    :cite(slot) => cite(slot)
    :aside(one, other) => "(see{mark(one)} {cite(one)}, and{mark(other)} {cite(other)})"
  }
}

pub fn Manuscript.chapter_file(self, id: Str) -> Text {
  chapter = @chapters.first_where(chapter => "c{chapter.slot}" == id) else panic("no chapter {id}")
  paragraphs = chapter.paragraphs.map(phrases => {
    written = phrases.map(phrase => {
      text = chapter.wording(phrase, slot => "[[c{slot}]]")
      is_aside = phrase is :aside(_, _)
        or (phrase is :cite(slot) and @chapter(slot).audience is not :everyone)
      if is_aside { `{{` + text + `}}` } else { text }
    })

    written.join("\n")
  })

  paragraphs.join("\n\n")
}

pub fn Manuscript.outline(self) -> Text {
  listings = @chapters.map(chapter => {
    "\{\"id\": \"c{chapter.slot}\", \"title\": \"{@heading(chapter)}\", "
      + "\"readers\": {chapter.audience.readers}}"
  })

  """
    \{
      "id": "long-way", "title": "Life with {@front[0].name}", "author": "Ruth {@front[1].name}",
      "branches": ["hale", "ortiz", "other"],
      "chapters": [{listings.join(", ")}],
      "households": [
        \{"id": "ann", "name": "ann {@front[2].name}", "branches": ["hale"],
          "copies": {@copies[0]}, "address": ["1 Elm St"]},
        \{"id": "luis", "name": "luis {@front[2].name}", "branches": ["other", "ortiz"],
          "copies": {@copies[1]}, "address": ["9 Bay Rd"]}
      ]
    }
    """
}

pub fn Manuscript.parsed(self) -> Memoir { memoir.parse(@outline(), id => @chapter_file(id)) }

// ## What a reader should find

pub data Section { title: Text, paragraphs: List<Text> }
pub data Volume { title: Text, author: Text, reader: Text, sections: List<Section> }

// The slots of the reader's chapters, in order.
pub fn Manuscript.slots_for(self, reader: Reader) -> List<Int> {
  @chapters.filter(chapter => chapter.audience.may_read[Int(reader)]).map(chapter => chapter.slot)
}

// The numbers of the chapters in the reader's book that a revision takes out of it.
pub fn Manuscript.dropped_by(self, revised: Manuscript, reader: Reader) -> List<Int> {
  var numbers = List<Int>()
  for index, slot in @slots_for(reader) {
    if not revised.slots_for(reader).has(slot) { numbers.push(index + 1) }
  }

  numbers
}

pub fn Manuscript.volume_for(self, reader: Reader) -> Volume {
  slots = @slots_for(reader)
  var sections = List<Section>()
  for slot in slots {
    chapter = @chapter(slot)
    var paragraphs = List<Text>()
    for phrases in chapter.paragraphs {
      shown = phrases.filter(phrase => match phrase {
        :word(_) | :long(_) => true
        :cite(cited) => slots.has(cited)
        :aside(one, other) => slots.has(one) and slots.has(other)
      })

      words = shown.map(phrase => {
        chapter.wording(
          phrase,
          cited => "Chapter {(slots.find(cited) else panic("it's shown")) + 1}",
        )
      })

      if not words.is_empty() { paragraphs.push(words.join(" ")) }
    }

    sections.push(Section { title: @heading(chapter), paragraphs })
  }

  Volume {
    title: "Life with {@front[0].name}",
    author: "Ruth {@front[1].name}",
    reader: "{reader.name} {@front[2].name}",
    sections,
  }
}

// The slots of the chapters that have no paragraph for the reader.
pub fn Manuscript.empty_slots(self, reader: Reader) -> List<Int> {
  var empty = List<Int>()
  for index, section in @volume_for(reader).sections {
    if section.paragraphs.is_empty() { empty.push(@slots_for(reader)[index]) }
  }

  empty
}

// The file's lines after its styles, without their tags.
pub fn visible_lines(html: Str) -> List<Text> {
  body = html.cut_text("</style>\n<header>").1 else panic("a book has styles")
  body.lines()
    .map(line => line.split('<').map(part => "{part.cut('>').1 else part}").join(""))
    .filter(line => not line.is_empty())
}

pub fn Volume.lines(self) -> List<Text> {
  var lines: List<Text> = [@title, @author, "For {@reader}", "Contents"]
  for section in @sections { lines.push(section.title) }
  for index, section in @sections {
    lines.push("Chapter {index + 1} {section.title}")
    lines += section.paragraphs
  }

  lines
}
