// Memoirs for tests to draw, with a plain model of what each reader should find in their book. The
// model shares no code with the program, which only gets the files that the author would write.
import codec
import ./camera
import ./edition
import ./memoir { Memoir }
import ./picture

// A chapter's id is "c" and its slot, and so is a photograph's.
pub type Slot = Int where 0 <= it < 4
pub type Place = Int where 0 <= it < 5
pub type Word = geese | mule | rope
pub type Reader = ann | luis

pub table Audience | readers: Str                      | may_read: [Bool; 2] {
  everyone         | `"everyone"`                      | [true, true]
  hale             | `{"branches": ["hale"]}`          | [true, false]
  ortiz            | `{"branches": ["ortiz"]}`         | [false, true]
  both             | `{"branches": ["ortiz", "hale"]}` | [true, true]
  nobody           | `{"branches": []}`                | [false, false]
}

pub type Phrase = word(Word) | long(Word) | cite(Slot) | aside(Slot, Slot) | photo(Slot)
pub type Phrases = List<Phrase> where 1 <= it.size <= 3

pub data Sketch { slot: Slot, title: Word, audience: Audience, paragraphs: List<Phrases> }

// It's shown before the paragraph at `place`, or at its chapter's end if there's no such paragraph.
pub data Snapshot {
  audience: Audience,
  subject: Word,
  caption: Phrases?,
  chapter: Slot,
  place: Place,
}

// Each slot may have a photograph.
pub type Album = [Snapshot?; 4]

// `front` varies the memoir's title, its author and the readers' names, in that order.
pub data Manuscript {
  front: [Word; 3],
  chapters: List<Sketch>,
  album: Album = [none, none, none, none],
  title_photo: Slot? = none,
  copies: [Int; 2] = [2, 1],
  has_marked_titles: Bool = true,  // Without their marks, two titles can be the same.
}

pub type Edit =
  | insert(Slot, Place, Phrases)
  | rewrite(Slot, Place, Phrases)
  | remove(Slot, Place)
  | retitle(Slot, Word)
  | share(Slot, Audience)
  | move(Slot, Slot)
  | change_front(Place, Word)

pub type Edits = List<Edit> where it.size <= 10

// The first chapter is always for everyone, so that no book is empty.
pub fn first_draft(audiences: [Audience; 3]) -> Manuscript {
  Manuscript {
    front: [:geese; 3],
    chapters: List.filled_by(4, slot => Sketch {
      slot,
      title: :geese,
      audience: if slot == 0 { :everyone } else { audiences[slot - 1] },
      paragraphs: [
        [:long(:geese)],
        [:cite((slot + 1) % 4), :word(:mule)],
        [:aside((slot + 2) % 4, (slot + 3) % 4)],
        [:word(:rope)],
      ],
    }),
  }
}

pub fn Manuscript.chapter(self, slot: Int) -> edit Sketch {
  @chapters.first_where(chapter => chapter.slot == slot) else panic("every slot has a chapter")
}

fn Manuscript.apply(edit self, change: Edit) {
  match change {
    :insert(slot, place, phrases) => {
      edit paragraphs = @chapter(slot).paragraphs
      paragraphs.insert(place % (paragraphs.size + 1), phrases)
    }
    :rewrite(slot, place, phrases) => {
      edit paragraphs = @chapter(slot).paragraphs
      paragraphs[place % paragraphs.size] = phrases
    }
    :remove(slot, place) => {
      edit paragraphs = @chapter(slot).paragraphs
      if paragraphs.size > 1 { _ = paragraphs.remove(place % paragraphs.size) }
    }
    :retitle(slot, word) => @chapter(slot).title = word
    :share(slot, audience) => if slot > 0 { @chapter(slot).audience = audience }
    :move(from, to) => {
      moved = @chapters.remove(from)
      @chapters.insert(to, moved)
    }
    :change_front(place, word) => @front[place % 3] = word
  }
}

// This may leave a chapter with nothing but asides that one of its readers doesn't get.
pub fn Manuscript.edited(self, edits: [Edit]) -> Manuscript {
  var edited = copy self
  for change in edits { edited.apply(change) }
  edited
}

// Here the author then adds a paragraph to any such chapter, so that the memoir can be printed.
pub fn Manuscript.revised(self, edits: [Edit]) -> Manuscript {
  edited = @edited(edits)
  empty = Reader.all.flat_map(reader => edited.empty_slots(reader))
  edited.edited(empty.map(slot => Edit.insert(slot, 0, [:word(:rope)])))
}

// Adds photographs, and has each chapter cite one.
pub fn Manuscript.illustrated(self, album: Album) -> Manuscript {
  Manuscript { ..self, album }.edited(List.filled_by(4, slot => Edit.insert(slot, 2, [
    :photo(slot),
    :word(:mule),
  ])))
}

// If the slot is empty, the memoir has no title picture.
pub fn Manuscript.with_title_photo(self, slot: Slot) -> Manuscript {
  Manuscript { ..self, title_photo: if @album[slot] is none { none } else { slot } }
}

pub type PhotoChange =
  | replace(Snapshot?)
  | retake(Word)
  | recaption(Phrases?)
  | move(Slot, Place)
  | share(Audience)
  | leave

pub fn Manuscript.with_photo_changes(self, changes: [PhotoChange; 4]) -> Manuscript {
  var album = copy @album
  for slot, change in changes {
    if change is :replace(snapshot) { album[slot] = snapshot }
    edit photo = album[slot] else continue
    match change {
      :retake(subject) => photo.subject = subject
      :recaption(caption) => photo.caption = caption
      :move(chapter, place) => photo = Snapshot { ..photo, chapter, place }
      :share(audience) => photo.audience = audience
      :replace(_) | :leave => {}
    }
  }

  Manuscript { ..self, album }
}

// Gives each of these photographs another picture and another caption.
pub fn Manuscript.retaken(self, slots: [Int]) -> Manuscript {
  var retaken = copy self
  for slot in slots {
    if edit retaken.album[slot] is some(photo) {
      photo.subject = if photo.subject is :mule { :rope } else { :mule }
      photo.caption = if photo.caption is none { [:long(:rope), :photo(0)] } else { none }
    }
  }

  retaken
}

// ## The author's files

// Each word and title has the mark of its chapter, and an aside has those of the chapters it cites.
pub fn mark(slot: Int) -> Text { "#{slot}" }

// A photograph's picture and caption have a mark of their own.
pub fn photo_mark(slot: Int) -> Text { "@{slot}" }

fn Manuscript.snapshot(self, slot: Int) -> Snapshot { @album[slot] else panic("an empty slot") }

fn Manuscript.picture_file(self, slot: Int) -> List<u8> {
  subject = @snapshot(slot).subject
  pixels = "{subject.name}{photo_mark(slot)}"
  if subject is :mule { camera.jpeg(pixels) } else { camera.png(pixels) }
}

// The slots of the photographs that come just before a paragraph, or after the last one.
fn Manuscript.photos_at(self, chapter: Sketch, place: Int) -> List<Int> {
  [0, 1, 2, 3].filter(slot => {
    @album[slot] is some(photo)
      and photo.chapter == chapter.slot
      and min(photo.place, chapter.paragraphs.size) == place
  })
}

fn Manuscript.heading(self, chapter: Sketch) -> Text {
  "On {chapter.title.name}" + if @has_marked_titles { mark(chapter.slot) } else { "" }
}

fn Manuscript.wording(
  self,
  phrase: Phrase,
  own_mark: Str,
  cite: fn(Int) -> Text,
  cite_photo: fn(Int) -> Text,
) -> Text {
  match phrase {
    :word(word) => "{word.name}{own_mark}"
    :long(word) => List.filled_by(14, n => "{word.name}{n}{own_mark}").join(" ")
    :cite(slot) => cite(slot)
    :aside(one, other) => "(see{mark(one)} {cite(one)}, and{mark(other)} {cite(other)})"
    :photo(slot) if @album[slot] is none => "unphotographed{own_mark}"
    :photo(slot) => "(as{photo_mark(slot)} {cite_photo(slot)})"
  }
}

fn Manuscript.source_of(self, phrases: [Phrase], own_mark: Str) -> Text {
  written = phrases.map(phrase => {
    text = @wording(phrase, own_mark, slot => "[[c{slot}]]", slot => "[[photo c{slot}]]")
    is_aside = match phrase {
      :word(_) | :long(_) => false
      :cite(slot) => @chapter(slot).audience is not :everyone
      :aside(_, _) => true
      :photo(slot) =>
        @album[slot] is not none and Reader.all.any(reader => not @photos_for(reader).has(slot))
    }

    if is_aside { `{{` + text + `}}` } else { text }
  })

  written.join("\n")
}

pub fn Manuscript.chapter_file(self, id: Str) -> Text {
  chapter = @chapters.first_where(chapter => "c{chapter.slot}" == id) else panic("no chapter {id}")
  var paragraphs = List<Text>()
  for place in 0..=chapter.paragraphs.size {
    for slot in @photos_at(chapter, place) {
      caption = @snapshot(slot).caption.map(phrases => @source_of(phrases, photo_mark(slot)))
      paragraphs.push("[[show c{slot}]] {caption else ""}")
    }

    paragraphs.push(@source_of(chapter.paragraphs.get(place) else break, mark(chapter.slot)))
  }

  paragraphs.join("\n\n")
}

pub fn Manuscript.outline(self) -> Text {
  listings = @chapters.map(chapter => {
    "\{\"id\": \"c{chapter.slot}\", \"title\": \"{@heading(chapter)}\", "
      + "\"readers\": {chapter.audience.readers}}"
  })

  photos = [0, 1, 2, 3].filter_map(slot => {
    "\{\"id\": \"c{slot}\", \"file\": \"{slot}\", \"readers\": {(try @album[slot]).audience.readers}}"
  })

  title_photo = @title_photo.map(slot => "\"title_photo\": \"c{slot}\",") else ""
  """
    \{
      "id": "long-way", "title": "Life with {@front[0].name}", "author": "Ruth {@front[1].name}",
      "branches": ["hale", "ortiz", "other"],
      "chapters": [{listings.join(", ")}],
      "photos": [{photos.join(", ")}], {title_photo}
      "households": [
        \{"id": "ann", "name": "ann {@front[2].name}", "branches": ["hale"],
          "copies": {@copies[0]}, "address": ["1 Elm St"]},
        \{"id": "luis", "name": "luis {@front[2].name}", "branches": ["other", "ortiz"],
          "copies": {@copies[1]}, "address": ["9 Bay Rd"]}
      ]
    }
    """
}

pub fn Manuscript.parsed(self) -> Memoir {
  edition.with_pictures(memoir.parse(@outline(), id => @chapter_file(id)), name => {
    picture.parse(@picture_file(name.to_int() else panic("no file {name}")))
  })
}

// ## What a reader should find

pub data Section { title: Text, paragraphs: List<Text> }

// A printed photograph. Its picture is in base64.
pub data Plate { picture: Text, caption: Text, chapter_number: Int, after: Int }

pub data Volume {
  title: Text,
  author: Text,
  reader: Text,
  sections: List<Section>,
  plates: List<Plate> = [],
}

// The slots of the reader's chapters, in order.
pub fn Manuscript.slots_for(self, reader: Reader) -> List<Int> {
  @chapters.filter(chapter => chapter.audience.may_read[Int(reader)]).map(chapter => chapter.slot)
}

// The numbers of the chapters in the reader's book that a revision takes out of it.
pub fn Manuscript.dropped_by(self, revised: Manuscript, reader: Reader) -> List<Int> {
  var numbers = List<Int>()
  for index, slot in @slots_for(reader) {
    if not revised.slots_for(reader).has(slot) { numbers.push(index + 1) }
  }

  numbers
}

// The slots of the reader's photographs, in order.
pub fn Manuscript.photos_for(self, reader: Reader) -> List<Int> {
  var slots = List<Int>()
  for slot in @slots_for(reader) {
    for place in 0..=@chapter(slot).paragraphs.size { slots += @photos_at(@chapter(slot), place) }
  }

  slots.filter(slot => @snapshot(slot).audience.may_read[Int(reader)])
}

// It's in base64. No slip corrects it, so it isn't part of a Volume.
pub fn Manuscript.title_picture_for(self, reader: Reader) -> Text? {
  slot = try @title_photo
  if @photos_for(reader).has(slot) { codec.base64(@picture_file(slot)) } else { none }
}

fn number_in(slots: [Int], slot: Int) -> Int { (slots.find(slot) else panic("it's shown")) + 1 }

fn Manuscript.text_for(self, reader: Reader, phrases: [Phrase], own_mark: Str) -> Text {
  (slots, photos) = (@slots_for(reader), @photos_for(reader))
  shown = phrases.filter(phrase => match phrase {
    :word(_) | :long(_) => true
    :cite(cited) => slots.has(cited)
    :aside(one, other) => slots.has(one) and slots.has(other)
    :photo(cited) => @album[cited] is none or photos.has(cited)
  })

  words = shown.map(phrase => {
    @wording(
      phrase,
      own_mark,
      cited => "Chapter {number_in(slots, cited)}",
      cited => "Photograph {number_in(photos, cited)}",
    )
  })

  words.join(" ")
}

pub fn Manuscript.volume_for(self, reader: Reader) -> Volume {
  var sections = List<Section>(), plates = List<Plate>()
  for slot in @slots_for(reader) {
    chapter = @chapter(slot)
    var paragraphs = List<Text>()
    for place in 0..=chapter.paragraphs.size {
      for photo in @photos_at(chapter, place).filter(photo => @photos_for(reader).has(photo)) {
        caption =
          @snapshot(photo).caption.map(phrases => @text_for(reader, phrases, photo_mark(photo)))
        plates.push(Plate {
          picture: codec.base64(@picture_file(photo)),
          caption: caption else "",
          chapter_number: sections.size + 1,
          after: paragraphs.size,
        })
      }

      text = @text_for(reader, chapter.paragraphs.get(place) else break, mark(slot))
      if not text.is_empty() { paragraphs.push(text) }
    }

    sections.push(Section { title: @heading(chapter), paragraphs })
  }

  Volume {
    title: "Life with {@front[0].name}",
    author: "Ruth {@front[1].name}",
    reader: "{reader.name} {@front[2].name}",
    sections,
    plates,
  }
}

// The slots of the chapters that have no paragraph or photograph for the reader.
pub fn Manuscript.empty_slots(self, reader: Reader) -> List<Int> {
  var empty = List<Int>()
  volume = @volume_for(reader)
  for index, section in volume.sections {
    if section.paragraphs.is_empty()
        and not volume.plates.any(plate => plate.chapter_number == index + 1) {
      empty.push(@slots_for(reader)[index])
    }
  }

  empty
}

// The file's lines after its styles, without their tags.
pub fn visible_lines(html: Str) -> List<Text> {
  body = html.cut_text("</style>\n<header>").1 else panic("a book has styles")
  body.lines()
    .map(line => line.split('<').map(part => "{part.cut('>').1 else part}").join(""))
    .filter(line => not line.is_empty())
}

pub fn pictures_in(html: Str) -> List<Text> {
  html.split_text(";base64,").list()[1..].map(rest => "{rest.cut('"').0}")
}

// A corrected book has its photographs' printed numbers and places. This takes those away, and
// cites each photograph by its picture.
pub fn Volume.unnumbered(self) -> Volume {
  sections = @sections.map(section => Section {
    ..section,
    paragraphs: section.paragraphs.map(text => @citing_pictures(text)),
  })

  plates = @plates.filter(plate => not plate.picture.is_empty()).map(plate => Plate {
    picture: plate.picture,
    caption: @citing_pictures(plate.caption),
    chapter_number: 0,
    after: 0,
  })

  Volume { ..self, sections, plates: plates.sorted_by(plate => plate.picture[..]) }
}

fn Volume.citing_pictures(self, numbered: Str) -> Text {
  var text = "{numbered}"
  for index, plate in @plates {
    text = text.replace("Photograph {index + 1}", "<{plate.picture}>")
  }

  text
}

pub fn Volume.lines(self) -> List<Text> {
  var lines: List<Text> = [@title, @author, "For {@reader}", "Contents"]
  for section in @sections { lines.push(section.title) }
  for index, section in @sections {
    lines.push("Chapter {index + 1} {section.title}")
    for place in 0..=section.paragraphs.size {
      for at, plate in @plates {
        if (plate.chapter_number, plate.after) == (index + 1, place) {
          lines.push("Photograph {at + 1}. {plate.caption}".trim_end())
        }
      }

      lines.push(section.paragraphs.get(place) else break)
    }
  }

  lines
}
