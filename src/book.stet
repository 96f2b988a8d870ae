// A household's edition, laid out as the file that the printer gets.
import codec
import markup
import sha256
import ./edition { Assembly, Chapter, Edition, Lines, Photo }
import ./memoir { Household, Memoir }
import ./picture
import ./plan { Job }
import ./proofreading
import ./prose { citation, printed_text }

// An order is replaced whenever its file's digest changes, so a change of style or layout replaces
// every order that hasn't reached the press. A receipt is checked by laying it out again, so the
// books that are already printed would need the old layout kept for their slips.
const style: Html = embed "book_style.html"

// Only a book with a title picture gets this. A title page that ran over would renumber the pages
// after it, so this one starts higher up, and a long title shrinks its picture.
const title_picture_style: Html = embed "title_picture_style.html"

// It doesn't keep its file, since files with pictures inside are too large to hold all at once.
pub type Book {
  pub readonly household: Household,
  pub readonly edition: Edition,
  pub readonly digest: Text,
}
  claim @digest == digest_of(@edition)

pub fn Book.html(self) -> Text {
  // The file is made from this edition, and the digest is that file's.
  claim result == render(@edition).text()
  claim @digest == codec.hex(sha256.sha256(result))

  render(@edition).into_text()
}

// The book is for one of this memoir's households, and has that household's own edition, in which
// no typed reference is to be found.
pub spec fn Book.is_from(self, source: Memoir) -> Bool {
  source.households.has(@household)
    and @edition.is_for(@household, source)
    and proofreading.has_no_typed_reference(@edition, @household, source)
}

// The job prints this book and sends it to its household, in whose name it's ordered.
pub spec fn Book.is_printed_by(self, job: Job, household: Str) -> Bool {
  household == @household.id
    and job.file == @digest
    and job.name == @household.name
    and job.address == @household.address
}

pub spec fn prints_own_book(job: Job, household: Str, source: Memoir) -> Bool {
  any book: Book { book.is_from(source) and book.is_printed_by(job, household) }
}

fn render_photo(contents: Edition, photo: Photo) -> Html {
  caption = "{citation(contents, :photo(photo.id))}. {printed_text(contents, photo.caption)}"
  contents.picture_of(photo).figure(caption.trim_end())
}

// Returns a chapter's paragraphs, with its photographs in their places.
fn render_body(contents: Edition, chapter: Chapter) -> List<Html> {
  var blocks = List<Html>()
  for spans in chapter.paragraphs { blocks.push("<p>{printed_text(contents, spans)}</p>\n") }
  for photo in reverse contents.photos {
    if photo.chapter_id == chapter.id { blocks.insert(photo.after, render_photo(contents, photo)) }
  }

  blocks
}

fn render(contents: Edition) -> Html {
  var titles = List<Html>(), sections = List<Html>()
  for index, chapter in contents.chapters {
    heading: Html = "<h2><small>Chapter {index + 1}</small> {chapter.title}</h2>"
    titles.push("<li>{chapter.title}</li>\n")
    sections.push("<section>\n{heading}\n{render_body(contents, chapter)}</section>\n")
  }

  extra_style: Html = if contents.photos.is_empty() { "" } else { picture.style }
  title_style: Html = if contents.title_photo is none { "" } else { title_picture_style }
  title_image: Html = if contents.title_picture() is some(shown) { "{shown.image()}\n" } else { "" }
  """
    <!doctype html>
    <meta charset="utf-8">
    <title>{contents.title}</title>
    {style}{extra_style}{title_style}<header>
    <h1>{contents.title}</h1>
    {title_image}<p>{contents.author}</p>
    <p><i>For {contents.reader}</i></p>
    </header>
    <nav>
    <h2>Contents</h2>
    <ol>
    {titles}</ol>
    </nav>
    {sections}
    """
}

// Returns the name by which the printer knows an edition's file.
pub fn digest_of(contents: Edition) -> Text { codec.hex(sha256.sha256(render(contents).text())) }

// Whether a file has the title page and the contents that `render` gives every book.
pub fn is_laid_out_as_book(html: [u8]) -> Bool {
  html.contains("</i></p>\n</header>\n<nav>\n<h2>Contents</h2>\n")
}

fn make(source: Memoir, household: Household) -> (Book, Lines) {
  claim if succeeds {
    result.0.household == household and result.0.edition.is_for(household, source)
  }

  claim succeeds == edition.can_be_assembled(source, household)

  Assembly { edition: contents, lines } = edition.assemble(source, household)
  (Book { household, edition: contents, digest: digest_of(contents) }, lines)
}

// So a revision of a withheld chapter or photograph neither shows in the file nor replaces its
// order. Nor does it change whether the book can be made, as edition.stet's proof shows.
pub proof fn withheld_content_changes_no_file(one: Memoir, other: Memoir, household: Household) {
  require edition.look_alike(one, other, household)

  claim if make(one, household) returns first and make(other, household) returns second {
    first.0 == second.0
  }

  edition.withheld_content_leaves_no_trace(one, other, household)
}

pub fn make_all(source: Memoir) -> List<Book> {
  claim if succeeds { result.map(book => book.household) == source.households }
  claim if succeeds {
    every book in result { book.is_from(source) }
  }

  made = source.households.map(household => make(source, household))
  var books = List<Book>()
  for (book, lines) in take made {
    proofreading.check(book.edition, lines, book.household, source)
    books.push(book)
  }

  books
}

// What the household should get.
pub fn Book.job(self) -> Job {
  claim result.file == @digest and result.copies == @household.copies
  claim result.name == @household.name and result.address == @household.address

  Job {
    file: @digest,
    copies: @household.copies,
    name: @household.name,
    address: @household.address.map(line => line),
  }
}
