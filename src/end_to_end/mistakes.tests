// Mistakes in the memoir, each of which stops every command.
import json
import server/scenarios {
  CommandResult, Peers, checkpoint, read_file, remove_file, run_command, write_file,
}
import ../camera
import ../fake_printer { FakePrinter }
import ../main { with_memoir }
import ../sample
import ./setup {
  contents_of, edit_outline, reminder, rewrite, set_title_photo, with_mule, with_photos,
}

with scenarios
with Peers = FakePrinter.new()

fn expect_every_command_to_stop(message: Str) {
  since = checkpoint()
  for command in ["build", "order", "order --dry-run", "deliveries", "slips"] {
    stderr = "memoir: {message}\n" + if command == "order" { reminder } else { "" }
    expect run_command(command) == CommandResult { exit_code: 1, stderr }
  }

  expect read_file("editions/ann.html") is none and since.outgoing_calls("PUT").is_empty()
}

test "a mistake in the memoir stops the build before it writes anything" {
  with_memoir(() => {
    rewrite("sea", "Unlike [[quarrel]].")
    run = run_command("build")
    expect run.exit_code == 1 and run.stderr.contains("[[quarrel]] is withheld from luis")
    expect read_file("editions/ann.html") is none

    remove_file("chapters/sea.txt")
    expect run_command("build") == CommandResult {
      exit_code: 1,
      stderr: "memoir: chapters/sea.txt: no such file or folder\n",
    }
  })
}

test "a mistake in a chapter's marks stops every command" {
  with_memoir(() => {
    (farm, problem) = each(
      (
        "We lost the farm in [[quarrel]].",
        `[[quarrel]] is withheld from luis, so put its mention in {{ and }}`,
      ),
      (
        `We kept geese.{{ Just between us.}}`,
        "an aside has to cite a chapter or a photograph, or else everyone would read it",
      ),
      ("See [[quarrel.", "[[ and ]] have to come in pairs, within a paragraph"),
    )
    rewrite("farm", farm)
    expect_every_command_to_stop("chapters/farm.txt, paragraph at line 1: {problem}")
  })
}

test "a misspelled branch or a repeated id stops every command" {
  with_memoir(() => {
    (before, after, problem) = each(
      (
        `{"branches": ["hale"]}`,
        `{"branches": ["hail"]}`,
        `the chapter quarrel names the branch hail, which isn't in "branches"`,
      ),
      (`"luis"`, `"ann"`, "two households have the id ann"),
    )
    edit_outline(before, after)
    expect_every_command_to_stop("memoir.json: {problem}")
  })
}

test "a book with no chapters stops every command, unless it has no copies either" {
  with_memoir(() => {
    edit_outline(`"everyone"`, `{"branches": ["hale"]}`)
    expect_every_command_to_stop("no chapter is meant for luis, so that book would be empty")

    edit_outline(`"copies": 1`, `"copies": 0`)
    expect run_command("build")
      == CommandResult { stdout: "editions/ann.html: 3 chapters\neditions/luis.html: 0 chapters\n" }
  })
}

test "a chapter that would be empty for a household stops every command" {
  with_memoir(() => {
    rewrite("sea", `{{See [[quarrel]].}}`)
    expect_every_command_to_stop("chapters/sea.txt would have no paragraph in the book for luis")
  })
}

// ## Typed numbers and withheld titles

fn set_plain_words(list: Str) {
  edit_outline(`"author"`, `"plain_words": ` + list + `, "author"`)
}

test "a typed chapter number stops every command" {
  with_memoir(() => {
    rewrite("sea", "I sailed in May.\n\nAs I told in CHAPTER\n2, it was hard.\n")
    expect_every_command_to_stop(
      "chapters/sea.txt, paragraph at line 3: “CHAPTER 2” is a typed chapter number, "
        + `so cite the chapter with [[ and ]], or add those words to "plain_words" in memoir.json`
    )
  })
}

test "a number that only forms once an aside is left out stops every command" {
  with_memoir(() => {
    rewrite("farm", `See chapter{{ [[quarrel]] or}} 1.`)
    expect_every_command_to_stop(
      "chapters/farm.txt, paragraph at line 1: “chapter 1” is a typed chapter number, "
        + `so cite the chapter with [[ and ]], or add those words to "plain_words" in memoir.json`
    )
  })
}

test "a typed number is let through if plain_words has exactly those words" {
  with_memoir(() => {
    rewrite("sea", "The line went into Chapter 11, and I came home.\n")
    entry = each("Chapter 11", "Chapter 1", "chapter 11", "into Chapter 11", "")
    set_plain_words("[\"{entry}\"]")
    run = run_command("build")
    if entry == "Chapter 11" {
      expect run.exit_code == 0 and contents_of("editions/luis.html").contains("into Chapter 11,")
    } else {
      expect run.exit_code == 1 and run.stderr.contains("“Chapter 11” is a typed chapter number")
    }
  })
}

test "a withheld chapter's title stops every command, unless it's in plain_words" {
  with_memoir(() => {
    edit_outline("The Quarrel", "What Walter Did")
    rewrite("sea", "I sailed in May.\n\nI left because of What\nWalter  Did.\n")
    expect_every_command_to_stop(
      "chapters/sea.txt, paragraph at line 3: “What Walter Did” is the title of a chapter that's "
        + "withheld from luis, so put it in an aside that cites [[quarrel]], "
        + `or add those words to "plain_words" in memoir.json`
    )

    set_plain_words(`["What Walter Did"]`)
    expect run_command("build").exit_code == 0
  })
}

test "a title with a typed number or a withheld title stops every command" {
  with_memoir(() => {
    (words, problem) = each(
      ("Chapter 2", "a typed number"),
      ("The Quarrel", "the title of a chapter that's withheld from luis"),
    )
    edit_outline("The Sea", "After {words}")
    expect_every_command_to_stop(
      "memoir.json: the title of the chapter sea: “{words}” is {problem}, so reword it, "
        + `or add those words to "plain_words" in memoir.json`
    )

    set_plain_words("[\"{words}\"]")
    expect run_command("build").exit_code == 0
  })
}

// ## Encodings

test "a chapter that's saved as UTF-16 with no byte-order mark stops every command" {
  with_memoir(() => {
    var saved = List<u8>()
    for byte in `We kept geese.{{ See [[quarrel]].}}`.bytes { saved.put_le16(byte) }
    write_file("chapters/farm.txt", saved)
    expect_every_command_to_stop("chapters/farm.txt: it isn't UTF-8 text")
  })
}

table Encoding | unit_size: Int | is_big_endian: Bool {
  utf8         | 1              | false
  utf16_le     | 2              | false
  utf16_be     | 2              | true
  utf32_le     | 4              | false
  utf32_be     | 4              | true
}

// This is only right for characters up to U+FFFF.
fn Encoding.encode(self, text: Str) -> List<u8> {
  if self is :utf8 { return copy text.bytes }

  text.char_list().flat_map(char => {
    unit = copy u32(Int(char)).le_bytes()[..@unit_size]
    if @is_big_endian { unit.reversed() } else { unit }
  })
}

// The aside may have been added to the file by another program.
test "however a chapter is saved, it gives the usual books or is refused" (
  first: Encoding,
  added: Encoding,
  has_byte_order_mark: Bool,
) {
  with_memoir(() => {
    (text, aside) = ("We kept geese.", `{{ See [[quarrel]].}}`)
    rewrite("farm", text + aside)
    (usual, for_luis) = (run_command("build"), contents_of("editions/luis.html"))

    mark = if has_byte_order_mark { "\u{feff}" } else { "" }
    write_file("chapters/farm.txt", first.encode(mark + text) + added.encode(aside))
    refusal = CommandResult {
      exit_code: 1,
      stderr: "memoir: chapters/farm.txt: it isn't UTF-8 text\n",
    }

    expect run_command("build") == if first is :utf8 and added is :utf8 { usual } else { refusal }
    expect contents_of("editions/luis.html") == for_luis
  })
}

// ## Photographs

test "a mistake with a photograph stops every command, even if nobody gets it" {
  with_mule(() => {
    (sea, problem) = each(
      (
        "I sailed in May, and missed the beast in [[photo mule]].",
        `1: [[photo mule]] is withheld from ann, so put its mention in {{ and }}`,
      ),
      (
        "I sailed in May.\n\n[[show mule]] The same again.",
        "3: the photograph mule is already shown in chapters/farm.txt",
      ),
      (
        "I sailed in May, as PHOTO\n2 shows.",
        "1: “PHOTO 2” is a typed photograph number, so cite the photograph with [[photo and ]], "
          + `or add those words to "plain_words" in memoir.json`,
      ),
    )
    rewrite("sea", sea)
    expect_every_command_to_stop("chapters/sea.txt, paragraph at line {problem}")
  })
}

test "a picture that can't be printed stops every command, if some household gets it" {
  with_photos(() => {
    (bytes, problem) = each(
      (none, ": no such file or folder"),
      (some(copy "Not a picture.".bytes), " isn't a JPEG or PNG picture"),
      (some(camera.jpeg("will", height: 0)), " has no readable size in pixels"),
    )
    remove_file("photos/will.jpg")
    if bytes is some(contents) { write_file("photos/will.jpg", contents) }
    edit_outline(`"copies": 2`, `"copies": 0`)
    expect_every_command_to_stop("photos/will.jpg{problem}")

    // Luis may see it now, but not its chapter, and Ann the other way around.
    edit_outline(
      `jpg", "readers": {"branches": ["hale"]}`,
      `jpg", "readers": {"branches": ["ortiz"]}`,
    )
    rewrite("farm", "Geese.")
    rewrite("quarrel", "Walter.\n\n[[show will]]")
    expect run_command("build").exit_code == 0
  })
}

test "a NUL in a photograph's file name stops every command, and the photograph is named" {
  with_photos(() => {
    edit_outline("boat.png", each(`a\u0000b.jpg`, `\u0000`, `boat.png\u0000`))
    if each(false, true) { rewrite("sea", "No chapter shows it now.") }
    expect_every_command_to_stop(
      `memoir.json: the "file" of the photograph boat has a NUL character, which no file's name can`
    )
  })
}

test "whatever character spoils a file's name, the message leads to its photograph" {
  with_photos(() => {
    for code in 0..128 {
      name = json.quote("ship{Char(u8(code))}.png")
      write_file("memoir.json", sample.illustrated_outline.replace(`"boat.png"`, name))
      run = run_command("build")
      expect run.exit_code == 1
      expect ["photos/ship", "photos[1]", "photograph boat"].any(lead => run.stderr.contains(lead))
    }
  })
}

test "a title picture that's unknown, or that no chapter shows, stops every command" {
  with_memoir(() => {
    (has_photos, id, problem) = each(
      (false, "boat", "no photograph has that id"),
      (true, "sea", "no photograph has that id"),
      (true, "boat", "no chapter shows that photograph"),
    )
    if has_photos { write_file("memoir.json", sample.illustrated_outline) }
    set_title_photo(id)
    expect_every_command_to_stop("memoir.json: \"title_photo\" is “{id}”, but {problem}")
  })
}

test "a title picture that can't be printed stops every command" {
  with_photos(() => {
    set_title_photo("boat")
    write_file("photos/boat.png", "not a picture\n")
    expect_every_command_to_stop("photos/boat.png isn't a JPEG or PNG picture")
  })
}
