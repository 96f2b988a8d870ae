// What `build` writes and reports, and which files it and `slips` may remove.
import server/scenarios { CommandResult, Peers, read_file, run_command, write_file }
import ../fake_printer { FakePrinter }
import ../main { with_memoir }
import ./setup {
  captions_in, contents_of, edit_outline, rewrite, set_title_photo, with_mule, with_orders,
  with_photos,
}

with scenarios
with Peers = FakePrinter.new()

// ## Editions

test "build writes each household's edition" {
  with_memoir(() => {
    expect run_command("build")
      == CommandResult { stdout: "editions/ann.html: 3 chapters\neditions/luis.html: 2 chapters\n" }
    expect contents_of("editions/ann.html").contains("Walter")
    expect not contents_of("editions/luis.html").contains("Walter")
  })
}

test "build counts each book's photographs" {
  with_photos(() => {
    expect run_command("build") == CommandResult {
      stdout: "editions/ann.html: 3 chapters, 2 photographs\neditions/luis.html: 2 chapters, 1 photograph\n",
    }

    expect captions_in("editions/ann.html")
      == ["Photograph 1. The deed.", "Photograph 2. My ship. Compare Photograph 1."]
    expect captions_in("editions/luis.html") == ["Photograph 1. My ship."]
  })
}

test "a photograph that nobody gets isn't read, counted or cited" {
  with_mule(() => {
    rewrite("sea", `I sailed in May.{{ I missed the beast in [[photo mule]].}}`)
    expect run_command("build")
      == CommandResult { stdout: "editions/ann.html: 3 chapters\neditions/luis.html: 2 chapters\n" }
    expect not ["mule", "beast", "figure"].any(
      word => contents_of("editions/ann.html").contains(word)
    )
  })
}

test "build says which books have a title picture, and counts its photograph once" {
  with_photos(() => {
    (id, for_luis) = each(("boat", ", with a title picture"), ("will", ""))
    set_title_photo(id)
    expect run_command("build") == CommandResult {
      stdout: "editions/ann.html: 3 chapters, 2 photographs, with a title picture\n"
        + "editions/luis.html: 2 chapters, 1 photograph{for_luis}\n",
    }
  })
}

// ## Removing files

test "build removes the edition of a household that's gone" {
  with_memoir(() => {
    _ = run_command("build")
    edit_outline(`"luis"`, `"lou"`)
    expect run_command("build").exit_code == 0
    expect read_file("editions/luis.html") is none and read_file("editions/lou.html") is not none
  })
}

test "build and slips leave the author's own files alone" {
  with_memoir(() => {
    path = each(
      "editions/ann.txt",
      "editions/cover.html",
      "editions/old.html/ann.html",
      "slips/letter.html",
      "slips/cover letter.txt",
    )
    write_file(path, "Mine.")
    expect run_command("build").exit_code == 0 and run_command("slips").exit_code == 0
    expect read_file(path) == "Mine."
  })
}

table Affix  | text: Str {
  nothing    | ""
  word       | "old"
  spaced     | " sent "
  hyphenated | "-2-"
  capital    | "P1"
}

test "nothing is removed that the program couldn't have written under that name" (
  prefix: Affix,
  suffix: Affix,
  is_copy: Bool,
) {
  with_orders(() => {
    Peers.set_status("P1", :shipped)
    rewrite("sea", "I flew.")
    expect run_command("build").exit_code == 0 and run_command("slips").exit_code == 0

    edition_path = "editions/{prefix.text}ann{suffix.text}.html"
    slip_path = "slips/{prefix.text}ann-P1{suffix.text}.txt"
    edition_text = if is_copy { contents_of("editions/ann.html") } else { "<!doctype html>\nMine." }
    slip_text = if is_copy { contents_of("slips/ann-P1.txt") } else { "Mine." }
    write_file(edition_path, edition_text)
    write_file(slip_path, slip_text)

    // Ann's edition and her slip are now left over.
    edit_outline(`"ann"`, `"anne"`)
    expect run_command("build").exit_code == 0 and run_command("slips").exit_code == 1

    is_like_an_id = [prefix, suffix].all(affix => affix is not :spaced | :capital)
    expect read_file(edition_path) == if is_copy and is_like_an_id { none } else { edition_text }
    expect read_file(slip_path) == if slip_path == "slips/ann-P1.txt" { none } else { slip_text }
  })
}
