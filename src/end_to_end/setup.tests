// What these tests share: the states that they start from, and the author's edits.
import server/scenarios { Peers, read_file, remove_file, run_command, write_file }
import ../fake_printer { FakePrinter }
import ../main { with_memoir }
import ../manuscript
import ../sample

with scenarios
with Peers = FakePrinter.new()

// ## The author's files

pub fn contents_of(path: Str) -> Text { read_file(path) else panic("there's no {path}") }

pub fn rewrite(chapter: Str, source: Str) { write_file("chapters/{chapter}.txt", source) }

pub fn edit_outline(before: Str, after: Str) {
  outline = contents_of("memoir.json")
  expect outline.contains(before)
  write_file("memoir.json", outline.replace(before, after))
}

pub fn withhold_will() {
  edit_outline(`jpg", "readers": {"branches": ["hale"]}`, `jpg", "readers": {"branches": []}`)
  remove_file("photos/will.jpg")
}

pub fn set_title_photo(id: Str) {
  edit_outline(`"author"`, "\"title_photo\": \"{id}\", \"author\"")
}

pub fn change_title_photo(before: Str, after: Str?) {
  edit_outline("\"title_photo\": \"{before}\", ", "")
  if after is some(id) { set_title_photo(id) }
}

// ## Where tests start

// Starts with P1 queued for Ann, and P2 for Luis.
pub fn with_orders(story: fn()) {
  with_memoir(() => {
    expect run_command("order").exit_code == 0
    story()
  })
}

// The farm shows a mule, which is only for a branch that has no household, and has no file.
pub fn with_mule(story: fn()) {
  with_memoir(() => {
    edit_outline(
      `["hale", "ortiz"]`,
      `["hale", "ortiz", "moss"], `
        + `"photos": [{"id": "mule", "file": "mule.jpg", "readers": {"branches": ["moss"]}}]`,
    )
    rewrite("farm", "We kept forty geese.\n\n[[show mule]] Our mule, who is also in [[quarrel]].\n")
    story()
  })
}

// The farm ends with the will, which only Ann may see, and the sea begins with the boat.
pub fn with_photos(story: fn()) {
  with_memoir(() => {
    write_file("memoir.json", sample.illustrated_outline)
    for name in ["will.jpg", "boat.png"] { write_file("photos/{name}", sample.picture_file(name)) }
    rewrite("farm", sample.chapter_source("farm") + "\n\n[[show will]] The deed.")
    rewrite(
      "sea",
      `[[show boat]] My ship.{{ Compare [[photo will]].}}` + "\n\n" + sample.chapter_source("sea"),
    )
    story()
  })
}

// Starts with P1 shipped to Ann, and P2 to Luis.
pub fn with_printed_photos(story: fn()) {
  with_photos(() => {
    expect run_command("order").exit_code == 0
    for id in ["P1", "P2"] { Peers.set_status(id, :shipped) }
    story()
  })
}

// Starts with P1 shipped to Ann, with the will on its title page.
pub fn with_printed_title_photo(story: fn()) {
  with_photos(() => {
    set_title_photo("will")
    expect run_command("order").exit_code == 0
    Peers.set_status("P1", :shipped)
    story()
  })
}

// ## What several files expect

pub const reminder: Text = "Any orders already placed may still be printed as they are. "
  + "Run `memoir order` again once the memoir is ready.\n"

pub fn expect_everyone_served(words: Str) {
  expect run_command("order").exit_code == 0
  expect Peers.copies_for("ann").size == 2 and Peers.copies_for("luis").size == 1
  expect (Peers.copies_for("ann") + Peers.copies_for("luis")).all(html => html.contains(words))
  for order in Peers.orders.filter(order => order.status is :queued) {
    expect contents_of("receipts/{order.id}.json").contains(words)
  }
}

pub fn captions_in(path: Str) -> List<Text> {
  manuscript.visible_lines(contents_of(path)).filter(line => line.starts_with("Photograph "))
}
