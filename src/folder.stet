// The memoir's folder, which is the one that the command runs in.
import io
import json
import ./book { Book }
import ./edition { Edition }
import ./memoir { Memoir, Mistake }
import ./picture { Picture }
import ./slip_layout { Slip }

fn read_source(path: Path) -> Text {
  io.read_text(path) catch e { fail Mistake { message: e.unquoted() } }
}

fn read_picture(path: Path) -> Picture {
  bytes = io.read(path) catch e { fail Mistake { message: e.unquoted() } }
  picture.parse(bytes) catch reason { fail Mistake { message: "{path} {reason.message}" } }
}

fn read_photo_file(name: Str) -> Picture { read_picture("photos/{name}") }

pub fn read_memoir() -> Memoir {
  // No photograph gets the picture from another's file.
  claim if succeeds {
    every photo in result.photos {
      if photo.picture is some(found) { read_photo_file(photo.file) returned found }
    }
  }

  source = memoir.parse(read_source("memoir.json"), id => read_source("chapters/{id}.txt"))
  edition.with_pictures(source, name => read_photo_file(name))
}

// Returns the names of the text files in chapters/ that the memoir leaves out.
pub fn unlisted_chapters(source: Memoir) -> List<Text> {
  entries = io.list("chapters") catch io.Error { reason: :missing, .. } { return [] }
  entries.filter_map(entry => {
    id = try entry.name.strip_suffix(".txt")
    is_listed = source.chapters.any(chapter => chapter.id == id)
    if is_listed or entry.stat.kind is :folder { none } else { entry.name }
  })
}

// Readies a folder for the files named in `current`. It removes any left over from an earlier run,
// which might show what has since been withheld. `is_ours` tells those from the author's own.
fn clear_for<E>(folder: Path, current: [Text], is_ours: fn(Str) -> Bool fails E) {
  io.make_folders(folder)
  for name in io.list_names(folder) {
    if not current.has(name) and is_ours(name) { io.remove("{folder}/{name}") }
  }
}

// Nothing lists the households that have left, so their editions are known by sight.
fn is_edition(name: Str) -> Bool {
  stem = name.strip_suffix(".html") else return false
  if not memoir.is_id(stem) { return false }
  html = io.read("editions/{name}") catch io.Error { reason: :is_folder | :missing, .. } {
    return false
  }

  book.is_laid_out_as_book(html)
}

fn save_edition(household: Str, html: Str) { io.save("editions/{household}.html", html) }

pub fn replace_editions(books: [Book]) {
  claim before save_edition(household, html) {
    any own in books { own.household.id == household and own.html() == html }
  }

  clear_for("editions", books.map(own => "{own.household.id}.html"), name => is_edition(name))
  for own in books { save_edition(own.household.id, own.html()) }
}

// `possible` has the name that each order's slip would have, without its ending. A slip that has
// changed its format loses its earlier file first, so an order never has both.
pub fn replace_slips(files: [(Text, Slip)], possible: [Text]) {
  clear_for("slips", files.map(((stem, slip)) => "{stem}{slip.format().ending}"), name => {
    slip_layout.Format.all.any(
      format => name.strip_suffix(format.ending) is some(stem) and possible.has(stem)
    )
  })

  for (stem, slip) in files {
    io.save("slips/{stem}{slip.format().ending}", slip.contents())
  }
}

// Receipts share one copy of each picture, named by its digest, which outlasts the one in photos/.
fn keep_picture(ordered: Picture) {
  path: Path = "receipts/pictures/{ordered.digest}"
  kept = io.read(path) catch io.Error { reason: :missing, .. } { [] }
  if kept == ordered.bytes.value {
    // The run that saved it may have been killed before its name reached the disk.
    io.sync_parent(path)
  } else {
    io.make_folders("receipts/pictures")
    io.save(path, ordered.bytes.value)
  }
}

fn read_kept_picture(digest: Str) -> Picture {
  kept = read_picture("receipts/pictures/{digest}")
  if kept.digest != digest {
    fail Mistake { message: "receipts/pictures/{digest} is damaged" }
  }

  kept
}

// A receipt is saved before its order is confirmed, and holds the edition that was ordered.
pub fn save_receipt(order_id: Str, ordered: Edition) {
  for each_picture in ordered.pictures { keep_picture(each_picture) }
  io.make_folders("receipts")
  io.save("receipts/{order_id}.json", json.encode(ordered))
}

pub fn orders_with_receipts() -> List<Text> {
  names = io.list_names("receipts") catch io.Error { reason: :missing, .. } { return [] }

  // A hidden file is the system's, or is left from a save that was cut short.
  names
    .filter(name => not name.starts_with("."))
    .filter_map(name => name.strip_suffix(".json").map(id => "{id}"))
}

pub fn read_receipt(order_id: Str) -> Edition {
  source = read_source("receipts/{order_id}.json")
  var printed = json.decode_saved<Edition>(source) catch json.Error(e) {
    fail Mistake { message: "receipts/{order_id}.json is damaged: {e}" }
  }

  printed.restore_pictures(digest => read_kept_picture(digest)) catch Mistake(mistake) {
    fail Mistake { message: "receipts/{order_id}.json lacks a picture: {mistake.message}" }
  }

  printed
}
