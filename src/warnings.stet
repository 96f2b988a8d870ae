// What the author may have overlooked, though it doesn't stop a book from being printed.
import system
import ./folder
import ./memoir { Memoir }

fn warn(message: Str) { Log.line("memoir: warning: {system.unquoted_line(message)}") }

fn warn_of_unlisted(source: Memoir) {
  names = folder.unlisted_chapters(source) catch e {
    return warn("can't look for unlisted chapters: {e.unquoted()}")
  }

  for name in names {
    warn("chapters/{name} isn't listed in memoir.json, so it's in nobody's book")
  }
}

// The fewest pixels that a picture's longer side needs, to print sharply.
const sharp_side = 900

fn warn_of_photos(source: Memoir) {
  for photo in source.photos {
    if not source.chapters.any(chapter => chapter.shows(photo.id)) {
      warn("memoir.json lists the photograph {photo.id}, but no chapter shows it")
    }
  }

  // Two photographs may share a file.
  var blurred = Set<Text>()
  for photo in source.photos {
    side = photo.picture?.longer_side else continue
    if side < sharp_side and blurred.add(photo.file) {
      warn(
        "photos/{photo.file} would print blurred: its longer side is {side} pixels, under {sharp_side}"
      )
    }
  }
}

pub fn warn_about(source: Memoir) {
  warn_of_unlisted(source)
  warn_of_photos(source)
}
