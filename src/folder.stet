// The memoir's folder, which is the one that the command runs in.
import io
import json
import ./edition { Edition }
import ./memoir { Memoir, Mistake }

fn read_source(path: Path) -> Text {
  io.read_text(path) catch e { fail Mistake { message: e.unquoted() } }
}

pub fn read_memoir() -> Memoir {
  memoir.parse(read_source("memoir.json"), id => read_source("chapters/{id}.txt"))
}

// Saves these files, each a name and its text, and removes the folder's other files with that
// ending. One left over from an earlier run might show a chapter that has since been withheld.
fn replace_files(folder: Path, ending: Str, files: [(Text, Text)]) {
  io.make_folders(folder)
  for name in io.list_names(folder) {
    is_current = files.any(((stem, _)) => stem + ending == name)
    if name.ends_with(ending) and not is_current { io.remove("{folder}/{name}") }
  }

  for (stem, text) in files { io.save("{folder}/{stem}{ending}", text) }
}

pub fn replace_editions(files: [(Text, Text)]) { replace_files("editions", ".html", files) }
pub fn replace_slips(files: [(Text, Text)]) { replace_files("slips", ".txt", files) }

// A receipt is saved before its order is confirmed, and holds the edition that was ordered.
pub fn save_receipt(order_id: Str, ordered: Edition) {
  io.make_folders("receipts")
  io.save("receipts/{order_id}.json", json.encode(ordered))
}

pub fn orders_with_receipts() -> List<Text> {
  names = io.list_names("receipts") catch io.Error { reason: :missing, .. } { return [] }

  // A hidden file is the system's, or is left from a save that was cut short.
  names
    .filter(name => not name.starts_with("."))
    .filter_map(name => name.strip_suffix(".json").map(id => "{id}"))
}

pub fn read_receipt(order_id: Str) -> Edition {
  json.decode_saved<Edition>(read_source("receipts/{order_id}.json")) catch json.Error(e) {
    fail Mistake { message: "receipts/{order_id}.json is damaged: {e}" }
  }
}
