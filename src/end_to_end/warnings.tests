// What `build` and `order` warn of, before they go on.
import server/scenarios { CommandResult, Peers, run_command, write_file }
import ../camera
import ../fake_printer { FakePrinter }
import ../main { with_memoir }
import ../sample
import ./setup { edit_outline, rewrite, with_orders, with_photos }

with scenarios
with Peers = FakePrinter.new()

// ## Unlisted chapters

fn warning_of(name: Str) -> Text {
  "memoir: warning: chapters/{name} isn't listed in memoir.json, so it's in nobody's book\n"
}

test "build warns of a chapter's file that isn't listed, and goes on" {
  with_memoir(() => {
    rewrite("war", "Then the war came.")
    expect run_command("build") == CommandResult {
      stdout: "editions/ann.html: 3 chapters\neditions/luis.html: 2 chapters\n",
      stderr: warning_of("war.txt"),
    }
  })
}

test "order warns of an unlisted chapter once, however often it rereads the memoir" {
  with_memoir(() => {
    rewrite("war", "Then the war came.")
    run = run_command("order")
    expect run.exit_code == 0 and run.stderr == warning_of("war.txt")
    expect Peers.summary() == ["P1 ann 2 queued", "P2 luis 1 queued"]
  })
}

table Stray         | path: Str         | is_text_file: Bool {
  chapter           | "war.txt"         | true
  not_an_id         | "The War.txt"     | true
  near_a_listed     | "sea.txt.txt"     | true
  backup            | "sea.txt.bak"     | false
  no_ending         | "txt"             | false
  in_a_folder       | "drafts/war.txt"  | false
  named_like_a_file | "old.txt/war.txt" | false
}

test "each unlisted text file gets one warning, and nothing else changes" (strays: List<Stray>) {
  command = each("build", "order", "order --dry-run", "deliveries", "slips")
  with_orders(() => {
    usual = run_command(command)
    var warnings = List<Text>()
    for stray in strays {
      write_file("chapters/{stray.path}", "See Chapter 2 and [[nothing.")
      if stray.is_text_file and command is not "deliveries" | "slips" {
        warnings.push_unique(warning_of(stray.path))
      }
    }

    expect run_command(command) == CommandResult { ..usual, stderr: warnings.sorted().join("") }
  })
}

// ## Photographs

test "build and order warn once of each photograph that no chapter shows" {
  command = each("build", "order", "order --dry-run", "deliveries", "slips")
  with_orders(() => {
    usual = run_command(command)
    write_file("memoir.json", sample.illustrated_outline)
    warnings = ["will", "boat"].map(id => {
      "memoir: warning: memoir.json lists the photograph {id}, but no chapter shows it\n"
    })

    stderr = if command is "deliveries" | "slips" { "" } else { warnings.join("") }
    expect run_command(command) == CommandResult { ..usual, stderr }
  })
}

test "build and order warn once of a picture that would print blurred" {
  with_photos(() => {
    (width, height) = each((899, 600), (600, 899), (900, 1), (1, 900))
    write_file("photos/boat.png", camera.png("boat", u32(width), u32(height)))
    run = run_command(each("build", "order", "order --dry-run"))
    expect run.exit_code == 0
    expect run.stderr
      == if max(width, height) == 900 {
        ""
      } else {
        "memoir: warning: photos/boat.png would print blurred: its longer side is 899 pixels, under 900\n"
      }
  })
}

test "a blurred file that two photographs share gets one warning" {
  with_photos(() => {
    edit_outline("will.jpg", "boat.png")
    write_file("photos/boat.png", camera.png("boat", 899, 600))
    expect run_command("build").stderr.count("photos/boat.png would print blurred") == 1
  })
}
