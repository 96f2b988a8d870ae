// These tests run the real main on a simulated machine, which starts with the sample memoir.
import server/scenarios { CommandResult, read_file, remove_file, run_command, write_file }
import ./sample

with scenarios

fn with_memoir(story: fn()) {
  scenarios.run(main, autostart: false, files: [("memoir.json", sample.outline)], () => {
    for id in ["farm", "quarrel", "sea"] { rewrite(id, sample.chapter_source(id)) }
    story()
  })
}

fn contents_of(path: Str) -> Text { read_file(path) else panic("there's no {path}") }

fn rewrite(chapter: Str, source: Str) { write_file("chapters/{chapter}.txt", source) }

fn edit_outline(before: Str, after: Str) {
  outline = contents_of("memoir.json")
  expect outline.contains(before)
  write_file("memoir.json", outline.replace(before, after))
}

// ## Building

test "build writes each household's edition" {
  with_memoir(() => {
    expect run_command("build")
      == CommandResult { stdout: "editions/ann.html: 3 chapters\neditions/luis.html: 2 chapters\n" }
    expect contents_of("editions/ann.html").contains("Walter")
    expect not contents_of("editions/luis.html").contains("Walter")
  })
}

test "build removes the edition of a household that's gone" {
  with_memoir(() => {
    _ = run_command("build")
    edit_outline(`"luis"`, `"lou"`)
    expect run_command("build").exit_code == 0
    expect read_file("editions/luis.html") is none and read_file("editions/lou.html") is not none
  })
}

test "a mistake in the memoir stops the build before it writes anything" {
  with_memoir(() => {
    rewrite("sea", "Unlike [[quarrel]].")
    run = run_command("build")
    expect run.exit_code == 1 and run.stderr.contains("[[quarrel]] is withheld from luis")
    expect read_file("editions/ann.html") is none

    remove_file("chapters/sea.txt")
    expect run_command("build") == CommandResult {
      exit_code: 1,
      stderr: "memoir: chapters/sea.txt: no such file or folder\n",
    }
  })
}
