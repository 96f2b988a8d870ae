// The tests of whole commands are in end_to_end/, which has a file for each subject.
import server/scenarios { peer_address, write_file }
import ./sample

// Runs a story on a simulated machine that has the real main and the sample memoir.
pub fn with_memoir(story: fn()) {
  settings: [Str] = ["PRINTER_URL={peer_address("printer")}", "PRINTER_TOKEN=placeholder-token"]
  scenarios.run(
    main,
    autostart: false,
    settings: settings,
    files: [("memoir.json", sample.outline)],
    () => {
      for id in ["farm", "quarrel", "sea"] {
        write_file("chapters/{id}.txt", sample.chapter_source(id))
      }

      story()
    },
  )
}
