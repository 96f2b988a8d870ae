// Which slips `slips` writes and removes, and what it tells the author.
import codec
import server/scenarios { CommandResult, Peers, read_file, remove_file, run_command, write_file }
import ../camera
import ../fake_printer { FakePrinter }
import ../manuscript
import ../plan
import ../sample
import ./setup {
  captions_in, change_title_photo, contents_of, edit_outline, rewrite, set_title_photo, with_orders,
  with_photos, with_printed_photos, with_printed_title_photo, withhold_will,
}

with scenarios
with Peers = FakePrinter.new()

// ## Revised text

test "a printed book gets a slip, and a queued one is replaced" {
  with_orders(() => {
    Peers.set_status("P1", each(plan.Status.printing, plan.Status.delivered))
    rewrite("sea", "I sailed in June.\n\nI missed the geese of [[farm]].")
    expect run_command("slips") == CommandResult { stdout: "slips/ann-P1.txt: print 2 copies\n" }
    expect contents_of("slips/ann-P1.txt") == """
      Corrections to “The Long Way”
      For Ann
      This slip replaces any earlier slip for this book.

      CHAPTER 3

      In place of paragraph 1, read:

          I sailed in June.

      """

    expect run_command("order").exit_code == 0
    expect Peers.summary()[1..] == ["P2 luis 1 canceled", "P3 luis 1 queued"]
  })
}

type Respaced = paragraph | chapter_title | readers_names

test "new spacing replaces a queued order, and needs no slip" {
  with_orders(() => {
    Peers.set_status("P1", :shipped)
    match each(Respaced.all) {
      :paragraph => rewrite("sea", sample.chapter_source("sea").replace("in May", "in\u{a0}May"))
      :chapter_title => edit_outline("The Sea", "The  Sea")
      :readers_names => for name in ["Ann", "Luis"] { edit_outline(name, "{name} ") }
    }

    expect run_command("slips") == CommandResult { stdout: "No printed book needs a slip.\n" }
    expect run_command("order").exit_code == 0
    expect Peers.summary() == ["P1 ann 2 shipped", "P2 luis 1 canceled", "P3 luis 1 queued"]
  })
}

test "each printed order's slip is for its own household, and its own edition" {
  with_orders(() => {
    for id in ["P1", "P2"] { Peers.set_status(id, :shipped) }
    rewrite("quarrel", "Walter lost the will.")
    Peers.set_requested("ann", 3)
    edit_outline(`"copies": 2`, `"copies": 3`)
    expect run_command("order").exit_code == 0

    Peers.set_status("P3", :printing)
    rewrite("sea", "I flew.")
    expect run_command("slips").stdout.lines() == [
      "slips/ann-P1.txt: print 2 copies",
      "slips/luis-P2.txt: print 1 copy",
      "slips/ann-P3.txt: print 1 copy",
    ]

    slips = ["ann-P1", "luis-P2", "ann-P3"].map(name => contents_of("slips/{name}.txt"))
    expect slips.all(text => text.contains("I flew."))
    expect slips.map(text => text.contains("Walter")) == [true, false, false]
  })
}

test "the author is told of a printed book whose household has left, and it holds up no other slip" {
  with_orders(() => {
    for id in ["P1", "P2"] { Peers.set_status(id, :shipped) }
    rewrite("sea", "I flew.")
    edit_outline(`"ann"`, `"anne"`)
    expect run_command("slips") == CommandResult {
      exit_code: 1,
      stdout: "ann: can't write a slip: order P1 was printed, but ann is no longer in memoir.json. "
        + "Keep that household, with \"copies\" set to 2, the number printed\n"
        + "slips/luis-P2.txt: print 1 copy\n",
    }
  })
}

test "a slip drops a chapter once it's withheld, and the author is told" {
  with_orders(() => {
    Peers.set_status("P1", :shipped)
    rewrite("quarrel", "Walter lost the will.")
    expect run_command("slips").exit_code == 0
      and contents_of("slips/ann-P1.txt").contains("Walter")

    edit_outline(`{"branches": ["hale"]}`, `{"branches": []}`)
    expect run_command("slips").stdout.contains("ann: order P1 was printed with “The Quarrel”")
    text = contents_of("slips/ann-P1.txt")
    expect not ["Walter", "Quarrel", "will", "Chapter 2", "CHAPTER 2"].any(
      word => text.contains(word)
    )
  })
}

test "a slip is removed once its revision is undone" {
  with_orders(() => {
    Peers.set_status("P2", :shipped)
    rewrite("sea", "I flew.")
    expect run_command("slips").exit_code == 0 and read_file("slips/luis-P2.txt") is not none

    rewrite("sea", sample.chapter_source("sea"))
    expect run_command("slips") == CommandResult { stdout: "No printed book needs a slip.\n" }
    expect read_file("slips/luis-P2.txt") is none
  })
}

// ## Photographs

const news_of_will: Str = "ann: order P1 was printed with the photograph will, which is no longer in that edition. No slip mentions it\n"

test "the author is told of a printed photograph that's now withheld, and its file can go" {
  with_printed_photos(() => {
    withhold_will()
    expect run_command("slips")
      == CommandResult { stdout: "{news_of_will}slips/ann-P1.txt: print 2 copies\n" }
    expect contents_of("slips/ann-P1.txt")
      .ends_with("book.\n\nPHOTOGRAPHS\n\nPhotograph 2 now has this caption:\n\n    My ship.\n")
  })
}

test "a printed book's slip gives a changed picture, and nothing of one that's now withheld" {
  with_photos(() => {
    expect run_command("order").exit_code == 0
    write_file("photos/will.jpg", camera.jpeg("another will"))
    expect run_command("order").exit_code == 0
    for id in ["P2", "P3"] { Peers.set_status(id, :shipped) }

    boat = camera.jpeg("another boat")
    write_file("photos/boat.png", boat)
    withhold_will()
    expect run_command("slips") == CommandResult {
      stdout: news_of_will.replace("P1", "P3")
        + "slips/luis-P2.html: print 1 copy\nslips/ann-P3.html: print 2 copies\n",
    }

    (for_ann, for_luis) = (contents_of("slips/ann-P3.html"), contents_of("slips/luis-P2.html"))
    expect manuscript.visible_lines(for_ann)[3..] == [
      "PHOTOGRAPHS",
      "Photograph 2 now has this picture:",
      "Photograph 2.",
      "Photograph 2 now has this caption:",
      "My ship.",
    ]
    expect manuscript.visible_lines(for_luis)[3..]
      == ["PHOTOGRAPHS", "Photograph 1 now has this picture:", "Photograph 1."]
    for html in [for_ann, for_luis] {
      expect html.count("<img") == 1 and html.contains("image/jpeg;base64,{codec.base64(boat)}\"")
    }
  })
}

fn slips_for_luis() -> List<Text> {
  expect run_command("slips").exit_code == 0
  endings: List<Text> = ["txt", "html"]
  endings.filter(ending => read_file("slips/luis-P2.{ending}") is not none)
}

test "an order is never left with both kinds of slip, or with an outdated one" {
  with_printed_photos(() => {
    sea = contents_of("chapters/sea.txt")
    rewrite("sea", "{sea}\n\nAhoy.")
    expect slips_for_luis() == ["txt"]

    write_file("photos/boat.png", camera.png("another boat"))
    expect slips_for_luis() == ["html"]

    is_undone = each(true, false)
    write_file("photos/boat.png", sample.picture_file("boat.png"))
    if is_undone { rewrite("sea", sea) }
    expect slips_for_luis() == if is_undone { [] } else { ["txt"] }
  })
}

test "a slip with a picture is withdrawn once its receipt is lost" {
  with_printed_photos(() => {
    write_file("photos/boat.png", camera.png("another boat"))
    expect slips_for_luis() == ["html"]
    remove_file("receipts/P2.json")
    expect run_command("slips").exit_code == 1 and read_file("slips/luis-P2.html") is none
  })
}

// ## The title picture

test "a title picture is built, changed and removed, and no slip speaks of it" {
  with_photos(() => {
    edit_outline(
      `"will", "file": "will.jpg", "readers": {"branches": ["hale"]}`,
      `"mule", "file": "mule.jpg", "readers": "everyone"`,
    )
    write_file("photos/mule.jpg", sample.picture_file("mule.jpg"))
    rewrite("farm", sample.chapter_source("farm") + "\n\n[[show mule]] Our mule.")
    rewrite("sea", "[[show boat]] My ship.\n\n" + sample.chapter_source("sea"))
    set_title_photo("boat")
    expect run_command("build") == CommandResult {
      stdout: "editions/ann.html: 3 chapters, 2 photographs, with a title picture\n"
        + "editions/luis.html: 2 chapters, 2 photographs, with a title picture\n",
    }

    expect manuscript.pictures_in(contents_of("editions/ann.html"))
      == ["boat.png", "mule.jpg", "boat.png"].map(name => codec.base64(sample.picture_file(name)))
    expect captions_in("editions/ann.html") == ["Photograph 1. Our mule.", "Photograph 2. My ship."]

    expect run_command("order").exit_code == 0
    Peers.set_status("P1", :shipped)
    change_title_photo("boat", "mule")
    expect run_command("order").exit_code == 0
    expect Peers.summary() == ["P1 ann 2 shipped", "P2 luis 1 canceled", "P3 luis 1 queued"]
    expect run_command("slips") == CommandResult { stdout: "No printed book needs a slip.\n" }

    Peers.set_status("P3", :shipped)
    change_title_photo("mule", none)
    boat = camera.png("another boat")
    write_file("photos/boat.png", boat)
    expect run_command("slips") == CommandResult {
      stdout: "slips/ann-P1.html: print 2 copies\nslips/luis-P3.html: print 1 copy\n",
    }

    for html in [contents_of("slips/ann-P1.html"), contents_of("slips/luis-P3.html")] {
      expect manuscript.pictures_in(html) == [codec.base64(boat)]
      expect manuscript.visible_lines(html)[3..]
        == ["PHOTOGRAPHS", "Photograph 2 now has this picture:", "Photograph 2."]
    }
  })
}

test "a book still gets its slip once its title picture is withheld, and that file is gone" {
  with_printed_title_photo(() => {
    withhold_will()
    expect run_command("slips")
      == CommandResult { stdout: "{news_of_will}slips/ann-P1.txt: print 2 copies\n" }
    expect contents_of("slips/ann-P1.txt")
      .ends_with("book.\n\nPHOTOGRAPHS\n\nPhotograph 2 now has this caption:\n\n    My ship.\n")
  })
}
