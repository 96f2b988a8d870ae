// How receipts are kept, and what happens when one is lost, is wrong or isn't in the printer's
// list.
import codec
import sha256
import tasks
import server/scenarios {
  Behavior, CommandResult, Peers, checkpoint, read_file, remove_file, run_command,
  set_peer_behavior, write_file,
}
import ../camera
import ../fake_printer { FakePrinter }
import ../main { with_memoir }
import ../plan { Job, Order }
import ../sample
import ./setup {
  contents_of, expect_everyone_served, rewrite, with_orders, with_photos, with_printed_photos,
  with_printed_title_photo, withhold_will,
}

with scenarios
with Peers = FakePrinter.new()

// ## Keeping them

// The receipt and the digest are from a version that let a typed reference and an empty chapter be
// printed. If a change of layout fails this test, it would stop the slips for every printed book.
test "a receipt from an earlier version of the program still gives its slip" {
  with_memoir(() => {
    file = "9b30860e24b8213a63011392d0965d92529b14736cbeb9fe30897a46fdd74780"
    job = Job { file, copies: 1, name: "Luis", address: ["9 Bay Rd"] }
    Peers.add(Order { id: "P1", household: "luis", status: :shipped, job })
    write_file(
      "receipts/P1.json",
      `{"title":"The Long Way","author":"Ruth Hale","reader":"Luis","chapters":[`
        + `{"id":"farm","title":"The Farm","paragraphs":[`
        + `[{"words":"Pa's geese & mule are in Chapter 2, The Quarrel."}],`
        + `[{"words":"I left in "},{"citation":"sea"},{"words":"."}]]},`
        + `{"id":"sea","title":"The Sea","paragraphs":[]}]}`,
    )
    expect run_command("slips") == CommandResult { stdout: "slips/luis-P1.txt: print 1 copy\n" }
    text = contents_of("slips/luis-P1.txt")
    expect text.contains("In place of paragraph 1, read:\n\n    We kept geese.\n")
    expect text.contains("CHAPTER 2\n\nAt the start, add:") and not text.contains("Quarrel")
  })
}

test "whatever fails in an order, or if two run at once, its pictures are kept for its slip" {
  set_time_limit(120s)
  with_photos(() => {
    if each(true, false) {
      _ = simulate(() => run_command("order"))
    } else {
      _ = simulate(only: [], () => tasks.map_index(2, _ => run_command("order")))
    }

    expect_everyone_served("My ship")
    for order in Peers.orders.filter(order => order.status is :queued) {
      Peers.set_status(order.id, :shipped)
    }

    write_file("photos/boat.png", camera.png("another boat"))
    withhold_will()
    run = run_command("slips")
    expect run.exit_code == 0 and run.stdout.count("slips/luis-") == 1
  })
}

// ## Checking the printer's list against them

test "nothing is ordered from a printer that has lost the earlier orders" {
  with_orders(() => {
    set_peer_behavior("printer", Behavior { path: "/projects", body: `{"orders": []}` })
    since = checkpoint()
    run = run_command("order")
    expect run.exit_code == 1 and run.stderr.contains("the printer doesn't list order P1")
    expect since.outgoing_calls("POST").is_empty()
  })
}

test "a list that lacks the earlier orders removes no slip, and isn't shown as the deliveries" {
  with_orders(() => {
    Peers.set_status("P2", :shipped)
    rewrite("sea", "I flew.")
    expect run_command("slips").exit_code == 0

    // This is what the printer says after a change to the memoir's id, or of account.
    set_peer_behavior("printer", Behavior { path: "/projects", body: `{"orders": []}` })
    run = run_command(each("slips", "deliveries"))
    expect run.stdout == "" and run.exit_code == 1
    expect run.stderr.contains("the printer doesn't list order P1")
    expect contents_of("slips/luis-P2.txt").contains("I flew.")
  })
}

test "receipts that can't be listed aren't taken for none" {
  with_memoir(() => {
    write_file("receipts", "not a folder")
    expect run_command("order").exit_code == 3 and Peers.orders.is_empty()
  })
}

test "a hidden file among the receipts isn't taken for a lost order" {
  with_orders(() => {
    write_file("receipts/._P1.json", "")
    expect run_command("order").exit_code == 0
  })
}

// ## Lost and wrong receipts

test "losing the receipts doesn't order anything again" {
  with_orders(() => {
    remove_file("receipts/P1.json")
    expect run_command("order").exit_code == 0 and Peers.orders.size == 2
  })
}

test "a lost or damaged receipt holds up only its own slip" {
  with_orders(() => {
    for id in ["P1", "P2"] { Peers.set_status(id, :shipped) }
    if each(true, false) {
      remove_file("receipts/P1.json")
    } else {
      write_file("receipts/P1.json", "[")
    }

    rewrite("sea", "I flew.")
    run = run_command("slips")
    expect run.exit_code == 1 and run.stdout.contains("ann: can't write a slip: receipts/P1.json")
    expect contents_of("slips/luis-P2.txt").contains("I flew.")
  })
}

fn refusal_of(household: Str, id: Str) -> Text {
  "{household}: can't write a slip: receipts/{id}.json isn't the book that order {id} printed. "
    + "Has it been edited, or swapped with another?\n"
}

test "receipts that were swapped give no slips" {
  with_orders(() => {
    for id in ["P1", "P2"] { Peers.set_status(id, :shipped) }
    (first, second) = (contents_of("receipts/P1.json"), contents_of("receipts/P2.json"))
    write_file("receipts/P1.json", second)
    write_file("receipts/P2.json", first)
    rewrite("sea", sample.chapter_source("sea") + "\n\nAhoy.")
    expect run_command("slips")
      == CommandResult { exit_code: 1, stdout: refusal_of("ann", "P1") + refusal_of("luis", "P2") }
    expect read_file("slips/ann-P1.txt") is none and read_file("slips/luis-P2.txt") is none
  })
}

test "any edit to what a receipt prints withdraws its slip, and holds up no other" {
  with_orders(() => {
    for id in ["P1", "P2"] { Peers.set_status(id, :shipped) }
    rewrite("sea", "I flew.")
    expect run_command("slips").exit_code == 0

    (before, after) = each(
      ("Long", "Short"),
      ("Ruth", "Ruby"),
      ("Ann", "Anne"),
      ("The Sea", "The sea"),
      ("May.", "May!"),
      (`{"citation":"sea"}`, `{"citation":"farm"}`),
      (`May."}],[`, `May."},`),
    )
    write_file("receipts/P1.json", contents_of("receipts/P1.json").replace(before, after))
    rewrite("sea", "I swam.")
    expect run_command("slips") == CommandResult {
      exit_code: 1,
      stdout: refusal_of("ann", "P1") + "slips/luis-P2.txt: print 1 copy\n",
    }

    expect read_file("slips/ann-P1.txt") is none
    expect contents_of("slips/luis-P2.txt").contains("I swam.")
  })
}

fn digest_of(bytes: [u8]) -> Text { codec.hex(sha256.sha256(bytes)) }

type Damage =
  | picture_lost
  | picture_replaced
  | names_other_picture
  | names_a_path
  | caption_edited
  | photo_moved
  | photo_past_the_end
  | photo_added

test "a receipt whose photographs aren't those printed gives no slip, and holds up no other" {
  with_printed_photos(() => {
    (will, boat) =
      (digest_of(sample.picture_file("will.jpg")), digest_of(sample.picture_file("boat.png")))
    unprinted = `,{"id":"x","chapter_id":"gone","after":0,"caption":[],"digest":"` + boat + `"}]}`
    receipt = contents_of("receipts/P1.json")
    match each(Damage.all) {
      :picture_lost => remove_file("receipts/pictures/{will}")
      :picture_replaced => write_file("receipts/pictures/{will}", camera.jpeg("another will"))
      :names_other_picture => write_file("receipts/P1.json", receipt.replace(will, boat))
      :names_a_path =>
        write_file("receipts/P1.json", receipt.replace(will, "../../photos/will.jpg"))
      :caption_edited => write_file("receipts/P1.json", receipt.replace("deed", "dead"))
      :photo_moved => write_file("receipts/P1.json", receipt.replace(`"after":2`, `"after":1`))
      :photo_past_the_end =>
        write_file("receipts/P1.json", receipt.replace(`"after":2`, `"after":3`))
      :photo_added => write_file("receipts/P1.json", receipt.trim_suffix("]}") + unprinted)
    }

    rewrite("sea", contents_of("chapters/sea.txt") + "\n\nAhoy.")
    run = run_command("slips")
    expect run.exit_code == 1
      and run.stdout.starts_with("ann: can't write a slip: receipts/P1.json")
    expect read_file("slips/ann-P1.txt") is none
      and contents_of("slips/luis-P2.txt").contains("Ahoy.")
  })
}

test "a receipt whose title picture isn't the one printed gives no slip" {
  with_printed_title_photo(() => {
    edited = each("", `,"title_photo":"boat"`, `,"title_photo":"gone"`)
    write_file(
      "receipts/P1.json",
      contents_of("receipts/P1.json").replace(`,"title_photo":"will"`, edited),
    )
    rewrite("sea", contents_of("chapters/sea.txt") + "\n\nAhoy.")
    run = run_command("slips")
    expect run.exit_code == 1
      and run.stdout.starts_with("ann: can't write a slip: receipts/P1.json")
    expect read_file("slips/ann-P1.txt") is none
  })
}
