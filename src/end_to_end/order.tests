// What `order` places, cancels and refuses, when the printer works as it should.
import server/scenarios { CommandResult, Peers, checkpoint, remove_file, run_command, write_file }
import ../camera
import ../fake_printer { FakePrinter }
import ../main { with_memoir }
import ../plan { Job, Order }
import ../sample
import ./setup {
  change_title_photo, contents_of, edit_outline, rewrite, set_title_photo, with_orders, with_photos,
}

with scenarios
with Peers = FakePrinter.new()

// ## First orders

test "each household's own edition is ordered once it has passed its check" {
  with_memoir(() => {
    expect run_command("order") == CommandResult {
      stdout: """
        ann: uploaded the book
        luis: uploaded the book
        ann: placed order P1 for 2 copies
        luis: placed order P2 for 1 copy
        ann: 2 copies ordered, as requested
        luis: 1 copy ordered, as requested

        """,
    }

    _ = run_command("build")
    expect Peers.copies_for("ann") == List.filled(2, contents_of("editions/ann.html"))
    expect Peers.copies_for("luis") == [contents_of("editions/luis.html")]
  })
}

test "every line of an address reaches the printer, and a change to any replaces the order" {
  with_memoir(() => {
    edit_outline(`["9 Bay Rd"]`, `["9 Bay Rd", "Apt 2", "Key West"]`)
    expect run_command("order").exit_code == 0
    expect Peers.orders[1].job.address == ["9 Bay Rd", "Apt 2", "Key West"]

    edit_outline(each("9 Bay Rd", "Apt 2", "Key West"), "Elsewhere")
    expect run_command("order").exit_code == 0
    expect Peers.summary() == ["P1 ann 2 queued", "P2 luis 1 canceled", "P3 luis 1 queued"]
  })
}

test "a second run sends nothing" {
  with_orders(() => {
    since = checkpoint()
    expect run_command("order").exit_code == 0
    expect since.outgoing_calls("POST").is_empty() and since.outgoing_calls("PUT").is_empty()
  })
}

// ## Revisions

test "a revision replaces only the orders that it affects" {
  with_orders(() => {
    rewrite("quarrel", "Walter lost the will.")
    expect run_command("order").exit_code == 0
    expect Peers.summary() == ["P1 ann 2 canceled", "P2 luis 1 queued", "P3 ann 2 queued"]
    expect Peers.copies_for("ann").all(html => html.contains("lost the will"))
  })
}

test "a dry run says whose orders a revision affects, and sends nothing" {
  with_orders(() => {
    rewrite("quarrel", "Walter lost the will.")
    since = checkpoint()
    expect run_command("order --dry-run") == CommandResult {
      stdout: "ann: would cancel order P1, then order 2 copies\nluis: nothing to do\n",
    }

    expect since.outgoing_calls("POST").is_empty() and since.outgoing_calls("PUT").is_empty()
  })
}

test "outdated orders are canceled before any book is uploaded" {
  with_orders(() => {
    rewrite("sea", "I flew.")
    expect run_command("order").stdout.lines().first_items(3) == [
      "ann: asked to cancel order P1",
      "luis: asked to cancel order P2",
      "ann: uploaded the book",
    ]
  })
}

test "a change of copies or address is followed" {
  with_orders(() => {
    Peers.set_requested("ann", 3)
    edit_outline(`"copies": 2`, `"copies": 3`)
    edit_outline("9 Bay Rd", "4 Hill Rd")
    expect run_command("order").exit_code == 0
    expect Peers.summary()
      == ["P1 ann 2 queued", "P2 luis 1 canceled", "P3 ann 1 queued", "P4 luis 1 queued"]
    expect Peers.orders[3].job.address == ["4 Hill Rd"]

    edit_outline(`"copies": 3`, `"copies": 0`)
    expect run_command("order").exit_code == 0
    expect Peers.copies_for("ann").is_empty()
  })
}

test "a new picture or caption replaces only the orders that have it, and a new file name none" {
  with_photos(() => {
    expect run_command("order").exit_code == 0
    edit_outline("boat.png", "ship.jpg")
    write_file("photos/ship.jpg", sample.picture_file("boat.png"))
    remove_file("photos/boat.png")
    expect run_command("order").exit_code == 0 and Peers.orders.size == 2

    if each(true, false) {
      write_file("photos/will.jpg", camera.jpeg("another will"))
    } else {
      rewrite("farm", contents_of("chapters/farm.txt") + "\nIt was torn.")
    }

    expect run_command("order").exit_code == 0
    expect Peers.summary() == ["P1 ann 2 canceled", "P2 luis 1 queued", "P3 ann 2 queued"]
  })
}

test "adding, retaking or removing a title picture replaces only the orders that have it" {
  with_photos(() => {
    expect run_command("order").exit_code == 0
    set_title_photo("will")
    expect run_command("order").exit_code == 0
    write_file("photos/will.jpg", camera.jpeg("another will"))
    expect run_command("order").exit_code == 0
    change_title_photo("will", none)
    expect run_command("order").exit_code == 0
    expect Peers.summary() == [
      "P1 ann 2 canceled", "P2 luis 1 queued", "P3 ann 2 canceled", "P4 ann 2 canceled",
      "P5 ann 2 queued",
    ]
  })
}

// ## Cancellations that race the press

test "no replacement is ordered while a cancellation is pending" {
  with_orders(() => {
    Peers.set_after_cancel(:canceling)
    rewrite("quarrel", "Walter lost the will.")
    run = run_command("order --wait 1m")
    expect run.exit_code == 3 and run.stdout.contains("waiting for the printer to confirm a cancel")
    expect Peers.summary() == ["P1 ann 2 canceling", "P2 luis 1 queued"]

    outcome = each(plan.Status.canceled, plan.Status.printing)
    Peers.set_status("P1", outcome)
    expect run_command("order").exit_code == 0
    expect Peers.orders.size == if outcome is :canceled { 3 } else { 2 }
  })
}

test "an order that reaches the press just as it's canceled isn't replaced" {
  with_orders(() => {
    Peers.set_after_cancel(:printing)
    rewrite("quarrel", "Walter lost the will.")
    edit_outline("9 Bay Rd", "4 Hill Rd")
    run = run_command("order")
    expect run.exit_code == 0 and Peers.summary() == ["P1 ann 2 printing", "P2 luis 1 printing"]
    expect run.stdout.contains("ann: order P1 reached the press as an earlier edition")
    expect run.stdout.contains("luis: order P2 reached the press with an earlier address")
  })
}

// ## Too many copies, and households that have left

test "copies that are printed beyond the request are reported" {
  with_orders(() => {
    Peers.set_status("P1", :shipped)
    edit_outline(`"copies": 2`, `"copies": 1`)
    run = run_command("order")
    expect run.exit_code == 1
    expect run.stdout.contains("ann: 2 copies already printed, though memoir.json asks for 1")
  })
}

test "a household that needs the author counts for more than one that's still waiting" {
  with_orders(() => {
    Peers.set_after_cancel(:canceling)
    Peers.set_status("P1", :shipped)
    edit_outline(`"copies": 2`, `"copies": 1`)
    edit_outline("9 Bay Rd", "4 Hill Rd")
    run = run_command("order --wait 10s")
    expect run.exit_code == 1 and run.stdout.contains("luis: still waiting")
  })
}

test "the author is told to keep a household with all its printed copies, and that mends it" {
  with_orders(() => {
    // Ann's first order is still queued, and three copies in two later ones are printed.
    job = Peers.orders[0].job
    Peers.set_status("P2", :shipped)
    Peers.add(Order { id: "P3", household: "ann", status: :delivered, job })
    Peers.add(Order {
      id: "P4",
      household: "ann",
      status: :printing,
      job: Job { ..job, copies: 1 },
    })

    advice = `Keep that household, with "copies" set to 3, the number printed`

    edit_outline(`"ann"`, `"anne"`)
    for command in ["order", "order --dry-run", "slips"] {
      run = run_command(command)
      expect run.exit_code == 1 and (run.stdout + run.stderr).contains(advice)
    }

    edit_outline(`"anne"`, `"ann"`)
    surplus = run_command("order")
    expect surplus.exit_code == 1 and surplus.stdout.contains(advice)

    edit_outline(`"copies": 2`, `"copies": 3`)
    expect run_command("order").exit_code == 0 and run_command("slips").exit_code == 0
  })
}

test "a household that has left with nothing printed can still be set to 0 copies" {
  with_orders(() => {
    Peers.set_status("P1", :shipped)
    edit_outline(`"luis"`, `"lou"`)
    expect run_command("order").stderr.contains("Put that household back, with 0 copies")
  })
}

test "renaming a household can't order its copies again" {
  with_orders(() => {
    Peers.set_status("P2", each(plan.Status.queued, :canceling, :printing, :delivered))
    edit_outline(`"luis"`, `"lou"`)
    run = run_command(each("order", "order --dry-run"))
    expect run.exit_code == 1 and run.stderr.contains("P2 is for luis, who is no longer in")
    expect Peers.orders.size == 2
  })
}

test "a household can be removed once its orders are canceled" {
  with_orders(() => {
    edit_outline(`"copies": 1`, `"copies": 0`)
    expect run_command("order").exit_code == 0
    edit_outline(`"luis"`, `"lou"`)
    expect run_command("order").exit_code == 0
  })
}
