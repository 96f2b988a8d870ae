// How long `order` waits, and what it does if the author edits the memoir meanwhile.
import server/scenarios {
  Behavior, CommandResult, Peers, checkpoint, remove_file, run_command, set_peer, set_peer_behavior,
  write_file,
}
import ../book
import ../camera
import ../fake_printer { FakePrinter }
import ../main { with_memoir }
import ../sample
import ./setup { edit_outline, expect_everyone_served, reminder, rewrite, with_orders, with_photos }

with scenarios
with Peers = FakePrinter.new()

// ## Checks and uploads

test "a check that outlasts the wait is taken up by the next run" {
  with_memoir(() => {
    Peers.set_check_time(2m)
    run = run_command("order --wait 20s")
    expect run.exit_code == 3 and run.stdout.contains("still waiting for the printer to check")
    expect Peers.orders.is_empty()

    since = checkpoint()
    expect run_command("order").exit_code == 0 and since.outgoing_calls("PUT").is_empty()
  })
}

test "the wait runs out just if a check outlasts it, however long the uploads take" {
  with_memoir(() => {
    check_time = each(50s, 10m)
    Peers.set_check_time(check_time)
    Peers.set_upload_time(each(0s, 20s, 1m, 299s))
    expect run_command("order --wait 1m").exit_code == if check_time < 1m { 0 } else { 3 }
  })
}

test "an upload that's never answered doesn't use up another household's wait" {
  with_memoir(() => {
    Peers.stall_upload_of(book.make_all(sample.unchanged())[0].digest)
    expect run_command("order --wait 1m").exit_code == 3 and Peers.summary() == ["P1 luis 1 queued"]
  })
}

test "a printer that never answers an upload leaves the run unfinished" {
  with_memoir(() => {
    Peers.set_upload_time(1000h)
    since = checkpoint()
    expect scenarios.start_command("order").wait_for_exit(41m) == 3
    expect since.outgoing_calls("PUT").size == 8 and Peers.orders.is_empty()
  })
}

test "a large book's upload can take over five minutes" {
  with_photos(() => {
    expect run_command("order").exit_code == 0
    write_file("photos/boat.png", camera.png("boat".repeat(100_000)))
    Peers.set_upload_time(305s)
    expect_everyone_served("My ship")
  })
}

// ## Edits during a run

test "a book isn't ordered if the memoir is edited while it's being checked" {
  with_memoir(() => {
    process = scenarios.start_command("order")
    scenarios.wait(7s)
    edit_outline(`{"branches": ["hale"]}`, `{"branches": []}`)
    expect process.wait_for_exit(1m) == 3 and process.stderr().contains("edited during the run")
    expect Peers.orders.is_empty()
  })
}

test "a book isn't ordered if a picture is changed while it's being checked" {
  with_photos(() => {
    process = scenarios.start_command("order")
    scenarios.wait(7s)
    write_file("photos/will.jpg", camera.jpeg("will.jpG"))
    expect process.wait_for_exit(1m) == 3 and process.stderr().contains("edited during the run")
    expect Peers.orders.is_empty()
  })
}

test "a chapter that's withheld during a slow call isn't ordered" {
  with_memoir(() => {
    edit_outline(`["ortiz"]`, `["ortiz", "hale"]`)
    set_peer_behavior("printer", Behavior { path: "/orders/P1/confirm", delay: 20s })
    process = scenarios.start_command("order")

    // Both books have passed their checks, and Ann's confirmation is under way.
    scenarios.wait(20s)
    edit_outline(`["ortiz", "hale"]`, `["ortiz"]`)
    exit_code = process.wait_for_exit(5m)
    expect Peers.copies_for("luis").is_empty() and exit_code == 3
    expect_everyone_served("I sailed")
    expect not Peers.copies_for("luis")[0].contains("Walter")
  })
}

test "a run that began before a revision doesn't undo a later run's orders" {
  with_orders(() => {
    set_peer_behavior("printer", Behavior { path: "/projects", delay: 25s })
    earlier = scenarios.start_command("order")
    scenarios.wait(1s)
    set_peer("printer", :ok)
    rewrite("sea", "I flew.")
    expect run_command("order").exit_code == 0

    replaced = Peers.summary()
    exit_code = earlier.wait_for_exit(5m)
    expect Peers.summary() == replaced and exit_code == 3
  })
}

test "a run doesn't report success for a memoir that was edited during its last call" {
  with_memoir(() => {
    set_peer_behavior("printer", Behavior { path: "/orders/P2/confirm", delay: 20s })
    process = scenarios.start_command("order")
    scenarios.wait(20s)
    rewrite("sea", "I flew.")
    expect process.wait_for_exit(5m) == 3
  })
}

// ## The reminder of orders already placed

test "a mistake that stops order says that a newly withheld chapter may still be printed" {
  with_orders(() => {
    edit_outline(`Sea", "readers": "everyone"`, `Sea", "readers": {"branches": ["hale"]}`)
    mistake = "memoir: chapters/farm.txt, paragraph at line 3: [[sea]] is withheld from luis, "
      + "so put its mention in \{\{ and }}\n"
    expect run_command("order") == CommandResult { exit_code: 1, stderr: mistake + reminder }
    expect run_command("order --dry-run") == CommandResult { exit_code: 1, stderr: mistake }
    expect Peers.summary() == ["P1 ann 2 queued", "P2 luis 1 queued"]
  })
}

type Mishap = bad_outline | bad_mark | lost_chapter | cited_withheld | household_left | revision

fn Mishap.happen(self) {
  match self {
    :bad_outline => edit_outline(`"copies"`, `"copys"`)
    :bad_mark => rewrite("sea", "See [[farm.")
    :lost_chapter => remove_file("chapters/sea.txt")
    :cited_withheld => rewrite("sea", "Unlike [[quarrel]].")
    :household_left => edit_outline(`"luis"`, `"lou"`)
    :revision => rewrite("sea", "I flew.")
  }
}

test "whatever in the memoir stops order, and whenever, it ends by saying what may be printed" {
  with_orders(() => {
    (mishap, is_during_run) = (each(Mishap.all), each(true, false))
    rewrite("quarrel", "Walter lost the will.")
    if not is_during_run { mishap.happen() }
    process = scenarios.start_command("order")
    scenarios.wait(7s)
    if is_during_run { mishap.happen() }

    exit_code = process.wait_for_exit(1m)
    expect exit_code == match mishap {
      :bad_outline | :bad_mark | :lost_chapter => 1
      :cited_withheld | :household_left => if is_during_run { 3 } else { 1 }
      :revision => if is_during_run { 3 } else { 0 }
    }

    expect process.stderr().cut('\n').1 == if exit_code == 0 { none } else { reminder }
    expect (Peers.orders[1].status is :queued) == (exit_code != 0)
  })
}

test "trouble with the printer or its settings isn't blamed on the memoir" {
  with_orders(() => {
    run = run_command(each("PRINTER_URL= order", "PRINTER_TOKEN=wrong order"))
    expect run.exit_code != 0 and not run.stderr.contains(reminder)
  })
}
