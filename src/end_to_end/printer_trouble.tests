// A printer that refuses, answers oddly or fails. The fake printer checks the rules at each call.
import json
import tasks
import server/scenarios { Behavior, CommandResult, Peers, run_command, set_peer, set_peer_behavior }
import ../fake_printer { FakePrinter }
import ../main { with_memoir }
import ./setup { edit_outline, expect_everyone_served, rewrite, with_orders }

with scenarios
with Peers = FakePrinter.new()

// ## Refusals

test "a rejected book or address holds up only its own household" {
  with_memoir(() => {
    rewrite("quarrel", "A smudge.")
    run = run_command("order")
    expect run.exit_code == 1 and Peers.summary() == ["P1 luis 1 queued"]
    expect run.stdout.contains("ann: not finished: the printer rejected the book: it's smudged")

    rewrite("quarrel", "Clean.")
    edit_outline("1 Elm St", "Nowhere")
    again = run_command("order")
    expect again.exit_code == 1 and again.stdout.contains("answered 422, no such address")
  })
}

test "the printer's failures say whether trying again could help" {
  with_memoir(() => {
    expect run_command("PRINTER_URL= deliveries").exit_code == 2
    expect run_command("PRINTER_TOKEN=wrong deliveries") == CommandResult {
      exit_code: 1,
      stderr: "memoir: can't list the orders: the printer answered 401, unknown token\n",
    }

    set_peer(
      "printer",
      each(scenarios.PeerResponse.down, :stall, :status(503), :status(408), :status(429)),
    )
    expect run_command("deliveries").exit_code == 3
  })
}

// ## Odd replies

test "a book that's accepted with a null reason is ordered" {
  with_memoir(() => {
    Peers.set_after_status(`, "reason": null`)
    expect_everyone_served("I sailed")
  })
}

test "what the printer may leave out can also be null, whatever the status" {
  with_memoir(() => {
    is_null = each(true, false)
    Peers.set_after_status(if is_null { `, "reason": null` } else { "" })
    rewrite("quarrel", "A smudge.")

    // Both books are being checked at first. Then Ann's is rejected, and Luis's is accepted.
    run = run_command("order")
    expect run.exit_code == 1 and Peers.summary() == ["P1 luis 1 queued"]
    expect run.stdout.contains("the printer rejected the book: no reason was given\n")

    order = json.encode(Peers.orders[0]).trim_suffix("}")
      + if is_null { `, "tracking": null` } else { "" }
    set_peer_behavior("printer", Behavior { body: `{"orders": [` + order + "}]}" })
    expect run_command("deliveries").stdout.contains("queued")

    set_peer_behavior("printer", Behavior {
      response: :status(403),
      body: if is_null { `{"error": null}` } else { `{}` },
    })

    expect run_command("deliveries").stderr
      == "memoir: can't list the orders: the printer answered 403\n"
  })
}

test "a printer that ignores a cancellation gets no replacement, and no endless requests" {
  with_orders(() => {
    Peers.set_after_cancel(:queued)
    rewrite("quarrel", "Walter lost the will.")
    expect run_command("order").exit_code == 3 and Peers.orders.size == 2
  })
}

test "a printer that lists everyone's orders when asked for one household's does no harm" {
  with_orders(() => {
    Peers.ignore_reference()
    rewrite("quarrel", "Walter lost the will.")
    expect run_command("order").exit_code == 0
    expect Peers.summary() == ["P1 ann 2 canceled", "P2 luis 1 queued", "P3 ann 2 queued"]
  })
}

test "a list that can't be read is never taken for an empty one" {
  with_memoir(() => {
    set_peer_behavior("printer", Behavior {
      body: each("<html>", `{}`, `{"orders": [{"id": "A"}]}`),
    })

    run = run_command("deliveries")
    expect run.exit_code == 3 and run.stdout.is_empty()
  })
}

// ## Lost replies, crashes and runs that overlap

test "whatever fails in a first order, each household gets its copies once" {
  set_time_limit(120s)
  with_memoir(() => {
    _ = simulate(() => run_command("order"))
    expect_everyone_served("I sailed")
  })
}

test "whatever fails in a replacement, each household gets its copies once" {
  set_time_limit(120s)
  with_orders(() => {
    rewrite("sea", "I flew.")
    _ = simulate(() => run_command("order"))
    expect_everyone_served("I flew")
  })
}

test "a confirmation that arrives after the book was revised prints nothing" {
  with_memoir(() => {
    set_peer_behavior("printer", Behavior { path: "/orders/P1/confirm", response: :late(25s) })
    expect run_command("order").exit_code == 3
    rewrite("sea", "I flew.")
    expect run_command("order").exit_code == 0
    scenarios.wait(1m)
    expect_everyone_served("I flew")
  })
}

test "two runs at once, against a flaky printer, order each copy once" {
  with_memoir(() => {
    set_peer("printer", :flaky(each(0, 20)))
    _ = simulate(only: [], () => tasks.map_index(2, _ => run_command("order")))
    set_peer("printer", :ok)
    expect_everyone_served("I sailed")
  })
}
