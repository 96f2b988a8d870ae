// The table that `deliveries` prints.
import server/scenarios { Peers, run_command }
import ../book
import ../fake_printer { FakePrinter }
import ../main { with_memoir }
import ../plan { Job, Order }
import ../sample

with scenarios
with Peers = FakePrinter.new()

test "deliveries lists what's on its way, and what isn't ordered" {
  with_memoir(() => {
    job = book.make_all(sample.unchanged())[0].job()
    earlier = Job { ..job, file: "earlier", copies: 1 }
    Peers.add(Order { id: "A", household: "ann", status: :canceled, job })
    Peers.add(Order {
      id: "B",
      household: "ann",
      status: :shipped,
      job: earlier,
      tracking: "1Z\u{1b}9",
    })

    Peers.add(Order { id: "C", household: "ann", status: :queued, job: Job { ..job, copies: 1 } })
    Peers.add(Order { id: "D", household: "gone", status: :delivered, job: earlier })
    expect run_command("deliveries").stdout == """
      Household  Copies  Status       Edition  Order  Address   Tracking
      ann             1  shipped      earlier  B      1 Elm St  1Z\u{fffd}9
      ann             1  queued       current  C      1 Elm St
      gone            1  delivered    earlier  D      1 Elm St
      luis            1  not ordered

      """
  })
}

test "deliveries shows a pending cancellation, a whole address and copies that are partly ordered" {
  with_memoir(() => {
    job = Job {
      ..book.make_all(sample.unchanged())[0].job(),
      copies: 1,
      address: ["Elm St", "Ely"],
    }

    Peers.add(Order { id: "A", household: "ann", status: :queued, job })

    // This has Ann's file, which is current for her alone.
    Peers.add(Order { id: "B", household: "luis", status: :canceling, job })
    expect run_command("deliveries").stdout == """
      Household  Copies  Status       Edition  Order  Address      Tracking
      ann             1  queued       current  A      Elm St, Ely
      ann             1  not ordered
      luis            1  canceling    earlier  B      Elm St, Ely

      """
  })
}
