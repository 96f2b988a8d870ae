// Drawn histories of revisions, requests, printings and cancellations, against a plain model.
import server/scenarios { Peers, read_file, run_command, write_file }
import ../fake_printer { FakePrinter }
import ../main { with_memoir }
import ../manuscript { Audience, Manuscript, Reader }
import ../owner
import ../plan { Order }
import ./setup { rewrite }

with scenarios
with Peers = FakePrinter.new()

type Copies = Int where 0 <= it <= 3
type Fate = printed | printed_if_canceled | canceled_at_printer | still_queued

// What happens between two runs. `fates` are those of the first and second queued orders.
data Round { edits: List<manuscript.Edit>, request: (Reader, Copies)?, fates: [Fate; 2] }
  where edits.size <= 2

type Rounds = List<Round> where it.size <= 4

fn write_out(written: Manuscript) {
  write_file("memoir.json", written.outline())
  for slot in 0..4 { rewrite("c{slot}", written.chapter_file("c{slot}")) }
  for reader in Reader.all {
    Peers.set_requested(reader.name, written.copies[Int(reader)])
  }
}

fn befall(fates: [Fate]) {
  Peers.set_after_cancel(if fates.has(:printed_if_canceled) { :printing } else { :canceled })
  queued = Peers.orders.filter(order => order.status is :queued)
  for index, order in queued.first_items(fates.size) {
    if fates[index] is :printed { Peers.set_status(order.id, :shipped) }
    if fates[index] is :canceled_at_printer { Peers.set_status(order.id, :canceled) }
  }
}

fn orders_for(reader: Reader, statuses: [plan.Status]) -> List<Order> {
  Peers.orders.filter(order => order.household == reader.name and statuses.has(order.status))
}

fn copies_in(orders: [Order]) -> Int { orders.sum(order => Int(order.job.copies)) }

fn is_current(order: Order, written: Manuscript, reader: Reader) -> Bool {
  manuscript.visible_lines(Peers.file_of(order)) == written.volume_for(reader).lines()
}

// The queued orders that the next run has no cause to touch.
fn unaffected_orders(written: Manuscript) -> List<Order> {
  Reader.all.flat_map(reader => {
    current = orders_for(reader, [:queued]).filter(order => is_current(order, written, reader))
    standing = orders_for(reader, [:queued, :printing, :shipped])
    if copies_in(standing) <= written.copies[Int(reader)] { current } else { [] }
  })
}

fn order_and_check(written: Manuscript) {
  write_out(written)
  unaffected = unaffected_orders(written)
  exit_code = run_command("order").exit_code
  expect unaffected.all(order => Peers.orders.has(order))

  var has_surplus = false
  for reader in Reader.all {
    (queued, requested) = (orders_for(reader, [:queued]), written.copies[Int(reader)])
    printed = copies_in(orders_for(reader, [:printing, :shipped]))
    expect copies_in(queued) == max(requested - printed, 0)
    expect queued.all(order => is_current(order, written, reader))
    if printed > requested { has_surplus = true }
  }

  expect exit_code == if has_surplus { 1 } else { 0 }
}

test "through any history, each household ends with its copies, and each reads as the memoir does" (
  audiences: [Audience; 3],
  rounds: Rounds,
) {
  set_time_limit(120s)
  with_memoir(() => {
    var written = manuscript.first_draft(audiences), ordered_from = Map<Text, Manuscript>()
    for round in [Round { edits: [], request: none, fates: [:still_queued; 2] }] + rounds {
      befall(round.fates)
      written = written.revised(round.edits)
      if round.request is some((reader, copies)) { written.copies[Int(reader)] = copies }
      order_and_check(written)
      for order in Peers.orders { _ = ordered_from.get_or_insert(order.id, written) }
    }

    expect run_command("slips").exit_code == 0
    for reader in Reader.all {
      for order in orders_for(reader, [:printing, :shipped]) {
        printed = ordered_from[order.id]
        text = read_file("slips/{reader.name}-{order.id}.txt") else ""
        expect owner.follow(text, printed.volume_for(reader), printed.dropped_by(written, reader))
          == written.volume_for(reader)
      }
    }
  })
}
