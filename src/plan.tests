fn job(file: Str, copies: u32) -> Job { Job { file, copies, name: "Ann", address: ["1 Elm St"] } }

fn order(id: Str, status: Status, file: Str, copies: u32) -> Order {
  Order { id, household: "ann", status, job: job(file, copies) }
}

test "a first order is drafted, confirmed and then left alone" {
  wanted = job("new", 2)
  draft = order("a", :draft, "new", 2)
  expect next_step(wanted, []) == :draft(wanted)
  expect next_step(wanted, [draft]) == :confirm(draft)
  expect next_step(wanted, [order("a", :queued, "new", 2)]) == :finish
}

test "a replacement waits until the printer says that the earlier order is canceled" {
  wanted = job("new", 2)
  outdated = order("a", each(Status.draft, Status.queued), "old", 2)
  expect next_step(wanted, [outdated]) == :cancel(outdated)
  expect next_step(wanted, [order("a", :canceling, "old", 2)]) == :await_cancellation
  expect next_step(wanted, [order("a", :canceled, "old", 2)]) == :draft(wanted)
}

test "a new address or name replaces an order too" {
  queued = order("a", :queued, "new", 2)
  expect next_step(Job { ..queued.job, address: ["2 Oak St"] }, [queued]) == :cancel(queued)
  expect next_step(Job { ..queued.job, name: "Anne" }, [queued]) == :cancel(queued)
}

test "printed copies count, whatever their edition" {
  printed = order("a", each(Status.printing, Status.shipped, Status.delivered), "old", 2)
  expect next_step(job("new", each(u32(0), 1, 2)), [printed]) == :finish
  expect next_step(job("new", 5), [printed]) == :draft(job("new", 3))
}

test "more copies are added to a queued order, and don't replace it" {
  expect next_step(job("new", 3), [order("a", :queued, "new", 2)]) == :draft(job("new", 1))
}

test "fewer copies cancel the order that's nearest to the surplus" {
  orders = [order("a", :queued, "new", 2), order("b", :queued, "new", 1)]
  expect next_step(job("new", 1), orders) == :cancel(orders[0])
  expect next_step(job("new", 2), orders) == :cancel(orders[1])
}

test "an order isn't canceled for a surplus that's already being canceled" {
  orders = [order("a", :canceling, "new", 2), order("b", :queued, "new", 1)]
  expect next_step(job("new", 1), orders) == :await_cancellation
}

test "of two equal orders, a draft goes first, and otherwise the newer" {
  drafts = [order("a", :draft, "new", 2), order("b", :draft, "new", 2)]
  expect next_step(job("new", 2), drafts) == :cancel(drafts[1])
  expect next_step(job("new", 2), [drafts[0], order("b", :queued, "new", 2)]) == :cancel(drafts[0])
}

test "the largest counts add up" {
  most = u32.max_value()
  orders = [order("a", :shipped, "old", most), order("b", :queued, "new", most)]
  expect next_step(job("new", most), orders) == :cancel(orders[1])
}

type Few = u32 where 1 <= it <= 3
data Drawn { status: Status, is_current: Bool, copies: Few }

test "from any orders, the steps come to an end, and do what was forecast" (
  drawn: List<Drawn>,
  copies: Few,
) {
  wanted = job("new", copies)
  var orders = List<Order>()
  for index, item in drawn {
    orders.push(
      order("{index}", item.status, if item.is_current { "new" } else { "old" }, item.copies)
    )
  }

  expected = forecast(wanted, orders)
  var done = Forecast { to_cancel: [], copies_to_order: 0 }
  for _ in 0..drawn.size + 3 {
    match next_step(wanted, copy orders) {
      :cancel(unwanted) => {
        orders[orders.find(unwanted) else panic("it's listed")].status = :canceled
        done.to_cancel.push(unwanted)
      }
      :await_cancellation => orders.retain(each_order => each_order.status is not :canceling)
      :draft(extra) => orders.push(order("extra", :draft, extra.file, extra.copies))
      :confirm(draft) => {
        orders[orders.find(draft) else panic("it's listed")].status = :queued
        done.copies_to_order += draft.job.copies
      }
      :finish => break
    }
  }

  expect next_step(wanted, orders) is :finish and done == expected
}
