// Decides what to ask of the printer next for one household.
//
// The decision rests only on the orders that the printer lists, and never on a memory of what was
// sent. So a run that was cut short, or whose reply was lost, leaves nothing to recover. A draft is
// never printed until it's confirmed, but it counts as an order here, since a confirmation that was
// sent earlier may still be on its way.
import json { Json }

// An open order can still be canceled. One that's `canceling` may yet reach the press instead.
pub table Status | is_open: Bool | is_printed: Bool {
  draft          | true          | false
  queued         | true          | false
  canceling      | false         | false
  canceled       | false         | false
  printing       | false         | true
  shipped        | false         | true
  delivered      | false         | true
}

// What to print and where to send it. `file` is the digest of a book.
pub data Job { file: Text, copies: u32, name: Text, address: List<Text> }
pub Job is Json

pub data Order { id: Text, household: Text, status: Status, job: Job, tracking: Text? = none }
pub Order is Json { household as "reference" }

pub type Step = cancel(Order) | await_cancellation | draft(Job) | confirm(Order) | finish

// The copies in all the orders that the printer hasn't confirmed as canceled.
pub spec fn uncanceled_copies(orders: [Order]) -> Int {
  orders.sum(order => if order.status is :canceled { 0 } else { Int(order.job.copies) })
}

spec fn is_up_to_date(job: Job, wanted: Job) -> Bool {
  job.file == wanted.file and job.name == wanted.name and job.address == wanted.address
}

// Each order that's out of date, or that was asked to be canceled, is canceled or at the press.
spec fn nothing_to_replace(wanted: Job, orders: [Order]) -> Bool {
  every order in orders {
    order.status is not :canceling
      and (order.status is not :draft | :queued or is_up_to_date(order.job, wanted))
  }
}

// Confirming this order replaces nothing that's still uncanceled, and makes no copy too many.
pub spec fn is_safe_to_confirm(order: Order, wanted: Job, orders: [Order]) -> Bool {
  orders.has(order)
    and order.status is :draft
    and is_up_to_date(order.job, wanted)
    and nothing_to_replace(wanted, orders)
    and uncanceled_copies(orders) <= wanted.copies
}

// Copies that are on their way to being canceled are no reason to cancel others.
spec fn standing_copies(orders: [Order]) -> Int {
  orders.sum(order => if order.status is :canceling | :canceled {
    0
  } else {
    Int(order.job.copies)
  })
}

// Only a revision or a surplus is a reason to cancel, and only before the press.
pub spec fn is_right_to_cancel(order: Order, wanted: Job, orders: [Order]) -> Bool {
  orders.has(order)
    and order.status is :draft | :queued
    and (not is_up_to_date(order.job, wanted) or standing_copies(orders) > wanted.copies)
}

// The household gets exactly its copies, unless more than that have already reached the press.
pub spec fn is_settled(wanted: Job, orders: [Order]) -> Bool {
  nothing_to_replace(wanted, orders)
    and (every order in orders { order.status is not :draft })
    and uncanceled_copies(orders) >= wanted.copies
    and (uncanceled_copies(orders) == wanted.copies
      or every order in orders { order.status is not :queued })
}

// Whether the order is for the right book and the right address, however many copies it has.
pub fn Order.matches(self, wanted: Job) -> Bool { Job { ..@job, copies: wanted.copies } == wanted }

// Counts the copies that are printed, or that will be unless somebody cancels them.
pub fn expected_copies(orders: [Order]) -> Int {
  orders.sum(order => {
    if order.status.is_open or order.status.is_printed { Int(order.job.copies) } else { 0 }
  })
}

pub fn printed_copies(household: Str, orders: [Order]) -> Int {
  orders.sum(order => {
    if order.household == household and order.status.is_printed { Int(order.job.copies) } else { 0 }
  })
}

// Returns an order that has to go, because it's out of date or there are too many copies.
fn order_to_cancel(wanted: Job, orders: [Order]) -> Order? {
  open = orders.filter(order => order.status.is_open)
  if open.first_where(order => not order.matches(wanted)) is some(outdated) { return outdated }

  surplus = expected_copies(orders) - wanted.copies
  if surplus <= 0 { return none }

  // Drafts go first, then the order that's nearest in size to the surplus, and then the newest.
  open.reversed().min_by(order => (order.status is :queued, (order.job.copies - surplus).abs()))
}

// `orders` is every order that the household has ever had, oldest first.
pub fn next_step(wanted: Job, orders: [Order]) -> Step {
  claim if result is :cancel(order) { is_right_to_cancel(order, wanted, orders) }
  claim if result is :await_cancellation {
    any order in orders { order.status is :canceling }
  }

  claim if result is :draft(job) {
    is_up_to_date(job, wanted)
      and nothing_to_replace(wanted, orders)
      and uncanceled_copies(orders) + job.copies == wanted.copies
  }

  claim if result is :confirm(order) { is_safe_to_confirm(order, wanted, orders) }
  claim (result is :finish) == is_settled(wanted, orders)

  if order_to_cancel(wanted, orders) is some(unwanted) { return :cancel(unwanted) }
  if orders.any(order => order.status is :canceling) { return :await_cancellation }
  if orders.first_where(order => order.status is :draft) is some(draft) { return :confirm(draft) }

  missing = wanted.copies - expected_copies(orders)
  if missing > 0 { :draft(Job { ..wanted, copies: u32(missing) }) } else { :finish }
}

// What a run would do if every cancellation went through.
pub data Forecast { to_cancel: List<Order>, copies_to_order: Int }

pub fn forecast(wanted: Job, orders: [Order]) -> Forecast {
  var remaining = copy orders, to_cancel = List<Order>()
  while order_to_cancel(wanted, remaining) is some(unwanted) {
    remaining.retain(order => order.id != unwanted.id)
    to_cancel.push(unwanted)
  }

  placed = expected_copies(remaining.filter(order => order.status is not :draft))
  Forecast { to_cancel, copies_to_order: max(wanted.copies - placed, 0) }
}

pub fn copies_text(count: Int) -> Text { count.with_noun("copy", "copies") }
