// Decides what to ask of the printer next for one household.
//
// The decision rests only on the orders that the printer lists, and never on a memory of what was
// sent. So a run that was cut short, or whose reply was lost, leaves nothing to recover. A draft is
// never printed until it's confirmed, but it counts as an order here, since a confirmation that was
// sent earlier may still be on its way.
import json { Json }

// An open order can still be canceled. One that's `canceling` may yet reach the press instead.
pub table Status | is_open: Bool | is_printed: Bool {
  draft          | true          | false
  queued         | true          | false
  canceling      | false         | false
  canceled       | false         | false
  printing       | false         | true
  shipped        | false         | true
  delivered      | false         | true
}

// What to print and where to send it. `file` is the digest of a book.
pub data Job { file: Text, copies: u32, name: Text, address: List<Text> }
pub Job is Json

pub data Order { id: Text, status: Status, job: Job }

pub type Step = cancel(Order) | await_cancellation | draft(Job) | confirm(Order) | finish

// Whether the order is for the right book and the right address, however many copies it has.
pub fn Order.matches(self, wanted: Job) -> Bool { Job { ..@job, copies: wanted.copies } == wanted }

// Counts the copies that are printed, or that will be unless somebody cancels them.
pub fn expected_copies(orders: [Order]) -> Int {
  orders.sum(order => {
    if order.status.is_open or order.status.is_printed { Int(order.job.copies) } else { 0 }
  })
}

// Returns an order that has to go, because it's out of date or there are too many copies.
fn order_to_cancel(wanted: Job, orders: [Order]) -> Order? {
  open = orders.filter(order => order.status.is_open)
  if open.first_where(order => not order.matches(wanted)) is some(outdated) { return outdated }

  surplus = expected_copies(orders) - wanted.copies
  if surplus <= 0 { return none }

  // Drafts go first, then the order that's nearest in size to the surplus, and then the newest.
  open.reversed().min_by(order => (order.status is :queued, (order.job.copies - surplus).abs()))
}

// `orders` is every order that the household has ever had, oldest first.
pub fn next_step(wanted: Job, orders: [Order]) -> Step {
  if order_to_cancel(wanted, orders) is some(unwanted) { return :cancel(unwanted) }
  if orders.any(order => order.status is :canceling) { return :await_cancellation }
  if orders.first_where(order => order.status is :draft) is some(draft) { return :confirm(draft) }

  missing = wanted.copies - expected_copies(orders)
  if missing > 0 { :draft(Job { ..wanted, copies: u32(missing) }) } else { :finish }
}
