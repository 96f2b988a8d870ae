// How `order` ends: a line for each household, and whether the run succeeded.
import ./ordering { Errand }
import ./plan
import ./report { Ending, advice_to_keep, announce, ending_after }

// The printer listed exactly the household's copies, and each was confirmed.
pub spec fn is_served(errand: Errand) -> Bool {
  errand.progress is :settled(orders)
    and plan.uncanceled_copies(orders) == errand.book.household.copies
    and every order in orders { order.status is not :draft | :canceling }
}

// Says where a household stands at the end of a run.
pub fn conclude(errand: Errand) -> Ending {
  claim (result is :done) == is_served(errand)

  household = errand.book.household.id
  match errand.progress {
    :waiting(reason) => {
      announce(household, "still waiting for {reason}, so run this again later")
      :unfinished
    }
    :stopped(trouble) => {
      announce(household, "not finished: {trouble.message}")
      ending_after(trouble)
    }
    :settled(orders) => conclude_settled(household, errand.book.job(), orders)
  }
}

fn conclude_settled(household: Str, wanted: plan.Job, orders: [plan.Order]) -> Ending {
  for order in orders.filter(order => order.status.is_printed) {
    if order.job.file != wanted.file {
      announce(
        household,
        "order {order.id} reached the press as an earlier edition: see `memoir slips`",
      )
    }

    if order.job.address != wanted.address {
      announce(household, "order {order.id} reached the press with an earlier address")
    }
  }

  copies = plan.expected_copies(orders)
  if copies > wanted.copies {
    announce(
      household,
      "{plan.copies_text(copies)} already printed, though memoir.json asks for {wanted.copies}. "
        + advice_to_keep(copies),
    )
    return :needs_author
  }

  announce(household, "{plan.copies_text(copies)} ordered, as requested")
  :done
}
