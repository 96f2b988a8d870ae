// Brings the printer's orders into line with the books, one step at a time.
import tasks
import ./book { Book }
import ./folder
import ./memoir { Memoir, Mistake }
import ./plan { Order, Step }
import ./printer { Printer, Trouble }
import ./report { advice_to_keep, announce }

const poll_interval = 5s

pub type Progress = waiting(Text) | settled(List<Order>) | stopped(Trouble)

// One household's part in a run. `taken` has the steps that were sent to the printer.
pub type Errand {
  pub readonly book: Book,
  pub readonly progress: Progress = :waiting("its turn"),
  taken: List<Step> = [],
  upload_time: Duration = 0s,
}
  claim if @progress is :settled(orders) { plan.is_settled(@book.job(), orders) }

// Counts the time that the upload takes, even if it fails.
fn Errand.upload(edit self, service: Printer) {
  started = Clock.monotonic()
  service.upload(@book) catch trouble {
    @upload_time += Clock.monotonic() - started
    fail trouble
  }

  @upload_time += Clock.monotonic() - started
}

// Uploads the book if the printer doesn't have it, and says whether it has passed its check.
fn Errand.is_accepted(edit self, service: Printer) -> Bool {
  check = service.file_check(@book.digest) else {
    @upload(service)
    announce(@book.household.id, "uploaded the book")
    return false
  }

  match check.status {
    :checking => false
    :accepted => true
    :rejected => fail Trouble {
      message: "the printer rejected the book: {check.reason else "no reason was given"}",
      is_refusal: true,
    }
  }
}

// A step that comes up twice didn't do what it should have, and repeating it might never end.
fn Errand.note_step(edit self, step: Step) {
  if @taken.has(step) {
    fail Trouble { message: "the printer's list of orders doesn't show what was just asked of it" }
  }

  @taken.push(step)
}

pub data RevisedMeanwhile {}

// The folder had this memoir after the printer's latest list, so no order in that list comes from a
// later revision.
spec fn is_still_current(source: Memoir) -> Bool {
  (last folder.read_memoir() returned latest and latest == source)
    and after Printer.orders_of(_, _) returned _ { folder.read_memoir() returned _ }
}

// Any call or wait can be long, and the author may have withheld a chapter during it.
fn check_unrevised(source: Memoir) {
  if folder.read_memoir() != source { fail RevisedMeanwhile {} }
}

// Takes steps until the household is settled or has to wait. Each is decided from a fresh list.
fn Errand.advance(edit self, service: Printer, source: Memoir, only_cancels: Bool) -> Progress {
  spec own = old @book
  claim identical(@book, own)

  // An order is only confirmed or canceled if the latest list from the printer justifies it.
  claim before Printer.confirm(_, order) {
    last Printer.orders_of(_, own.household.id) returned orders
      and plan.is_safe_to_confirm(order, own.job(), orders)
  }

  claim before Printer.cancel(_, order) {
    last Printer.orders_of(_, own.household.id) returned orders
      and plan.is_right_to_cancel(order, own.job(), orders)
  }

  // Whatever the printer lists, only this book is ordered, and no other household's order is
  // touched.
  claim before Printer.upload(_, uploaded) { uploaded == own }
  claim before Printer.draft(_, household, job) { own.is_printed_by(job, household) }
  claim before Printer.confirm(_, order) { own.is_printed_by(order.job, order.household) }
  claim before Printer.cancel(_, order) { order.household == own.household.id }

  claim if succeeds and result is :settled(orders) {
    last Printer.orders_of(_, own.household.id) returned orders
      and plan.is_settled(own.job(), orders)
  }

  // Nothing is drafted until the printer has accepted its file.
  claim before Printer.draft(_, _, job) {
    last Printer.file_check(_, job.file) returned some(check) and check.status is :accepted
  }

  // A book that may get printed can always have a slip written for it.
  claim before Printer.confirm(_, order) { folder.save_receipt(order.id, own.edition) returned _ }

  household = @book.household.id
  wanted = @book.job()
  loop {
    orders = service.orders_of(household)
    step = plan.next_step(wanted, orders)
    match step {
      :finish => return :settled(orders)
      :await_cancellation => return :waiting("the printer to confirm a cancellation")
      :draft(_) | :confirm(_) if only_cancels => return :waiting("its turn")
      :cancel(order) => {
        @note_step(step)
        check_unrevised(source)
        service.cancel(order)
        announce(household, "asked to cancel order {order.id}")
      }
      :draft(job) => {
        if not @is_accepted(service) { return :waiting("the printer to check the book") }

        @note_step(step)
        service.draft(household, job)
      }
      :confirm(order) => {
        @note_step(step)
        folder.save_receipt(order.id, @book.edition)
        check_unrevised(source)
        service.confirm(order)
        announce(household, "placed order {order.id} for {plan.copies_text(order.job.copies)}")
      }
    }
  }
}

// Trouble with one household doesn't hold up the others.
fn advance_all(service: Printer, source: Memoir, edit errands: [Errand], only_cancels: Bool) {
  spec books = (old errands).map(errand => errand.book)
  claim errands.map(errand => errand.book) == books
  claim before Printer.upload(_, uploaded) { books.has(uploaded) }
  claim before Printer.draft(_, household, job) {
    any own in books { own.is_printed_by(job, household) }
  }

  claim before Printer.confirm(_, order) {
    any own in books { own.is_printed_by(order.job, order.household) }
  }

  for edit errand in errands {
    if errand.progress is not :waiting(_) { continue }
    errand.progress = errand.advance(service, source, only_cancels) catch Trouble(trouble) {
      :stopped(trouble)
    }
  }
}

// The latest list of all the orders has each one whose receipt was found.
pub spec fn has_listed_every_receipt() -> Bool {
  last Printer.all_orders returned all
    and last folder.orders_with_receipts returned ids
    and every id in ids {
      any order in all { order.id == id }
    }
}

// Returns all of the memoir's orders, and refuses a list that's seen to lack one.
pub fn history(service: Printer) -> List<Order> {
  claim if succeeds {
    has_listed_every_receipt() and last Printer.all_orders returned result
  }

  // The receipts are read first, so that any that another run adds meanwhile are in the list too.
  receipts = folder.orders_with_receipts()
  orders = service.all_orders()
  listed = Set.of(orders.map(order => order.id))
  if receipts.first_where(id => not listed.has(id)) is some(id) {
    fail Mistake {
      message: "the printer doesn't list order {id}, which is in receipts/. "
        + "Has the memoir's id or the printer's account changed?",
    }
  }

  orders
}

// Refuses to go on where earlier orders would be overlooked, and so would be placed again.
fn check_history(service: Printer, books: [Book]) {
  claim if succeeds { has_listed_every_receipt() }
  claim if succeeds {
    last Printer.all_orders returned all and every order in all {
      order.status is :canceled
        or any each_book in books { each_book.household.id == order.household }
    }
  }

  households = Set.of(books.map(each_book => "{each_book.household.id}"))
  orders = history(service)
  for order in orders {
    if order.status is not :canceled and not households.has(order.household) {
      printed = plan.printed_copies(order.household, orders)
      advice = if printed > 0 {
        advice_to_keep(printed)
      } else {
        "Put that household back, with 0 copies if it's to be canceled"
      }

      fail Mistake {
        message: "order {order.id} is for {order.household}, who is no longer in memoir.json. "
          + advice,
      }
    }
  }
}

// Says what `run` would do, and changes nothing.
pub fn preview(service: Printer, source: Memoir) {
  books = book.make_all(source)
  check_history(service, books)
  for each_book in books {
    household = each_book.household.id
    forecast = plan.forecast(each_book.job(), service.orders_of(household))
    var actions = forecast.to_cancel.map(order => "cancel order {order.id}")
    if forecast.copies_to_order > 0 {
      actions.push("order {plan.copies_text(forecast.copies_to_order)}")
    }

    announce(
      household,
      if actions.is_empty() { "nothing to do" } else { "would {actions.join(", then ")}" },
    )
  }
}

// Works until no household is waiting, or until `patience` runs out. Uploads don't use that up, or
// a slow one would leave no time for its book's check.
pub fn run(service: Printer, source: Memoir, patience: Duration) -> List<Errand> {
  claim if succeeds {
    result.map(errand => errand.book.household) == source.households
  }

  claim before Printer.upload(_, uploaded) { uploaded.is_from(source) }
  claim before Printer.draft(_, household, job) { book.prints_own_book(job, household, source) }
  claim before Printer.confirm(_, order) {
    book.prints_own_book(order.job, order.household, source)
  }

  // An order is judged to be outdated, or not, against this memoir's own books.
  claim before advance_all(_, _, all, _) {
    every errand in all { errand.book.is_from(source) }
  }

  claim before advance_all(_, _, _, _) { check_history returned _ }

  // It goes no further once it has seen that the memoir was edited.
  claim before advance_all(_, _, _, _) {
    every folder.read_memoir() returned latest { latest == source }
  }

  // Nothing is confirmed, canceled or reported on the strength of a memoir that's out of date.
  claim before Printer.confirm(_, _) { is_still_current(source) }
  claim before Printer.cancel(_, _) { is_still_current(source) }
  claim if succeeds { is_still_current(source) }

  books = book.make_all(source)
  check_history(service, books)
  var errands = books.map(each_book => Errand { book: each_book })

  // An outdated order may reach the press at any moment, so no upload comes before a cancellation.
  advance_all(service, source, edit errands, only_cancels: true)

  started = Clock.monotonic()
  loop {
    advance_all(service, source, edit errands, only_cancels: false)
    var time_left = patience - (Clock.monotonic() - started)
    for errand in errands { time_left += errand.upload_time }
    if time_left <= 0s or not errands.any(errand => errand.progress is :waiting(_)) { break }
    if tasks.sleep(min(poll_interval, time_left)) is not :woke { break }
    check_unrevised(source)
  }

  check_unrevised(source)
  errands
}
