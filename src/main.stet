// memoir COMMAND
//
// Assembles an edition of a memoir for each household, and orders it from a printer.
import cli
import io
import printf
import system
import ./book { Book }
import ./changes
import ./deliveries
import ./folder
import ./memoir { Mistake }
import ./order_report
import ./ordering
import ./plan
import ./printer
import ./report { Ending, advice_to_keep, announce, ending_after }
import ./slip
import ./slip_layout { Slip }
import ./warnings

// No other code uploads, orders or cancels a book, so the claims of `advance` cover them all.
claim never uses printer.Printer.upload except [ordering.advance]
claim never uses printer.Printer.draft except [ordering.advance]
claim never uses printer.Printer.confirm except [ordering.advance]
claim never uses printer.Printer.cancel except [ordering.advance]

// What's uploaded and ordered is the household's own book, from the memoir in the folder.
claim before printer.Printer.upload(_, uploaded) {
  any folder.read_memoir() returned source { uploaded.is_from(source) }
}

claim before printer.Printer.draft(_, household, job) {
  any folder.read_memoir() returned source { book.prints_own_book(job, household, source) }
}

claim before printer.Printer.confirm(_, order) {
  any folder.read_memoir() returned source {
    book.prints_own_book(order.job, order.household, source)
  }
}

// Prints a memoir for each household. Run it in the folder that has memoir.json.
data Options { command: Command }

type Command =
  | build                // write each household's edition to editions/, to proofread
  | order(OrderOptions)  // order the books, and replace any orders that revisions affect
  | deliveries           // list each household's orders, and how far they've got
  | slips                // write correction slips to slips/, for books that are already printed

data OrderOptions is cli.Cli {
  wait: Duration = 30m,  // how long to wait for the printer's checks and cancellations
  dry_run: Bool,         // only say what would be canceled and ordered
}

Options is cli.Cli { command as "COMMAND" }

fn build() -> Ending {
  claim before folder.replace_editions(saved) {
    any folder.read_memoir() returned source {
      every own in saved { own.is_from(source) }
    }
  }

  source = folder.read_memoir()
  warnings.warn_about(source)
  books = book.make_all(source)
  folder.replace_editions(books)
  for each_book in books {
    var counts = each_book.edition.chapters.size.with_noun("chapter", "chapters")
    photos = each_book.edition.photos.size
    if photos > 0 {
      counts.add(", {photos.with_noun("photograph", "photographs")}")
    }

    if each_book.edition.title_photo is not none { counts.add(", with a title picture") }

    Console.print("editions/{each_book.household.id}.html: {counts}")
  }

  :done
}

fn order_books(options: OrderOptions) -> Ending {
  claim if options.dry_run {
    printer.Printer.confirm never called
      and printer.Printer.cancel never called
      and printer.Printer.upload never called
      and printer.Printer.draft never called
  }

  // It only reports success if every household has its copies.
  claim if succeeds and result is :done and not options.dry_run {
    last ordering.run returned errands
      and every errand in errands { order_report.is_served(errand) }
  }

  source = folder.read_memoir()
  warnings.warn_about(source)
  service = printer.connect(source.id)
  if options.dry_run {
    ordering.preview(service, source)
    return :done
  }

  errands = ordering.run(service, source, options.wait)
  errands.map(errand => order_report.conclude(errand)).max_by(ending => Int(ending)) else :done
}

fn list_deliveries() -> Ending {
  source = folder.read_memoir()
  books = book.make_all(source)
  Console.print(deliveries.listing(books, ordering.history(printer.connect(source.id))))
  :done
}

fn slip_name(order: plan.Order) -> Text { "{order.household}-{order.id}" }

fn tell_of_dropped(order: plan.Order, name: Str) {
  announce(
    order.household,
    "order {order.id} was printed with {name}, which is no longer in that edition. No slip mentions it",
  )
}

// Returns the slip for a printed order, and tells the author what a slip can't mend.
fn slip_for(order: plan.Order, current: Book) -> Slip? {
  // The slip corrects the very book that the order printed.
  claim if succeeds {
    last folder.read_receipt(order.id) returned printed
      and book.digest_of(printed) == order.job.file
      and result == slip.write(current.edition, changes.between(printed, current.edition))
  }

  printed = folder.read_receipt(order.id)
  if book.digest_of(printed) != order.job.file {
    fail Mistake {
      message: "receipts/{order.id}.json isn't the book that order {order.id} printed. "
        + "Has it been edited, or swapped with another?",
    }
  }

  for chapter in printed.chapters {
    if current.edition.number_of(chapter.id) is none { tell_of_dropped(order, "“{chapter.title}”") }
  }

  for photo in printed.photos {
    if current.edition.number_of_photo(photo.id) is none {
      tell_of_dropped(order, "the photograph {photo.id}")
    }
  }

  slip.write(current.edition, changes.between(printed, current.edition))
}

spec fn is_printed_as_earlier(order: plan.Order, books: [Book]) -> Bool {
  own = books.first_where(each_book => each_book.household.id == order.household) else return false
  order.status is :printing | :shipped | :delivered and order.job.file != own.digest
}

// The order isn't printed, or is its household's current book, or has been compared with that book.
spec fn is_seen_to(order: plan.Order, books: [Book]) -> Bool {
  order.status is not :printing | :shipped | :delivered
    or (any own in books {
      own.household.id == order.household and own.digest == order.job.file
    })
    or slip_for(order, _) returned _
}

spec fn is_slip_file(file: (Text, Slip), order: plan.Order, written: Slip?) -> Bool {
  file.0 == "{order.household}-{order.id}" and written == file.1
}

fn write_slips() -> Ending {
  // No book that was printed as an earlier edition is passed over, and no slip is left unsaved.
  claim if succeeds {
    last book.make_all returned made
      and last printer.Printer.all_orders returned listed
      and every order in listed {
        if is_printed_as_earlier(order, made) { slip_for(order, _) called }
      }
  }

  // It only reports success if no printed book at all is left out.
  claim if succeeds and result is :done {
    last book.make_all returned made
      and last printer.Printer.all_orders returned listed
      and every order in listed { is_seen_to(order, made) }
  }

  claim if succeeds { folder.replace_slips returned _ }
  claim before folder.replace_slips(files, _) {
    every slip_for(order, _) returned written {
      written is none or any file in files { is_slip_file(file, order, written) }
    }
  }

  // It's the printer who says which file an order printed.
  claim before slip_for(order, _) {
    last printer.Printer.all_orders returned listed and listed.has(order)
  }

  // A slip is made from the book of the order's own household, and saved under that order's name.
  claim before slip_for(order, current) {
    current.household.id == order.household
      and any folder.read_memoir() returned source { current.is_from(source) }
  }

  claim before folder.replace_slips(files, _) {
    every file in files {
      any slip_for(order, _) returned written { is_slip_file(file, order, written) }
    }
  }

  source = folder.read_memoir()
  books = book.make_all(source)
  var slips = List<(Text, Slip)>(), summary = List<Text>(), ending = Ending.done
  orders = ordering.history(printer.connect(source.id))
  for index, order in orders {
    invariant every earlier in orders[..index] {
      if is_printed_as_earlier(earlier, books) { slip_for(earlier, _) called }
    }

    invariant if ending is :done {
      every earlier in orders[..index] { is_seen_to(earlier, books) }
    }

    if not order.status.is_printed { continue }
    current = books.first_where(each_book => each_book.household.id == order.household) else {
      announce(
        order.household,
        "can't write a slip: order {order.id} was printed, but {order.household} is no longer in "
          + "memoir.json. {advice_to_keep(plan.printed_copies(order.household, orders))}",
      )
      ending = :needs_author
      continue
    }

    if order.job.file == current.digest { continue }

    outcome = slip_for(order, current) catch Mistake(mistake) {
      announce(order.household, "can't write a slip: {mistake.message}")
      ending = :needs_author
      continue
    }

    (name, written) = (slip_name(order), outcome else continue)
    summary.push(
      "slips/{name}{written.format().ending}: print {plan.copies_text(order.job.copies)}"
    )
    slips.push((name, written))
  }

  folder.replace_slips(slips, orders.map(slip_name))
  for line in summary { Console.print(printf.replace_control_chars(line)) }
  if slips.is_empty() and ending is :done { Console.print("No printed book needs a slip.") }
  ending
}

fn run(command: Command) -> Ending {
  // No command takes a list that lacks an earlier order for the whole story.
  claim if succeeds and command is not :build { ordering.has_listed_every_receipt() }
  claim before folder.replace_slips(_, _) { ordering.has_listed_every_receipt() }

  match command {
    :build => build()
    :order(options) => order_books(options)
    :deliveries => list_deliveries()
    :slips => write_slips()
  }
}

fn stop(ending: Ending, message: Str) -> u8 {
  io.report(ending.exit_code, "memoir: {system.unquoted_line(message)}")
}

// A book with a chapter that has just been withheld may still be queued for the press.
fn remind_of_placed_orders() {
  Log.line(
    "Any orders already placed may still be printed as they are. Run `memoir order` again once the memoir is ready."
  )
}

fn main() -> u8 {
  options = cli.read<Options>("memoir") catch e { return cli.report(e) }
  ending = run(options.command) catch e {
    exit_code = match e {
      Mistake(mistake) => stop(:needs_author, mistake.message)
      printer.BadSetting(setting) => stop(:bad_setting, setting.message)
      printer.Trouble(trouble) => stop(ending_after(trouble), trouble.message)
      ordering.RevisedMeanwhile(_) =>
        stop(:unfinished, "the memoir was edited during the run, so run this again")
      io.Error(failure) => stop(:unfinished, failure.unquoted())
    }

    is_ordering = options.command is :order(order) and not order.dry_run
    if is_ordering and e is Mistake(_) | ordering.RevisedMeanwhile(_) { remind_of_placed_orders() }
    return exit_code
  }

  ending.exit_code
}
