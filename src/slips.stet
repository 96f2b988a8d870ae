// The `slips` command: finds the orders that were printed as an earlier edition, and writes their
// slips.
import printf
import ./book { Book }
import ./changes
import ./folder
import ./memoir { Mistake }
import ./ordering
import ./plan { Order }
import ./printer
import ./report { Ending, advice_to_keep, announce }
import ./slip_layout { Slip }
import ./slip_wording

fn slip_name(order: Order) -> Text { "{order.household}-{order.id}" }

fn tell_of_dropped(order: Order, name: Str) {
  announce(
    order.household,
    "order {order.id} was printed with {name}, which is no longer in that edition. No slip mentions it",
  )
}

// Returns the slip for a printed order, and tells the author what a slip can't mend.
fn slip_for(order: Order, current: Book) -> Slip? {
  // The slip corrects the very book that the order printed.
  claim if succeeds {
    last folder.read_receipt(order.id) returned printed
      and book.digest_of(printed) == order.job.file
      and result == slip_wording.write(current.edition, changes.between(printed, current.edition))
  }

  printed = folder.read_receipt(order.id)
  if book.digest_of(printed) != order.job.file {
    fail Mistake {
      message: "receipts/{order.id}.json isn't the book that order {order.id} printed. "
        + "Has it been edited, or swapped with another?",
    }
  }

  for chapter in printed.chapters {
    if current.edition.number_of(chapter.id) is none { tell_of_dropped(order, "“{chapter.title}”") }
  }

  for photo in printed.photos {
    if current.edition.number_of_photo(photo.id) is none {
      tell_of_dropped(order, "the photograph {photo.id}")
    }
  }

  slip_wording.write(current.edition, changes.between(printed, current.edition))
}

spec fn is_printed_as_earlier(order: Order, books: [Book]) -> Bool {
  own = books.first_where(each_book => each_book.household.id == order.household) else return false
  order.status is :printing | :shipped | :delivered and order.job.file != own.digest
}

// The order isn't printed, or is its household's current book, or has been compared with that book.
spec fn is_seen_to(order: Order, books: [Book]) -> Bool {
  order.status is not :printing | :shipped | :delivered
    or (any own in books {
      own.household.id == order.household and own.digest == order.job.file
    })
    or slip_for(order, _) returned _
}

spec fn is_slip_file(file: (Text, Slip), order: Order, written: Slip?) -> Bool {
  file.0 == "{order.household}-{order.id}" and written == file.1
}

pub fn write_all() -> Ending {
  // No book that was printed as an earlier edition is passed over, and no slip is left unsaved.
  claim if succeeds {
    last book.make_all returned made
      and last printer.Printer.all_orders returned listed
      and every order in listed {
        if is_printed_as_earlier(order, made) { slip_for(order, _) called }
      }
  }

  // It only reports success if no printed book at all is left out.
  claim if succeeds and result is :done {
    last book.make_all returned made
      and last printer.Printer.all_orders returned listed
      and every order in listed { is_seen_to(order, made) }
  }

  claim if succeeds { folder.replace_slips returned _ }
  claim before folder.replace_slips(files, _) {
    every slip_for(order, _) returned written {
      written is none or any file in files { is_slip_file(file, order, written) }
    }
  }

  // It's the printer who says which file an order printed.
  claim before slip_for(order, _) {
    last printer.Printer.all_orders returned listed and listed.has(order)
  }

  // A slip is made from the book of the order's own household, and saved under that order's name.
  claim before slip_for(order, current) {
    current.household.id == order.household
      and any folder.read_memoir() returned source { current.is_from(source) }
  }

  claim before folder.replace_slips(files, _) {
    every file in files {
      any slip_for(order, _) returned written { is_slip_file(file, order, written) }
    }
  }

  source = folder.read_memoir()
  books = book.make_all(source)
  var slips = List<(Text, Slip)>(), summary = List<Text>(), ending = Ending.done
  orders = ordering.history(printer.connect(source.id))
  for index, order in orders {
    invariant every earlier in orders[..index] {
      if is_printed_as_earlier(earlier, books) { slip_for(earlier, _) called }
    }

    invariant if ending is :done {
      every earlier in orders[..index] { is_seen_to(earlier, books) }
    }

    if not order.status.is_printed { continue }
    current = books.first_where(each_book => each_book.household.id == order.household) else {
      announce(
        order.household,
        "can't write a slip: order {order.id} was printed, but {order.household} is no longer in "
          + "memoir.json. {advice_to_keep(plan.printed_copies(order.household, orders))}",
      )
      ending = :needs_author
      continue
    }

    if order.job.file == current.digest { continue }

    outcome = slip_for(order, current) catch Mistake(mistake) {
      announce(order.household, "can't write a slip: {mistake.message}")
      ending = :needs_author
      continue
    }

    (name, written) = (slip_name(order), outcome else continue)
    summary.push(
      "slips/{name}{written.format().ending}: print {plan.copies_text(order.job.copies)}"
    )
    slips.push((name, written))
  }

  folder.replace_slips(slips, orders.map(slip_name))
  for line in summary { Console.print(printf.replace_control_chars(line)) }
  if slips.is_empty() and ending is :done { Console.print("No printed book needs a slip.") }
  ending
}
