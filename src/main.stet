// memoir COMMAND
//
// Assembles an edition of a memoir for each household, and orders it from a printer.
import cli
import io
import system
import ./book
import ./deliveries
import ./folder
import ./memoir { Mistake }
import ./order_report
import ./ordering
import ./printer
import ./report { Ending, ending_after }
import ./slips
import ./warnings

// No other code uploads, orders or cancels a book, so the claims of `advance` cover them all.
claim never uses printer.Printer.upload except [ordering.Errand.advance]
claim never uses printer.Printer.draft except [ordering.Errand.advance]
claim never uses printer.Printer.confirm except [ordering.Errand.advance]
claim never uses printer.Printer.cancel except [ordering.Errand.advance]

// What's uploaded and ordered is the household's own book, from the memoir in the folder.
claim before printer.Printer.upload(_, uploaded) {
  any folder.read_memoir() returned source { uploaded.is_from(source) }
}

claim before printer.Printer.draft(_, household, job) {
  any folder.read_memoir() returned source { book.prints_own_book(job, household, source) }
}

claim before printer.Printer.confirm(_, order) {
  any folder.read_memoir() returned source {
    book.prints_own_book(order.job, order.household, source)
  }
}

// Prints a memoir for each household. Run it in the folder that has memoir.json.
data Options { command: Command }

type Command =
  | build                // write each household's edition to editions/, to proofread
  | order(OrderOptions)  // order the books, and replace any orders that revisions affect
  | deliveries           // list each household's orders, and how far they've got
  | slips                // write correction slips to slips/, for books that are already printed

data OrderOptions is cli.Cli {
  wait: Duration = 30m,  // how long to wait for the printer's checks and cancellations
  dry_run: Bool,         // only say what would be canceled and ordered
}

Options is cli.Cli { command as "COMMAND" }

fn build() -> Ending {
  claim before folder.replace_editions(saved) {
    any folder.read_memoir() returned source {
      every own in saved { own.is_from(source) }
    }
  }

  source = folder.read_memoir()
  warnings.warn_about(source)
  books = book.make_all(source)
  folder.replace_editions(books)
  for each_book in books {
    var counts = each_book.edition.chapters.size.with_noun("chapter", "chapters")
    photos = each_book.edition.photos.size
    if photos > 0 {
      counts.add(", {photos.with_noun("photograph", "photographs")}")
    }

    if each_book.edition.title_photo is not none { counts.add(", with a title picture") }

    Console.print("editions/{each_book.household.id}.html: {counts}")
  }

  :done
}

fn order_books(options: OrderOptions) -> Ending {
  claim if options.dry_run {
    printer.Printer.confirm never called
      and printer.Printer.cancel never called
      and printer.Printer.upload never called
      and printer.Printer.draft never called
  }

  // It only reports success if every household has its copies.
  claim if succeeds and result is :done and not options.dry_run {
    last ordering.run returned errands
      and every errand in errands { order_report.is_served(errand) }
  }

  source = folder.read_memoir()
  warnings.warn_about(source)
  service = printer.connect(source.id)
  if options.dry_run {
    ordering.preview(service, source)
    return :done
  }

  errands = ordering.run(service, source, options.wait)
  errands.map(errand => order_report.conclude(errand)).max_by(ending => Int(ending)) else :done
}

fn list_deliveries() -> Ending {
  source = folder.read_memoir()
  books = book.make_all(source)
  Console.print(deliveries.listing(books, ordering.history(printer.connect(source.id))))
  :done
}

fn run(command: Command) -> Ending {
  // No command takes a list that lacks an earlier order for the whole story.
  claim if succeeds and command is not :build { ordering.has_listed_every_receipt() }
  claim before folder.replace_slips(_, _) { ordering.has_listed_every_receipt() }

  match command {
    :build => build()
    :order(options) => order_books(options)
    :deliveries => list_deliveries()
    :slips => slips.write_all()
  }
}

fn stop(ending: Ending, message: Str) -> u8 {
  io.report(ending.exit_code, "memoir: {system.unquoted_line(message)}")
}

// A book with a chapter that has just been withheld may still be queued for the press.
fn remind_of_placed_orders() {
  Log.line(
    "Any orders already placed may still be printed as they are. Run `memoir order` again once the memoir is ready."
  )
}

fn main() -> u8 {
  options = cli.read<Options>("memoir") catch e { return cli.report(e) }
  ending = run(options.command) catch e {
    exit_code = match e {
      Mistake(mistake) => stop(:needs_author, mistake.message)
      printer.BadSetting(setting) => stop(:bad_setting, setting.message)
      printer.Trouble(trouble) => stop(ending_after(trouble), trouble.message)
      ordering.RevisedMeanwhile(_) =>
        stop(:unfinished, "the memoir was edited during the run, so run this again")
      io.Error(failure) => stop(:unfinished, failure.unquoted())
    }

    is_ordering = options.command is :order(order) and not order.dry_run
    if is_ordering and e is Mistake(_) | ordering.RevisedMeanwhile(_) { remind_of_placed_orders() }
    return exit_code
  }

  ending.exit_code
}
