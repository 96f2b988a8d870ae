// memoir COMMAND
//
// Assembles an edition of a memoir for each household, and orders it from a printer.
import cli
import io
import system
import ./book
import ./deliveries
import ./folder
import ./memoir { Mistake }
import ./printer

// Prints a memoir for each household. Run it in the folder that has memoir.json.
data Options { command: Command }

type Command =
  | build       // write each household's edition to editions/, to proofread
  | deliveries  // list each household's orders, and how far they've got

Options is cli.Cli { command as "COMMAND" }

// How a run ended.
table Ending   | exit_code: u8 {
  done         | 0
  unfinished   | 3
  needs_author | 1
  bad_setting  | 2
}

fn ending_after(trouble: printer.Trouble) -> Ending {
  if trouble.is_refusal { :needs_author } else { :unfinished }
}

fn build() -> Ending {
  books = book.make_all(folder.read_memoir())
  folder.replace_editions(books.map(each_book => (each_book.household.id, each_book.html)))
  for each_book in books {
    chapters = each_book.edition.chapters.size.with_noun("chapter", "chapters")
    Console.print("editions/{each_book.household.id}.html: {chapters}")
  }

  :done
}

fn list_deliveries() -> Ending {
  source = folder.read_memoir()
  books = book.make_all(source)
  Console.print(deliveries.listing(books, printer.connect(source.id).all_orders()))
  :done
}

fn run(command: Command) -> Ending {
  match command {
    :build => build()
    :deliveries => list_deliveries()
  }
}

fn stop(ending: Ending, message: Str) -> u8 {
  io.report(ending.exit_code, "memoir: {system.unquoted_line(message)}")
}

fn main() -> u8 {
  options = cli.read<Options>("memoir") catch e { return cli.report(e) }
  ending = run(options.command) catch e {
    return match e {
      Mistake(mistake) => stop(:needs_author, mistake.message)
      printer.BadSetting(setting) => stop(:bad_setting, setting.message)
      printer.Trouble(trouble) => stop(ending_after(trouble), trouble.message)
      io.Error(failure) => stop(:unfinished, failure.unquoted())
    }
  }

  ending.exit_code
}
