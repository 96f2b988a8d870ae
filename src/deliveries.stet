// The table of what each household is getting.
import printf
import unicode
import ./book { Book }
import ./plan { Order }

fn order_row(order: Order, books: [Book]) -> List<Text> {
  is_current = books.any(
    each_book => each_book.household.id == order.household and each_book.digest == order.job.file
  )
  cells: List<Text> = [
    order.household,
    "{order.job.copies}",
    order.status.name,
    if is_current { "current" } else { "earlier" },
    order.id,
    order.job.address.join(", "),
    order.tracking else "",
  ]
  cells.map(cell => printf.replace_control_chars(cell))
}

// Has a row for each order that isn't canceled, and one for any copies that a household still
// lacks.
pub fn listing(books: [Book], orders: [Order]) -> Text {
  standing = orders.filter(order => order.status is not :canceled)
  var rows = standing.map(order => order_row(order, books))
  for each_book in books {
    household = each_book.household
    missing = household.copies - standing
      .filter(order => order.household == household.id)
      .sum(order => Int(order.job.copies))
    if missing > 0 { rows.push([household.id, "{missing}", "not ordered"]) }
  }

  rows.sort_by(row => row[0])
  rows.insert(0, ["Household", "Copies", "Status", "Edition", "Order", "Address", "Tracking"])
  unicode.format_table(rows, [:left, :right]).trim_end()
}
