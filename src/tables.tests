import ./books
import ./model { Day, World }
import ./samples { march, short_film }

// Returns the rows below the heading, with | between their cells. The writer may quote any cell.
fn rental_rows(production: Production, today: Int) -> List<Text> {
  csv.rows(by_rental(production, march(today)), ',')[1..].map(row => row.join("|"))
}

test "the table of rentals matches the model" (world: World, today: Day) {
  expect rental_rows(books.read(world.files()).production, today)
    == [world.rental_row(0, today), world.rental_row(1, today)]
}

test "with no rentals, their table is just its heading" {
  expect by_rental(short_film("", ""), march(1))
    == "\u{feff}rental,budget,days,days_used,days_billed,"
      + "earned,invoiced,on_order,accrued,committed_ahead,overspend\n"
}

test "a rental's name may have a comma, and can't run as a formula" {
  rows = rental_rows(short_film("", "", rentals: "=1+1,5,1\n\"Van, large\",5,1"), 1)
  expect rows.map(row => row.cut('|').0) == ["'=1+1", "Van, large"]
}
