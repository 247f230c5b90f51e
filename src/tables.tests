import ./books
import ./model { Day, World }
import ./samples { march, short_film }

test "the table of rentals matches the model" (world: World, today: Day) {
  expect by_rental(books.read(world.files()).production, march(today)).lines()[1..]
    == [world.rental_row(0, today), world.rental_row(1, today)]
}

test "with no rentals, their table is just its heading" {
  expect by_rental(short_film("", ""), march(1))
    == "\u{feff}rental,budget,days,days_used,days_billed,"
      + "earned,invoiced,on_order,accrued,committed_ahead,overspend\n"
}

test "a rental's name stays in its cell, and can't run as a formula" {
  (name, cell) = each(
    ("=1+1", "'=1+1"),
    ("Van;=1+1", "Van;'=1+1"),
    ("Van, large", "Van, large"),
    ("Van\n6\" lens", "Van\n6\" lens"),
  )

  film = short_film("", "", rentals: "\"{name.replace("\"", "\"\"")}\",5,1")
  expect csv.rows(by_rental(film, march(1)), ',')[1][..2] == [cell, "5.00"]
}
