import ./books
import ./samples { books_of, march }

// Each scene has a page on each of two days, and may be omitted.
data Row { first: DueDay, second: DueDay, is_omitted: Bool }
type DueDay = Int where 1 <= it <= 20
type Later = Int where 1 <= it <= 4

// Returns the shooting days of six weeks. Scene 0 is never omitted, and is begun on `begun`.
fn shooting_days(rows: [Row], begun: DueDay) -> Set<Date> {
  var files = books_of(filmed: "{march(begun)},0,1,", columns: [:omitted, :slot_pages])
  for at, row in rows {
    files.scenes += "{at},2,100,{at > 0 and row.is_omitted}\n"
    files.schedule += "{march(row.first)},{at},1\n{march(row.second)},{at},1\n"
  }

  days = of(books.read(files).production, march(begun))
  Set.of(march(0).through(march(42)).filter(date => days.is_shooting_day(date)))
}

test "omitting a scene never turns a date into a shooting day, whichever others are omitted" (
  rows: [Row; 5],
  scene: Later,
  begun: DueDay,
) {
  var kept = copy rows, cut = copy rows
  kept[scene].is_omitted = false
  cut[scene].is_omitted = true
  expect shooting_days(kept, begun).has_all(shooting_days(cut, begun))
}
