// Rentals that are paid by the day.
part of rental

// The rules, as the claims state them. They call none of the code below.
spec fn Rental.dates_used(self, scenes: [Scene], day: Date) -> Set<Date> {
  filming = @serves.flat_map(at => if at < scenes.size { scenes[at].filming[..] } else { [] })
  Set.of(filming.map(each => each.date).filter(date => date <= day))
}

// Returns on how many dates a scene that it serves was filmed, reshoots included.
pub fn Rental.days_used(self, scenes: [Scene], day: Date) -> Size {
  claim result == @dates_used(scenes, day).size

  var dates = Set<Date>()
  for at in @serves {
    for each in scenes[at].filming {
      if each.date <= day { dates.add(each.date) }
    }
  }

  dates.size
}
