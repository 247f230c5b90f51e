import ./production { Production }
import ./samples { march, postponed_storm, short_film }

fn headlines(production: Production, day: Int) -> List<Text> {
  made = report.of(production, march(day))
  [schedule(made).headline, spending(made).headline, final_cost(made).headline]
}

test "a production that looks cheap is shown to be both behind and overspending" {
  expect headlines(postponed_storm(), 2)
    == ["0.8 shooting days behind", "$300 over budget", "$8,300 to $9,125"]

  made = report.of(postponed_storm(), march(2))
  expect subtitle(made) == "As of Tue 2 Mar 2027 · shooting day 2 of 4 · 2 of 4 pages filmed"
  expect schedule(made).detail == "$4,000 of the work that's due isn't filmed"
  expect spending(made).detail == "$2,300 used, for work worth $2,000"
  expect against_plan(made)
    == "Real cost is $3,200 below the plan only because filming is behind. It isn't a saving."
}

test "behind without overspending, and overspending without being behind" {
  expect headlines(short_film("2027-03-01,1,1,", "A,2027-03-01,,1,1000"), 2)
    == ["1 shooting day behind", "On budget", "$8,000 to $10,000"]

  overspent = short_film("2027-03-01,1,1,", "A,2027-03-01,,1,1100.01")
  expect headlines(overspent, 1) == ["On schedule", "$100.01 over budget", "$8,101 to $8,801"]
  expect against_plan(report.of(overspent, march(1))) is none
}

test "a production that looks dear may only be early" {
  early = short_film("2027-03-01,1,1,\n2027-03-01,2,1,", "A,2027-03-01,,2,5400")
  expect headlines(early, 1) == ["1 shooting day ahead", "$600 under budget", "$7,200 to $7,400"]
  expect against_plan(report.of(early, march(1)))
    == "Real cost is $4,400 above the plan only because work was filmed or committed early."
}

test "the invoice for a part-filmed scene's order isn't overspending" {
  invoices = "A,2027-03-01,,1,1000\n{each("", "B,2027-03-02,P,,5000")}"
  film = short_film("2027-03-01,1,1,\n2027-03-02,2,1/8,", invoices, orders: "P,2027-02-20,2,5000")
  expect headlines(film, 2) == ["0.9 shooting days behind", "On budget", "$8,000 to $9,800"]
}

test "before the shoot and after the wrap, the final cost is one exact figure" {
  expect headlines(short_film("", ""), 0) == ["On schedule", "On budget", "$8,000"]

  filmed = [1, 2, 3, 4].map(scene => "2027-03-05,{scene},1,").join("\n")
  expect headlines(short_film(filmed, "A,2027-03-09,,2,8200.50"), 20)
    == ["1 shooting day behind", "$200.50 over budget", "$8,200.50"]
}

const understated =
  "orders and invoices for less than half of the work done, " + "so costs may be understated."

test "a scene that's underbilled comes with a warning" {
  film = short_film("2027-03-01,1,1,", "A,2027-03-02,,1,1000")
  expect cautions(report.of(film, march(1))) == ["1 filmed scene has {understated}"]
  expect not cautions(report.of(film, march(2))).join(" ").contains("understated")
}

test "a rental that's in use but isn't billed yet comes with a warning too" {
  film = short_film("2027-03-01,1,1,", "A,2027-03-01,,1,1000", rentals: "Boat,8000,1;2")
  expect headlines(film, 1) == ["On schedule", "$4,000 under budget", "$3,200 to $12,000"]
  expect cautions(report.of(film, march(1))) == ["1 rental has {understated}"]

  both = short_film("2027-03-01,1,1,", "", rentals: "Boat,8000,1;2")
  expect cautions(report.of(both, march(1)))[0].starts_with("1 filmed scene and 1 rental have")
}
