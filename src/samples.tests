// Helpers that the tests share.
import time { Date }
import ./books
import ./production { Production }

// Returns a day of March 2027, whose 1st is a Monday. Other numbers run into the nearby months.
pub fn march(day: Int) -> Date {
  Date { year: 2027, month: 3, day: 1 }.plus_days(day - 1) else panic("the tests stay near 2027")
}

// Four one-page scenes with budgets of 1,000, 5,000, 1,000 and 1,000, due on the 1st to the 4th.
// Each argument has rows of the file of that name.
pub fn short_film(filmed: Str, invoices: Str, orders: Str = "", rentals: Str = "") -> Production {
  books.read(books.Files {
    scenes: "scene,title,pages,budget\n1,Pier,1,1000\n2,Storm,1,5000\n3,Inn,1,1000\n4,Lane,1,1000",
    schedule: "date,scene\n2027-03-01,1\n2027-03-02,2\n2027-03-03,3\n2027-03-04,4",
    filmed: "date,scene,pages,reshoot\n{filmed}",
    rentals: "rental,budget,scenes\n{rentals}",
    orders: "order,date,for,amount\n{orders}",
    invoices: "invoice,date,order,for,amount\n{invoices}",
  }).production catch mistake {
    panic("{mistake.text()}")
  }
}

// On the 2nd, the inn was filmed in place of the storm, which has a deposit. The pier ran over.
pub fn postponed_storm() -> Production {
  short_film(
    "2027-03-01,1,1,\n2027-03-02,3,1,\n2027-03-02,1,1/8,yes",
    "A,2027-03-01,,1,1300\nB,2027-03-02,,3,1000\nC,2027-03-01,,2,500",
  )
}
