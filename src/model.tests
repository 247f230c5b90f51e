// Generated productions, and a slow model of SPEC.md and NOTES.md to compare reports with. The
// model works in cents and days of March, and calls none of the program's code.
import ./books
import ./report { Report }
import ./samples { march }

pub type Day = Int where 1 <= it <= 9
pub type Cents = Int where 0 <= it <= 100_000
pub type Length = Int where 1 <= it <= 12
pub type Which = Int where 0 <= it <= 2

// A scene is scheduled in two parts. Bit n of a rental's `scenes` says that it serves scene n.
pub data SceneRow { budget: Cents, first: (Day, Length), second: (Day, Length) }
pub data RentalRow { budget: Cents, scenes: SceneBits }
pub type SceneBits = Int where 1 <= it <= 7
pub data OrderRow { day: Day, amount: Cents, account: Account, days_open: Length? }
pub type Account = Int where 0 <= it <= 4  // The three scenes, and then the two rentals.

pub type Entry =
  | filmed(Day, Which, Length)
  | reshot(Day, Which, Length)
  | billed(Day, Account, Cents)
  | settled(Day, Which, Cents)
  | credited(Day, Which, Cents)

pub data World {
  scenes: [SceneRow; 3],
  rentals: [RentalRow; 2],
  orders: [OrderRow; 3],
  entries: List<Entry>,
}

fn SceneRow.length(self) -> Int { @first.1 + @second.1 }
fn RentalRow.served(self) -> List<Int> { [0, 1, 2].filter(at => ((@scenes >> at) & 1) == 1) }
fn dollars(cents: Int) -> Text { "{cents / 100}.{(cents % 100).zero_pad(2)}" }

fn World.files(self) -> books.Files {
  var files = books.Files {
    scenes: "scene,pages,budget\n",
    schedule: "date,scene,pages\n",
    filmed: "date,scene,pages,reshoot\n",
    rentals: "rental,budget,scenes\n",
    orders: "order,date,for,amount,closed\n",
    invoices: "invoice,date,order,for,amount\n",
  }

  for at, scene in @scenes {
    files.scenes += "{at},{scene.length()}/8,{dollars(scene.budget)}\n"
    for (day, length) in [scene.first, scene.second] {
      files.schedule += "{march(day)},{at},{length}/8\n"
    }
  }

  for at, rental in @rentals {
    served = rental.served().map(scene => "{scene}").join(";")
    files.rentals += "{at + 3},{dollars(rental.budget)},{served}\n"
  }

  for at, order in @orders {
    closed = if order.days_open is some(days) { march(order.day + days).text() } else { "" }
    files.orders += "P{at},{march(order.day)},{order.account},{dollars(order.amount)},{closed}\n"
  }

  for at, entry in @entries {
    match entry {
      :filmed(day, scene, length) => files.filmed += "{march(day)},{scene},{length}/8,\n"
      :reshot(day, scene, length) => files.filmed += "{march(day)},{scene},{length}/8,yes\n"
      :billed(day, account, cents) =>
        files.invoices += "{at},{march(day)},,{account},{dollars(cents)}\n"
      :settled(day, order, cents) =>
        files.invoices += "{at},{march(day)},P{order},,{dollars(cents)}\n"
      :credited(day, order, cents) =>
        files.invoices += "{at},{march(day)},P{order},,-{dollars(cents)}\n"
    }
  }

  files
}

// Returns the scene's own budget and its shares. Spare cents go one at a time to whoever is owed
// most.
pub fn World.budget_parts(self, scene: Int) -> List<Int> {
  var parts: List<Int> = [@scenes[scene].budget]
  for rental in @rentals {
    served = rental.served()
    whole = served.sum(at => @scenes[at].length())
    var shares = List.filled(3, 0)
    for at in served { shares[at] = rental.budget * @scenes[at].length() / whole }
    while shares.sum() < rental.budget {
      neediest = served.min_by(at => shares[at] * whole - rental.budget * @scenes[at].length())
      shares[neediest else panic("a rental serves a scene")] += 1
    }

    parts.push(shares[scene])
  }

  parts
}

fn World.worth(self, scene: Int, eighths: Int) -> Int {
  length = @scenes[scene].length()
  @budget_parts(scene).sum(part => if eighths >= length { part } else { part * eighths / length })
}

// Returns what's planned, what's earned and the real cost.
pub fn World.totals(self, today: Int) -> (Int, Int, Int) {
  var filmed = [0, 0, 0], cost = 0, balances = @orders.map(order => Int(order.amount))
  for entry in @entries {
    match entry {
      :filmed(day, scene, length) if day <= today => filmed[scene] += length
      :billed(day, _, cents) if day <= today => cost += cents
      :settled(day, order, cents) if day <= today => {
        cost += cents
        balances[order] -= cents
      }
      :credited(day, order, cents) if day <= today => {
        cost -= cents
        balances[order] += cents
      }
      else => {}
    }
  }

  for at, order in @orders {
    is_open = order.day <= today < order.day + (order.days_open else 99)
    if is_open and balances[at] > 0 { cost += balances[at] }
  }

  due = @scenes.map(
    scene => [scene.first, scene.second].filter(slot => slot.0 <= today).sum(slot => Int(slot.1))
  )
  ([0, 1, 2].sum(at => @worth(at, due[at])), [0, 1, 2].sum(at => @worth(at, filmed[at])), cost)
}

pub fn World.report(self, today: Int) -> Report { report.of(books.read(@files()), march(today)) }
