// The report's findings, in words.
import time { Date }
import zone
import ./money { Money }
import ./pace { Days }
import ./pages
import ./report { Report }

pub type Tone = good | bad | neutral

pub data Finding { topic: Text, headline: Text, detail: Text, tone: Tone }

pub fn long_date(date: Date) -> Text { zone.format("%a %-d %b %Y", date.start_of_day()) }
pub fn short_date(date: Date) -> Text { zone.format("%-d %b", date.start_of_day()) }

pub fn shooting_days(days: Days) -> Text {
  if days == 1 { "1 shooting day" } else { "{days.text().without_trailing_zeros()} shooting days" }
}

pub fn subtitle(report: Report) -> Text {
  filmed = pages.show(report.scenes.sum(scene => scene.pages_filmed))
  all_pages = pages.show(report.scenes.sum(scene => scene.pages_to_film))
  pace = report.pace
  stage = if pace.is_wrapped {
    "wrapped {short_date(pace.wrap)}"
  } else if pace.elapsed == 0 {
    "before the shoot"
  } else {
    "shooting day {pace.elapsed} of {pace.scheduled}"
  }

  status = "As of {long_date(report.as_of)} · {stage} · {filmed} of {all_pages} pages filmed"
  if omissions(report) is some(words) { "{status} · {words}" } else { status }
}

// Says why the budget is less than the files add up to.
fn omissions(report: Report) -> Text? {
  omitted = report.omitted
  if omitted.scenes == 0 { return none }
  scenes = omitted.scenes.with_noun("scene", "scenes")
  words = "{scenes} omitted, taking {report.show(omitted.own_budgets)} off the budget"
  if omitted.rental_budgets == 0 { return words }
  "{words}, plus {report.show(omitted.rental_budgets)} for rentals with no scene left"
}

pub fn schedule(report: Report) -> Finding {
  (days, work) = (report.pace.days_behind(), report.now.behind())
  (headline, tone) = if days > 0 {
    ("{shooting_days(days)} behind", Tone.bad)
  } else if days < 0 {
    ("{shooting_days(-days)} ahead", Tone.good)
  } else {
    ("On schedule", Tone.good)
  }

  detail = if report.pace.is_wrapped {
    "Every page is filmed"
  } else if work > 0 {
    "{report.show(work)} of the work that's due isn't filmed"
  } else if work < 0 {
    "{report.show(-work)} more is filmed than was due"
  } else {
    "The work filmed is worth as much as the work due"
  }

  Finding { topic: "Schedule", headline, detail, tone }
}

pub fn spending(report: Report) -> Finding {
  now = report.now
  over = now.overspend()
  (headline, tone) = if over > 0 {
    ("{report.show(over)} over budget", Tone.bad)
  } else if over < 0 {
    ("{report.show(-over)} under budget", Tone.good)
  } else {
    ("On budget", Tone.good)
  }

  detail = "{report.show(now.cost - now.ahead)} used, for work worth {report.show(now.earned)}"
  Finding { topic: "Spending", headline, detail, tone }
}

pub fn final_cost(report: Report) -> Finding {
  (low, high) = (report.forecast.low(), report.forecast.high())
  budget = report.now.budget
  headline = if low == high {
    estimate(report, low)
  } else {
    "{estimate(report, low)} to {estimate(report, high)}"
  }

  tone: Tone = if low > budget { :bad } else if high <= budget { :good } else { :neutral }
  Finding { topic: "Final cost", headline, detail: "The budget is {report.show(budget)}", tone }
}

// A range is a guess, so its cents are noise. They're rounded up, to stay above what's been spent.
pub fn estimate(report: Report, amount: Money) -> Text {
  is_range = report.forecast.low() < report.forecast.high()
  report.show(if is_range { amount.round(0, :ceiling) else amount } else { amount })
}

// Returns a sentence for each way in which the figures could mislead.
pub fn cautions(report: Report) -> List<Text> {
  var sentences = List<Text>()
  if against_plan(report) is some(sentence) { sentences.push(sentence) }
  if underbilled_warning(report) is some(sentence) { sentences.push(sentence) }
  sentences
}

fn underbilled_warning(report: Report) -> Text? {
  (scenes, rentals) = (report.underbilled_scenes, report.underbilled_rentals)
  var subjects = List<Text>()
  if scenes > 0 {
    subjects.push(scenes.with_noun("filmed scene", "filmed scenes"))
  }

  if rentals > 0 { subjects.push(rentals.with_noun("rental", "rentals")) }

  if subjects.is_empty() { return none }
  verb = if scenes + rentals == 1 { "has" } else { "have" }
  "{subjects.join(" and ")} {verb} orders and invoices for less than half of the work done, "
    + "so costs may be understated."
}

// Explains the comparison that a reader makes first, of real cost with the plan, when it misleads.
fn against_plan(report: Report) -> Text? {
  now = report.now
  (below, saved) = (now.planned - now.cost, max(-now.overspend(), 0))
  if below > saved {
    gap = "Real cost is {report.show(below)} below the plan"
    if saved == 0 {
      return "{gap} only because filming is behind. It isn't a saving."
    }

    return "{gap}, but {report.show(below - saved)} of that is only because filming is behind. "
      + "That part isn't a saving."
  }

  if now.cost > now.planned and now.overspend() <= 0 {
    above = report.show(now.cost - now.planned)
    return "Real cost is {above} above the plan only because work was filmed or committed early."
  }

  none
}
