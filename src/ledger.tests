import ./samples { usual_award, usual_rules, week_ending }
import ./terms { EndsWith }

// Adds a week, and returns its outcome and what it paid.
fn Ledger.file(edit self, filing: Filing = :claimed, earnings: Money = 0) -> (Outcome, Money) {
  @add_week(Facts { ending: week_ending(@next_week()), filing, earnings })
  week = @weeks[@weeks.size - 1]
  (week.outcome, week.paid)
}

test "only a week that would have been paid serves as the waiting week" {
  var ledger = Ledger(usual_rules(), usual_award())
  expect ledger.file(:unclaimed) == (:unpayable(:unclaimed), 0)
  expect ledger.file(:claimed_unavailable) == (:unpayable(:unavailable), 0)
  expect ledger.file(earnings: 450) == (:unpayable(:other_income), 0)
  expect ledger.file(earnings: 449.99) == (:waiting_week, 0)
  expect ledger.balance == 10_400
  expect ledger.file() == (:paid, 400)
}

test "a partly paid week uses only what it pays, and the last payment is what's left" {
  rules = Rules { ..usual_rules(), waiting_weeks: 0 }
  var ledger = Ledger(rules, Award { ..usual_award(), total: 800 })
  expect ledger.file(earnings: 170.25) == (:paid, 279.75)
  expect ledger.balance == 520.25
  expect ledger.file() == (:paid, 400)
  expect ledger.file() == (:paid, 120.25)
  expect ledger.file() == (:unpayable(:award_used_up), 0)
}

test "the year's last week is paid, and the one after it isn't" {
  var ledger = Ledger(Rules { ..usual_rules(), benefit_year_weeks: 2 }, usual_award())
  expect ledger.file() == (:waiting_week, 0)
  expect ledger.file() == (:paid, 400)
  expect ledger.file() == (:unpayable(:claim_ended), 0)
}

test "an award of nothing serves no waiting week" {
  var ledger = Ledger(usual_rules(), Award { ..usual_award(), total: 0 })
  expect ledger.file() == (:unpayable(:award_used_up), 0)
}

fn penalty(weeks: Count, earnings: Money, ends_with: EndsWith = :both) -> Penalty {
  Penalty { id: "a", rule: "a", from: week_ending(1), first_week: 1, weeks, earnings, ends_with }
}

fn ledger_under(penalties: [Penalty]) -> Ledger { Ledger(usual_rules(), usual_award(), penalties) }

test "only a week that would have been paid serves a penalty, and the waiting week comes after" {
  var ledger = ledger_under([penalty(2, 0)])
  expect ledger.file() == (:penalty_week(0), 0)
  expect ledger.file(:unclaimed) == (:unpayable(:unclaimed), 0)
  expect ledger.file(earnings: 450) == (:unpayable(:other_income), 0)
  expect ledger.file(earnings: 449.99) == (:penalty_week(0), 0)
  expect ledger.file() == (:waiting_week, 0)
  expect ledger.balance == 10_400
}

test "new earnings end a penalty from the next week, and needn't be in a claimed week" {
  var ledger = ledger_under([penalty(0, 1000)])
  expect ledger.file(earnings: 5000) == (:unpayable(:disqualified), 0)
  expect ledger.file(:unclaimed, 999.99) == (:unpayable(:disqualified), 0)
  expect ledger.file() == (:unpayable(:disqualified), 0)
  expect ledger.file(earnings: 0.01) == (:unpayable(:disqualified), 0)
  expect ledger.file() == (:waiting_week, 0)
}

test "a penalty that ends with either is over once it's served, or once enough is earned" {
  var ledger = ledger_under([penalty(3, 100, :either)])
  expect ledger.file() == (:penalty_week(0), 0)
  if each(true, false) {
    expect ledger.file(earnings: 100) == (:penalty_week(0), 0)
  } else {
    for _ in 0..2 { expect ledger.file() == (:penalty_week(0), 0) }
  }

  expect ledger.file() == (:waiting_week, 0)
}

test "no penalty's weeks are served until the required earnings are made, and then one at a time" {
  var ledger = ledger_under([penalty(1, 0), penalty(1, 100)])
  expect ledger.file() == (:unpayable(:disqualified), 0)
  expect ledger.file(earnings: 100) == (:unpayable(:disqualified), 0)
  expect ledger.file() == (:penalty_week(0), 0)
  expect ledger.file() == (:penalty_week(1), 0)
  expect ledger.file() == (:waiting_week, 0)
}

test "a penalty applies from its first week until the week in which it's lifted" {
  var ledger = ledger_under([Penalty { ..penalty(0, 1000), first_week: 2, lifted_in_week: 3 }])
  expect ledger.file() == (:waiting_week, 0)
  expect ledger.file() == (:unpayable(:disqualified), 0)
  expect ledger.file() == (:paid, 400)
}
