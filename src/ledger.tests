import ./samples { usual_award, usual_rules, week_ending }

// Adds a week, and returns its outcome and what it paid.
fn Ledger.file(edit self, filing: Filing = :claimed, earnings: Money = 0) -> (Outcome, Money) {
  @add_week(Facts { ending: week_ending(@next_week()), filing, earnings })
  week = @weeks[@weeks.size - 1]
  (week.outcome, week.paid)
}

test "only a week that would have been paid serves as the waiting week" {
  var ledger = Ledger(usual_rules(), usual_award())
  expect ledger.file(:unclaimed) == (:unpayable(:unclaimed), 0)
  expect ledger.file(:claimed_unavailable) == (:unpayable(:unavailable), 0)
  expect ledger.file(earnings: 450) == (:unpayable(:other_income), 0)
  expect ledger.file(earnings: 449.99) == (:waiting_week, 0)
  expect ledger.balance == 10_400
  expect ledger.file() == (:paid, 400)
}

test "a partly paid week uses only what it pays, and the last payment is what's left" {
  rules = Rules { ..usual_rules(), waiting_weeks: 0 }
  var ledger = Ledger(rules, Award { ..usual_award(), total: 800 })
  expect ledger.file(earnings: 170.25) == (:paid, 279.75)
  expect ledger.balance == 520.25
  expect ledger.file() == (:paid, 400)
  expect ledger.file() == (:paid, 120.25)
  expect ledger.file() == (:unpayable(:award_used_up), 0)
}

test "the year's last week is paid, and the one after it isn't" {
  var ledger = Ledger(Rules { ..usual_rules(), benefit_year_weeks: 2 }, usual_award())
  expect ledger.file() == (:waiting_week, 0)
  expect ledger.file() == (:paid, 400)
  expect ledger.file() == (:unpayable(:claim_ended), 0)
}

test "an award of nothing serves no waiting week" {
  var ledger = Ledger(usual_rules(), Award { ..usual_award(), total: 0 })
  expect ledger.file() == (:unpayable(:award_used_up), 0)
}
