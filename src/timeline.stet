// Checks a case's history, and sorts it into the claim's weeks.
import time { Date }
import ./history { Case, Mistake }
import ./ledger { Facts, Filing }
import ./money { Money, Usd }
import ./severance { Severance }
import ./terms { Award }

pub type Timeline {
  award: Award,
  pub readonly claim_ends: Date,
  filings: Map<Int, Filing>,
  earnings: Map<Int, Money>,
  severance: List<Severance>,
}

pub fn Timeline.new(case: Case) -> Timeline {
  if case.as_of < case.award.starts { fail Mistake.as_of_before_award }
  claim_ends = case.award.last_day_of(case.rules.benefit_year_weeks) else fail Mistake.year_too_long
  check_sum_fits(case.earnings.map(earning => earning.amount), :earnings_too_large)
  check_sum_fits(case.severance.map(payment => payment.total), :severance_too_large)
  Timeline {
    award: case.award,
    claim_ends,
    filings: filings_by_week(case),
    earnings: earnings_by_week(case),
    severance: case.severance,
  }
}

// The week has to end by `as_of` or within the benefit year.
pub fn Timeline.facts(self, week: Int) -> Facts {
  Facts {
    ending: @award.last_day_of(week) else panic("the week ends by a date that the case has"),
    filing: @filings.get(week) else :unclaimed,
    earnings: @earnings.get(week) else 0,
    severance: @severance.sum(payment => payment.share(week - @award.week_of(payment.from))),
  }
}

fn filings_by_week(case: Case) -> Map<Int, Filing> {
  var filings = Map<Int, Filing>()
  for filed in case.claims {
    date = filed.week_ending
    case.check_has_happened(date)
    week = case.award.week_of(date)
    if week < 1 { fail Mistake.claim_before_award(date) }
    if case.award.last_day_of(week) != date { fail Mistake.not_a_week_end(date) }
    if filings.has(week) { fail Mistake.claimed_twice(date) }
    filings[week] = if filed.available { :claimed } else { :claimed_unavailable }
  }

  filings
}

fn earnings_by_week(case: Case) -> Map<Int, Money> {
  var totals = Map<Int, Money>()
  for earning in case.earnings {
    case.check_has_happened(earning.date)
    totals.get_or_insert(case.award.week_of(earning.date), 0) += earning.amount
  }

  totals
}

// If all the amounts can be added up, so can any part of them.
fn check_sum_fits(amounts: [Money], take mistake: Mistake) {
  var sum: Usd = 0
  for amount in amounts { sum = sum.checked_add(amount) else fail mistake }
}
