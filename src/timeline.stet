// Checks a case's history, and sorts it into the claim's weeks.
import time { Date }
import ./history { Case, Earning, Mistake, WeeklyClaim }
import ./ledger { Facts, Filing }
import ./money { Money, Usd, most_money }
import ./severance { Severance }
import ./terms { Award }

pub type Timeline {
  award: Award,
  pub readonly claim_ends: Date,
  filings: Map<Int, Filing>,
  earnings: Map<Int, Money>,
  severance: List<Severance>,
}

// Whether these are the facts that a case gives for a week.
pub spec fn are_facts_of(case: Case, week: Int, facts: Facts) -> Bool {
  facts.ending.day_number() == case.award.end_of(week)
    and is_filing_of(case.award, case.claims, week, facts.filing)
    and facts.earnings.units == cents_earned_in(case.award, case.earnings, week)
    and facts.severance.units == cents_of_severance_in(case.award, case.severance, week)
}

spec fn is_filing_of(award: Award, claims: [WeeklyClaim], week: Int, filing: Filing) -> Bool {
  (filing is :unclaimed)
      == (every filed in claims { filed.week_ending.day_number() != award.end_of(week) })
    and every filed in claims {
      if filed.week_ending.day_number() == award.end_of(week) {
        filed.available == (filing is :claimed)
      }
    }
}

spec fn cents_earned_in(award: Award, earnings: [Earning], week: Int) -> Int {
  earnings.sum(earning => if award.is_in_week(earning.date, week) {
    earning.amount.units
  } else {
    0
  })
}

spec fn cents_of_severance_in(award: Award, payments: [Severance], week: Int) -> Int {
  payments.sum(payment => {
    weeks_before = week - award.week_of(payment.from)
    payment.cents_used(weeks_before + 1) - payment.cents_used(weeks_before)
  })
}

// Whether a case's dates fit the calendar, and its amounts can be added up.
pub spec fn has_sound_history(case: Case) -> Bool {
  last_day_of_9999 = 2_932_896
  case.award.starts <= case.as_of
    and case.award.end_of(case.rules.benefit_year_weeks) <= last_day_of_9999
    and case.earnings.sum(earning => earning.amount.units) <= most_money.units
    and case.severance.sum(payment => payment.total.units) <= most_money.units
    and are_sound_claims(case, case.claims)
    and every earning in case.earnings { earning.date <= case.as_of }
}

spec fn are_sound_claims(case: Case, claims: [WeeklyClaim]) -> Bool {
  every at, filed in claims {
    case.award.starts <= filed.week_ending <= case.as_of
      and (filed.week_ending.day_number() - case.award.end_of(0)) % 7 == 0
      and every earlier in claims[..at] { earlier.week_ending != filed.week_ending }
  }
}

pub spec fn Timeline.is_of(self, case: Case) -> Bool {
  @award == case.award
    and @severance == case.severance
    and (every week: Int {
      is_filing_of(@award, case.claims, week, @filings.get(week) else :unclaimed)
    })
    and (every week: Int {
      (@earnings.get(week) else 0).units == cents_earned_in(@award, case.earnings, week)
    })
}

pub fn Timeline.new(case: Case) -> Timeline {
  claim succeeds == has_sound_history(case)
  claim if succeeds { result.is_of(case) }
  claim if succeeds {
    result.claim_ends.day_number() == case.award.end_of(case.rules.benefit_year_weeks)
  }

  if case.as_of < case.award.starts { fail Mistake.as_of_before_award }
  claim_ends = case.award.last_day_of(case.rules.benefit_year_weeks) else fail Mistake.year_too_long
  check_sum_fits(case.earnings.map(earning => earning.amount), :earnings_too_large)
  check_sum_fits(case.severance.map(payment => payment.total), :severance_too_large)
  Timeline {
    award: case.award,
    claim_ends,
    filings: filings_by_week(case),
    earnings: earnings_by_week(case),
    severance: case.severance,
  }
}

// The week has to end by `as_of` or within the benefit year.
pub fn Timeline.facts(self, week: Int) -> Facts {
  claim every case: Case {
    if @is_of(case) { are_facts_of(case, week, result) }
  }

  Facts {
    ending: @award.last_day_of(week) else panic("the week ends by a date that the case has"),
    filing: @filings.get(week) else :unclaimed,
    earnings: @earnings.get(week) else 0,
    severance: @severance.sum(payment => payment.share(week - @award.week_of(payment.from))),
  }
}

fn filings_by_week(case: Case) -> Map<Int, Filing> {
  claim succeeds == are_sound_claims(case, case.claims)
  claim if succeeds {
    every week: Int {
      is_filing_of(case.award, case.claims, week, result.get(week) else :unclaimed)
    }
  }

  var filings = Map<Int, Filing>()
  for at, filed in case.claims {
    invariant are_sound_claims(case, case.claims[..at])
    invariant every _, filing in filings { filing is not :unclaimed }
    invariant every other: Int {
      is_filing_of(case.award, case.claims[..at], other, filings.get(other) else :unclaimed)
    }

    date = filed.week_ending
    case.check_has_happened(date)
    week = case.award.week_of(date)
    if week < 1 { fail Mistake.claim_before_award(date) }
    if case.award.last_day_of(week) != date { fail Mistake.not_a_week_end(date) }
    if filings.has(week) { fail Mistake.claimed_twice(date) }
    filings[week] = if filed.available { :claimed } else { :claimed_unavailable }
  }

  filings
}

fn earnings_by_week(case: Case) -> Map<Int, Money> {
  claim succeeds == every earning in case.earnings { earning.date <= case.as_of }
  claim if succeeds {
    every week: Int {
      (result.get(week) else 0).units == cents_earned_in(case.award, case.earnings, week)
    }
  }

  var totals = Map<Int, Money>()
  for at, earning in case.earnings {
    invariant every week: Int {
      (totals.get(week) else 0).units == cents_earned_in(case.award, case.earnings[..at], week)
    }

    case.check_has_happened(earning.date)
    totals.get_or_insert(case.award.week_of(earning.date), 0) += earning.amount
  }

  totals
}

// If all the amounts can be added up, so can any part of them.
fn check_sum_fits(amounts: [Money], take mistake: Mistake) {
  claim succeeds == (amounts.sum(amount => amount.units) <= most_money.units)

  var sum: Usd = 0
  for amount in amounts { sum = sum.checked_add(amount) else fail mistake }
}
