import ./history { Disqualification, Earning, Lifting, Reversal, WeeklyClaim }
import ./ledger { Outcome }
import ./model { ModelWeek, model_weeks }
import ./money { Money, PositiveMoney, Usd }
import ./payment { Reductions }
import ./random_cases { batch, random_case }
import ./report { text_report }
import ./samples {
  claimed_through, day, disqualification, disqualify_by_new_rule, on_strike, week_ending,
}
import ./severance { Severance }
import ./terms { Count, PenaltyRule }

fn outcomes(case: Case) -> List<Outcome> { replay(case).ledger.weeks.map(week => week.outcome) }
fn payments(case: Case) -> List<Money> { replay(case).ledger.weeks.map(week => week.paid) }

test "the claim ends on the last day of its last week" {
  expect replay(claimed_through(1)).claim_ends == day("2027-01-02")
}

test "only weeks that have ended are replayed, whether or not they were claimed" {
  case = claimed_through(1)
  expect outcomes(Case { ..case, claims: [], as_of: day("2026-01-04") }) == []
  expect outcomes(Case { ..case, as_of: day("2026-01-16") }) == [:waiting_week]
  expect outcomes(Case { ..case, as_of: day("2026-01-17") })
    == [:waiting_week, :unpayable(:unclaimed)]
}

test "earnings from Sunday to Saturday are added up, in any order" {
  earnings: List<Earning> = [
    Earning { date: day("2026-01-17"), amount: 100 },
    Earning { date: day("2026-01-18"), amount: 60 },
    Earning { date: day("2026-01-03"), amount: 900 },
    Earning { date: day("2026-01-11"), amount: 25.50 },
  ]
  expect payments(Case { ..claimed_through(3), earnings }) == [0, 324.50, 390]
}

test "severance from before the claim delays the waiting week, and overlapping payments add up" {
  severance: List<Severance> = [
    Severance { from: day("2025-12-31"), total: 2800, per_week: 900 },
    Severance { from: day("2026-01-25"), total: 150, per_week: 100 },
    Severance { from: day("2026-01-31"), total: 20 },
  ]
  case = Case { ..claimed_through(6), severance }
  expect outcomes(case)[..3]
    == [:unpayable(:other_income), :unpayable(:other_income), :waiting_week]
  expect payments(case) == [0, 0, 0, 280, 350, 400]
}

test "a reversal pays the weeks that its penalty took" {
  var case = Case { ..claimed_through(5), decisions: [disqualification("a", "misconduct", 3)] }
  expect payments(case) == [0, 400, 0, 0, 400]
  case.decisions.push(:reversed(Reversal { id: "a" }))
  expect payments(case) == [0, 400, 400, 400, 400]
}

test "only a lifting or a reversal ends a penalty that lasts until it's lifted" {
  var case = on_strike()
  expect outcomes(case) == List.filled(3, Outcome.unpayable(:disqualified))
  expect payments(on_strike("2026-01-18")) == [0, 0, 400]
  case.decisions.push(:reversed(Reversal { id: "strike" }))
  expect payments(case) == [400, 0, 400]
}

test "its weeks serve no other penalty, but earnings in them count" {
  var case = on_strike("2026-01-18")
  disqualify_by_new_rule(edit case, "both", PenaltyRule { weeks: 1, earn: 9000, ends_with: :both })
  expect outcomes(case) == [:unpayable(:disqualified), :unpayable(:disqualified), :penalty_week(0)]
}

fn with_claim(date: Str) -> Case {
  var case = claimed_through(2)
  case.claims.push(WeeklyClaim { week_ending: day(date) })
  case
}

test "a claim that doesn't fit the calendar is refused" {
  expect replay(with_claim("2026-01-03")) fails :claim_before_award(_)
  expect replay(with_claim("2026-01-09")) fails :not_a_week_end(_)
  expect replay(with_claim("2026-01-10")) fails :claimed_twice(_)
  expect replay(with_claim("2026-01-24")) fails :after_as_of(_)
}

test "dates and sums that can't be worked with are refused" {
  var case = claimed_through(1)
  expect replay(Case { ..case, as_of: day("2026-01-03") }) fails :as_of_before_award

  future = Earning { date: day("2026-01-11"), amount: 1 }
  expect replay(Case { ..case, earnings: [future] }) fails :after_as_of(_)

  huge = Earning { date: week_ending(1), amount: Usd.units(Int.max_value()) }
  expect replay(Case { ..case, earnings: [huge, huge] }) fails :earnings_too_large

  vast = Severance { from: huge.date, total: huge.amount }
  expect replay(Case { ..case, severance: [vast, vast] }) fails :severance_too_large

  case.rules.benefit_year_weeks = each(420_000, Int.max_value() / 7, Int.max_value())
  expect replay(case) fails :year_too_long
}

fn expect_model_agrees(case: Case) {
  ledger = replay(case).ledger
  weeks = ledger.weeks.map(week => {
    served: Text = match week.outcome {
      :waiting_week => "waiting"
      :penalty_week(position) => ledger.standings[position].penalty.id
      :paid | :unpayable(_) => ""
    }

    ModelWeek { last_day: week.facts.ending.day_number(), served, paid: week.paid.units }
  })

  expect weeks == model_weeks(case)
}

test "every week is decided as a plain model decides it" (seed: u32) {
  for case in batch(random_case, seed) { expect_model_agrees(case) }
}

test "amounts of any size are replayed, or refused as too large" (
  seed: u64,
  reductions: Reductions,
  rule: PenaltyRule,
  waiting_weeks: Count,
  weekly_benefit: PositiveMoney,
  amounts: [Money; 3],
) {
  var case = random_case(seed)
  case.rules.reductions = reductions
  case.rules.penalties["quit"] = rule
  case.rules.waiting_weeks = waiting_weeks
  case.award.weekly_benefit = weekly_benefit
  case.award.total = amounts[0]
  case.earnings.push(Earning { date: case.as_of, amount: amounts[1] })
  case.severance.push(Severance {
    from: case.award.starts,
    total: amounts[2],
    per_week: weekly_benefit,
  })

  statement = replay(case) catch mistake {
    expect mistake is :earnings_too_large | :severance_too_large | :penalty_too_large(_)
    return
  }

  expect statement.ledger.total_paid() <= case.award.total
}

test "dates anywhere on the calendar give a statement or a refusal, and never a crash" (
  seed: u64,
  dates: [Date; 4],
  days_so_far: u8,
) {
  var case = random_case(seed)
  case.award.starts = dates[0]
  case.as_of = dates[0].plus_days(days_so_far) else day("9999-12-31")
  case.claims = []
  case.refused_jobs = []
  case.earnings = [Earning { date: min(dates[1], case.as_of), amount: 100 }]
  case.severance = [Severance { from: dates[2], total: 90_000, per_week: 0.01 }]
  from = min(dates[3], case.as_of)
  case.decisions = [
    :disqualified(Disqualification { id: "a", penalty: "quit", from }),
    :lifted(Lifting { id: "a", from: max(dates[1], from) }),
  ]

  statement = replay(case) catch mistake {
    expect mistake is :year_too_long
    return
  }

  expect text_report(statement).contains("Claim ends:  {statement.claim_ends}")
}
