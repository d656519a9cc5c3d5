// The hand-made cases that the tests share. The terms and the parts that they're built from come
// first, and then the cases: those with penalties, and those with the agency's record.
import time { Date }
import ./history {
  AgencyRecord, Agreement, Case, Decision, Disqualification, Earning, Lifting, RefusedJob,
  Remittance, Repayment, Reversal, WeeklyClaim,
}
import ./money { Money, PositiveMoney }
import ./payment { Reductions }
import ./severance { Severance }
import ./terms { Award, Name, PenaltyRule, Rules }

pub fn day(text: Str) -> Date { Date.parse(text) else panic("a test's dates are valid") }

// The year has 52 weeks and one waiting week. Earnings over $50 and all severance are deducted.
pub fn usual_rules() -> Rules {
  Rules {
    benefit_year_weeks: 52,
    waiting_weeks: 1,
    reductions: Reductions { disregard: 50, deduct_percent: 100, severance: :deducted },
    penalties: Map.of_pairs([
      ("misconduct", PenaltyRule { weeks: 2 }),
      ("quit", PenaltyRule { earn_times_benefit: 5 }),
      ("refused_job", PenaltyRule { weeks: 4, earn: 1000, ends_with: :either }),
    ]),
  }
}

// The award is $400 a week for up to 26 weeks.
pub fn usual_award() -> Award {
  Award { starts: day("2026-01-04"), weekly_benefit: 400, total: 10_400 }
}

// Returns the Saturday that ends a week of the usual award.
pub fn week_ending(number: Int) -> Date {
  day("2026-01-03").plus_days(7 * number) else panic("a test's weeks are on the calendar")
}

// Returns a decision that imposes one of a case's existing rules, from the end of a week.
pub fn disqualification(id: Name, penalty: Name, week: Int) -> Decision {
  :disqualified(Disqualification { id, penalty, from: week_ending(week) })
}

// Adds a rule to the case, a disqualification under it with the same name, and any lifting.
pub fn disqualify_by_new_rule(
  edit case: Case,
  id: Name,
  rule: PenaltyRule,
  from: Str = "2026-01-04",
  lifted: Str? = none,
) {
  case.rules.penalties[id] = rule
  case.decisions.push(:disqualified(Disqualification { id, penalty: id, from: day(from) }))
  if lifted is some(date) {
    case.decisions.push(:lifted(Lifting { id, from: day(date) }))
  }
}

// Returns a record of the first three weeks, with what was sent for week 1, week 2 and so on.
pub fn record_of(amounts: [Money]) -> AgencyRecord {
  sent = List.filled_by(amounts.size, at => Remittance {
    week_ending: week_ending(at + 1),
    amount: amounts[at],
  })

  AgencyRecord { through: week_ending(3), sent }
}

pub fn repaid_in_week_3(record: AgencyRecord, amount: Money) -> AgencyRecord {
  AgencyRecord { ..record, repaid: [Repayment { date: day("2026-01-20"), amount }] }
}

// Adds an agreement to a case's record. By default, it's for $100 a week from week 4.
pub fn with_agreement(case: Case, per_week: Money = 100, from: Str = "2026-01-25") -> Case {
  record = case.agency else panic("this case has a record")
  Case {
    ..case,
    agency: AgencyRecord { ..record, agreement: Agreement { per_week, from: day(from) } },
  }
}

// Returns a case in which each week so far was claimed.
pub fn claimed_through(last_week: Int) -> Case {
  Case {
    rules: usual_rules(),
    award: usual_award(),
    as_of: week_ending(last_week),
    claims: List.filled_by(last_week, index => WeeklyClaim { week_ending: week_ending(index + 1) }),
  }
}

// Returns a case with three weeks claimed, and no waiting week.
pub fn three_weeks_in() -> Case {
  Case { ..claimed_through(3), rules: Rules { ..usual_rules(), waiting_weeks: 0 } }
}

// Two weeks were paid, and no week has been claimed since.
pub fn two_weeks_paid(as_of: Str) -> Case {
  Case { ..three_weeks_in(), as_of: day(as_of), claims: claimed_through(2).claims }
}

// Cases with penalties.

// Four weeks are left. Penalty "a" needs two of them, so "b" can only end in time through earnings.
pub fn short_of_time(to_earn: PositiveMoney = 100) -> Case {
  rules = Rules {
    benefit_year_weeks: 5,
    waiting_weeks: 0,
    reductions: Reductions { deduct_percent: 100, severance: :ignored },
    penalties: Map.of_pairs([
      ("late", PenaltyRule { weeks: 3 }),
      ("refused_job", PenaltyRule { weeks: 6, earn: to_earn, ends_with: :either }),
    ]),
  }

  Case {
    ..claimed_through(1),
    rules,
    award: Award { ..usual_award(), total: 2000 },
    refused_jobs: [RefusedJob { id: "b", date: day("2026-01-06") }],
    decisions: [
      :disqualified(Disqualification { id: "a", penalty: "late", from: day("2026-01-05") }),
    ],
  }
}

// The penalty lasts until it's lifted, though the worker has earned $9,000 under it.
pub fn on_strike(lifted: Str? = none) -> Case {
  var case = three_weeks_in()
  case.earnings.push(Earning { date: day("2026-01-14"), amount: 9000 })
  disqualify_by_new_rule(edit case, "strike", PenaltyRule { until_lifted: true }, lifted: lifted)
  case
}

// Earning $100 brings a payment once four more weeks are served, and $4,000 brings one at once.
pub fn two_ways_out() -> Case {
  var case = three_weeks_in()
  disqualify_by_new_rule(edit case, "a", PenaltyRule { weeks: 60, earn: 100, ends_with: :either })
  disqualify_by_new_rule(edit case, "b", PenaltyRule { weeks: 4, earn: 4000, ends_with: :either })
  case
}

// The worker can earn the last $20 that a penalty needs, or wait until December for its lifting.
pub fn twenty_dollars_short() -> Case {
  var case = three_weeks_in()
  case.earnings.push(Earning { date: day("2026-01-14"), amount: 1980 })
  disqualify_by_new_rule(edit case, "quit", PenaltyRule { earn: 2000 }, lifted: "2026-12-13")
  case
}

// That worker has a second penalty, so $20 pays sooner than waiting, and $4,000 sooner still.
pub fn two_sooner_ways() -> Case {
  var case = twenty_dollars_short()
  disqualify_by_new_rule(
    edit case,
    "late",
    PenaltyRule { weeks: 1, earn: 4000, ends_with: :either },
    "2026-01-18",
  )
  case
}

// Cases with the agency's record.

// The agency sent $400 for each of three weeks, which a disqualification then took.
pub fn overpaid() -> Case {
  var case = Case { ..three_weeks_in(), agency: record_of([400, 400, 400]) }
  disqualify_by_new_rule(edit case, "quit", PenaltyRule { weeks: 3 })
  case
}

// The worker has repaid $100 of the $1,200, and the agency may keep only a third of a payment.
pub fn a_third_recovered() -> Case {
  var case = Case { ..overpaid(), agency: repaid_in_week_3(record_of([400, 400, 400]), 100) }
  case.rules.recover_percent = 33.33
  case
}

// Severance reduces the second of the weeks that will be kept for the $1,200.
pub fn overpaid_with_severance() -> Case {
  Case { ..overpaid(), severance: [Severance { from: day("2026-02-02"), total: 250 }] }
}

// The three weeks after the record are claimed too, and the worker repays some of the $1,200.
pub fn repaid_after_the_record(amount: Money, date: Str = "2026-02-14") -> Case {
  repaid: List<Repayment> = [Repayment { date: day(date), amount }]
  Case {
    ..overpaid(),
    as_of: max(week_ending(6), day(date)),
    claims: claimed_through(6).claims,
    agency: AgencyRecord { ..record_of([400, 400, 400]), repaid },
  }
}

// This has all three warnings about its history, and a penalty that $100 of work would end sooner.
pub fn doubtful_history() -> Case {
  var case = repaid_after_the_record(800)
  case.earnings.push(Earning { date: day("2025-01-14"), amount: 900 })
  disqualify_by_new_rule(
    edit case,
    "late",
    PenaltyRule { weeks: 4, earn: 100, ends_with: :either },
    "2026-02-08",
  )
  case
}

// The disqualification was reversed, so all that was sent was due.
pub fn nothing_owed() -> Case {
  var case = overpaid()
  case.decisions.push(:reversed(Reversal { id: "quit" }))
  case
}

// The worker repaid the one week that was sent, and then won their appeal.
pub fn owed_back_pay() -> Case {
  var case = Case { ..overpaid(), agency: repaid_in_week_3(record_of([400]), 400) }
  case.decisions.push(:reversed(Reversal { id: "quit" }))
  case
}

// The agency may keep half of a payment. It kept more of week 2, and sent too little once the debt
// was cleared.
pub fn kept_beyond_half_share() -> Case {
  var record = AgencyRecord { ..record_of([200]), earlier_debt: 500 }
  for amount in [Money(150), 100] {
    record.sent.push(Remittance { week_ending: week_ending(3), amount })
  }

  var case = Case { ..three_weeks_in(), agency: record }
  case.rules.recover_percent = 50
  case
}

// The record covers only week 1, and leaves $550 owed, which weeks 2 and 3 are supposed to clear.
pub fn cleared_after_the_record() -> Case {
  Case {
    ..three_weeks_in(),
    earnings: [Earning { date: day("2026-01-14"), amount: 150 }],
    agency: AgencyRecord {
      through: week_ending(1),
      repaid: [Repayment { date: day("2026-01-22"), amount: 50 }],
      earlier_debt: 1000,
    },
  }
}

// The agreement is older than the award, so it applies to each week after the one that's covered.
pub fn agreed_long_ago() -> Case {
  agency = AgencyRecord { through: week_ending(1), earlier_debt: 650 }
  with_agreement(Case { ..cleared_after_the_record(), agency }, from: "2025-11-01")
}

// The agency sent $1,200 of an award of $1,000, so no payment is left to recover the rest from.
pub fn sent_beyond_the_award() -> Case {
  var case = Case { ..three_weeks_in(), agency: record_of([400, 400, 400]) }
  case.award.total = 1000
  case
}

// A debt would take every payment after the wait for a lifting, but not after earning the last $20.
pub fn no_money_by_waiting() -> Case {
  Case { ..twenty_dollars_short(), agency: AgencyRecord { earlier_debt: 1500 } }
}
