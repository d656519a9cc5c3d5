// Makes valid cases from a seed. They're short and crowded, and their amounts are from a small set,
// so that penalties overlap and thresholds are met exactly.
import random { Rng }
import time { Date }
import ./history {
  AgencyRecord, Agreement, Case, Disqualification, Earning, Lifting, RefusedJob, Remittance,
  Repayment, Reversal, WeeklyClaim,
}
import ./money { Money, Percent, Usd }
import ./payment { Reductions, SeveranceRule }
import ./samples { day }
import ./severance { Severance }
import ./terms { Award, Name, PenaltyRule, Rules }

const amounts: [Money] = [0, 0.01, 50, 100, 170.25, 399.99, 400, 450, 900]
const percents: [Percent] = [0, 25, 50, 66.67, 100, 100]
const rule_names: [Str] = ["refused_job", "quit", "misconduct"]

// Makes a batch of cases from one of a test's generated seeds. Stet only tries a test on so many
// inputs, and a rare mix of rules takes thousands of cases to meet, so each input stands for
// several. No two seeds' batches overlap.
pub fn batch(make: fn(u64) -> Case, seed: u32, size: Size = 20) -> List<Case> {
  List.filled_by(size, at => make(u64(seed) * u64(size) + u64(at)))
}

pub fn random_case(seed: u64) -> Case {
  var rng = random.new(seed)
  award = Award {
    starts: days_after(day("2027-12-01"), rng.below(90)),
    weekly_benefit: pick(edit rng, [amounts[4], 400, 400]),
    total: pick(edit rng, amounts) + Money(400 * rng.below(12)),
  }

  as_of = days_after(award.starts, rng.below(7 * 16))
  var case = Case { rules: random_rules(edit rng), award, as_of }
  add_claims(edit rng, edit case)
  add_income(edit rng, edit case)
  for id in ["a", "b", "c"] {
    if rng.below(2) == 0 { add_matter(edit rng, edit case, id) }
  }

  rng.shuffle(edit case.claims)
  rng.shuffle(edit case.decisions)
  rng.shuffle(edit case.refused_jobs)
  case
}

// Makes a case in which three penalties have only just begun, with a lifting or severance often
// close ahead. Whether a week can be paid soon then turns on just when and how much is earned.
pub fn penalized_case(seed: u64) -> Case {
  var rng = random.new(seed)
  award = Award { starts: day("2027-12-01"), weekly_benefit: 400, total: 2000 }
  as_of = days_after(award.starts, rng.below(10))
  var case = Case { rules: random_rules(edit rng), award, as_of }
  case.rules.waiting_weeks = rng.below(2)
  case.rules.reductions.deduct_percent = 100
  for id in ["a", "b", "c"] {
    earn = pick(edit rng, amounts[3..]) * (1 + rng.below(2))
    case.rules.penalties[id] = match rng.below(6) {
      0 | 1 => PenaltyRule { weeks: 1 + rng.below(2) }
      2 => PenaltyRule { earn }
      else => PenaltyRule { weeks: pick(edit rng, [1, 2, 6, 6]), earn, ends_with: :either }
    }

    from = if id == "c" and rng.below(2) == 0 { as_of } else { days_after(as_of, -rng.below(14)) }
    case.decisions.push(:disqualified(Disqualification { id, penalty: id, from }))
    if rng.below(5) == 0 {
      case.decisions.push(:lifted(Lifting { id, from: days_after(as_of, rng.below(28)) }))
    }
  }

  case.earnings.push(Earning { date: as_of, amount: pick(edit rng, amounts[..5]) })
  from = days_after(as_of, rng.below(42))
  case.severance.push(Severance { from, total: pick(edit rng, amounts) })
  case
}

// Makes a case like that with six weeks left at most, and amounts of a few cents, so that a test
// can try every way to earn them.
pub fn penny_case(seed: u64) -> Case {
  var rng = random.new(seed)
  award = Award { starts: day("2027-12-01"), weekly_benefit: cents(edit rng, 2, 3), total: 1 }
  as_of = days_after(award.starts, 7 + rng.below(7))
  rules = Rules {
    benefit_year_weeks: award.weeks_ended_by(as_of) + 4 + rng.below(3),
    waiting_weeks: rng.below(4) / 3,
    reductions: Reductions { deduct_percent: 100, severance: :deducted },
  }

  var case = Case { rules, award, as_of }
  for id in ["a", "b", "c"] {
    earn = cents(edit rng, 1, 6)
    case.rules.penalties[id] = match rng.below(20) {
      0 => PenaltyRule { until_lifted: true }
      1 => PenaltyRule { weeks: 1, earn, ends_with: :both }
      2 | 3 => PenaltyRule { earn }
      4..=8 => PenaltyRule { weeks: 1 + rng.below(3) }
      else => PenaltyRule { weeks: pick(edit rng, [1, 2, 3, 6, 6]), earn, ends_with: :either }
    }

    from = days_after(as_of, -rng.below(10))
    case.decisions.push(:disqualified(Disqualification { id, penalty: id, from }))
    if rng.below(4) == 0 {
      case.decisions.push(:lifted(Lifting { id, from: days_after(as_of, rng.below(35)) }))
    }
  }

  case.earnings.push(Earning { date: as_of, amount: Usd.units(max(0, rng.below(8) - 4)) })
  from = days_after(as_of, rng.below(49))
  case.severance.push(Severance { from, total: cents(edit rng, 1, 3) })
  case
}

pub fn case_with_record(seed: u64) -> Case { with_record(random_case(seed), seed) }

// Every other one of these is a penalized case, since those have more sooner ways.
pub fn mixed_case_with_record(seed: u64) -> Case {
  with_record(if seed % 2 == 0 { random_case(seed) } else { penalized_case(seed) }, seed)
}

// Adds the agency's record to a case. Half of these records have an agreement.
fn with_record(take case: Case, seed: u64) -> Case {
  var rng = random.new(~seed)
  starts = case.award.starts
  covered = rng.below(case.award.weeks_ended_by(case.as_of) + 1)
  var record = AgencyRecord { earlier_debt: pick(edit rng, amounts) * rng.below(4) }
  if covered > 0 { record.through = days_after(starts, 7 * covered - 1) }
  for _ in 0..rng.below(2 * covered + 1) {
    week_ending = days_after(starts, 7 * rng.below(covered) + 6)
    record.sent.push(Remittance { week_ending, amount: pick(edit rng, amounts[..7]) })
  }

  for _ in 0..rng.below(3) {
    date = days_after(starts, rng.below(time.days_between(starts, case.as_of) + 1))
    record.repaid.push(Repayment { date, amount: pick(edit rng, amounts) })
  }

  case.rules.recover_percent = if rng.below(2) == 0 { 100 } else { pick(edit rng, percents) }
  if rng.below(2) == 0 {
    from = days_after(past_date(edit rng, case), rng.below(56))
    record.agreement = Agreement { per_week: pick(edit rng, amounts), from }
  }

  case.agency = record
  case
}

fn cents(edit rng: Rng, least: Int, most: Int) -> Usd {
  Usd.units(least + rng.below(most - least + 1))
}

fn pick<T: Copy>(edit rng: Rng, choices: [T]) -> T { choices[rng.below(choices.size)] }

fn days_after(date: Date, days: Int) -> Date { date.plus_days(days) else panic("that's a date") }

// Returns a date from three weeks before the claim up to `as_of`.
fn past_date(edit rng: Rng, case: Case) -> Date {
  days_after(case.as_of, -rng.below(time.days_between(case.award.starts, case.as_of) + 22))
}

fn random_rules(edit rng: Rng) -> Rules {
  reductions = Reductions {
    disregard: pick(edit rng, amounts[..4]),
    disregard_percent_of_benefit: pick(edit rng, percents[..3]),
    disregard_percent_of_earnings: pick(edit rng, percents[..5]),
    deduct_percent: pick(edit rng, percents),
    earnings_cutoff: if rng.below(3) == 0 { pick(edit rng, amounts) } else { none },
    severance: pick(edit rng, SeveranceRule.all),
    round_down_to_dollar: rng.below(3) == 0,
  }

  var rules = Rules {
    benefit_year_weeks: 1 + rng.below(24),
    waiting_weeks: rng.below(3),
    reductions,
  }

  for name in rule_names { rules.penalties[name] = random_penalty_rule(edit rng) }
  rules
}

fn random_penalty_rule(edit rng: Rng) -> PenaltyRule {
  weeks = 1 + rng.below(4)
  earn = pick(edit rng, amounts[1..])
  if rng.below(12) == 0 { return PenaltyRule { until_lifted: true } }
  match rng.below(5) {
    0 => PenaltyRule { weeks }
    1 => PenaltyRule { earn }
    2 => PenaltyRule { earn, earn_times_benefit: 1.25 }
    3 => PenaltyRule { weeks, earn, ends_with: :either }
    else => PenaltyRule { weeks, earn, ends_with: :both }
  }
}

fn add_claims(edit rng: Rng, edit case: Case) {
  var week_ending = days_after(case.award.starts, 6)
  while week_ending <= case.as_of {
    if rng.below(8) > 0 {
      case.claims.push(WeeklyClaim { week_ending, available: rng.below(10) > 0 })
    }

    week_ending = days_after(week_ending, 7)
  }
}

fn add_income(edit rng: Rng, edit case: Case) {
  for _ in 0..rng.below(10) {
    earning = Earning { date: past_date(edit rng, case), amount: pick(edit rng, amounts) }
    case.earnings.push(earning)
  }

  for _ in 0..rng.below(3) {
    from = days_after(past_date(edit rng, case), rng.below(21))
    total = pick(edit rng, amounts) * 2
    per_week = pick(edit rng, amounts[2..])
    case.severance.push(
      if rng.below(4) == 0 {
        Severance { from, total }
      } else {
        Severance { from, total, per_week }
      }
    )
  }
}

// Adds a refused job, a disqualification or both, and perhaps some appeals.
fn add_matter(edit rng: Rng, edit case: Case, id: Name) {
  from = past_date(edit rng, case)
  kind = rng.below(3)
  if kind != 0 {
    case.refused_jobs.push(RefusedJob { id, date: from, good_cause: rng.below(4) == 0 })
  }

  if kind != 1 {
    case.decisions.push(:disqualified(Disqualification {
      id,
      penalty: pick(edit rng, rule_names),
      from,
    }))
  }

  if rng.below(6) == 0 { case.decisions.push(:reversed(Reversal { id })) }
  if rng.below(4) == 0 {
    case.decisions.push(:lifted(Lifting { id, from: days_after(from, rng.below(100)) }))
  }
}
