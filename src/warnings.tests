// The three warnings about a case's history, with which `advice.cautions` ends.
import time { Date }
import ./advice { cautions }
import ./benefits { replay }
import ./helpers { account_of, plan_of, usual_caution }
import ./history { AgencyRecord, Case, Earning, Remittance, Repayment }
import ./model { least_cents_sent, model_account, model_weeks }
import ./money { Money, Usd, dollars }
import ./outlook { Receipt }
import ./random_cases { batch, case_with_record, random_case }
import ./samples {
  claimed_through, day, disqualify_by_new_rule, overpaid, record_of, repaid_after_the_record,
  three_weeks_in, week_ending, with_agreement,
}
import ./terms { PenaltyRule }

fn cautions_with(case: Case, words: Str) -> List<Text> {
  cautions(replay(case)).filter(line => line.contains(words))
}

pub fn supposes_kept(amount: Money) -> Text {
  "This supposes that the agency has kept {dollars(amount)} of weeks that its record doesn't cover. If it hasn't, that much more is owed."
}

fn may_have_kept(amount: Money) -> Text {
  "Before the worker's repayment, the agency may have kept {dollars(amount)} more than is shown. Ask for its record, and for any such money back."
}

fn earned_too_early(total: Money, earliest: Date) -> Text {
  "Earnings of {dollars(total)} are dated before the award starts, the earliest on {earliest}, so they reduce no week. Check the dates."
}

// Brings the agency's record up to date, with what it sent for each week that has ended since.
fn with_later_record(case: Case, cents_sent: [Int]) -> Case {
  var record = case.agency else panic("this case has a record")
  weeks = replay(case).ledger.weeks
  for at, week in weeks.last_items(cents_sent.size) {
    record.through = week.facts.ending
    record.sent.push(Remittance {
      week_ending: week.facts.ending,
      amount: Usd.units(cents_sent[at]),
    })
  }

  Case { ..case, agency: record }
}

// What the agency is only supposed to have kept.

test "a debt that's cleared by weeks outside the record is said to be cleared on a supposition" {
  guessed = with_agreement(Case { ..three_weeks_in(), agency: AgencyRecord { earlier_debt: 1000 } })
  expect plan_of(guessed).recovery?.first_money
    == Receipt { week_ending: week_ending(4), amount: 400 }
  expect cautions(replay(guessed)).last()
    == "This supposes that the agency has kept $1,000.00 of weeks that its record doesn't cover. If it hasn't, that much more is owed."

  agency = AgencyRecord { ..record_of([400, 400, 400]), earlier_debt: 1000 }
  known = with_agreement(Case { ..three_weeks_in(), agency })
  expect plan_of(known).recovery?.first_money
    == Receipt { week_ending: week_ending(4), amount: 300 }
  expect cautions_with(known, "has kept") == []
}

test "a worker is told how much more they owe if the agency has kept nothing since its record" (
  seed: u32,
) {
  for case in batch(case_with_record, seed) {
    in_full = model_account(case).1.filter(entry => entry.sent is none).map(entry => entry.paid)
    hidden = account_of(with_later_record(case, in_full)).debt.left - account_of(case).debt.left
    expected: List<Text> = if hidden > 0 { [supposes_kept(hidden)] } else { [] }
    expect cautions_with(case, "has kept") == expected
  }
}

test "a debt that's entered as README.md says for today is just what's owed, with nothing supposed" (
  seed: u64,
  owed_today: u32,
) {
  agency = AgencyRecord { earlier_debt: Usd.units(owed_today) }
  case = Case { ..random_case(seed), agency }
  entered = with_later_record(case, model_weeks(case).map(week => week.paid))
  account = account_of(entered)
  expect account.overpaid == agency.earlier_debt and account.debt.left == agency.earlier_debt
  expect cautions_with(entered, "kept") == []
}

// What more it may have kept before a repayment.

test "a worker who repaid after the record is told what the agency may have kept before that" {
  case = repaid_after_the_record(800)
  account = account_of(case)
  expect account.overpaid == 400 and account.weeks[3..].map(entry => entry.kept) == [400, 0, 0]
  expect cautions(replay(case)).last()
    == "Before the worker's repayment, the agency may have kept $400.00 more than is shown. Ask for its record, and for any such money back."

  ended = replay(Case { ..case, as_of: day("2027-01-02") })
  expect ended.outlook == :claim_ended and cautions(ended).last() == may_have_kept(400)
  expect cautions(replay(repaid_after_the_record(800, "2026-02-16"))).last() == may_have_kept(800)
  expect cautions_with(repaid_after_the_record(800, "2026-02-07"), "repayment") == []
}

test "what may have been kept comes on top of any back pay, and follows an agreement" {
  statement = replay(repaid_after_the_record(1500))
  expect statement.account?.back_pay == 300 and cautions(statement).last() == may_have_kept(800)
  expect cautions(replay(with_agreement(repaid_after_the_record(1200)))).last()
    == may_have_kept(200)
  expect cautions_with(with_agreement(repaid_after_the_record(800)), "repayment") == []
}

test "at half a share, each of two repayments lowers what may have been kept from its own week on" {
  repaid: List<Repayment> = [
    Repayment { date: day("2026-02-01"), amount: 300 },
    Repayment { date: day("2026-02-10"), amount: 700 },
  ]
  var case = Case {
    ..overpaid(),
    as_of: day("2026-02-14"),
    claims: claimed_through(6).claims,
    agency: AgencyRecord { ..record_of([400, 400, 400]), repaid },
  }

  case.rules.recover_percent = 50
  account = account_of(case)
  expect account.overpaid == 200 and account.weeks[3..].map(entry => entry.kept) == [200, 0, 0]
  expect cautions(replay(case)).last_items(2) == [supposes_kept(200), may_have_kept(200)]
}

test "what's supposed to have been kept comes before what more may have been" {
  case = Case { ..repaid_after_the_record(800), as_of: day(each("2026-02-14", "2027-01-02")) }
  expect cautions(replay(case)).last_items(2) == [supposes_kept(400), may_have_kept(400)]
}

test "either warning about what was kept can come without the other" {
  expect cautions(replay(repaid_after_the_record(800, "2026-02-07"))).last() == supposes_kept(400)
  expect cautions(replay(with_agreement(repaid_after_the_record(800)))).last() == supposes_kept(300)
  expect cautions_with(repaid_after_the_record(1500), "has kept") == []
}

// Returns how much more back pay the record will show, if the agency kept all that it could.
fn hidden_back_pay(case: Case) -> Money {
  account_of(with_later_record(case, least_cents_sent(case))).back_pay - account_of(case).back_pay
}

test "a worker is told how much more they're owed if the agency kept all that it could" (
  seed: u32,
) {
  for case in batch(case_with_record, seed) {
    hidden = hidden_back_pay(case)
    expected: List<Text> = if hidden > 0 { [may_have_kept(hidden)] } else { [] }
    expect cautions_with(case, "may have kept") == expected
  }
}

test "the generated repayments hide back pay under every outlook, and under an agreement" {
  cases = batch(case_with_record, seed: 0, size: 3000).filter(case => hidden_back_pay(case) > 0)
  outlooks = cases.map(case => replay(case).outlook)
  expect outlooks.any(outlook => outlook is :payable(_))
  expect outlooks.has(:out_of_time) and outlooks.has(:award_used_up) and outlooks.has(:claim_ended)
  expect cases.any(case => case.agency?.agreement is not none)
}

// Earnings that are dated before the award.

test "earnings from before the award reduce no week, and the worker is told to check their dates" {
  earnings: List<Earning> = [
    Earning { date: day("2025-01-14"), amount: 900 },
    Earning { date: day("2026-01-03"), amount: 50.25 },
    Earning { date: day("2026-01-04"), amount: 30 },
    Earning { date: day("2024-06-01"), amount: 0 },
  ]
  statement = replay(Case { ..three_weeks_in(), earnings })
  expect statement.ledger.weeks.map(week => week.paid) == [400, 400, 400]
  expect cautions(statement).last()
    == "Earnings of $950.25 are dated before the award starts, the earliest on 2025-01-14, so they reduce no week. Check the dates."
  expect cautions(replay(Case { ..three_weeks_in(), earnings: earnings[2..] })) == [usual_caution]
}

test "earnings from before the award are pointed out even if they ended a penalty" {
  date = day("2025-12-31")
  var case = Case { ..three_weeks_in(), earnings: [Earning { date, amount: 2000 }] }
  disqualify_by_new_rule(edit case, "quit", PenaltyRule { earn: 2000 }, "2025-12-01")
  expect replay(case).ledger.total_paid() == 1200
  expect cautions(replay(case)) == [usual_caution, earned_too_early(2000, date)]
}

test "each cent of earnings is in a week, finished or not, or else the worker is warned of it" (
  seed: u32,
) {
  for case in batch(random_case, seed) {
    ledger =
      replay(Case { ..case, as_of: case.as_of.plus_days(7) else panic("that's a date") }).ledger
    in_weeks = ledger.weeks.sum(week => week.facts.earnings)
    lost = case.earnings.sum(earning => earning.amount) - in_weeks
    dates = case.earnings.filter(earning => earning.amount > 0).map(earning => earning.date)
    expected: List<Text> = if lost > 0 { [earned_too_early(lost, dates.sorted()[0])] } else { [] }
    expect cautions_with(case, "Check the dates") == expected
  }
}
