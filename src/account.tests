import ./benefits { replay }
import ./helpers { account_of }
import ./history { Case, Earning, Repayment }
import ./model { model_account }
import ./money { most_money }
import ./random_cases { batch, case_with_record }
import ./samples {
  a_third_recovered, agreed_long_ago, cleared_after_the_record, day, kept_beyond_half_share,
  overpaid, owed_back_pay, record_of, sent_beyond_the_award, three_weeks_in, with_agreement,
}

fn totals(case: Case) -> (Money, Money, Money) {
  account = account_of(case)
  (account.sent, account.overpaid, account.back_pay)
}

test "there's no account without the agency's record" {
  expect replay(three_weeks_in()).account is none
  expect totals(Case { ..three_weeks_in(), agency: AgencyRecord {} }) == (0, 0, 0)
}

test "what was sent for weeks that the rules don't pay is overpaid, less what was repaid" {
  expect account_of(overpaid()).weeks == List.filled(3, Entry { sent: 400, too_much: 400 })
  expect totals(overpaid()) == (1200, 1200, 0)
  expect totals(a_third_recovered()) == (1200, 1100, 0)
  expect account_of(sent_beyond_the_award()).weeks[2] == Entry { sent: 400, too_much: 200 }
  expect totals(sent_beyond_the_award()) == (1200, 200, 0)
}

test "after a reversal, both the weeks that weren't sent and the repayment are back pay" {
  too_little = Entry { sent: 0, too_little: 400 }
  expect account_of(owed_back_pay()).weeks == [Entry { sent: 400 }, too_little, too_little]
  expect totals(owed_back_pay()) == (400, 0, 1200)
}

test "a shortfall counts as kept up to the debt, even beyond the share that the rules allow" {
  expect account_of(kept_beyond_half_share()).weeks == [
    Entry { sent: 200, kept: 200 },
    Entry { sent: 0, kept: 300, kept_beyond_share: 100, too_little: 100 },
    Entry { sent: 250, too_little: 150 },
  ]
  expect totals(kept_beyond_half_share()) == (450, 0, 250)
}

test "a repayment comes off before the week it's dated in, or after the record if it's later" {
  (date, kept) = each(("2026-01-17", 0), ("2026-01-18", 100))
  var record = AgencyRecord { ..record_of([400]), earlier_debt: 100 }
  record.repaid = [Repayment { date: day(date), amount: 100 }]
  expect account_of(Case { ..three_weeks_in(), agency: record }).weeks[1].kept == Money(kept)
  expect totals(cleared_after_the_record()) == (0, 550, 0)
}

test "after the record, the weeks that have ended are kept from until the debt is cleared" {
  account = account_of(cleared_after_the_record())
  expect account.weeks == [Entry { sent: 0, kept: 400 }, Entry { kept: 300 }, Entry { kept: 250 }]
  expect account.debt == Debt { left: 0, cleared_in: day("2026-01-24") }

  ledger = replay(cleared_after_the_record()).ledger
  expect ledger.weeks.map(week => week.paid) == [400, 300, 400] and ledger.balance == 9300
}

test "the agency's share drops a fraction of a cent, and may be nothing" {
  (percent, kept) = each((Percent(33.33), Money(133.32)), (Percent(0), Money(0)))
  var case = Case { ..three_weeks_in(), agency: AgencyRecord { earlier_debt: 1000 } }
  case.award.weekly_benefit = 400.02
  case.rules.recover_percent = percent
  expect account_of(case).weeks == List.filled(3, Entry { kept })
  expect account_of(case).debt == Debt { left: 1000 - kept * 3 }
}

fn kept_in(case: Case) -> List<Money> { account_of(case).weeks.map(entry => entry.kept) }

fn owing(debt: Money) -> Case {
  Case { ..three_weeks_in(), agency: AgencyRecord { earlier_debt: debt } }
}

test "an agreement limits what's kept of the weeks since the record, but not of covered ones" {
  account = account_of(agreed_long_ago())
  covered = Entry { sent: 0, kept: 400, kept_beyond_agreement: 300 }
  expect account.weeks == [covered, Entry { kept: 100 }, Entry { kept: 100 }]
  expect account.overpaid == 250 and account.debt == Debt { left: 50 }

  ledger = replay(agreed_long_ago()).ledger
  expect ledger.weeks.map(week => week.paid) == [400, 300, 400] and ledger.balance == 9300
}

fn kept_if_agreed_from(date: Str) -> List<Money> {
  kept_in(with_agreement(owing(2000), from: date))
}

test kept_if_agreed_from {
  "0000-01-01" => [100, 100, 100]
  "2026-01-10" => [100, 100, 100]
  "2026-01-11" => [400, 100, 100]
  "2026-01-17" => [400, 100, 100]
  "2026-01-18" => [400, 400, 100]
  "9999-12-31" => [400, 400, 400]
}

test "the week that clears the debt gives up only what's owed, and later weeks nothing" {
  case = with_agreement(owing(130), from: "2026-01-04")
  expect kept_in(case) == [100, 30, 0]
  expect account_of(case).debt == Debt { left: 0, cleared_in: day("2026-01-17") }
}

test "a week that pays less than is agreed gives up what it pays, and the rest isn't made up" {
  (earned, paid) = each((Money(390), Money(60)), (Money(450), Money(0)))
  var case = with_agreement(owing(2000), from: "2026-01-04")
  case.earnings.push(Earning { date: day("2026-01-14"), amount: earned })
  expect kept_in(case) == [100, paid, 100]
}

test "an agreement never takes more of a week than the share that the rules allow" {
  var case = with_agreement(owing(2000), each(100, 100.01, 150, most_money), "2026-01-04")
  case.rules.recover_percent = 25
  expect kept_in(case) == [100, 100, 100]
  expect kept_in(with_agreement(case, 99.99, "2026-01-04")) == [99.99, 99.99, 99.99]
}

test "each week's entry and the totals are what a plain model makes them" (seed: u32) {
  for case in batch(case_with_record, seed) {
    account = account_of(case)
    (debt, entries) = model_account(case)
    expect (account.overpaid.units, account.back_pay.units) == (max(debt, 0), max(-debt, 0))
    expect account.sent.units == entries.sum(entry => entry.sent else 0)
    expect account.weeks.size == entries.size
    for at, expected in entries {
      entry = account.weeks[at]
      expect (entry.sent?.units, entry.kept.units) == (expected.sent, expected.kept)

      sent = expected.sent else continue
      share = expected.paid * case.rules.recover_percent.units / 10_000
      expect entry.too_much.units == max(0, sent - expected.paid)
      expect entry.too_little.units == max(0, expected.paid - sent - expected.kept)
      expect entry.kept_beyond_share.units == max(0, expected.kept - share)
    }
  }
}

test "a record with amounts of any size is accounted for, or refused as too large" (
  seed: u64,
  amounts: [Money; 6],
) {
  var case = three_weeks_in(), record = record_of(amounts[..2])
  case.award.weekly_benefit = max(amounts[2], 0.01)
  case.award.total = amounts[3]
  record.earlier_debt = amounts[4]
  record.repaid = [Repayment { date: case.claims[Int(seed % 3)].week_ending, amount: amounts[5] }]
  statement = replay(Case { ..case, agency: record }) catch mistake {
    expect mistake is :sent_too_large | :repaid_too_large
    return
  }

  expect statement.account?.sent == amounts[0] + amounts[1]
}
