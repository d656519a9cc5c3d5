import ./benefits { replay }
import ./helpers { plan_of }
import ./history { AgencyRecord, Case }
import ./money { Money }
import ./outlook { Receipt }
import ./samples {
  claimed_through, day, doubtful_history, nothing_owed, overpaid, owed_back_pay, record_of,
  three_weeks_in, two_weeks_paid, week_ending, with_agreement,
}

test "after the claim's end, only the weeks that were claimed are listed" {
  var case = Case { ..claimed_through(5), as_of: week_ending(6) }
  case.rules.benefit_year_weeks = 3
  case.award.total = 400
  case.claims.remove_range(2, 4)
  expect week_table(replay(case).ledger, account: none) == """
    Week  Ending         Paid  Balance  Why
       1  2026-01-10    $0.00  $400.00  Served as a waiting week, with none left to serve.
       2  2026-01-17  $400.00    $0.00  Paid in full.
       3  2026-01-24    $0.00    $0.00  Not payable: the award was used up, and no weekly claim was filed.
       5  2026-02-07    $0.00    $0.00  Not payable: the claim had ended.

    """
}

fn remaining_of(total: Money) -> Text {
  var case = claimed_through(1)
  case.award.total = total
  balance_in_weeks(replay(case).ledger)
}

test remaining_of {
  399.99 => "$399.99"
  400    => "$400.00, which is 1 full week"
  800.01 => "$800.01, which is 2 full weeks and $0.01"
}

fn remaining_on(as_of: Str, total: Money) -> Text {
  var case = two_weeks_paid(as_of)
  case.award.total = total
  balance_in_weeks(replay(case).ledger)
}

test remaining_on {
  "2026-12-14", 10_400  => "$9,600.00, but the claim has only 3 weeks left"
  "2026-12-14", 2000.01 => "$1,200.01, but the claim has only 3 weeks left"
  "2026-12-14", 2000    => "$1,200.00, which is 3 full weeks"
  "2027-01-01", 10_400  => "$9,600.00, but the claim has only 1 week left"
  "2027-01-01", 900     => "$100.00"
  "2027-01-02", 10_400  => "$9,600.00, but the claim has ended"
  "2027-06-01", 900     => "$100.00, but the claim has ended"
  "2027-06-01", 800     => "$0.00"
}

fn lines_under_paid(case: Case) -> List<Text> {
  lines = summary(replay(case)).lines()
  lines[3..lines.size - 2].map(line => "{line}")
}

test "what was sent comes under what was paid, and then any overpayment or back pay" {
  expect summary(replay(overpaid())) == """
    As of:       2026-01-24
    Award:       $10,400.00, at $400.00 a week
    Paid:        $0.00
    Sent:        $1,200.00, through 2026-01-24
    Overpaid:    $1,200.00
    Remaining:   $10,400.00, which is 26 full weeks
    Claim ends:  2027-01-02

    """
  expect lines_under_paid(owed_back_pay())
    == ["Sent:        $400.00, through 2026-01-24", "Back pay:    $1,200.00"]
  expect lines_under_paid(Case { ..three_weeks_in(), agency: AgencyRecord {} })
    == ["Sent:        $0.00"]
}

test "an agreement comes just above what remains, as it was entered, whatever is owed" {
  sent = "Sent:        $1,200.00, through 2026-01-24"
  agreed = "Agreed:      $100.00 a week, from 2026-01-25"
  expect lines_under_paid(with_agreement(overpaid())) == [sent, "Overpaid:    $1,200.00", agreed]
  expect lines_under_paid(with_agreement(nothing_owed())) == [sent, agreed]
  expect lines_under_paid(with_agreement(owed_back_pay(), 0, "2026-02-10"))[1..]
    == ["Back pay:    $1,200.00", "Agreed:      $0.00 a week, from 2026-02-10"]
}

test "on the award's first day, an earlier debt is reported with no weeks and nothing supposed" {
  case = Case {
    ..three_weeks_in(),
    as_of: day("2026-01-04"),
    claims: [],
    agency: AgencyRecord { earlier_debt: 500 },
  }

  expect text_report(replay(case)) == """
    As of:       2026-01-04
    Award:       $10,400.00, at $400.00 a week
    Paid:        $0.00
    Sent:        $0.00
    Overpaid:    $500.00
    Remaining:   $10,400.00, which is 26 full weeks
    Claim ends:  2027-01-02

    Next steps
      1. Claim the week ending 2026-01-10 to be paid $400.00, if nothing more is earned in it. The agency keeps $400.00 for the debt, so the worker gets $0.00.
      2. Claim the week ending 2026-01-17 to be paid $400.00, if nothing more is earned in it. The agency keeps $100.00 for the debt, so the worker gets $300.00.

    Keep in mind
      A claimed week counts only if the worker is available for work, and earns at most $449.99 in it.
      On this plan, the week ending 2026-01-17 clears the debt, if later weeks are claimed with no more earnings.

    """
  expect plan_of(case).recovery?.first_money
    == Receipt { week_ending: day("2026-01-17"), amount: 300 }
}

test "an unclaimed week after the claim's end is listed if the agency sent something for it" {
  var case = Case { ..claimed_through(1), as_of: week_ending(4), agency: record_of([0, 0, 400]) }
  case.rules.benefit_year_weeks = 1
  case.award.total = 400
  statement = replay(case)
  expect week_table(statement.ledger, statement.account) == """
    Week  Ending         Paid  Balance  Why
       1  2026-01-10    $0.00  $400.00  Served as a waiting week, with none left to serve.
       3  2026-01-24    $0.00  $400.00  Not payable: the claim had ended, and no weekly claim was filed. The agency sent $400.00, which was $400.00 too much.

    """
}

test "the warnings about the history end the things to keep in mind, and no sooner way has them" {
  report = text_report(replay(doubtful_history()))
  (before, some(after)) =
    report.cut_text("\nSooner, with more work\n") else panic("it has a sooner way")
  expect before.lines().last_items(3) == [
    "  This supposes that the agency has kept $400.00 of weeks that its record doesn't cover. If it hasn't, that much more is owed.",
    "  Before the worker's repayment, the agency may have kept $400.00 more than is shown. Ask for its record, and for any such money back.",
    "  Earnings of $900.00 are dated before the award starts, the earliest on 2025-01-14, so they reduce no week. Check the dates.",
  ]
  expect not after.contains(each("has kept", "may have kept", "Check the dates"))
}
