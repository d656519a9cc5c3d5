import ./benefits { replay }
import ./history { Case, Earning, Lifting }
import ./samples { claimed_through, disqualified, week_ending }
import ./terms { PenaltyRule }

fn explanations(case: Case) -> List<Text> {
  ledger = replay(case).ledger
  ledger.weeks.map(week => explain_week(ledger, week))
}

test "the last payment and the weeks after it are explained" {
  var case = Case {
    ..claimed_through(5),
    earnings: [Earning { date: week_ending(3), amount: 150 }],
  }

  case.award.total = 450
  case.rules.benefit_year_weeks = 4
  expect explanations(case)[2..] == [
    "Paid what was left of the award, though $300.00 was due after deducting $100.00 for earnings of $150.00.",
    "Not payable: the award was used up.",
    "Not payable: the claim had ended.",
  ]
}

test "each week of a disqualification says what's still needed, and any fault in its filing" {
  var case = Case {
    ..claimed_through(4),
    earnings: [Earning { date: week_ending(3), amount: 500 }],
    decisions: [disqualified("a", "both", 2)],
  }

  case.rules.penalties["both"] = PenaltyRule { weeks: 1, earn: 500, ends_with: :both }
  case.claims[1].available = false
  _ = case.claims.remove(2)
  expect explanations(case)[1..] == [
    `Not payable: the worker was disqualified, and the worker wasn't available for work. Penalty "a" still needs $500.00 of new earnings and then 1 week served.`,
    `Not payable: the worker was disqualified, and no weekly claim was filed. Penalty "a" still needs 1 week served.`,
    `Served as a penalty week for "a". Penalty "a" is over.`,
  ]
}

fn standing_if_lifted_in(week: Int) -> Text {
  lifting = Lifting { id: "a", from: week_ending(week) }
  case = Case { ..claimed_through(2), decisions: [disqualified("a", "quit", -1), :lifted(lifting)] }
  ledger = replay(case).ledger
  explain_standing(ledger, ledger.standings[0]).trim_prefix(`"a" (quit, from 2025-12-27) `)
}

test "a lifted penalty says from when" {
  expect standing_if_lifted_in(0) == "was lifted before the claim began."
  expect standing_if_lifted_in(3) == "was lifted from week 3."
  expect standing_if_lifted_in(4)
    == "still needs $2,000.00 of new earnings, but will be lifted from week 4 in any case."
}

test "each served week names its own penalty, and what was left to serve at the time" {
  var case = Case {
    ..claimed_through(7),
    decisions: [disqualified("b", "misconduct", 1), disqualified("a", "misconduct", 2)],
  }

  case.rules.waiting_weeks = 2
  expect explanations(case) == [
    `Served as a penalty week for "b". Penalty "b" still needs 1 week served.`,
    `Served as a penalty week for "b". Penalty "b" is over. Penalty "a" still needs 2 weeks served.`,
    `Served as a penalty week for "a". Penalty "a" still needs 1 week served.`,
    `Served as a penalty week for "a". Penalty "a" is over.`,
    "Served as a waiting week, with 1 left to serve.",
    "Served as a waiting week, with none left to serve.",
    "Paid in full.",
  ]
}

test "a penalty that was served before its lifting is simply over" {
  lifting = Lifting { id: "a", from: week_ending(9) }
  decisions = [disqualified("a", "misconduct", 1), :lifted(lifting)]
  ledger = replay(Case { ..claimed_through(2), decisions }).ledger
  expect explain_standing(ledger, ledger.standings[0])
    == `"a" (misconduct, from 2026-01-10) is over.`
}
