import ./advice { next_steps }
import ./benefits { replay }
import ./history { AgencyRecord, Case, Earning, Lifting }
import ./model { model_account }
import ./money { Money, Usd }
import ./random_cases { batch, case_with_record, random_case }
import ./samples {
  claimed_through, cleared_after_the_record, day, disqualification, kept_beyond_half_share,
  on_strike, overpaid, owed_back_pay, record_of, three_weeks_in, week_ending, with_agreement,
}
import ./severance { Severance }
import ./terms { PenaltyRule }

fn explanations(case: Case) -> List<Text> {
  statement = replay(case)
  statement.ledger.weeks.map(week => explain_week(statement.ledger, week, statement.account))
}

test "the last payment and the weeks after it are explained" {
  var case = Case {
    ..claimed_through(5),
    earnings: [Earning { date: week_ending(3), amount: 150 }],
  }

  case.award.total = 450
  case.rules.benefit_year_weeks = 4
  expect explanations(case)[2..] == [
    "Paid what was left of the award, though $300.00 was due after deducting $100.00 for earnings of $150.00.",
    "Not payable: the award was used up.",
    "Not payable: the claim had ended.",
  ]
}

test "each week of a disqualification says what's still needed, and any fault in its filing" {
  var case = Case {
    ..claimed_through(4),
    earnings: [Earning { date: week_ending(3), amount: 500 }],
    decisions: [disqualification("a", "both", 2)],
  }

  case.rules.penalties["both"] = PenaltyRule { weeks: 1, earn: 500, ends_with: :both }
  case.claims[1].available = false
  _ = case.claims.remove(2)
  expect explanations(case)[1..] == [
    `Not payable: the worker was disqualified, and the worker wasn't available for work. Penalty "a" still needs $500.00 of new earnings and then 1 week served.`,
    `Not payable: the worker was disqualified, and no weekly claim was filed. Penalty "a" still needs 1 week served.`,
    `Served as a penalty week for "a". Penalty "a" is over.`,
  ]
}

fn standing_if_lifted_in(week: Int) -> Text {
  lifting = Lifting { id: "a", from: week_ending(week) }
  case = Case {
    ..claimed_through(2),
    decisions: [disqualification("a", "quit", -1), :lifted(lifting)],
  }

  ledger = replay(case).ledger
  explain_standing(ledger, ledger.standings[0]).trim_prefix(`"a" (quit, from 2025-12-27) `)
}

test "a lifted penalty says from when" {
  expect standing_if_lifted_in(0) == "was lifted before the claim began."
  expect standing_if_lifted_in(3) == "was lifted from week 3."
  expect standing_if_lifted_in(4)
    == "still needs $2,000.00 of new earnings, but will be lifted from week 4 in any case."
}

test "each served week names its own penalty, and what was left to serve at the time" {
  var case = Case {
    ..claimed_through(7),
    decisions: [disqualification("b", "misconduct", 1), disqualification("a", "misconduct", 2)],
  }

  case.rules.waiting_weeks = 2
  expect explanations(case) == [
    `Served as a penalty week for "b". Penalty "b" still needs 1 week served.`,
    `Served as a penalty week for "b". Penalty "b" is over. Penalty "a" still needs 2 weeks served.`,
    `Served as a penalty week for "a". Penalty "a" still needs 1 week served.`,
    `Served as a penalty week for "a". Penalty "a" is over.`,
    "Served as a waiting week, with 1 left to serve.",
    "Served as a waiting week, with none left to serve.",
    "Paid in full.",
  ]
}

test "a penalty that was served before its lifting is simply over" {
  lifting = Lifting { id: "a", from: week_ending(9) }
  decisions = [disqualification("a", "misconduct", 1), :lifted(lifting)]
  ledger = replay(Case { ..claimed_through(2), decisions }).ledger
  expect explain_standing(ledger, ledger.standings[0])
    == `"a" (misconduct, from 2026-01-10) is over.`
}

test "a penalty that lasts until it's lifted is never said to need anything" {
  (lifted, ending) = each(
    (none, "lasts until it's lifted."),
    (some("2026-02-08"), "lasts until it's lifted, from week 6."),
    (some("2026-01-25"), "was lifted from week 4."),
  )
  ledger = replay(on_strike(lifted)).ledger
  expect explain_standing(ledger, ledger.standings[0])
    == "\"strike\" (strike, from 2026-01-04) {ending}"
  for text in explanations(on_strike(lifted)) {
    expect text
      == `Not payable: the worker was disqualified. Penalty "strike" lasts until it's lifted.`
  }
}

fn earned_in_week_1(amount: Money) -> Case {
  Case { ..three_weeks_in(), earnings: [Earning { date: day("2026-01-06"), amount }] }
}

test "a week that's lost to the cutoff names it, and any deduction for severance" {
  var case = earned_in_week_1(100)
  case.rules.reductions.earnings_cutoff = 100
  expect replay(case).ledger.weeks[0].outcome == :unpayable(:other_income)
  expect explanations(case)[0] == "Not payable: earnings of $100.00 reached the cutoff of $100.00."

  case.severance = [Severance { from: week_ending(1), total: 150 }]
  expect explanations(case)[0]
    == "Not payable: earnings of $100.00 reached the cutoff of $100.00, which took what was left after deducting $150.00 for severance of $150.00."

  case.severance[0].total = 900
  expect explanations(case)[0]
    == "Not payable: nothing was left after deducting $400.00 for severance of $900.00."
}

test "severance that blocks a week takes all of it, even with its last cent" {
  var case = three_weeks_in()
  case.rules.reductions.severance = :blocks_week
  case.severance.push(Severance { from: day("2026-01-04"), total: 1000, per_week: 333.33 })
  blocked = "Not payable: nothing was left after deducting $400.00 for severance of $333.33."
  expect explanations(case) == [blocked, blocked, blocked]
  expect next_steps(replay(case)) == [
    "Wait out the severance, which leaves nothing to pay for the week ending 2026-01-31.",
    "Claim the week ending 2026-02-07 to be paid $400.00, if nothing more is earned in it.",
  ]
}

// Returns the amount that comes just before these words, if there is one.
fn amount_before(text: Str, words: Str) -> Usd? {
  (before, after) = text.cut_text(words)
  if after is none { return none }
  last_word = try before.cut_last(' ').1
  digits = try last_word.strip_prefix("$")
  Usd.units(digits.replace(",", "").replace(".", "").to_int() else panic("that's an amount"))
}

test "a week's stated deductions fit its income, and explain its loss unless the cutoff is named" (
  seed: u32,
) {
  for case in batch(random_case, seed) {
    ledger = replay(case).ledger
    for week in ledger.weeks {
      if week.outcome is not (:paid | :unpayable(:other_income)) { continue }
      text = explain_week(ledger, week)
      for_earnings = amount_before(text, " for earnings") else 0
      for_severance = amount_before(text, " for severance") else 0
      expect for_earnings <= week.facts.earnings and for_severance == week.worksheet.for_severance

      stated = for_earnings + for_severance + (amount_before(text, " to round") else 0)
      if stated + week.worksheet.due == case.award.weekly_benefit {
        expect not text.contains("reached the cutoff")
      } else {
        expect case.rules.reductions.earnings_cutoff is some(cutoff)
          and week.facts.earnings >= cutoff
          and text.contains("reached the cutoff of {dollars(cutoff)}")
      }
    }
  }
}

test "where nothing is deducted for any earnings, they aren't called too low" {
  var case = earned_in_week_1(9000)
  if each(true, false) {
    case.rules.reductions.deduct_percent = 0
  } else {
    case.rules.reductions.disregard_percent_of_earnings = 100
  }

  expect replay(case).ledger.weeks[0].paid == 400
  expect explanations(case)[0] == "Paid in full: nothing is deducted for earnings of $9,000.00."

  case.rules.reductions.earnings_cutoff = 9000.01
  expect explanations(case)[0]
    == "Paid in full: nothing is deducted for earnings of $9,000.00, which were under the cutoff of $9,000.01."
}

test "a disregard of the whole benefit still leaves higher earnings to be deducted" {
  var case = earned_in_week_1(400)
  case.rules.reductions.disregard_percent_of_benefit = 100
  expect explanations(case)[0] == "Paid in full: earnings of $400.00 were too low to reduce it."
}

test "a full week's earnings are called too low just when higher ones would be deducted from" (
  seed: u32,
) {
  for case in batch(random_case, seed) {
    ledger = replay(case).ledger
    without_cutoff = Reductions { ..case.rules.reductions, earnings_cutoff: none }
    would_deduct = without_cutoff.apply(case.award.weekly_benefit, 1_000_000, 0).for_earnings > 0
    for week in ledger.weeks {
      if week.paid < case.award.weekly_benefit or week.facts.earnings == 0 { continue }
      text = explain_week(ledger, week)
      expect text.contains("too low") == would_deduct
      expect text.contains("nothing is deducted") == not would_deduct
    }
  }
}

test "a covered week says what was sent, and whether that was too much or too little" {
  expect explanations(overpaid())[2]
    == `Served as a penalty week for "quit". Penalty "quit" is over. The agency sent $400.00, which was $400.00 too much.`
  expect explanations(owed_back_pay())[..2] == [
    "Paid in full. The agency sent $400.00.",
    "Paid in full. The agency sent $0.00, which was $400.00 too little.",
  ]
}

test "a covered week says what was kept, and how much more that was than the rules allow" {
  expect explanations(kept_beyond_half_share()) == [
    "Paid in full. The agency sent $200.00 and kept $200.00 for the debt.",
    "Paid in full. The agency sent $0.00 and kept $300.00 for the debt, which was $100.00 more than the rules allow. Besides that, it sent $100.00 too little.",
    "Paid in full. The agency sent $250.00, which was $150.00 too little.",
  ]
}

test "a week after the record says what's kept of it, if anything is" {
  expect explanations(cleared_after_the_record())[2]
    == "Paid in full. The agency keeps $250.00 for the debt, so the worker gets $150.00."
  expect explanations(Case { ..three_weeks_in(), agency: AgencyRecord {} })[2] == "Paid in full."
}

// The record also covers the first week that pays, for which the agency sent this much.
fn sent_in_week_4(amount: Money) -> Case {
  Case {
    ..overpaid(),
    as_of: week_ending(4),
    claims: claimed_through(4).claims,
    agency: AgencyRecord { ..record_of([400, 400, 400, amount]), through: week_ending(4) },
  }
}

test "from the agreement's week on, a covered week says how much more was kept than was agreed" {
  case = with_agreement(sent_in_week_4(0), from: each("2026-01-25", "2026-01-31"))
  expect replay(case).account?.overpaid == 800
  expect explanations(case)[3]
    == "Paid in full. The agency sent $0.00 and kept $400.00 for the debt, which was $300.00 more than was agreed."
}

test "an agreement that was kept to, or hadn't begun, isn't mentioned" {
  expect explanations(with_agreement(sent_in_week_4(0), from: "2026-02-01"))[3]
    == "Paid in full. The agency sent $0.00 and kept $400.00 for the debt."
  expect explanations(with_agreement(sent_in_week_4(300)))[3]
    == "Paid in full. The agency sent $300.00 and kept $100.00 for the debt."
}

fn week_4_at_half_share(agreed: Money, sent: Money) -> Text {
  var case = with_agreement(sent_in_week_4(sent), agreed)
  case.rules.recover_percent = 50
  explanations(case)[3].trim_prefix("Paid in full. ")
}

test week_4_at_half_share {
  100, 0   => "The agency sent $0.00 and kept $400.00 for the debt, which was $200.00 more than the rules allow and $300.00 more than was agreed."
  250, 150 => "The agency sent $150.00 and kept $250.00 for the debt, which was $50.00 more than the rules allow."
}

test "what was sent too little comes after both excesses, and isn't counted in them" {
  expect explanations(with_agreement(kept_beyond_half_share(), 0, "2026-01-11"))[1]
    == "Paid in full. The agency sent $0.00 and kept $300.00 for the debt, which was $100.00 more than the rules allow and $300.00 more than was agreed. Besides that, it sent $100.00 too little."
}

test "a week says how much was kept of it beyond each limit, just if any was" (seed: u32) {
  for case in batch(case_with_record, seed) {
    texts = explanations(case)
    for at, entry in model_account(case).1 {
      share = entry.paid * case.rules.recover_percent.units / 10_000
      var limits: List<(Text, Int)> = [(" more than the rules allow", share)]
      if case.agency?.agreement is some(agreed) and agreed.from.day_number() <= entry.last_day {
        limits.push((" more than was agreed", agreed.per_week.units))
      }

      broken = limits.filter(((_, most)) => entry.kept > most)
      expect texts[at].count(" more than ") == broken.size
      for (words, most) in broken {
        expect amount_before(texts[at], words)?.units == entry.kept - most
      }
    }
  }
}
