// The wording of the steps and the cautions. The warnings about the history are in warnings.tests.
import ./benefits { replay }
import ./helpers { claimed_after, usual_caution }
import ./history { AgencyRecord, Case, Earning, Lifting }
import ./model { model_account, model_weeks }
import ./money { Usd }
import ./random_cases { batch, case_with_record, penalized_case, random_case }
import ./samples {
  a_third_recovered, claimed_through, cleared_after_the_record, day, disqualification,
  disqualify_by_new_rule, no_money_by_waiting, on_strike, overpaid, owed_back_pay, record_of,
  repaid_in_week_3, sent_beyond_the_award, short_of_time, three_weeks_in, week_ending,
  with_agreement,
}
import ./severance { Severance }
import ./terms { PenaltyRule }
import ./warnings { supposes_kept }

fn advice_for(case: Case) -> List<Text> {
  statement = replay(case)
  next_steps(statement) + cautions(statement)
}

// The steps of a plan, and what it can pay in all.

test "a worker who has to requalify is told how much to earn, and what the claim's end will cost" {
  case = Case {
    ..claimed_through(2),
    as_of: week_ending(48),
    decisions: [disqualification("a", "quit", 3)],
  }

  expect advice_for(case) == [
    "Earn $2,000.00 more in new work, from the week ending 2026-12-12 on.",
    "Claim the week ending 2026-12-19 to be paid $400.00, if nothing more is earned in it.",
    "These dates suppose that it's all earned in that week. Taking longer may move them back, or lose the payment.",
    usual_caution,
    "On this plan, $1,200.00 of the remaining $10,000.00 can be paid before the claim ends.",
  ]
}

test "a worker who has to wait is told for what, and how long" {
  case = Case {
    ..claimed_through(1),
    severance: [Severance { from: week_ending(1), total: 2700, per_week: 900 }],
    decisions: [
      disqualification("a", "quit", 1),
      :lifted(Lifting { id: "a", from: week_ending(3) }),
    ],
  }

  expect advice_for(case) == [
    "Wait out the disqualification, which still covers the week ending 2026-01-17.",
    "Wait out the severance, which leaves nothing to pay for the week ending 2026-01-24.",
    "Claim the week ending 2026-01-31, unpaid, to serve the waiting period.",
    "Claim the week ending 2026-02-07 to be paid $400.00, if nothing more is earned in it.",
    usual_caution,
  ]
}

test "a run of weeks is one step" {
  case = Case {
    ..claimed_through(2),
    decisions: [disqualification("a", "misconduct", 2)],
    claims: [],
  }

  expect advice_for(case)[0]
    == `Claim the 2 weeks ending 2026-01-24 to 2026-01-31, unpaid, to serve the penalty "a".`
}

test "a worker who has to earn in a week that's served is told to claim it too" {
  expect advice_for(short_of_time()) == [
    "Earn $100.00 more in new work, from the week ending 2026-01-17 on.",
    `Claim the 2 weeks ending 2026-01-17 to 2026-01-24, unpaid, to serve the penalty "a".`,
    "Claim the week ending 2026-01-31 to be paid $400.00, if nothing more is earned in it.",
    "These dates suppose that it's all earned in that week. Taking longer may move them back, or lose the payment.",
    "A claimed week counts only if the worker is available for work, and earns at most $399.99 in it.",
    "On this plan, $800.00 of the remaining $2,000.00 can be paid before the claim ends.",
  ]
}

test "a worker who has to spread earnings is told to keep to each week's amount" {
  var case = short_of_time(500)
  case.rules.benefit_year_weeks = 4
  case.rules.reductions.severance = :deducted
  case.severance.push(Severance { from: week_ending(3), total: 150 })
  expect advice_for(case) == [
    "Earn $399.99 more in new work, from the week ending 2026-01-17 on.",
    `Claim the week ending 2026-01-17, unpaid, to serve the penalty "a".`,
    "Earn $100.01 more in new work, from the week ending 2026-01-24 on.",
    `Claim the week ending 2026-01-24, unpaid, to serve the penalty "a".`,
    "Claim the week ending 2026-01-31 to be paid $400.00, if nothing more is earned in it.",
    "These dates suppose that each amount is earned in its own week. Earning it sooner or later may lose the payment.",
    "A claimed week counts only if the worker is available for work, and earns at most $399.99 in it.",
    "Because of severance, the limit on earnings is $249.99 for the week ending 2026-01-24.",
    "On this plan, $400.00 of the remaining $2,000.00 can be paid before the claim ends.",
  ]
}

test "even a cent that the claim's end puts out of reach is mentioned" {
  var case = claimed_through(1)
  case.rules.benefit_year_weeks = 27
  expect cautions(replay(case)) == [usual_caution]

  case.award.total = 10_400.01
  expect cautions(replay(case)).last()
    == "On this plan, $10,400.00 of the remaining $10,400.01 can be paid before the claim ends."
}

// The limits on earnings in a claimed week.

test "where nothing is deducted for earnings, only a cutoff limits them" {
  var case = three_weeks_in()
  case.rules.reductions.deduct_percent = 0
  expect cautions(replay(case))
    == ["A claimed week counts only if the worker is available for work."]

  case.rules.reductions.earnings_cutoff = 300
  expect cautions(replay(case)) == [
    "A claimed week counts only if the worker is available for work, and earns at most $299.99 in it.",
  ]
}

test "a later week's severance doesn't rule out this week, whatever has been earned in it" {
  case = Case {
    ..claimed_through(0),
    as_of: day("2026-01-06"),
    earnings: [Earning { date: day("2026-01-05"), amount: 300 }],
    severance: [Severance { from: week_ending(2), total: 350 }],
  }

  expect advice_for(case) == [
    "Claim the week ending 2026-01-10, unpaid, to serve the waiting period.",
    "Claim the week ending 2026-01-17 to be paid $50.00, if nothing more is earned in it.",
    usual_caution,
    "Because of severance, the limit on earnings is $99.99 for the week ending 2026-01-17.",
  ]
}

test "weeks in a row with the same lower limit share a caution" {
  case = Case {
    ..claimed_through(1),
    severance: [
      Severance { from: week_ending(2), total: 500, per_week: 100 },
      Severance { from: week_ending(4), total: 900 },
    ],
    decisions: [disqualification("a", "misconduct", 1), disqualification("b", "misconduct", 1)],
  }

  expect cautions(replay(case)) == [
    usual_caution,
    "Because of severance, the limit on earnings is $349.99 for each of the 2 weeks ending 2026-01-17 to 2026-01-24.",
    "Because of severance, the limit on earnings is $349.99 for each of the 2 weeks ending 2026-02-07 to 2026-02-14.",
  ]
}

// What's said of making new earnings late.

test "a worker with no week to spare is told that slow earnings may lose the payment" {
  var case = Case { ..claimed_through(2), decisions: [disqualification("a", "quit", 2)] }
  case.rules.benefit_year_weeks = 4
  expect cautions(replay(case))[0]
    == "These dates suppose that it's all earned in that week. Taking longer may move them back, or lose the payment."
}

test "a worker with severance to wait out isn't told that earning slowly will delay them" {
  severance: List<Severance> = [Severance { from: day("2026-01-04"), total: 6000, per_week: 500 }]
  var case = Case { ..three_weeks_in(), severance }
  disqualify_by_new_rule(edit case, "quit", PenaltyRule { earn: 2000 })

  var slowly = claimed_after(case, case.award.starts)
  for week in 4..12 {
    slowly.earnings.push(Earning { date: week_ending(week), amount: 250 })
  }

  expect replay(slowly).ledger.weeks.first_where(week => week.paid > 0)?.facts.ending
    == day("2026-04-04")

  expect advice_for(case)[..4] == [
    "Earn $2,000.00 more in new work, from the week ending 2026-01-31 on.",
    "Wait out the severance, which leaves nothing to pay for the 8 weeks ending 2026-02-07 to 2026-03-28.",
    "Claim the week ending 2026-04-04 to be paid $400.00, if nothing more is earned in it.",
    "These dates suppose that it's all earned in that week. Taking longer may move them back, or lose the payment.",
  ]
}

fn earned_a_week_late(case: Case, plan: Plan) -> Case {
  var later = claimed_after(case, case.award.starts)
  for step in plan.steps {
    :earn(amount) = step.action else continue
    date = step.from.plus_days(7) else panic("a paid week comes after it")
    later.earnings.push(Earning { date, amount })
  }

  later
}

test "a worker who'd get nothing by making the plan's earnings a week late has been warned" (
  seed: u32,
) {
  for at, penalized in batch(penalized_case, seed) {
    var case = copy penalized
    case.rules.benefit_year_weeks = 2 + at % 5
    statement = replay(case)
    :payable(plan) = statement.outlook else continue

    if model_weeks(earned_a_week_late(case, plan)).any(week => week.paid > 0) { continue }
    expect cautions(statement).any(line => line.contains("lose the payment"))
  }
}

// Whether any of these lines has these words with no "may" before them.
fn says_for_certain(lines: [Text], words: Str) -> Bool {
  lines.any(line => line.contains(words) and not line.cut_text(words).0.contains(" may "))
}

test "whatever any way says for certain of earning late comes true" (seed: u32) {
  for penalized in batch(penalized_case, seed) {
    // With the past weeks claimed already, only the earnings differ from the plan.
    var case = copy penalized
    case.claims =
      claimed_after(case, case.award.starts).claims.filter(filed => filed.week_ending <= case.as_of)
    statement = replay(case)
    :payable(least) = statement.outlook else continue
    for plan in statement.sooner_ways.map(way => way.plan) + [least] {
      lines = plan_cautions(statement, plan)
      coming = model_weeks(earned_a_week_late(case, plan))[statement.ledger.weeks.size..]
      paid = coming.first_where(week => week.paid > 0) else continue
      expect not says_for_certain(lines, "lose")
      if paid.last_day <= plan.next_payment().from.day_number() {
        expect not says_for_certain(lines, "move")
      }
    }
  }
}

// What a worker is told when there's no plan, or a week was missed.

test "a worker who can't be paid again is told when to file a new claim" {
  expect advice_for(claimed_through(27))
    == ["The award is used up. Ask about an extension, or file a new claim after 2027-01-02."]
  expect advice_for(claimed_through(53))
    == ["This claim has ended, so nothing more can be paid on it. File a new claim."]
  expect advice_for(Case { ..claimed_through(51), decisions: [disqualification("a", "quit", 1)] })
    == [
      "No week can be paid before this claim ends. File a new claim after 2027-01-02.",
      "That's so even if each coming week is claimed, whatever new earnings are made.",
    ]
  expect advice_for(Case { ..claimed_through(51), claims: [] }) == [
    "51 weeks lack only a claim, the latest ending 2026-12-26. Ask whether they can still be filed.",
    "Without that, no week can be paid before this claim ends. File a new claim after 2027-01-02.",
    "That's so even if each coming week is claimed, whatever new earnings are made.",
  ]
}

test "a missed week is pointed out only while there's something left to pay for it" {
  var case = claimed_through(27)
  _ = case.claims.remove(4)
  expect advice_for(case).last()
    == "The week ending 2026-02-07 lacks only a claim. Ask whether it can still be filed."

  case.award.total = 10_000
  expect advice_for(case)
    == ["The award is used up. Ask about an extension, or file a new claim after 2027-01-02."]
}

test "the day after the claim's end, the worker is told to claim its last week" {
  var case = Case { ..claimed_through(3), as_of: day("2026-02-01") }
  case.rules.benefit_year_weeks = 4
  expect advice_for(case) == [
    "The week ending 2026-01-31 lacks only a claim. Ask whether it can still be filed.",
    "Without that, nothing more can be paid on this claim, which has ended. File a new claim.",
  ]
}

test "a worker who can only be paid by claiming last week is told to claim it" {
  var case = Case { ..claimed_through(1), claims: [] }
  case.rules.benefit_year_weeks = 2
  expect advice_for(case) == [
    "The week ending 2026-01-10 lacks only a claim. Ask whether it can still be filed.",
    "Without that, no week can be paid before this claim ends. File a new claim after 2026-01-17.",
    "That's so even if each coming week is claimed, whatever new earnings are made.",
  ]
}

test "a worker whose disqualification would outlast the claim is told to ask for a lifting" {
  expect next_steps(replay(each(on_strike(), on_strike("2027-01-03")))) == [
    `Ask the agency to lift "strike", which would otherwise outlast this claim.`,
    "Without that, no week can be paid before this claim ends. File a new claim after 2027-01-02.",
  ]
  expect next_steps(replay(on_strike("2027-01-02")))[0].starts_with("Wait out")
  expect next_steps(replay(Case { ..on_strike(), as_of: day("2027-01-02") }))
    == ["This claim has ended, so nothing more can be paid on it. File a new claim."]
}

test "asking for liftings comes even before asking to file a missed week" {
  var case = Case { ..claimed_through(3), claims: [] }
  for id in ["a", "b"] {
    disqualify_by_new_rule(edit case, id, PenaltyRule { until_lifted: true }, "2026-01-11")
  }

  expect next_steps(replay(case)) == [
    `Ask the agency to lift "a" and "b", which would otherwise outlast this claim.`,
    "The week ending 2026-01-10 lacks only a claim. Ask whether it can still be filed.",
    "Without either, no week can be paid before this claim ends. File a new claim after 2027-01-02.",
  ]
}

test "nobody's first step is a new claim while claiming any weeks, past or coming, would pay more" (
  seed: u32,
) {
  for case in batch(random_case, seed) {
    statement = replay(case)
    if not next_steps(statement)[0].contains("new claim") { continue }
    expect model_weeks(claimed_after(case, case.award.starts)).sum(week => week.paid)
      == statement.ledger.total_paid().units
  }
}

// What's said of a debt.

fn on_this_plan(result: Str) -> Text {
  "On this plan, {result}, if later weeks are claimed with no more earnings."
}

test "a worker in debt is told what's kept, when money comes and when the debt is cleared" {
  expect advice_for(overpaid()) == [
    "Claim the week ending 2026-01-31 to be paid $400.00, if nothing more is earned in it. The agency keeps $400.00 for the debt, so the worker gets $0.00.",
    "Claim the 2 weeks ending 2026-02-07 to 2026-02-14 to be paid $400.00 each, if nothing more is earned in them. The agency keeps all of that for the debt.",
    "Claim the week ending 2026-02-21 to be paid $400.00, if nothing more is earned in it. The agency keeps none of it, so the worker gets $400.00.",
    usual_caution,
    on_this_plan("the week ending 2026-02-14 clears the debt"),
  ]
  expect advice_for(a_third_recovered()) == [
    "Claim the week ending 2026-01-31 to be paid $400.00, if nothing more is earned in it. The agency keeps $133.32 for the debt, so the worker gets $266.68.",
    usual_caution,
    on_this_plan("the week ending 2026-03-28 clears the debt"),
  ]
}

test "a worker with an agreement is told what they'll get under it" {
  expect advice_for(with_agreement(overpaid())) == [
    "Claim the week ending 2026-01-31 to be paid $400.00, if nothing more is earned in it. The agency keeps $100.00 for the debt, so the worker gets $300.00.",
    usual_caution,
    on_this_plan("the week ending 2026-04-18 clears the debt"),
  ]
  expect advice_for(with_agreement(overpaid(), 0)) == [
    "Claim the week ending 2026-01-31 to be paid $400.00, if nothing more is earned in it. The agency keeps none of it, so the worker gets $400.00.",
    usual_caution,
    on_this_plan("$1,200.00 of the debt is left when payments end"),
  ]
}

test "a way that brings no money says so, and a sooner one has its own answer" {
  statement = replay(no_money_by_waiting())
  expect next_steps(statement)[1..] == [
    "Claim the week ending 2026-12-19 to be paid $400.00, if nothing more is earned in it. The agency keeps $400.00 for the debt, so the worker gets $0.00.",
    "No week will bring money on this plan, since the agency keeps every payment.",
  ]
  expect cautions(statement).last() == on_this_plan("$300.00 of the debt is left when payments end")

  sooner = statement.sooner_ways[0].plan
  expect plan_steps(sooner).last()
    == "Claim the week ending 2026-02-28 to be paid $400.00, if nothing more is earned in it. The agency keeps $300.00 for the debt, so the worker gets $100.00."
  expect plan_cautions(statement, sooner).last()
    == on_this_plan("the week ending 2026-02-28 clears the debt")
}

test "a debt that's already cleared is mentioned, but not one that never was" {
  expect cautions(replay(cleared_after_the_record())) == [
    usual_caution,
    "The week ending 2026-01-24 cleared the debt, so none of it is left.",
    supposes_kept(550),
  ]
  expect cautions(replay(Case { ..three_weeks_in(), agency: AgencyRecord {} })) == [usual_caution]
}

test "with no plan, a worker is still told what debt is left" {
  expect cautions(replay(sent_beyond_the_award())) == ["$200.00 of the debt is left."]
  expect cautions(replay(Case { ..cleared_after_the_record(), as_of: day("2027-01-02") }))
    == ["The week ending 2026-01-24 cleared the debt, so none of it is left.", supposes_kept(550)]
  expect cautions(replay(Case { ..on_strike(), agency: AgencyRecord { earlier_debt: 5 } }))[1..]
    == ["$5.00 of the debt is left."]
}

// Asking for back pay.

test "asking for back pay is the last step, whatever the outlook" {
  ask = "Ask the agency for $1,200.00 of back pay."
  var case = owed_back_pay()
  expect next_steps(replay(case)) == [
    "Claim the week ending 2026-01-31 to be paid $400.00, if nothing more is earned in it. The agency keeps none of it, so the worker gets $400.00.",
    ask,
  ]
  expect next_steps(replay(Case { ..case, as_of: day("2027-01-02") })) == [
    "49 weeks lack only a claim, the latest ending 2027-01-02. Ask whether they can still be filed.",
    "This claim has ended. File a new claim.",
    ask,
  ]
  expect next_steps(replay(Case {
    ..on_strike(),
    agency: repaid_in_week_3(record_of([]), 1200),
  }))[1..]
    == [
      "Without that, no coming week can be paid before this claim ends. File a new claim after 2027-01-02.",
      ask,
    ]

  case.award.total = 1200
  expect next_steps(replay(case))
    == ["The award is used up. Ask about an extension, or file a new claim after 2027-01-02.", ask]

  case.rules.benefit_year_weeks = 3
  expect next_steps(replay(case)) == ["This claim has ended. File a new claim.", ask]
}

test "only the next steps ask for back pay, and a sooner way doesn't" {
  var case = Case { ..overpaid(), agency: repaid_in_week_3(record_of([400]), 500) }
  case.rules.penalties["quit"] = PenaltyRule { weeks: 6, earn: 100, ends_with: :either }
  statement = replay(case)
  expect next_steps(statement) == [
    `Claim the 3 weeks ending 2026-01-31 to 2026-02-14, unpaid, to serve the penalty "quit".`,
    "Claim the week ending 2026-02-21 to be paid $400.00, if nothing more is earned in it. The agency keeps none of it, so the worker gets $400.00.",
    "Ask the agency for $100.00 of back pay.",
  ]

  [way] = statement.sooner_ways else panic("this case has one sooner way")
  expect way.earn == 100 and way.plan.next_payment().from == day("2026-02-07")
  lines = plan_steps(way.plan) + plan_cautions(statement, way.plan)
  expect not lines.any(line => line.contains("back pay"))
}

test "a worker is told to ask for back pay just when it's owed, and never then that nothing is" (
  seed: u32,
) {
  for case in batch(case_with_record, seed) {
    steps = next_steps(replay(case))
    (debt, _) = model_account(case)
    expect steps.any(step => step.contains("back pay")) == (debt < 0)
    if debt >= 0 { continue }

    expect steps.last() == "Ask the agency for {dollars(Usd.units(-debt))} of back pay."
    expect not steps.any(
      step => step.contains("nothing more can") or step.lower_ascii().contains("no week")
    )
  }
}
