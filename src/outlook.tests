// Exact examples of plans and sooner ways: without a debt, with one, and then under an agreement.
// The outlooks of generated cases are tested in following.tests, schedules.tests and
// same_ways.tests.
import ./benefits { replay }
import ./following { expect_outlook_holds }
import ./helpers { plan_of, with_earning, with_weeks_left }
import ./history { Case, Disqualification, Earning, Lifting, RefusedJob }
import ./money { most_money }
import ./same_ways { expect_agreement_changes_no_way }
import ./samples {
  a_third_recovered, agreed_long_ago, claimed_through, cleared_after_the_record, day,
  disqualification, disqualify_by_new_rule, no_money_by_waiting, nothing_owed, on_strike, overpaid,
  overpaid_with_severance, short_of_time, three_weeks_in, twenty_dollars_short, two_sooner_ways,
  two_ways_out, week_ending, with_agreement,
}
import ./severance { Severance }
import ./terms { PenaltyRule }

fn sooner_ways_of(case: Case) -> List<(Money, List<Step>)> {
  replay(case).sooner_ways.map(way => (way.earn, way.plan.steps))
}

fn step(action: Action, first: Int, last: Int) -> Step {
  Step { action, weeks: last - first + 1, from: week_ending(first), through: week_ending(last) }
}

test "with nothing in the way, the next week is paid" {
  expect plan_of(claimed_through(2)) == Plan {
    steps: [step(:collect(400), 3, 3)],
    usual_limit: 449.99,
    lower_limits: [],
    collectable: 10_000,
  }
}

test "the claim's end can leave part of the balance out of reach" {
  expect plan_of(Case { ..claimed_through(2), as_of: week_ending(49) }).collectable == 1200
}

test "there's no plan once the award is used up or the claim has ended" {
  expect replay(claimed_through(27)).outlook == :award_used_up
  expect replay(Case { ..claimed_through(2), as_of: day("2027-01-01") }).outlook is :payable(_)
  expect replay(Case { ..claimed_through(2), as_of: day("2027-01-02") }).outlook == :claim_ended
}

test "severance is waited out, then penalties are served, and then the waiting week" {
  case = Case {
    ..claimed_through(1),
    severance: [Severance { from: week_ending(1), total: 2850, per_week: 900 }],
    decisions: [disqualification("a", "misconduct", 1)],
  }

  plan = plan_of(case)
  expect plan.steps == [
    step(:wait_for_severance, 2, 3),
    step(:serve_penalty("a"), 4, 5),
    step(:serve_waiting, 6, 6),
    step(:collect(400), 7, 7),
  ]
  expect plan.usual_limit == 449.99
  expect plan.lower_limits
    == [LowerLimit { most: 299.99, weeks: 1, from: week_ending(4), through: week_ending(4) }]
}

test "what was earned in the unfinished week comes off the earnings still to make" {
  case = Case {
    ..claimed_through(2),
    as_of: day("2026-01-20"),
    earnings: [Earning { date: day("2026-01-19"), amount: 500 }],
    decisions: [disqualification("a", "quit", 1)],
  }

  expect plan_of(case).steps
    == [step(:earn(1500), 3, 3), step(:serve_waiting, 4, 4), step(:collect(400), 5, 5)]
}

test "a penalty from the unfinished week can't be worked off until the next" {
  case = Case { ..claimed_through(2), as_of: day("2026-01-18") }
  quit = Disqualification { id: "a", penalty: "quit", from: case.as_of }
  expect plan_of(Case { ..case, decisions: [:disqualified(quit)] }).steps
    == [step(:earn(2000), 4, 4), step(:collect(400), 5, 5)]
}

test "one lot of earnings ends both an old penalty and one from the unfinished week" {
  case = Case { ..claimed_through(2), as_of: day("2026-01-18") }
  quit = Disqualification { id: "b", penalty: "quit", from: case.as_of }
  expect plan_of(Case {
    ..case,
    decisions: [disqualification("a", "quit", 2), :disqualified(quit)],
  }).steps == [step(:earn(2000), 4, 4), step(:collect(400), 5, 5)]
}

test "a disqualification that will be lifted is waited out" {
  lifting = Lifting { id: "a", from: week_ending(6) }
  case = Case {
    ..claimed_through(2),
    decisions: [disqualification("a", "quit", 2), :lifted(lifting)],
  }

  expect plan_of(case).steps == [step(:wait_for_lifting, 3, 5), step(:collect(400), 6, 6)]
}

test "a disqualification that won't be lifted in time isn't waited out, even in its first week" {
  case = Case { ..claimed_through(2), as_of: day("2026-01-18") }
  quit = Disqualification { id: "a", penalty: "quit", from: case.as_of }
  lifting = Lifting { id: "a", from: week_ending(80) }
  expect plan_of(Case { ..case, decisions: [:disqualified(quit), :lifted(lifting)] }).steps
    == [step(:earn(2000), 4, 4), step(:collect(400), 5, 5)]
}

test "a penalty that lasts until it's lifted can only be waited out" {
  expect plan_of(on_strike("2026-02-08")).steps
    == [step(:wait_for_lifting, 4, 5), step(:collect(400), 6, 6)]
  expect sooner_ways_of(on_strike("2026-02-08")) == []
  expect replay(on_strike()).outlook == :out_of_time
  expect replay(on_strike("2027-01-03")).outlook == :out_of_time
}

fn refused_in(week: Int) -> Case {
  refusal = RefusedJob { id: "a", date: week_ending(week) }
  Case { ..claimed_through(2), as_of: week_ending(week), refused_jobs: [refusal] }
}

test "a penalty is served if its weeks fit in the year, and otherwise worked off" {
  expect plan_of(refused_in(47)).steps
    == [step(:serve_penalty("a"), 48, 51), step(:collect(400), 52, 52)]
  expect plan_of(refused_in(48)).steps == [step(:earn(1000), 49, 49), step(:collect(400), 50, 50)]
  expect replay(refused_in(51)).outlook == :out_of_time
}

test "a week of new earnings that also serves a penalty has a step that says to claim it" {
  case = short_of_time()
  expect plan_of(case).steps
    == [step(:earn(100), 2, 2), step(:serve_penalty("a"), 2, 3), step(:collect(400), 4, 4)]
  expect_outlook_holds(case)
}

test "earnings are spread over the weeks to serve, if there's no week to spare for them" {
  expect plan_of(with_weeks_left(short_of_time(799.98), 3)).steps == [
    step(:earn(399.99), 2, 2),
    step(:serve_penalty("a"), 2, 2),
    step(:earn(399.99), 3, 3),
    step(:serve_penalty("a"), 3, 3),
    step(:collect(400), 4, 4),
  ]
  expect replay(with_weeks_left(short_of_time(799.99), 3)).outlook == :out_of_time
}

test "the same amount in two weeks running is asked for twice" {
  var steps = List<Step>()
  for week in replay(claimed_through(2)).ledger.weeks { add_step(edit steps, :earn(500), week) }
  expect steps == [step(:earn(500), 1, 1), step(:earn(500), 2, 2)]
}

test "earnings go in a week that's lost to severance anyway" {
  var case = short_of_time(5000)
  case.rules.reductions.severance = :blocks_week
  case.severance.push(Severance { from: week_ending(3), total: 1 })
  expect plan_of(case).steps == [
    step(:serve_penalty("a"), 2, 2),
    step(:earn(5000), 3, 3),
    step(:serve_penalty("a"), 4, 4),
    step(:collect(400), 5, 5),
  ]
}

test "this week is given up to end an old penalty, and a new one is worked off afterward" {
  var case = Case { ..short_of_time(500), as_of: day("2026-01-11") }
  case.rules.penalties["late"] = PenaltyRule { weeks: 2 }
  case.refused_jobs = [
    RefusedJob { id: "b", date: day("2026-01-04") },
    RefusedJob { id: "c", date: case.as_of },
  ]
  expect plan_of(case).steps == [
    step(:earn(500), 2, 2),
    step(:earn(399.99), 3, 3),
    step(:serve_penalty("a"), 3, 3),
    step(:earn(100.01), 4, 4),
    step(:serve_penalty("a"), 4, 4),
    step(:collect(400), 5, 5),
  ]
}

test "the next steps ask for the smallest amount that brings a payment" {
  expect plan_of(two_ways_out()).steps == [
    step(:earn(100), 4, 4),
    step(:serve_penalty("a"), 4, 4),
    step(:serve_penalty("b"), 5, 8),
    step(:collect(400), 9, 9),
  ]
  expect sooner_ways_of(two_ways_out())
    == [(4000, [step(:earn(4000), 4, 4), step(:collect(400), 5, 5)])]
}

test "a worker who's told to wait is also shown what a little more work would bring" {
  case = twenty_dollars_short()
  expect plan_of(case).steps == [step(:wait_for_lifting, 4, 49), step(:collect(400), 50, 50)]
  expect sooner_ways_of(case) == [(20, [step(:earn(20), 4, 4), step(:collect(400), 5, 5)])]
  expect replay(case).sooner_ways[0].plan.collectable == 10_400
}

test "each larger amount that pays sooner than every smaller one is a sooner way" {
  expect plan_of(two_sooner_ways()).steps.last() == step(:collect(400), 51, 51)
  expect sooner_ways_of(two_sooner_ways()) == [
    (20, [step(:earn(20), 4, 4), step(:serve_penalty("late"), 5, 5), step(:collect(400), 6, 6)]),
    (4000, [step(:earn(4000), 4, 4), step(:collect(400), 5, 5)]),
  ]
}

test "a sooner way doesn't ask for the part of its amount that no penalty would count" {
  var case = Case { ..three_weeks_in(), as_of: day("2026-01-25") }
  short = PenaltyRule { weeks: 9, earn: 100, ends_with: :either }
  disqualify_by_new_rule(edit case, "a", short)
  disqualify_by_new_rule(edit case, "b", PenaltyRule { weeks: 1 })
  disqualify_by_new_rule(edit case, "c", PenaltyRule { ..short, earn: 600 }, lifted: "2026-02-01")
  disqualify_by_new_rule(edit case, "d", short, "2026-01-25")
  expect replay(case).sooner_ways.map(way => way.earn) == [100, 549.99]
  expect_outlook_holds(case)
}

test "the largest amount can be needed on top of the unfinished week's earnings" {
  var case = Case { ..three_weeks_in(), as_of: day("2026-01-25") }
  disqualify_by_new_rule(
    edit case,
    "a",
    PenaltyRule { earn: most_money },
    "2026-01-25",
    lifted: "2026-06-01",
  )
  expect replay(with_earning(case, case.as_of, 1)).sooner_ways.map(way => way.earn) == [most_money]
}

test "a sooner way allows for what was earned in the unfinished week" {
  case = Case { ..twenty_dollars_short(), as_of: day("2026-01-26") }
  expect replay(with_earning(case, case.as_of, 15)).sooner_ways.map(way => way.earn) == [5]
  expect replay(with_earning(case, case.as_of, 20)).sooner_ways == []
}

fn collect(amount: Money, kept: Money, first: Int, last: Int) -> Step {
  Step { ..step(:collect(amount), first, last), kept }
}

fn money_and_clearing(amount: Money, money_in: Int, cleared_in: Int) -> Recovery {
  Recovery {
    first_money: Receipt { week_ending: week_ending(money_in), amount },
    debt: Debt { left: 0, cleared_in: week_ending(cleared_in) },
  }
}

test "if all of the next payment is kept, the steps go on to the first money" {
  plan = plan_of(overpaid())
  expect plan.steps == [collect(400, 400, 4, 4), collect(400, 400, 5, 6), collect(400, 0, 7, 7)]
  expect plan.next_payment() == plan.steps[0]
  expect plan.recovery == money_and_clearing(400, 7, 6)
}

test "severance on the way to the first money puts it off, and lowers that week's limit" {
  plan = plan_of(overpaid_with_severance())
  expect plan.steps[1..]
    == [collect(150, 150, 5, 5), collect(400, 400, 6, 6), collect(400, 250, 7, 7)]
  expect plan.recovery == money_and_clearing(150, 7, 7)
  expect plan.lower_limits
    == [LowerLimit { most: 199.99, weeks: 1, from: week_ending(5), through: week_ending(5) }]

  var case = overpaid_with_severance()
  case.severance[0].total = 400
  expect plan_of(case).steps[1..]
    == [step(:wait_for_severance, 5, 5), collect(400, 400, 6, 7), collect(400, 0, 8, 8)]
}

test "if only a share of the next payment is kept, the rest is the first money" {
  plan = plan_of(a_third_recovered())
  expect plan.steps == [collect(400, 133.32, 4, 4)]
  expect plan.recovery == money_and_clearing(266.68, 4, 12)
}

test "nothing is kept of the next payment if a week that has ended cleared the debt" {
  plan = plan_of(cleared_after_the_record())
  expect plan.steps == [collect(400, 0, 4, 4)] and plan.recovery == money_and_clearing(400, 4, 3)
}

test "waiting may bring no money where a sooner way does" {
  plan = plan_of(no_money_by_waiting())
  expect plan.steps == [step(:wait_for_lifting, 4, 49), collect(400, 400, 50, 50)]
  expect plan.recovery == Recovery { first_money: none, debt: Debt { left: 300 } }

  way = replay(no_money_by_waiting()).sooner_ways[0]
  expect (way.earn, way.plan.collectable) == (20, 10_400)
  expect way.plan.next_payment() == collect(400, 400, 5, 5)
  expect way.plan.recovery == money_and_clearing(100, 8, 8)
}

test "under an agreement, the next payment brings money, and an unpaid week isn't made up" {
  var case = with_agreement(overpaid())
  expect plan_of(case).steps == [collect(400, 100, 4, 4)]
  expect plan_of(case).recovery == money_and_clearing(300, 4, 15)

  case.severance.push(Severance { from: day("2026-02-02"), total: 400 })
  expect plan_of(case).recovery == money_and_clearing(300, 4, 16)
}

test "the weeks before an agreement are kept in full, and the steps go on to its first" {
  plan = plan_of(with_agreement(overpaid(), from: "2026-02-10"))
  expect plan.steps == [collect(400, 400, 4, 4), collect(400, 400, 5, 5), collect(400, 100, 6, 6)]
  expect plan.recovery == money_and_clearing(300, 6, 9)
}

test "a small agreement leaves some of the debt, and one for nothing leaves it all" {
  (per_week, amount, left) =
    each((Money(25), Money(375), Money(550)), (Money(0), Money(400), Money(1200)))
  expect plan_of(with_agreement(overpaid(), per_week)).recovery == Recovery {
    first_money: Receipt { week_ending: week_ending(4), amount },
    debt: Debt { left },
  }
}

test "less than is agreed is kept of the next payment if less is owed" {
  expect plan_of(agreed_long_ago()).steps == [collect(400, 50, 4, 4)]
  expect plan_of(agreed_long_ago()).recovery == money_and_clearing(350, 4, 4)

  plan = plan_of(with_agreement(nothing_owed()))
  expect plan.steps == [collect(400, 0, 4, 4)]
  expect plan.recovery
    == Recovery { first_money: Receipt { week_ending: week_ending(4), amount: 400 }, debt: Debt {} }
}

test "an agreement for more than the agency's share leaves the plan as it was" {
  case = each(overpaid(), overpaid_with_severance(), a_third_recovered())
  expect plan_of(with_agreement(case, 500)) == plan_of(case)
}

test "a sooner way follows the agreement too" {
  case = with_agreement(no_money_by_waiting())
  expect plan_of(case).recovery == Recovery {
    first_money: Receipt { week_ending: week_ending(50), amount: 300 },
    debt: Debt { left: 1200 },
  }

  way = replay(case).sooner_ways[0]
  expect way.earn == 20 and way.plan.recovery == money_and_clearing(300, 5, 19)
}

test "an agreement puts off the first money if the debt lasts until a small payment" {
  var case = Case { ..overpaid(), as_of: day("2026-02-18"), claims: claimed_through(6).claims }
  case.earnings.push(Earning { date: day("2026-02-17"), amount: 370 })
  expect plan_of(case).recovery == money_and_clearing(80, 7, 6)
  expect plan_of(with_agreement(case)).recovery == money_and_clearing(300, 8, 16)
  expect_agreement_changes_no_way(with_agreement(case))
}
