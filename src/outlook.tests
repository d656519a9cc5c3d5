import ./benefits { replay }
import ./helpers { claimed_after, end_of, plan_of, plans_of, with_earning, with_weeks_left }
import ./history { AgencyRecord, Case, Disqualification, Earning, Lifting, RefusedJob, WeeklyClaim }
import ./model { ModelWeek, cents_needed, model_account, model_weeks, room_to_earn }
import ./money { Usd, left_after, most_money }
import ./random_cases { batch, mixed_case_with_record, penalized_case, penny_case, random_case }
import ./samples {
  a_third_recovered, agreed_long_ago, also_late, claimed_through, day, disqualified, disqualify,
  in_debt_and_short, nothing_owed, on_strike, one_week_covered, overpaid, overpaid_with_severance,
  short_of_time, three_weeks_in, twenty_dollars_short, two_ways_out, week_ending, with_agreement,
}
import ./severance { Severance }
import ./terms { PenaltyRule }

fn sooner_ways_of(case: Case) -> List<(Money, List<Step>)> {
  replay(case).sooner_ways.map(way => (way.earn, way.plan.steps))
}

fn step(action: Action, first: Int, last: Int) -> Step {
  Step { action, weeks: last - first + 1, from: week_ending(first), through: week_ending(last) }
}

test "with nothing in the way, the next week is paid" {
  expect plan_of(claimed_through(2)) == Plan {
    steps: [step(:collect(400), 3, 3)],
    usual_limit: 449.99,
    lower_limits: [],
    collectable: 10_000,
  }
}

test "the claim's end can leave part of the balance out of reach" {
  expect plan_of(Case { ..claimed_through(2), as_of: week_ending(49) }).collectable == 1200
}

test "severance is waited out, then penalties are served, and then the waiting week" {
  case = Case {
    ..claimed_through(1),
    severance: [Severance { from: week_ending(1), total: 2850, per_week: 900 }],
    decisions: [disqualified("a", "misconduct", 1)],
  }

  plan = plan_of(case)
  expect plan.steps == [
    step(:wait_for_severance, 2, 3),
    step(:serve_penalty("a"), 4, 5),
    step(:serve_waiting, 6, 6),
    step(:collect(400), 7, 7),
  ]
  expect plan.usual_limit == 449.99
  expect plan.lower_limits
    == [LowerLimit { most: 299.99, weeks: 1, from: week_ending(4), through: week_ending(4) }]
}

test "what was earned in the unfinished week comes off the earnings still to make" {
  case = Case {
    ..claimed_through(2),
    as_of: day("2026-01-20"),
    earnings: [Earning { date: day("2026-01-19"), amount: 500 }],
    decisions: [disqualified("a", "quit", 1)],
  }

  expect plan_of(case).steps
    == [step(:earn(1500), 3, 3), step(:serve_waiting, 4, 4), step(:collect(400), 5, 5)]
}

test "a penalty from the unfinished week can't be worked off until the next" {
  case = Case { ..claimed_through(2), as_of: day("2026-01-18") }
  quit = Disqualification { id: "a", penalty: "quit", from: case.as_of }
  expect plan_of(Case { ..case, decisions: [:disqualified(quit)] }).steps
    == [step(:earn(2000), 4, 4), step(:collect(400), 5, 5)]
}

test "one lot of earnings ends both an old penalty and one from the unfinished week" {
  case = Case { ..claimed_through(2), as_of: day("2026-01-18") }
  quit = Disqualification { id: "b", penalty: "quit", from: case.as_of }
  expect plan_of(Case {
    ..case,
    decisions: [disqualified("a", "quit", 2), :disqualified(quit)],
  }).steps == [step(:earn(2000), 4, 4), step(:collect(400), 5, 5)]
}

test "a disqualification that will be lifted is waited out" {
  lifting = Lifting { id: "a", from: week_ending(6) }
  case = Case { ..claimed_through(2), decisions: [disqualified("a", "quit", 2), :lifted(lifting)] }
  expect plan_of(case).steps == [step(:wait_for_lifting, 3, 5), step(:collect(400), 6, 6)]
}

test "a disqualification that won't be lifted in time isn't waited out, even in its first week" {
  case = Case { ..claimed_through(2), as_of: day("2026-01-18") }
  quit = Disqualification { id: "a", penalty: "quit", from: case.as_of }
  lifting = Lifting { id: "a", from: week_ending(80) }
  expect plan_of(Case { ..case, decisions: [:disqualified(quit), :lifted(lifting)] }).steps
    == [step(:earn(2000), 4, 4), step(:collect(400), 5, 5)]
}

test "a penalty that lasts until it's lifted can only be waited out" {
  expect plan_of(on_strike("2026-02-08")).steps
    == [step(:wait_for_lifting, 4, 5), step(:collect(400), 6, 6)]
  expect sooner_ways_of(on_strike("2026-02-08")) == []
  expect replay(on_strike()).outlook == :out_of_time
  expect replay(on_strike("2027-01-03")).outlook == :out_of_time
}

fn refused_in(week: Int) -> Case {
  refusal = RefusedJob { id: "a", date: week_ending(week) }
  Case { ..claimed_through(2), as_of: week_ending(week), refused_jobs: [refusal] }
}

test "a penalty is served if its weeks fit in the year, and otherwise worked off" {
  expect plan_of(refused_in(47)).steps
    == [step(:serve_penalty("a"), 48, 51), step(:collect(400), 52, 52)]
  expect plan_of(refused_in(48)).steps == [step(:earn(1000), 49, 49), step(:collect(400), 50, 50)]
  expect replay(refused_in(51)).outlook == :out_of_time
}

test "a week of new earnings that also serves a penalty has a step that says to claim it" {
  case = short_of_time()
  expect plan_of(case).steps
    == [step(:earn(100), 2, 2), step(:serve_penalty("a"), 2, 3), step(:collect(400), 4, 4)]
  expect_outlook_holds(case)
}

test "earnings are spread over the weeks to serve, if there's no week to spare for them" {
  expect plan_of(with_weeks_left(short_of_time(799.98), 3)).steps == [
    step(:earn(399.99), 2, 2),
    step(:serve_penalty("a"), 2, 2),
    step(:earn(399.99), 3, 3),
    step(:serve_penalty("a"), 3, 3),
    step(:collect(400), 4, 4),
  ]
  expect replay(with_weeks_left(short_of_time(799.99), 3)).outlook == :out_of_time
}

test "earnings go in a week that's lost to severance anyway" {
  var case = short_of_time(5000)
  case.rules.reductions.severance = :blocks_week
  case.severance.push(Severance { from: week_ending(3), total: 1 })
  expect plan_of(case).steps == [
    step(:serve_penalty("a"), 2, 2),
    step(:earn(5000), 3, 3),
    step(:serve_penalty("a"), 4, 4),
    step(:collect(400), 5, 5),
  ]
}

test "this week is given up to end an old penalty, and a new one is worked off afterward" {
  var case = Case { ..short_of_time(500), as_of: day("2026-01-11") }
  case.rules.penalties["late"] = PenaltyRule { weeks: 2 }
  case.refused_jobs = [
    RefusedJob { id: "b", date: day("2026-01-04") },
    RefusedJob { id: "c", date: case.as_of },
  ]
  expect plan_of(case).steps == [
    step(:earn(500), 2, 2),
    step(:earn(399.99), 3, 3),
    step(:serve_penalty("a"), 3, 3),
    step(:earn(100.01), 4, 4),
    step(:serve_penalty("a"), 4, 4),
    step(:collect(400), 5, 5),
  ]
}

test "the next steps ask for the smallest amount that brings a payment" {
  expect plan_of(two_ways_out()).steps == [
    step(:earn(100), 4, 4),
    step(:serve_penalty("a"), 4, 4),
    step(:serve_penalty("b"), 5, 8),
    step(:collect(400), 9, 9),
  ]
  expect sooner_ways_of(two_ways_out())
    == [(4000, [step(:earn(4000), 4, 4), step(:collect(400), 5, 5)])]
}

test "a worker who's told to wait is also shown what a little more work would bring" {
  case = twenty_dollars_short()
  expect plan_of(case).steps == [step(:wait_for_lifting, 4, 49), step(:collect(400), 50, 50)]
  expect sooner_ways_of(case) == [(20, [step(:earn(20), 4, 4), step(:collect(400), 5, 5)])]
  expect replay(case).sooner_ways[0].plan.collectable == 10_400
}

test "each larger amount that pays sooner than every smaller one is a sooner way" {
  expect plan_of(also_late()).steps.last() == step(:collect(400), 51, 51)
  expect sooner_ways_of(also_late()) == [
    (20, [step(:earn(20), 4, 4), step(:serve_penalty("late"), 5, 5), step(:collect(400), 6, 6)]),
    (4000, [step(:earn(4000), 4, 4), step(:collect(400), 5, 5)]),
  ]
}

test "a sooner way doesn't ask for the part of its amount that no penalty would count" {
  var case = Case { ..three_weeks_in(), as_of: day("2026-01-25") }
  short = PenaltyRule { weeks: 9, earn: 100, ends_with: :either }
  disqualify(edit case, "a", short)
  disqualify(edit case, "b", PenaltyRule { weeks: 1 })
  disqualify(edit case, "c", PenaltyRule { ..short, earn: 600 }, lifted: "2026-02-01")
  disqualify(edit case, "d", short, "2026-01-25")
  expect replay(case).sooner_ways.map(way => way.earn) == [100, 549.99]
  expect_outlook_holds(case)
}

test "the largest amount can be needed on top of the unfinished week's earnings" {
  var case = Case { ..three_weeks_in(), as_of: day("2026-01-25") }
  disqualify(edit case, "a", PenaltyRule { earn: most_money }, "2026-01-25", lifted: "2026-06-01")
  expect replay(with_earning(case, case.as_of, 1)).sooner_ways.map(way => way.earn) == [most_money]
}

test "a sooner way allows for what was earned in the unfinished week" {
  case = Case { ..twenty_dollars_short(), as_of: day("2026-01-26") }
  expect replay(with_earning(case, case.as_of, 15)).sooner_ways.map(way => way.earn) == [5]
  expect replay(with_earning(case, case.as_of, 20)).sooner_ways == []
}

test "the same amount in two weeks running is asked for twice" {
  var steps = List<Step>()
  for week in replay(claimed_through(2)).ledger.weeks { add_step(edit steps, :earn(500), week) }
  expect steps == [step(:earn(500), 1, 1), step(:earn(500), 2, 2)]
}

test "there's no plan once the award is used up or the claim has ended" {
  expect replay(claimed_through(27)).outlook == :award_used_up
  expect replay(Case { ..claimed_through(2), as_of: day("2027-01-01") }).outlook is :payable(_)
  expect replay(Case { ..claimed_through(2), as_of: day("2027-01-02") }).outlook == :claim_ended
}

fn collect(amount: Money, kept: Money, first: Int, last: Int) -> Step {
  Step { ..step(:collect(amount), first, last), kept }
}

fn money_and_clearing(amount: Money, money_in: Int, cleared_in: Int) -> Recovery {
  Recovery {
    first_money: Receipt { week_ending: week_ending(money_in), amount },
    debt: Debt { left: 0, cleared_in: week_ending(cleared_in) },
  }
}

test "if all of the next payment is kept, the steps go on to the first money" {
  plan = plan_of(overpaid())
  expect plan.steps == [collect(400, 400, 4, 4), collect(400, 400, 5, 6), collect(400, 0, 7, 7)]
  expect plan.next_payment() == plan.steps[0]
  expect plan.recovery == money_and_clearing(400, 7, 6)
}

test "severance on the way to the first money puts it off, and lowers that week's limit" {
  plan = plan_of(overpaid_with_severance())
  expect plan.steps[1..]
    == [collect(150, 150, 5, 5), collect(400, 400, 6, 6), collect(400, 250, 7, 7)]
  expect plan.recovery == money_and_clearing(150, 7, 7)
  expect plan.lower_limits
    == [LowerLimit { most: 199.99, weeks: 1, from: week_ending(5), through: week_ending(5) }]

  var case = overpaid_with_severance()
  case.severance[0].total = 400
  expect plan_of(case).steps[1..]
    == [step(:wait_for_severance, 5, 5), collect(400, 400, 6, 7), collect(400, 0, 8, 8)]
}

test "if only a share of the next payment is kept, the rest is the first money" {
  plan = plan_of(a_third_recovered())
  expect plan.steps == [collect(400, 133.32, 4, 4)]
  expect plan.recovery == money_and_clearing(266.68, 4, 12)
}

test "nothing is kept of the next payment if a week that has ended cleared the debt" {
  plan = plan_of(one_week_covered())
  expect plan.steps == [collect(400, 0, 4, 4)] and plan.recovery == money_and_clearing(400, 4, 3)
}

test "waiting may bring no money where a sooner way does" {
  plan = plan_of(in_debt_and_short())
  expect plan.steps == [step(:wait_for_lifting, 4, 49), collect(400, 400, 50, 50)]
  expect plan.recovery == Recovery { first_money: none, debt: Debt { left: 300 } }

  way = replay(in_debt_and_short()).sooner_ways[0]
  expect (way.earn, way.plan.collectable) == (20, 10_400)
  expect way.plan.next_payment() == collect(400, 400, 5, 5)
  expect way.plan.recovery == money_and_clearing(100, 8, 8)
}

test "under an agreement, the next payment brings money, and an unpaid week isn't made up" {
  var case = with_agreement(overpaid())
  expect plan_of(case).steps == [collect(400, 100, 4, 4)]
  expect plan_of(case).recovery == money_and_clearing(300, 4, 15)

  case.severance.push(Severance { from: day("2026-02-02"), total: 400 })
  expect plan_of(case).recovery == money_and_clearing(300, 4, 16)
}

test "the weeks before an agreement are kept in full, and the steps go on to its first" {
  plan = plan_of(with_agreement(overpaid(), from: "2026-02-10"))
  expect plan.steps == [collect(400, 400, 4, 4), collect(400, 400, 5, 5), collect(400, 100, 6, 6)]
  expect plan.recovery == money_and_clearing(300, 6, 9)
}

test "a small agreement leaves some of the debt, and one for nothing leaves it all" {
  (per_week, amount, left) =
    each((Money(25), Money(375), Money(550)), (Money(0), Money(400), Money(1200)))
  expect plan_of(with_agreement(overpaid(), per_week)).recovery == Recovery {
    first_money: Receipt { week_ending: week_ending(4), amount },
    debt: Debt { left },
  }
}

test "less than is agreed is kept of the next payment if less is owed" {
  expect plan_of(agreed_long_ago()).steps == [collect(400, 50, 4, 4)]
  expect plan_of(agreed_long_ago()).recovery == money_and_clearing(350, 4, 4)

  plan = plan_of(with_agreement(nothing_owed()))
  expect plan.steps == [collect(400, 0, 4, 4)]
  expect plan.recovery
    == Recovery { first_money: Receipt { week_ending: week_ending(4), amount: 400 }, debt: Debt {} }
}

test "an agreement for more than the agency's share leaves the plan as it was" {
  case = each(overpaid(), overpaid_with_severance(), a_third_recovered())
  expect plan_of(with_agreement(case, 500)) == plan_of(case)
}

test "a sooner way follows the agreement too" {
  case = with_agreement(in_debt_and_short())
  expect plan_of(case).recovery == Recovery {
    first_money: Receipt { week_ending: week_ending(50), amount: 300 },
    debt: Debt { left: 1200 },
  }

  way = replay(case).sooner_ways[0]
  expect way.earn == 20 and way.plan.recovery == money_and_clearing(300, 5, 19)
}

// Until the last step, the worker claims and earns nothing that a step doesn't ask for.
fn after_following(case: Case, plan: Plan) -> Case {
  var later = claimed_after(case, plan.steps[plan.steps.size - 1].through)
  for step in plan.steps {
    match step.action {
      :earn(amount) => {
        expect step.weeks == 1
        later.earnings.push(Earning { date: step.from, amount })
      }
      :wait_for_lifting | :wait_for_severance => {}
      :serve_penalty(_) | :serve_waiting | :collect(_) => {
        for week in case.award.week_of(step.from)..=case.award.week_of(step.through) {
          later.claims.push(WeeklyClaim { week_ending: end_of(case, week) })
        }
      }
    }
  }

  later
}

// Returns what the model makes of the weeks that hadn't ended in the original case.
fn coming_weeks(case: Case, later: Case) -> List<ModelWeek> {
  model_weeks(later).filter(week => week.last_day > case.as_of.day_number())
}

fn expect_plan_comes_true(case: Case, plan: Plan) {
  weeks = coming_weeks(case, after_following(case, plan))
  expect weeks.sum(week => week.paid) == plan.collectable.units

  expect plan.steps[plan.steps.size - 1].action is :collect(_)
  expect weeks.first_where(week => week.paid > 0)?.last_day == plan.next_payment().from.day_number()

  for step in plan.steps {
    covered =
      weeks.filter(week => step.from.day_number() <= week.last_day <= step.through.day_number())
    expect covered.size == step.weeks
    for week in covered {
      match step.action {
        :earn(_) => expect week.paid == 0
        :wait_for_lifting | :wait_for_severance => expect week.paid == 0 and week.served == ""
        :serve_penalty(id) => expect week.served == id
        :serve_waiting => expect week.served == "waiting"
        :collect(amount) => expect week.paid == amount.units
      }
    }
  }
}

// A worker is only told to wait for a lifting that comes after the wait, and in time to matter.
fn expect_awaited_liftings_come(case: Case, plan: Plan) {
  promised = plan.next_payment().through
  for step in plan.steps {
    if step.action is not :wait_for_lifting { continue }
    expect case.decisions.any(
      decision => decision is :lifted(lifting) and step.through < lifting.from <= promised
    )
  }
}

fn limit_in(plan: Plan, week_ending: Date) -> Money? {
  plan.lower_limits.first_where(run => run.from <= week_ending <= run.through)?.most
    else plan.usual_limit
}

// A limit that's too high loses the worker a week, and one that's too low loses them work.
fn expect_limits_are_exact(case: Case, plan: Plan) {
  without_earnings = Case { ..case, earnings: [] }
  for step in plan.steps {
    if step.action is :earn(_) | :wait_for_lifting | :wait_for_severance { continue }
    for week in case.award.week_of(step.from)..=case.award.week_of(step.through) {
      date = end_of(case, week)
      room = room_to_earn(without_earnings, date, plenty)
      expect (limit_in(plan, date) else plenty) == room
    }
  }
}

fn expect_earning_the_limit_is_safe(case: Case, plan: Plan) {
  var later = after_following(case, plan)
  for step in plan.steps {
    if step.action is :earn(_) | :wait_for_lifting | :wait_for_severance { continue }
    for week in case.award.week_of(step.from)..=case.award.week_of(step.through) {
      in_week = later.earnings.filter(earning => case.award.week_of(earning.date) == week)
      limit = limit_in(plan, end_of(case, week)) else 1_000_000
      amount = left_after(limit, in_week.sum(earning => Usd(earning.amount)))
      later.earnings.push(Earning { date: end_of(case, week), amount })
    }
  }

  promised = plan.next_payment().from.day_number()
  expect coming_weeks(case, later).any(week => week.paid > 0 and week.last_day <= promised)
}

fn expect_outlook_holds(case: Case) {
  plans = plans_of(case)
  if plans.is_empty() { expect_no_earnings_help(case) }
  for plan in plans {
    expect_plan_comes_true(case, plan)
    expect_awaited_liftings_come(case, plan)
    expect_limits_are_exact(case, plan)
    expect_earning_the_limit_is_safe(case, plan)
  }
}

// This is more than any generated penalty asks for.
const plenty: Money = 100_000

// Tries every mix of earning nothing, plenty, and all that a week can bear in the next four weeks.
fn expect_no_earnings_help(case: Case) {
  var futures: List<Case> = [claimed_after(case, case.as_of)]
  next_week = case.award.weeks_ended_by(case.as_of) + 1
  for week in next_week..min(next_week + 4, case.rules.benefit_year_weeks) {
    date = end_of(case, week)
    amounts: [Money; 3] = [0, room_to_earn(case, date, plenty), plenty]
    futures = futures.flat_map(later => amounts.map(amount => with_earning(later, date, amount)))
  }

  for later in futures { expect coming_weeks(case, later).all(week => week.paid == 0) }
}

test "a worker who follows the plan is paid as promised, and one with no plan misses nothing" (
  seed: u32,
) {
  for case in batch(random_case, seed) { expect_outlook_holds(case) }
}

test "however few weeks are left, there's a plan if any earnings would bring a payment" (
  seed: u32,
) {
  for case in batch(penalized_case, seed) {
    for weeks in 1..=5 { expect_outlook_holds(with_weeks_left(case, weeks)) }
  }
}

// The search above tries three amounts a week. This tries the ones between them.
test "a worker who gets paid by earning any amounts at all had been given a plan" (
  seed: u32,
  weekly_cents: [u16; 6],
) {
  for penalized in batch(penalized_case, seed, 10) {
    case = with_weeks_left(penalized, 6)
    var later = claimed_after(case, case.as_of)
    for index, cents in weekly_cents {
      date = end_of(case, case.award.weeks_ended_by(case.as_of) + index + 1)
      later.earnings.push(Earning { date, amount: Usd.units(cents) })
    }

    paid_in = coming_weeks(case, later).find_where(week => week.paid > 0) else continue
    expect replay(with_weeks_left(case, paid_in + 1)).outlook is :payable(_)
  }
}

// One way to earn new money: its total, whether that's spread, and the end of the first paid week.
data Trial { cents: Int, is_spread: Bool, paid_on: Int }

// Tries every way to earn up to this many cents, from this week on, and returns those that pay.
fn trials(case: Case, later: Case, week: Int, cents: Int) -> List<Trial> {
  if cents > 0 and week < case.rules.benefit_year_weeks {
    var found = trials(case, later, week + 1, cents)
    for earned in 1..=cents {
      with_more = with_earning(later, end_of(case, week), Usd.units(earned))
      found += trials(case, with_more, week + 1, cents - earned)
    }

    return found
  }

  paid = coming_weeks(case, later).first_where(each => each.paid > 0) else return []
  earnings = later.earnings[case.earnings.size..]
  total = earnings.sum(earning => earning.amount.units)
  [Trial { cents: total, is_spread: earnings.size > 1, paid_on: paid.last_day }]
}

// Returns the best trial of each amount that pays sooner than every smaller one.
fn ways_by_trial(case: Case) -> List<Trial> {
  amounts = cents_needed(case)
  next_week = case.award.weeks_ended_by(case.as_of) + 1
  all = trials(case, claimed_after(case, case.as_of), next_week, amounts[amounts.size - 1])
  var ways = List<Trial>()
  for cents in amounts {
    best = all
        .filter(trial => trial.cents <= cents)
        .min_by(trial => (trial.paid_on, trial.is_spread))
      else continue
    if ways.all(way => best.paid_on < way.paid_on) { ways.push(Trial { ..best, cents }) }
  }

  ways
}

fn as_trial(plan: Plan) -> Trial {
  earnings = plan.steps.filter_map(step => if step.action is :earn(amount) { amount } else { none })
  Trial {
    cents: earnings.sum(amount => amount.units),
    is_spread: earnings.size > 1,
    paid_on: plan.steps[plan.steps.size - 1].from.day_number(),
  }
}

test "the plan and the sooner ways are the best of all the ways to earn each amount" (seed: u32) {
  for case in batch(penny_case, seed, 5) {
    expect_outlook_holds(case)
    best = ways_by_trial(case)
    expect replay(case).sooner_ways.size == max(0, best.size - 1)
    plans = plans_of(case)
    for at, way in best {
      // A spread stops short of its amount if no penalty would count the rest.
      var shown = as_trial(plans[at])
      if shown.is_spread
          and cents_needed(case).first_where(cents => cents >= shown.cents) is some(cents) {
        shown.cents = cents
      }

      expect shown == way
    }
  }
}

test "a worker who'd be paid by earning what a penalty needs, in any one week, is shown as much" (
  seed: u32,
) {
  for case in batch(random_case, seed, 5) + batch(penalized_case, seed, 5) {
    shown = plans_of(case).map(plan => as_trial(plan))
    claimed = claimed_after(case, case.as_of)
    for cents in cents_needed(case) {
      for week in case.award.weeks_ended_by(case.as_of) + 1..case.rules.benefit_year_weeks {
        later = with_earning(claimed, end_of(case, week), Usd.units(cents))
        paid = coming_weeks(case, later).first_where(each => each.paid > 0) else continue
        expect shown.any(way => way.cents <= cents and way.paid_on <= paid.last_day)
      }
    }
  }
}

fn expect_recovery_comes_true(case: Case, plan: Plan) {
  recovery = plan.recovery else panic("this case has a record")
  (debt, entries) = model_account(after_following(case, plan))
  coming = entries.filter(entry => entry.last_day > case.as_of.day_number())
  money = coming.first_where(entry => entry.paid > entry.kept)
  expect recovery.first_money.map(first => (first.week_ending.day_number(), first.amount.units))
    == money.map(entry => (entry.last_day, entry.paid - entry.kept))

  last = plan.steps[plan.steps.size - 1]
  expect last.through == (recovery.first_money?.week_ending else plan.next_payment().from)
  for step in plan.steps {
    for entry in coming {
      if step.from.day_number() <= entry.last_day <= step.through.day_number() {
        expect entry.kept == step.kept.units
      }
    }
  }

  clearing = entries.first_where(entry => debt > 0 and entry.sent is none and entry.debt == 0)
  expect recovery.debt.cleared_in?.day_number() == clearing?.last_day
  expect recovery.debt.left.units == entries.last()?.debt
}

test "a worker who follows any way first gets money when it says, and owes what it says" (
  seed: u32,
) {
  for case in batch(mixed_case_with_record, seed) {
    for plan in plans_of(case) {
      expect_plan_comes_true(case, plan)
      expect_limits_are_exact(case, plan)
      expect_recovery_comes_true(case, plan)
    }
  }
}

// Returns the part of a way that neither the agency's record nor an agreement may change: its steps
// up to the next payment, without what's kept.
fn up_to_next_payment(plan: Plan) -> List<Step> {
  last = plan.steps.find_last_where(step => step.from <= plan.next_payment().from)
    else panic("the next payment is a step")
  plan.steps[..last + 1].map(step => Step { ..step, kept: 0 })
}

test "the agency's record changes no week, and no way up to its next payment" (seed: u32) {
  for case in batch(mixed_case_with_record, seed) {
    without = Case { ..case, agency: none }
    expect replay(case).ledger.weeks == replay(without).ledger.weeks

    (plans, usual_plans) = (plans_of(case), plans_of(without))
    expect plans.size == usual_plans.size
    for at, usual in usual_plans {
      expect up_to_next_payment(plans[at]) == usual.steps
      expect plans[at].collectable == usual.collectable and usual.recovery is none
    }
  }
}

fn without_agreement(case: Case) -> Case {
  Case { ..case, agency: case.agency.map(record => AgencyRecord { ..record, agreement: none }) }
}

// The debt lasts longer under an agreement, so it may still be there to take all of a small
// payment.
fn may_be_kept_in_full(case: Case, step: Step) -> Bool {
  case.rules.recover_percent == 100
    and case.agency?.agreement is some(agreed)
    and agreed.from < step.from
    and step.action is :collect(amount)
    and amount <= agreed.per_week
}

fn expect_agreement_changes_no_way(case: Case) {
  without = without_agreement(case)
  (statement, usual) = (replay(case), replay(without))
  expect statement.ledger.weeks == usual.ledger.weeks
  expect statement.account?.overpaid == usual.account?.overpaid
  expect statement.sooner_ways.map(way => way.earn) == usual.sooner_ways.map(way => way.earn)

  (plans, usual_plans) = (plans_of(case), plans_of(without))
  expect plans.map(plan => up_to_next_payment(plan))
    == usual_plans.map(plan => up_to_next_payment(plan))
  for at, plan in usual_plans {
    usual_money = plan.recovery?.first_money else continue
    if may_be_kept_in_full(case, plan.steps[plan.steps.size - 1]) { continue }
    expect plans[at].recovery?.first_money is some(money)
      and money.week_ending <= usual_money.week_ending
  }
}

test "an agreement changes no week, overpayment or way, and puts off only a small first payment" (
  seed: u32,
) {
  for case in batch(mixed_case_with_record, seed) { expect_agreement_changes_no_way(case) }
}

test "an agreement puts off the first money if the debt lasts until a small payment" {
  var case = Case { ..overpaid(), as_of: day("2026-02-18"), claims: claimed_through(6).claims }
  case.earnings.push(Earning { date: day("2026-02-17"), amount: 370 })
  expect plan_of(case).recovery == money_and_clearing(80, 7, 6)
  expect plan_of(with_agreement(case)).recovery == money_and_clearing(300, 8, 16)
  expect_agreement_changes_no_way(with_agreement(case))
}

test "on any way, what's kept after the record and the debt left add up to the overpayment" (
  seed: u32,
) {
  for case in batch(mixed_case_with_record, seed) {
    overpayment = replay(case).account?.overpaid.units
    for plan in plans_of(case) {
      at_end = replay(after_following(case, plan)).account else panic("this case has a record")
      kept = at_end.weeks.filter(entry => entry.sent is none).sum(entry => entry.kept.units)
      expect plan.recovery.map(recovery => kept + recovery.debt.left.units) == overpayment
    }
  }
}

test "the generated agreements reach sooner ways, and begin part of the way through a plan" {
  var has_sooner_way = false, begins_midway = false
  for case in batch(mixed_case_with_record, seed: 0, size: 1000) {
    usual_plans = plans_of(without_agreement(case))
    for at, plan in plans_of(case) {
      if plan == usual_plans[at] { continue }
      if at > 0 { has_sooner_way = true }
      if plan.steps.last() != plan.next_payment() and plan.steps != usual_plans[at].steps {
        begins_midway = true
      }
    }
  }

  expect has_sooner_way and begins_midway
}

test "the generated records reach every way for a plan to go on" {
  plans = batch(mixed_case_with_record, seed: 0, size: 1000).flat_map(case => plans_of(case))
  expect plans.any(plan => plan.recovery is some(recovery) and recovery.first_money is none)
  expect plans.any(plan => plan.steps.any(step => step.kept > 0 and step.weeks > 1))
  expect plans.any(
    plan => plan.steps.any(
      step => step.action is :wait_for_severance and step.from > plan.next_payment().from
    )
  )
}

test "the generated cases reach every kind of step" {
  var actions = List<Action>()
  for case in batch(random_case, seed: 0, size: 1000) {
    :payable(plan) = replay(case).outlook else continue
    actions += plan.steps.map(step => step.action)
  }

  expect actions.any(action => action is :earn(_))
  expect actions.any(action => action is :serve_penalty(_))
  expect actions.has(:wait_for_lifting) and actions.has(:wait_for_severance)
  expect actions.has(:serve_waiting)
}
