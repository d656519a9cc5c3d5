// A worker does just what a way's steps say, and the plain model has to bear out all that the way
// promised: first its payment and its limits on earnings, and then what it says of a debt.
import time { Date }
import ./benefits { replay }
import ./helpers { claimed_after, coming_weeks, end_of, plans_of, with_earning, with_weeks_left }
import ./history { Case, Earning, WeeklyClaim }
import ./model { model_account, room_to_earn }
import ./money { Money, Usd, left_after }
import ./outlook { Plan }
import ./random_cases { batch, mixed_case_with_record, penalized_case, random_case }

// This is more than any generated penalty asks for.
const plenty: Money = 100_000

// Until the last step, the worker claims and earns nothing that a step doesn't ask for.
fn after_following(case: Case, plan: Plan) -> Case {
  var later = claimed_after(case, plan.steps[plan.steps.size - 1].through)
  for step in plan.steps {
    match step.action {
      :earn(amount) => {
        expect step.weeks == 1
        later.earnings.push(Earning { date: step.from, amount })
      }
      :wait_for_lifting | :wait_for_severance => {}
      :serve_penalty(_) | :serve_waiting | :collect(_) => {
        for week in case.award.week_of(step.from)..=case.award.week_of(step.through) {
          later.claims.push(WeeklyClaim { week_ending: end_of(case, week) })
        }
      }
    }
  }

  later
}

fn expect_plan_comes_true(case: Case, plan: Plan) {
  weeks = coming_weeks(case, after_following(case, plan))
  expect weeks.sum(week => week.paid) == plan.collectable.units

  expect plan.steps[plan.steps.size - 1].action is :collect(_)
  expect weeks.first_where(week => week.paid > 0)?.last_day == plan.next_payment().from.day_number()

  for step in plan.steps {
    covered =
      weeks.filter(week => step.from.day_number() <= week.last_day <= step.through.day_number())
    expect covered.size == step.weeks
    for week in covered {
      match step.action {
        :earn(_) => expect week.paid == 0
        :wait_for_lifting | :wait_for_severance => expect week.paid == 0 and week.served == ""
        :serve_penalty(id) => expect week.served == id
        :serve_waiting => expect week.served == "waiting"
        :collect(amount) => expect week.paid == amount.units
      }
    }
  }
}

// A worker is only told to wait for a lifting that comes after the wait, and in time to matter.
fn expect_awaited_liftings_come(case: Case, plan: Plan) {
  promised = plan.next_payment().through
  for step in plan.steps {
    if step.action is not :wait_for_lifting { continue }
    expect case.decisions.any(
      decision => decision is :lifted(lifting) and step.through < lifting.from <= promised
    )
  }
}

fn limit_in(plan: Plan, week_ending: Date) -> Money? {
  plan.lower_limits.first_where(run => run.from <= week_ending <= run.through)?.most
    else plan.usual_limit
}

// A limit that's too high loses the worker a week, and one that's too low loses them work.
fn expect_limits_are_exact(case: Case, plan: Plan) {
  without_earnings = Case { ..case, earnings: [] }
  for step in plan.steps {
    if step.action is :earn(_) | :wait_for_lifting | :wait_for_severance { continue }
    for week in case.award.week_of(step.from)..=case.award.week_of(step.through) {
      date = end_of(case, week)
      room = room_to_earn(without_earnings, date, plenty)
      expect (limit_in(plan, date) else plenty) == room
    }
  }
}

fn expect_earning_the_limit_is_safe(case: Case, plan: Plan) {
  var later = after_following(case, plan)
  for step in plan.steps {
    if step.action is :earn(_) | :wait_for_lifting | :wait_for_severance { continue }
    for week in case.award.week_of(step.from)..=case.award.week_of(step.through) {
      in_week = later.earnings.filter(earning => case.award.week_of(earning.date) == week)
      limit = limit_in(plan, end_of(case, week)) else 1_000_000
      amount = left_after(limit, in_week.sum(earning => Usd(earning.amount)))
      later.earnings.push(Earning { date: end_of(case, week), amount })
    }
  }

  promised = plan.next_payment().from.day_number()
  expect coming_weeks(case, later).any(week => week.paid > 0 and week.last_day <= promised)
}

// Expects each way to come true, or if there's none, that no earnings would bring a payment.
pub fn expect_outlook_holds(case: Case) {
  plans = plans_of(case)
  if plans.is_empty() { expect_no_earnings_help(case) }
  for plan in plans {
    expect_plan_comes_true(case, plan)
    expect_awaited_liftings_come(case, plan)
    expect_limits_are_exact(case, plan)
    expect_earning_the_limit_is_safe(case, plan)
  }
}

// Tries every mix of earning nothing, plenty, and all that a week can bear in the next four weeks.
fn expect_no_earnings_help(case: Case) {
  var futures: List<Case> = [claimed_after(case, case.as_of)]
  next_week = case.award.weeks_ended_by(case.as_of) + 1
  for week in next_week..min(next_week + 4, case.rules.benefit_year_weeks) {
    date = end_of(case, week)
    amounts: [Money; 3] = [0, room_to_earn(case, date, plenty), plenty]
    futures = futures.flat_map(later => amounts.map(amount => with_earning(later, date, amount)))
  }

  for later in futures { expect coming_weeks(case, later).all(week => week.paid == 0) }
}

test "a worker who follows the plan is paid as promised, and one with no plan misses nothing" (
  seed: u32,
) {
  for case in batch(random_case, seed) { expect_outlook_holds(case) }
}

test "however few weeks are left, there's a plan if any earnings would bring a payment" (
  seed: u32,
) {
  for case in batch(penalized_case, seed) {
    for weeks in 1..=5 { expect_outlook_holds(with_weeks_left(case, weeks)) }
  }
}

fn expect_recovery_comes_true(case: Case, plan: Plan) {
  recovery = plan.recovery else panic("this case has a record")
  (debt, entries) = model_account(after_following(case, plan))
  coming = entries.filter(entry => entry.last_day > case.as_of.day_number())
  money = coming.first_where(entry => entry.paid > entry.kept)
  expect recovery.first_money.map(first => (first.week_ending.day_number(), first.amount.units))
    == money.map(entry => (entry.last_day, entry.paid - entry.kept))

  last = plan.steps[plan.steps.size - 1]
  expect last.through == (recovery.first_money?.week_ending else plan.next_payment().from)
  for step in plan.steps {
    for entry in coming {
      if step.from.day_number() <= entry.last_day <= step.through.day_number() {
        expect entry.kept == step.kept.units
      }
    }
  }

  clearing = entries.first_where(entry => debt > 0 and entry.sent is none and entry.debt == 0)
  expect recovery.debt.cleared_in?.day_number() == clearing?.last_day
  expect recovery.debt.left.units == entries.last()?.debt
}

test "a worker who follows any way first gets money when it says, and owes what it says" (
  seed: u32,
) {
  for case in batch(mixed_case_with_record, seed) {
    for plan in plans_of(case) {
      expect_plan_comes_true(case, plan)
      expect_limits_are_exact(case, plan)
      expect_recovery_comes_true(case, plan)
    }
  }
}

test "on any way, what's kept after the record and the debt left add up to the overpayment" (
  seed: u32,
) {
  for case in batch(mixed_case_with_record, seed) {
    overpayment = replay(case).account?.overpaid.units
    for plan in plans_of(case) {
      at_end = replay(after_following(case, plan)).account else panic("this case has a record")
      kept = at_end.weeks.filter(entry => entry.sent is none).sum(entry => entry.kept.units)
      expect plan.recovery.map(recovery => kept + recovery.debt.left.units) == overpayment
    }
  }
}
