// Says how payments can resume. It runs the ledger on to the claim's end, with every week claimed,
// so its advice comes from the same code that decides real weeks.

pub module

import time { Date }
import ./ledger { Facts, Ledger, Week }
import ./money { Money }
import ./penalty { Standing }
import ./terms { Name }
import ./timeline { Timeline }

pub type Outlook = payable(Plan) | out_of_time | award_used_up | claim_ended

// A plan supposes that nothing more is earned than it asks for. Up to the next payment it needs
// only the claims that its steps ask for, and after that it supposes that each week is claimed.
pub data Plan {
  steps: List<Step>,               // in order, and ending with the next payment
  usual_limit: Money?,             // the most that can be earned in a week to be served or paid
  lower_limits: List<LowerLimit>,  // for those of its weeks in which severance leaves less room
  collectable: Money,              // all that's paid from now until the claim ends
}

// Each of these is for a run of weeks. The dates are the ends of its first and last weeks.
pub data Step { action: Action, weeks: Int, from: Date, through: Date }
pub data LowerLimit { most: Money, weeks: Int, from: Date, through: Date }

pub type Action =
  | earn(Money)
  | wait_for_lifting
  | wait_for_severance
  | serve_penalty(Name)
  | serve_waiting
  | collect(Money)

// How the worker is supposed to end penalties through new earnings, from the simplest way on.
//
// If any earnings would bring a payment, one of these does. Earning more only hurts when it stops a
// week from counting, so a week should have either all that it can bear or all that's owed. And if
// a week is to be given up, sooner is better: the first, or the second if a penalty has just begun.
type Effort =
  | only_if_required   // all at once, for the penalties that can't end without them
  | whenever_possible  // all at once, for every penalty that they can end
  | spread_out         // as much in each week as leaves it counting
  | lump_then_spread   // all that counts in the first week, and the rest spread out

internal fn outlook_for(ledger: Ledger, timeline: Timeline) -> Outlook {
  // Nobody is told that their claim is over while it has weeks and money left.
  claim (result is :claim_ended) == (ledger.weeks.size >= ledger.rules.benefit_year_weeks)
  claim (result is :award_used_up) == (result is not :claim_ended and ledger.balance == 0)

  // Nobody is promised more than they have left.
  claim if result is :payable(plan) { plan.collectable <= ledger.balance }

  // A plan ends with a payment that one week could bring.
  claim if result is :payable(plan) { plan.ends_with_a_payment(ledger) }

  if ledger.next_week() > ledger.rules.benefit_year_weeks { return :claim_ended }
  if ledger.balance == 0 { return :award_used_up }
  for effort in Effort.all {
    if plan_with(ledger, timeline, effort) is some(plan) { return :payable(plan) }
  }

  :out_of_time
}

pub spec fn Plan.ends_with_a_payment(self, ledger: Ledger) -> Bool {
  @steps.last() is some(step)
    and step.action is :collect(amount)
    and 0 < amount <= min(ledger.award.weekly_benefit, ledger.balance)
}

// Returns none if no week would be paid.
fn plan_with(ledger: Ledger, timeline: Timeline, effort: Effort) -> Plan? {
  claim if result is some(plan) { plan.ends_with_a_payment(ledger) }

  future = forecast(ledger, timeline, effort)
  coming = future.weeks[ledger.weeks.size..]
  first_paid = try coming.find_where(week => week.outcome is :paid)
  planned = coming[..first_paid + 1]
  paid_in = coming[first_paid].number

  var steps = List<Step>()
  for at, week in planned {
    invariant if at > 0 and planned[at - 1].outcome is :paid {
      steps.last() is some(step) and step.action == :collect(planned[at - 1].paid)
    }

    new_earnings = week.facts.earnings - timeline.facts(week.number).earnings
    if new_earnings > 0 {
      add_step(edit steps, :earn(new_earnings), week)

      // There's no waiting in such a week, but if it counts, the plan depends on its claim too.
      if week.outcome is :unpayable(_) { continue }
    }

    if action_in(future, week, paid_in) is some(action) { add_step(edit steps, action, week) }
  }

  usual_limit = ledger.rules.reductions.earnings_limit(ledger.award.weekly_benefit, 0)
  Plan {
    steps,
    usual_limit,
    lower_limits: limits_below(usual_limit, ledger, planned),
    collectable: ledger.balance - future.balance,
  }
}

fn forecast(ledger: Ledger, timeline: Timeline, effort: Effort) -> Ledger {
  claim result.award == ledger.award and result.weeks.size >= ledger.weeks.size
  claim every week in result.weeks[ledger.weeks.size..] {
    if week.outcome is :paid { 0 < week.paid <= ledger.balance }
  }

  var future = ledger
  for week in ledger.next_week()..=ledger.rules.benefit_year_weeks {
    invariant future.award == ledger.award
      and future.weeks.size >= ledger.weeks.size
      and future.balance <= ledger.balance

    known = timeline.facts(week)
    wanted = match effort {
      :only_if_required | :whenever_possible => earnings_at_once(future, effort)
      :lump_then_spread if week == ledger.next_week() => earnings_that_count(future)
      :spread_out | :lump_then_spread => earnings_that_fit(future, known)
    }

    future.add_week(Facts { ..known, filing: :claimed, earnings: max(known.earnings, wanted) })
  }

  future
}

// The same earnings count toward every penalty, so the largest amount ends them all. If a
// penalty has only just begun, they're put off for a week, so that they needn't be made twice.
fn earnings_at_once(ledger: Ledger, effort: Effort) -> Money {
  var most: Money = 0
  for standing in ledger.standings {
    if not is_worked_off(ledger, standing, effort) { continue }
    if not standing.penalty.counts_earnings_in(ledger.next_week()) { return 0 }
    most = max(most, standing.earnings_left)
  }

  most
}

fn is_worked_off(ledger: Ledger, standing: Standing, effort: Effort) -> Bool {
  week = ledger.next_week()
  if effort is :only_if_required {
    standing.disqualifies(week)
      and not standing.penalty.is_lifted_by(ledger.rules.benefit_year_weeks)
  } else {
    standing.is_in_force(week) and standing.earnings_left > 0
  }
}

// Returns the most that any penalty would count of the next week's earnings.
fn earnings_that_count(ledger: Ledger) -> Money {
  week = ledger.next_week()
  var most: Money = 0
  for standing in ledger.standings {
    if standing.is_in_force(week) and standing.penalty.counts_earnings_in(week) {
      most = max(most, standing.earnings_left)
    }
  }

  most
}

// Returns as much of that as the next week can bear. One that's lost anyway can bear any amount.
fn earnings_that_fit(ledger: Ledger, known: Facts) -> Money {
  owed = earnings_that_count(ledger)
  reductions = ledger.rules.reductions
  benefit = ledger.award.weekly_benefit
  is_lost = reductions.apply(benefit, known.earnings, known.severance).due == 0
    or ledger.standings.any(standing => standing.disqualifies(ledger.next_week()))
  if owed == 0 or is_lost { return owed }
  min(owed, reductions.earnings_limit(benefit, known.severance) else owed)
}

// Returns none for the current week if it's already lost, to its earnings or to a new penalty.
fn action_in(future: Ledger, week: Week, paid_in: Int) -> Action? {
  match week.outcome {
    :paid => :collect(week.paid)
    :waiting_week => :serve_waiting
    :penalty_week(position) => :serve_penalty(future.standings[position].penalty.id)
    :unpayable(:disqualified) => if awaits_lifting(week, paid_in) {
      :wait_for_lifting
    } else {
      none
    }
    :unpayable(:other_income) => if week.worksheet.for_earnings == 0 {
      :wait_for_severance
    } else {
      none
    }
    :unpayable(:claim_ended | :award_used_up | :unclaimed | :unavailable) =>
      panic("a planned week is claimed, and comes no later than a payment")
  }
}

// A lifting that comes after the week of the payment isn't what ends its penalty.
fn awaits_lifting(week: Week, paid_in: Int) -> Bool {
  week.standings.any(
    standing => standing.disqualifies(week.number) and standing.penalty.is_lifted_by(paid_in)
  )
}

// Earnings are never joined into a run, since each amount is for one week.
fn add_step(edit steps: List<Step>, take action: Action, week: Week) {
  ending = week.facts.ending
  if edit steps.last() is some(step) and step.action == action and action is not :earn(_) {
    step.weeks += 1
    step.through = ending
  } else {
    steps.push(Step { action, weeks: 1, from: ending, through: ending })
  }
}

fn limits_below(usual_limit: Money?, ledger: Ledger, planned: [Week]) -> List<LowerLimit> {
  var limits = List<LowerLimit>()
  for week in planned {
    if week.outcome is :unpayable(_) or week.worksheet.for_severance == 0 { continue }
    most = ledger.rules.reductions.earnings_limit(ledger.award.weekly_benefit, week.facts.severance)
      else continue
    if most == usual_limit { continue }

    ending = week.facts.ending
    if edit limits.last() is some(run) and run.most == most and run.through.plus_days(7) == ending {
      run.weeks += 1
      run.through = ending
    } else {
      limits.push(LowerLimit { most, weeks: 1, from: ending, through: ending })
    }
  }

  limits
}
