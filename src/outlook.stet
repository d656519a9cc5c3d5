// Says how payments can resume. It runs the ledger on to the claim's end, with every week claimed,
// so its advice comes from the same code that decides real weeks.

pub module

part outlook_spec

import time { Date }
import ./account { Account, Debt, KeepLimit, honors, recover, share_of }
import ./effort { Effort, efforts_to_offer, forecast }
import ./ledger { Facts, Ledger, Week }
import ./money { Money }
import ./terms { Name }
import ./timeline { Timeline }

pub type Outlook = payable(Plan) | out_of_time | award_used_up | claim_ended

// A plan supposes that nothing more is earned than it asks for. Up to its last step it needs
// only the claims that its steps ask for, and after that it supposes that each week is claimed.
pub data Plan {
  steps: List<Step>,               // up to the first money, or the next payment if none will come
  usual_limit: Money?,             // the most that can be earned in a week to be served or paid
  lower_limits: List<LowerLimit>,  // for those of its weeks in which severance leaves less room
  collectable: Money,              // all that's paid from now until the claim ends
  recovery: Recovery? = none,      // if the case has the agency's record
}

// `first_money` is the first that the agency doesn't keep, and `debt` is as it stands when payments
// end.
pub data Recovery { first_money: Receipt?, debt: Debt }
pub data Receipt { week_ending: Date, amount: Money }

// A plan that asks for more new earnings than the outlook's, `earn` in all, and pays sooner.
pub data SoonerWay { earn: Money, plan: Plan }

// Each of these is for a run of weeks. The dates are the ends of its first and last weeks. A
// payment is for each of those weeks, and includes what the agency keeps.
pub data Step { action: Action, weeks: Int, from: Date, through: Date, kept: Money = 0 }
pub data LowerLimit { most: Money, weeks: Int, from: Date, through: Date }

pub type Action =
  | earn(Money)
  | wait_for_lifting
  | wait_for_severance
  | serve_penalty(Name)
  | serve_waiting
  | collect(Money)

// Returns the sooner ways too, with the one that asks for least first.
internal fn outlook_for(
  ledger: Ledger,
  timeline: Timeline,
  account: Account?,
) -> (Outlook, List<SoonerWay>) {
  // Nobody is told that their claim is over while it has weeks and money left.
  claim (result.0 is :claim_ended) == (ledger.weeks.size >= ledger.rules.benefit_year_weeks)
  claim (result.0 is :award_used_up) == (result.0 is not :claim_ended and ledger.balance == 0)

  claim are_sound_ways(result.0, result.1, ledger, account)

  if ledger.next_week() > ledger.rules.benefit_year_weeks { return (:claim_ended, []) }
  if ledger.balance == 0 { return (:award_used_up, []) }
  efforts = efforts_to_offer(ledger, timeline)
  least = efforts.first() else return (:out_of_time, [])
  var sooner_ways = List<SoonerWay>()
  for effort in efforts[1..] {
    plan = plan_with(ledger, timeline, account, effort)
    earn = plan.steps.sum(step => if step.action is :earn(amount) { amount } else { 0 })
    sooner_ways.push(SoonerWay { earn, plan })
  }

  (:payable(plan_with(ledger, timeline, account, least)), sooner_ways)
}

// Returns the step that collects the next payment, which is for one week.
pub fn Plan.next_payment(self) -> Step {
  @steps.first_where(step => step.action is :collect(_)) else panic("a plan brings a payment")
}

fn plan_with(ledger: Ledger, timeline: Timeline, account: Account?, effort: Effort) -> Plan {
  claim result.is_sound(ledger, account)

  future = forecast_to_the_end(ledger, timeline, effort)
  coming = future.weeks[ledger.weeks.size..]
  (kept, debt) = recover_in(coming, ledger, account)
  payment_at = position_of_payment(coming)
  last_step_at = position_of_money(coming, kept) else payment_at
  planned = coming[..last_step_at + 1]
  steps = steps_for(future, timeline, planned, kept, payment_at)
  prove every step in steps { collects_from(step, coming, kept) }

  usual_limit = ledger.rules.reductions.earnings_limit(ledger.award.weekly_benefit, 0)
  Plan {
    steps,
    usual_limit,
    lower_limits: limits_below(usual_limit, ledger, planned),
    collectable: ledger.balance - future.balance,
    recovery: account.map(_ => Recovery { first_money: first_money_in(planned, kept), debt }),
  }
}

// Runs the ledger on to the claim's end, with this effort made and every week claimed.
fn forecast_to_the_end(ledger: Ledger, timeline: Timeline, effort: Effort) -> Ledger {
  claim result.weeks.size >= ledger.weeks.size
  claim every week in result.weeks[ledger.weeks.size..] {
    if week.outcome is :paid {
      0 < week.paid <= min(ledger.award.weekly_benefit, ledger.balance)
    } else {
      week.paid == 0
    }
  }

  claimed_to_the_end(forecast(ledger, timeline, effort, ledger.rules.benefit_year_weeks), timeline)
}

// Runs the ledger on to the claim's end, with each week from here on claimed.
fn claimed_to_the_end(take ledger: Ledger, timeline: Timeline) -> Ledger {
  claim result.award == (old ledger).award and result.weeks.size >= (old ledger).weeks.size
  claim result.weeks[..(old ledger).weeks.size] == (old ledger).weeks
  claim every week in result.weeks[(old ledger).weeks.size..] {
    if week.outcome is :paid { 0 < week.paid <= (old ledger).balance }
  }

  for week in ledger.next_week()..=ledger.rules.benefit_year_weeks {
    ledger.add_week(Facts { ..timeline.facts(week), filing: :claimed })
  }

  ledger
}

// Returns what the agency keeps of each coming week, and the debt after them. Without its record,
// nothing is owed.
fn recover_in(coming: [Week], ledger: Ledger, account: Account?) -> (List<Money>, Debt) {
  limit = KeepLimit { percent: ledger.rules.recover_percent, agreement: account?.agreement }
  recover(account?.debt else Debt {}, coming, limit)
}

fn position_of_payment(weeks: [Week]) -> Size {
  weeks.find_where(week => week.outcome is :paid) else panic("the effort brings a payment")
}

// Finds the first week that pays more than is kept of it. Here and below, `kept` begins with an
// amount for each of the weeks.
fn position_of_money(weeks: [Week], kept: [Money]) -> Size? {
  claim if result is some(at) { at < weeks.size and weeks[at].paid > 0 }

  for at, week in weeks {
    if week.paid > kept[at] { return at }
  }

  none
}

// The planned weeks stop at the first money, so only the last of them can bring any.
fn first_money_in(planned: [Week], kept: [Money]) -> Receipt? {
  last_at = planned.size - 1
  amount = planned[last_at].paid - kept[last_at]
  if amount > 0 {
    Receipt { week_ending: planned[last_at].facts.ending, amount }
  } else {
    none
  }
}

// The weeks after the next payment are listed apart, so that it has a step of its own.
fn steps_for(
  future: Ledger,
  timeline: Timeline,
  planned: [Week],
  kept: [Money],
  payment_at: Size,
) -> List<Step> {
  claim collects_the_last_week(result, planned)
  claim every step in result { collects_from(step, planned, kept) }

  payment_week = planned[payment_at].number
  rest_at = payment_at + 1
  steps_in(future, timeline, planned[..rest_at], kept[..rest_at], payment_week)
    + steps_in(future, timeline, planned[rest_at..], kept[rest_at..], payment_week)
}

// `payment_week` is the number of the week that brings the next payment.
fn steps_in(
  future: Ledger,
  timeline: Timeline,
  weeks: [Week],
  kept: [Money],
  payment_week: Int,
) -> List<Step> {
  claim collects_the_last_week(result, weeks)
  claim if weeks.is_empty() { result.is_empty() }
  claim every step in result { collects_from(step, weeks, kept) }

  var steps = List<Step>()
  for at, week in weeks {
    new_earnings = week.facts.earnings - timeline.facts(week.number).earnings
    if new_earnings > 0 {
      add_step(edit steps, :earn(new_earnings), week)

      // There's no waiting in such a week, but if it counts, the plan depends on its claim too.
      if week.outcome is :unpayable(_) { continue }
    }

    if action_in(future, week, payment_week) is some(action) {
      add_step(edit steps, action, week, kept[at])
    }
  }

  steps
}

// Returns none for the current week if it's already lost, to its earnings or to a new penalty.
fn action_in(future: Ledger, week: Week, payment_week: Int) -> Action? {
  match week.outcome {
    :paid => :collect(week.paid)
    :waiting_week => :serve_waiting
    :penalty_week(position) => :serve_penalty(future.standings[position].penalty.id)
    :unpayable(:disqualified) => if awaits_lifting(week, payment_week) {
      :wait_for_lifting
    } else {
      none
    }
    :unpayable(:other_income) => if week.worksheet.for_earnings == 0 {
      :wait_for_severance
    } else {
      none
    }
    :unpayable(:claim_ended | :award_used_up | :unclaimed | :unavailable) =>
      panic("a planned week is claimed, and comes no later than a payment")
  }
}

// A lifting that comes after the week of the payment isn't what ends its penalty.
fn awaits_lifting(week: Week, payment_week: Int) -> Bool {
  week.standings.any(
    standing => standing.disqualifies(week.number) and standing.penalty.is_lifted_by(payment_week)
  )
}

// Earnings are never joined into a run, since each amount is for one week.
fn add_step(edit steps: List<Step>, take action: Action, week: Week, kept: Money = 0) {
  ending = week.facts.ending
  if edit steps.last() is some(step)
      and step.action == action
      and step.kept == kept
      and action is not :earn(_) {
    step.weeks += 1
    step.through = ending
  } else {
    steps.push(Step { action, weeks: 1, from: ending, through: ending, kept })
  }
}

fn limits_below(usual_limit: Money?, ledger: Ledger, planned: [Week]) -> List<LowerLimit> {
  var limits = List<LowerLimit>()
  for week in planned {
    if week.outcome is :unpayable(_) or week.worksheet.for_severance == 0 { continue }
    most = ledger.rules.reductions.earnings_limit(ledger.award.weekly_benefit, week.facts.severance)
      else continue
    if most == usual_limit { continue }

    ending = week.facts.ending
    if edit limits.last() is some(run) and run.most == most and run.through.plus_days(7) == ending {
      run.weeks += 1
      run.through = ending
    } else {
      limits.push(LowerLimit { most, weeks: 1, from: ending, through: ending })
    }
  }

  limits
}
