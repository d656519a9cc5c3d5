// Finds how much a worker should earn, and when, to be paid soonest. It tries each schedule on a
// copy of the ledger, with every week claimed.
import ./ledger { Facts, Ledger }
import ./money { Money, left_after, most_money }
import ./penalty { Standing }
import ./timeline { Timeline }

// What's newly earned in the unfinished week, and the most that's earned after it.
pub data Effort { now: Money = 0, later: Money = 0, pace: Pace = :at_once }

// What to earn in a week that the whole amount would stop from counting: all of it, none of it, or
// as much as the week can bear.
pub type Pace = at_once | where_it_fits | spread_out

data Payday { amount: Money, effort: Effort, week: Int }

// Returns the effort for the smallest amount that brings a payment, and then for each larger one
// that pays sooner than every smaller one. It's empty if no earnings would bring a payment.
pub fn efforts_to_offer(ledger: Ledger, timeline: Timeline) -> List<Effort> {
  var amounts = amounts_needed(ledger, timeline, ledger.standings)
  var efforts = List<Effort>(), last_week: Int = ledger.rules.benefit_year_weeks
  while smallest_to_pay(ledger, timeline, amounts, last_week) is some(payday) {
    efforts.push(payday.effort)
    amounts.retain(amount => amount > payday.amount)
    last_week = payday.week - 1
  }

  if efforts.is_empty() and unlimited_effort(ledger, timeline) is some(effort) { return [effort] }
  efforts
}

// Returns 0, and what each of these penalties needs beyond the unfinished week's earnings if it's
// in force, smallest first.
fn amounts_needed(ledger: Ledger, timeline: Timeline, standings: [Standing]) -> List<Money> {
  week = ledger.next_week()
  earned = timeline.facts(week).earnings
  var amounts: List<Money> = [0]
  for standing in standings {
    if not standing.is_in_force(week) { continue }
    counted: Money = if standing.penalty.counts_earnings_in(week) { earned } else { 0 }
    amounts.push(left_after(standing.earnings_left, counted))
  }

  amounts.sort()
  amounts.dedup()
  amounts
}

// Returns the soonest payment from the smallest of the amounts that brings one by `last_week`.
fn smallest_to_pay(
  ledger: Ledger,
  timeline: Timeline,
  amounts: [Money],
  last_week: Int,
) -> Payday? {
  // A larger amount never pays later, so the last one here that pays is the smallest that does.
  var smallest: Payday? = none, low = 0, high = amounts.size
  while low < high {
    middle = (low + high) / 2
    if soonest_with(ledger, timeline, amounts[middle], last_week) is some(payday) {
      smallest = payday
      high = middle
    } else {
      low = middle + 1
    }
  }

  smallest
}

fn soonest_with(ledger: Ledger, timeline: Timeline, amount: Money, last_week: Int) -> Payday? {
  var soonest: Payday? = none
  for effort in efforts_for(ledger, timeline, amount) {
    deadline = soonest.map(payday => payday.week - 1) else last_week
    if week_paid(ledger, timeline, effort, deadline) is some(week) {
      soonest = Payday { amount, effort, week }
    }
  }

  soonest
}

// Lists ways to earn an amount, with the simplest first. No other way pays sooner than all of
// these.
//
// Earning early only hurts when it stops a week from counting, so a week should have either all
// that it can bear or all that's left. And if a week is to be given up, sooner is better. But a
// penalty that has only just begun doesn't count this week's earnings, so what it needs may be kept
// back.
fn efforts_for(ledger: Ledger, timeline: Timeline, amount: Money) -> List<Effort> {
  if amount == 0 { return [Effort {}] }
  known = timeline.facts(ledger.next_week())
  var efforts: List<Effort> = [
    Effort { now: new_earnings(ledger, known, amount, :at_once) },
    Effort { later: amount },
    Effort { later: amount, pace: :where_it_fits },
  ]

  just_begun =
    ledger.standings.filter(standing => not standing.penalty.counts_earnings_in(ledger.next_week()))
  for kept_back in amounts_needed(ledger, timeline, just_begun) {
    for pace in [Pace.spread_out, :at_once] {
      now = new_earnings(ledger, known, left_after(amount, kept_back), pace)
      if now < amount {
        efforts.push_unique(Effort { now, later: amount - now, pace: :spread_out })
      }
    }
  }

  efforts
}

// An old penalty and one that has only just begun may together need more than either does. If any
// earnings at all would bring a payment, one of these two efforts does.
fn unlimited_effort(ledger: Ledger, timeline: Timeline) -> Effort? {
  known = timeline.facts(ledger.next_week())
  for pace in [Pace.spread_out, :at_once] {
    now = new_earnings(ledger, known, most_money, pace)
    effort = Effort { now, later: most_money, pace: :spread_out }
    if week_paid(ledger, timeline, effort, ledger.rules.benefit_year_weeks) is not none {
      return effort
    }
  }

  none
}

fn week_paid(ledger: Ledger, timeline: Timeline, effort: Effort, last_week: Int) -> Int? {
  future = forecast(ledger, timeline, effort, last_week)
  if future.balance < ledger.balance { future.weeks.size } else { none }
}

// Runs the ledger on to its next payment, or to `last_week` if that comes first.
pub fn forecast(ledger: Ledger, timeline: Timeline, effort: Effort, last_week: Int) -> Ledger {
  claim result.award == ledger.award and result.weeks.size >= ledger.weeks.size
  claim result.balance <= ledger.balance
  claim every week in result.weeks[ledger.weeks.size..] {
    if week.outcome is :paid { 0 < week.paid <= ledger.balance }
  }

  var future = ledger, left = effort.later
  for week in ledger.next_week()..=last_week {
    invariant future.award == ledger.award
      and future.weeks.size >= ledger.weeks.size
      and future.balance <= ledger.balance

    known = timeline.facts(week)
    var earned = effort.now
    if week > ledger.next_week() {
      earned = new_earnings(future, known, left, effort.pace)
      left -= earned
    }

    future.add_week(Facts { ..known, filing: :claimed, earnings: known.earnings + earned })
    if future.balance < ledger.balance { break }
  }

  future
}

// Returns how much of an amount to earn in the next week. It's never more than a penalty would
// count.
fn new_earnings(ledger: Ledger, known: Facts, amount: Money, pace: Pace) -> Money {
  wanted = min(amount, left_after(earnings_that_count(ledger), known.earnings))
  if wanted == 0 or can_bear(ledger, known, wanted) { return wanted }
  match pace {
    :at_once => wanted
    :where_it_fits => 0
    :spread_out => {
      limit = ledger.rules.reductions.earnings_limit(ledger.award.weekly_benefit, known.severance)
        else panic("a week that can't bear an amount has a limit")
      limit - known.earnings
    }
  }
}

// Returns the most that any penalty would count of the next week's earnings.
fn earnings_that_count(ledger: Ledger) -> Money {
  week = ledger.next_week()
  var most: Money = 0
  for standing in ledger.standings {
    if standing.is_in_force(week) and standing.penalty.counts_earnings_in(week) {
      most = max(most, standing.earnings_left)
    }
  }

  most
}

// Whether earning this much more would cost the next week nothing, as when it's lost anyway.
fn can_bear(ledger: Ledger, known: Facts, more: Money) -> Bool {
  reductions = ledger.rules.reductions
  benefit = ledger.award.weekly_benefit
  reductions.apply(benefit, known.earnings + more, known.severance).due > 0
    or reductions.apply(benefit, known.earnings, known.severance).due == 0
    or ledger.standings.any(standing => standing.disqualifies(ledger.next_week()))
}
