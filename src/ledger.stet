// Takes a claim forward one week at a time, and records what became of each week. Only this module
// can change a balance or count a week as served.

pub module

import time { Date }
import ./money { Money }
import ./payment { Worksheet, earning_more_never_pays_more }
import ./penalty { Penalty, Standing }
import ./terms { Award, Count, Rules }

pub type Filing = claimed | claimed_unavailable | unclaimed

// What the history says about one week.
pub data Facts { ending: Date, filing: Filing, earnings: Money = 0, severance: Money = 0 }

// Why a week could neither be paid nor served.
pub type Obstacle =
  | claim_ended
  | award_used_up
  | disqualified
  | other_income
  | unclaimed
  | unavailable

// A penalty week has the position of its penalty in the ledger's `standings`.
pub type Outcome = paid | waiting_week | penalty_week(Size) | unpayable(Obstacle)

// The last three fields are as they stood at the end of the week.
pub data Week {
  number: Int,
  facts: Facts,
  worksheet: Worksheet,
  outcome: Outcome,
  paid: Money,
  balance: Money,
  waiting_weeks_left: Count,
  standings: List<Standing>,  // only the penalties that were in force during the week
}

pub type Ledger {
  pub readonly rules: Rules,
  pub readonly award: Award,
  pub readonly weeks: List<Week>,
  pub readonly balance: Money,
  pub readonly waiting_weeks_left: Count,
  pub readonly standings: List<Standing>,
}
  // A balance is never negative, so payments never exceed the award.
  claim cents_paid(@weeks) + @balance.units == @award.total.units
  claim every week in @weeks { week.paid <= @award.weekly_benefit }

  // The weeks that are served or still owed are never more or fewer than the rules ask for.
  claim waiting_weeks_served(@weeks) + @waiting_weeks_left == @rules.waiting_weeks
  claim every position, standing in @standings {
    penalty_weeks_served(@weeks, position) + standing.weeks_left == standing.penalty.weeks
  }

  claim every standing in @standings {
    standing.earnings_left.units
      == max(0, standing.penalty.earnings.units - new_cents_earned(@weeks, standing.penalty))
  }

  claim every week in @weeks {
    week.worksheet
      == @rules.reductions.apply(@award.weekly_benefit, week.facts.earnings, week.facts.severance)
  }

  // Each week was decided as the weeks before it required.
  claim every at, week in @weeks { follows_the_rules(self, @weeks[..at], week) }

  // Each week reports what was still to serve or earn at its end.
  claim every at, week in @weeks {
    week.waiting_weeks_left == @rules.waiting_weeks - waiting_weeks_served(@weeks[..at + 1])
  }

  claim every at, week in @weeks {
    reported(week.standings)
      == owed_after(@weeks[..at], week.facts, week.outcome, penalties_in(@standings))
  }

spec data Owed { penalty: Penalty, weeks: Int, cents: Int }

spec fn reported(standings: [Standing]) -> [Owed] {
  standings.map(standing => Owed {
    penalty: standing.penalty,
    weeks: standing.weeks_left,
    cents: standing.earnings_left.units,
  })
}

// Lists the penalties that applied to a week, in order, with what each needed at the week's end.
spec fn owed_after(before: [Week], facts: Facts, outcome: Outcome, penalties: [Penalty]) -> [Owed] {
  penalty = penalties.last() else return []
  position = penalties.size - 1
  earlier = owed_after(before, facts, outcome, penalties[..position])
  if not applies_after(before, position, penalty) { return earlier }

  just_served = if outcome is :penalty_week(served) and served == position { 1 } else { 0 }
  just_earned = if before.size + 1 > penalty.first_week { facts.earnings.units } else { 0 }
  weeks = penalty.weeks - penalty_weeks_served(before, position) - just_served
  cents = max(0, penalty.earnings.units - new_cents_earned(before, penalty) - just_earned)
  earlier + [Owed { penalty, weeks, cents }]
}

pub spec fn penalties_in(standings: [Standing]) -> [Penalty] {
  standings.map(standing => standing.penalty)
}

spec fn follows_the_rules(ledger: Ledger, before: [Week], week: Week) -> Bool {
  left = ledger.award.total.units - cents_paid(before)
  is_penalized = any position, standing in ledger.standings {
    applies_after(before, position, standing.penalty)
  }

  is_otherwise_payable = week.facts.filing is :claimed and counts_if_claimed(ledger, before, week)
  has_waited = waiting_weeks_served(before) == ledger.rules.waiting_weeks

  first_obstacle: Obstacle = if before.size >= ledger.rules.benefit_year_weeks {
    :claim_ended
  } else if left == 0 {
    :award_used_up
  } else if is_disqualified_after(ledger, before) {
    :disqualified
  } else if week.worksheet.due == 0 {
    :other_income
  } else if week.facts.filing is :unclaimed {
    :unclaimed
  } else {
    :unavailable
  }

  is_right_outcome = match week.outcome {
    :unpayable(obstacle) => not is_otherwise_payable and obstacle == first_obstacle
    :penalty_week(position) => is_otherwise_payable
      and position < ledger.standings.size
      and applies_after(before, position, ledger.standings[position].penalty)
      and every earlier in 0..position {
        not applies_after(before, earlier, ledger.standings[earlier].penalty)
      }
    :waiting_week => is_otherwise_payable and not is_penalized and not has_waited
    :paid => is_otherwise_payable and not is_penalized and has_waited
  }

  is_right_outcome
    and week.number == before.size + 1
    and week.paid.units
      == (if week.outcome is :paid { min(week.worksheet.due.units, left) } else { 0 })
    and week.balance.units == left - week.paid.units
}

// Whether a week would be served or paid, if the worker claimed it and was available for work.
spec fn counts_if_claimed(ledger: Ledger, before: [Week], week: Week) -> Bool {
  before.size < ledger.rules.benefit_year_weeks
    and cents_paid(before) < ledger.award.total.units
    and week.worksheet.due > 0
    and not is_disqualified_after(ledger, before)
}

spec fn is_disqualified_after(ledger: Ledger, before: [Week]) -> Bool {
  any position, standing in ledger.standings {
    applies_after(before, position, standing.penalty)
      and (standing.penalty.until_lifted
        or (standing.penalty.ends_with is :both
          and new_cents_earned(before, standing.penalty) < standing.penalty.earnings.units))
  }
}

// Whether a penalty applies to the week that comes after these.
spec fn applies_after(weeks: [Week], position: Int, penalty: Penalty) -> Bool {
  has_served = penalty_weeks_served(weeks, position) >= penalty.weeks
  has_earned = new_cents_earned(weeks, penalty) >= penalty.earnings.units
  is_over = if penalty.until_lifted {
    false
  } else if penalty.ends_with is :both {
    has_served and has_earned
  } else {
    has_served or has_earned
  }

  is_lifted = penalty.lifted_in_week is some(lifted) and lifted <= weeks.size + 1
  penalty.first_week <= weeks.size + 1 and not is_lifted and not is_over
}

pub spec fn cents_paid(weeks: [Week]) -> Int { weeks.sum(week => week.paid.units) }

spec fn waiting_weeks_served(weeks: [Week]) -> Int {
  weeks.count(week => week.outcome is :waiting_week)
}

spec fn penalty_weeks_served(weeks: [Week], position: Int) -> Int {
  weeks.count(week => week.outcome is :penalty_week(served) and served == position)
}

spec fn new_cents_earned(weeks: [Week], penalty: Penalty) -> Int {
  penalty.earned_before_claim.units + weeks.sum(week => new_cents_in(week, penalty))
}

spec fn new_cents_in(week: Week, penalty: Penalty) -> Int {
  if week.number > penalty.first_week { week.facts.earnings.units } else { 0 }
}

// Penalties are served in the order in which they're given.
pub fn Ledger.new(take rules: Rules, award: Award, penalties: [Penalty] = []) -> Ledger {
  waiting_weeks_left = rules.waiting_weeks
  standings = penalties.map(penalty => Standing(penalty))
  Ledger { rules, award, weeks: [], balance: award.total, waiting_weeks_left, standings }
}

pub fn Ledger.total_paid(self) -> Money {
  claim result.units == cents_paid(@weeks)

  @award.total - @balance
}

// Counts the benefit year's weeks that haven't ended.
pub fn Ledger.weeks_left_in_year(self) -> Count { max(0, @rules.benefit_year_weeks - @weeks.size) }

// Returns how many of the coming weeks the balance covers in full, and the rest of the balance.
pub fn Ledger.weeks_remaining(self) -> (Count, Money) {
  claim result.0 * @award.weekly_benefit.units + result.1.units == @balance.units

  // No week after the claim's end is counted, and no other full week is left out.
  claim result.0 == 0 or @weeks.size + result.0 <= @rules.benefit_year_weeks
  claim result.1 < @award.weekly_benefit or @weeks.size + result.0 >= @rules.benefit_year_weeks

  full_weeks = min(@balance.units / @award.weekly_benefit.units, @weeks_left_in_year())
  (full_weeks, @balance - @award.weekly_benefit * full_weeks)
}

// Returns the end of each week that lacked nothing but a claim.
pub fn Ledger.missed_weeks(self) -> List<Date> {
  // No such week is overlooked, and nobody is sent to claim any other.
  claim every ending: Date {
    result.has(ending) == any at, week in @weeks {
      week.facts.ending == ending
        and week.facts.filing is :unclaimed
        and counts_if_claimed(self, @weeks[..at], week)
    }
  }

  @weeks.filter(week => week.outcome == :unpayable(:unclaimed)).map(week => week.facts.ending)
}

pub fn Ledger.next_week(self) -> Int { @weeks.size + 1 }

// If several things stand in a week's way, the first one here is the one that's reported. The
// filing comes last, so that `:unclaimed` means that a claim would have made the week count.
fn Ledger.obstacle(self, facts: Facts, worksheet: Worksheet) -> Obstacle? {
  number = @next_week()
  if number > @rules.benefit_year_weeks { return :claim_ended }
  if @balance == 0 { return :award_used_up }
  if @standings.any(standing => standing.disqualifies(number)) { return :disqualified }
  if worksheet.due == 0 { return :other_income }
  if facts.filing is :unclaimed { return :unclaimed }
  if facts.filing is :claimed_unavailable { return :unavailable }
  none
}

fn Ledger.outcome(self, facts: Facts, worksheet: Worksheet) -> Outcome {
  if @obstacle(facts, worksheet) is some(obstacle) { return :unpayable(obstacle) }
  if @standings.find_where(standing => standing.is_in_force(@next_week())) is some(position) {
    return :penalty_week(position)
  }

  if @waiting_weeks_left > 0 { :waiting_week } else { :paid }
}

pub fn Ledger.add_week(edit self, facts: Facts) {
  // The week is recorded as it's given, and neither the earlier weeks nor the penalties change.
  claim @weeks.size == (old @weeks).size + 1 and @weeks[@weeks.size - 1].facts == facts
  claim @weeks[..@weeks.size - 1] == old @weeks
  claim @standings.map(standing => standing.penalty)
    == (old @standings).map(standing => standing.penalty)

  worksheet = @rules.reductions.apply(@award.weekly_benefit, facts.earnings, facts.severance)
  outcome = @outcome(facts, worksheet)
  number = @next_week()

  paid: Money = if outcome is :paid { min(worksheet.due, @balance) } else { 0 }
  @balance -= paid
  if outcome is :waiting_week { @waiting_weeks_left -= 1 }

  var in_force = List<Standing>()
  spec penalties = penalties_in(@standings)
  spec before = @weeks
  for position, edit standing in @standings {
    invariant reported(in_force) == owed_after(before, facts, outcome, penalties[..position])

    was_in_force = standing.is_in_force(number)
    if outcome == :penalty_week(position) { standing.weeks_left -= 1 }
    standing.add_earnings(number, facts.earnings)
    if was_in_force { in_force.push(standing) }
  }

  @weeks.push(Week {
    number,
    facts,
    worksheet,
    outcome,
    paid,
    balance: @balance,
    waiting_weeks_left: @waiting_weeks_left,
    standings: in_force,
  })
}

// Two claims go alike up to some week, in which one worker earns more. That one isn't paid more.
pub proof fn earning_more_never_raises_a_payment(less: Ledger, more: Ledger, at: Size) {
  require identical(less.rules, more.rules) and less.award == more.award
  require penalties_in(less.standings) == penalties_in(more.standings)
  require at < less.weeks.size and at < more.weeks.size and less.weeks[..at] == more.weeks[..at]
  require less.weeks[at].facts.filing == more.weeks[at].facts.filing
  require less.weeks[at].facts.severance == more.weeks[at].facts.severance
  require less.weeks[at].facts.earnings <= more.weeks[at].facts.earnings

  claim more.weeks[at].paid <= less.weeks[at].paid

  earning_more_never_pays_more(
    less.rules.reductions,
    less.award.weekly_benefit,
    less.weeks[at].facts.severance,
    less.weeks[at].facts.earnings,
    more.weeks[at].facts.earnings,
  )
}
